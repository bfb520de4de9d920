// Sends the files and applies the acknowledgments, at the same time. One task owns the ledger, and
// the senders and the receiver only send it requests.
import tasks
import server/mailbox
import ./bank { Ack, Bank }
import ./batch { Id }
import ./books { Books }
import ./ledger { Discrepancy, Ledger, State, news_in_ack, refusal_reveals, reveals, state_after }
import ./split { File }

const max_senders = 4
const poll_interval = 20ms
const max_overtime = 1m  // How long after the deadline a failed fetch is still tried again.

pub type Event = sending(File) | refused(File) | acknowledged(Ack)

pub port Progress {
  // The owner calls this with each event, once it's in the ledger. A file's sending is saved by
  // then.
  recorded(event: Event, ledger: Ledger)
}

type Request = record(Event) | count_waiting

// The reply is how many items are waiting for an answer, or none if the owner declines the request.
shared port Owner = mailbox.Mailbox<Request, Int?>

pub type Ending =
  | nothing_waiting
  | wait_expired      // All that the bank had given out by the deadline was applied.
  | bank_unreachable  // No fetch worked after the deadline, so the bank may have unread answers.
  | interrupted
  | save_failed

// `wait` starts when the last file has been sent, so that every file gets at least that long.
pub fn run(edit books: Books, files: [File], wait: Duration) -> Ending {
  // The ledger is still the same batch's, and only the owner's requests have moved its items.
  claim books.ledger.control == (old books).ledger.control
  claim every id: Id {
    books.ledger.entries.get(id)?.amount == (old books).ledger.entries.get(id)?.amount
  }

  claim never uses Ledger.put_in_file except [handle]
  claim never uses Ledger.mark_sent except [handle]
  claim never uses Ledger.mark_refused except [handle]
  claim never uses Ledger.apply_ack except [handle]
  claim never uses Ledger.apply_notices except [handle]

  // All that the report will show is saved, unless the ending says otherwise.
  claim result == :save_failed or books.are_saved()

  // Only these files reach the bank, and each gets one call of `send`.
  claim never uses Bank.submit except [send]
  claim before send(file) { files.has(file) }
  claim if succeeds { send.calls.size == files.size }
  claim if succeeds {
    every file in files { send(file) called }
  }

  // The owner's events and the ending come only from the functions that have claims about them.
  claim never uses record except [send, Receiver.collect]
  claim never uses ask_owner except [record, count_waiting]
  claim never uses mailbox.call except [ask_owner]
  claim never uses handle except [serve]
  claim result == :save_failed or Receiver.wait_for_answers returned result

  with Owner = mailbox.new() {
    (_, ending) = tasks.all(
      () => serve(edit books),
      () => {
        ending = exchange(files, wait)
        Owner.close()
        ending
      },
    )
    if tasks.uncanceled(forever, () => books.save()) { ending } else { :save_failed }
  }
}

// The owner outlasts a cancel, so that what the other tasks have learned is still recorded.
fn serve(edit books: Books) {
  tasks.uncanceled(forever, () => mailbox.serve(Owner, request => handle(edit books, request)))
}

spec fn holds(file: File, id: Id) -> Bool { file.items.any(item => item.id == id) }

// Where an item should stand after a request. It's none if the batch has no such item.
spec fn after_request(was: State?, id: Id, request: Request) -> State? {
  match request {
    :record(:sending(file)) => if holds(file, id) and was == :unsent { :sent } else { was }
    :record(:refused(file)) => if holds(file, id) and was == :sent { :unsent } else { was }
    :record(:acknowledged(ack)) => state_after(was, news_in_ack(ack.answers, id))
    :count_waiting => was
  }
}

// Whether a request gives cause to check with the bank, about an item whose state was `was`.
spec fn request_reveals(request: Request, found: Discrepancy, was: State?) -> Bool {
  match request {
    :record(:refused(file)) => holds(file, found.id) and refusal_reveals(found, was)
    :record(:acknowledged(ack)) => reveals(news_in_ack(ack.answers, found.id), found.oddity, was)
    :record(:sending(_)) | :count_waiting => false
  }
}

// An answer to an earlier run's file may have come since this one was made up.
fn is_held_back(file: File, books: Books) -> Bool {
  books.is_resumed and not file.items.all(item => books.ledger.is_safe_to_send(item.id))
}

// A file is saved as sent before it leaves. What the bank says is saved with the next file, or
// when the receiver next asks what's waiting, since a sync for each answer would be slow.
fn handle(edit books: Books, request: Request) -> Int? {
  claim every id: Id {
    was = (old books).ledger.state_of(id)
    books.ledger.state_of(id) == if result is none { was } else { after_request(was, id, request) }
  }

  claim every found: Discrepancy {
    books.ledger.lists(found)
      == ((old books).ledger.lists(found)
        or request_reveals(request, found, (old books).ledger.state_of(found.id)))
  }

  claim result is none or result == books.ledger.waiting

  // The owner never declines what the bank has said, and declines nothing without cause.
  claim (result is none) == match request {
    :record(:sending(file)) => books.failure is not none or is_held_back(file, old books)
    :count_waiting => books.failure is not none
    :record(:refused(_) | :acknowledged(_)) => false
  }

  // Nobody is paid twice: a later run lets a file leave only if all of it is safe to send.
  claim if request is :record(:sending(file)) and result is not none and books.is_resumed {
    every item in file.items { (old books).ledger.is_safe_to_send(item.id) }
  }

  // Once the owner has let a file leave, none of its items is shown as unsent, and that's saved.
  claim if request is :record(:sending(file)) and result is not none {
    books.are_saved() and every item in file.items { books.ledger.state_of(item.id) != :unsent }
  }

  match request {
    :record(event) => {
      match event {
        :sending(file) => {
          if is_held_back(file, books) or not books.record_ahead(:sent(file.ids())) { return none }
        }
        :refused(file) => books.record(:refused(file.ids()))
        :acknowledged(ack) => books.record(:acknowledged(ack))
      }

      Progress.recorded(event, books.ledger)
    }
    :count_waiting => if not books.save() { return none }
  }

  books.ledger.waiting
}

fn ask_owner(request: Request) -> Int? {
  claim any mailbox.call<Request, Int?>(_, asked, _) returned reply {
    asked == request and reply == result
  }

  claim mailbox.call.calls.size <= 1

  tasks.uncanceled(forever, () => mailbox.call(Owner, request)) catch _ {
    panic("the owner serves until the other tasks have ended")
  }
}

// Returns whether the owner recorded the event. It can only decline a file's sending.
fn record(take event: Event) -> Bool {
  claim any ask_owner(asked) returned reply {
    asked == :record(event) and result == (reply is not none)
  }

  claim ask_owner.calls.size <= 1

  ask_owner(:record(event)) is not none
}

// Returns none if the ledger couldn't be saved.
fn count_waiting() -> Int? {
  claim ask_owner(:count_waiting) returned result
  claim ask_owner.calls.size <= 1

  ask_owner(:count_waiting)
}

fn exchange(files: [File], wait: Duration) -> Ending {
  var receiver = Receiver {}
  tasks.cancel_when(
    () => while tasks.sleep(poll_interval) is :woke { _ = receiver.collect() },
    () => _ = tasks.map(files, max_tasks: max_senders, file => send(file)),
  )
  receiver.wait_for_answers(Clock.monotonic() + wait)
}

// A call that got no reply isn't repeated, since the bank may have the file and could pay it twice.
fn send(file: File) {
  claim Bank.submit.calls.size <= 1
  claim Bank.submit called or record never called or record(:sending(file)) returned false

  // The owner knows of a file before it leaves, and takes it back just when the bank refuses it.
  claim before Bank.submit(leaving) { leaving == file and record(:sending(file)) returned true }
  claim before record(event) {
    event == :sending(file) or (event == :refused(file) and Bank.submit returned :refused)
  }

  claim after Bank.submit(_) returned :refused { record(:refused(file)) returned _ }

  if tasks.is_canceled() or not record(:sending(file)) { return }

  // A signal may have come while the file was being saved as sent. It has to leave even so, or no
  // run would ever send it.
  reply = if tasks.is_canceled() {
    tasks.uncanceled(forever, () => Bank.submit(file))
  } else {
    Bank.submit(file)
  }

  match reply {
    :refused => _ = record(:refused(file))
    :received | :timed_out | :canceled | :malformed | :cut_short(_) => {}
  }
}

type Receiver { fetched: Size = 0 }

// Returns whether the bank replied. If not, the next call asks for the same acknowledgments again.
fn Receiver.collect(edit self) -> Bool {
  claim result == (Bank.fetch_acks returned :ok(_))

  // No acknowledgment is skipped: the count moves past only those that the owner has been given.
  claim before Bank.fetch_acks(skip) { skip == old @fetched }
  claim result or @fetched == old @fetched
  claim after Bank.fetch_acks(_) returned :ok(acks) {
    @fetched == old @fetched + acks.size
      and every ack in acks { record(:acknowledged(ack)) returned _ }
  }

  // Nor is one made up.
  claim before record(event) {
    any Bank.fetch_acks(_) returned :ok(acks) { event is :acknowledged(ack) and acks.has(ack) }
  }

  :ok(acks) = Bank.fetch_acks(@fetched) else return false
  for ack in acks { _ = record(:acknowledged(ack)) }
  @fetched += acks.size
  true
}

fn Receiver.wait_for_answers(edit self, deadline: MonotonicTime) -> Ending {
  // The wait expires only after a fetch that began at the deadline or later, and that worked.
  claim if result == :wait_expired { last time_until(deadline) returned left and left <= 0s }
  claim if result == :wait_expired {
    after time_until(_) returned _ { Receiver.collect returned true }
  }

  claim if result == :nothing_waiting { last count_waiting returned some(0) }
  claim if result == :bank_unreachable {
    last Receiver.collect returned false and last time_until(deadline) returned left and left <= -1m
  }

  loop {
    // The time is read first, so the last fetch starts after the deadline and misses nothing.
    time_left = time_until(deadline)
    is_up_to_date = @collect()
    if tasks.is_canceled() { return :interrupted }
    waiting = count_waiting() else return :save_failed
    if waiting == 0 { return :nothing_waiting }
    if time_left <= 0s and is_up_to_date { return :wait_expired }
    if time_left <= -max_overtime { return :bank_unreachable }
    _ = tasks.sleep(if time_left > 0s { min(poll_interval, time_left) } else { poll_interval })
  }
}

fn time_until(deadline: MonotonicTime) -> Duration {
  claim any Clock.monotonic() returned now { result == deadline - now }

  deadline - Clock.monotonic()
}
