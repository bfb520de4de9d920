import sim
import system { FakeDisk }
import unix { FileControl, FileInfo }
import ./batch { Batch, Id, Totals }
import ./books
import ./fake_bank { FakeBank, Habits }
import ./ledger { State, adds_up }
import ./resend_list { items_to_resend }
import ./samples { ack_of, batch_of }
import ./split

fn payouts() -> Batch { batch_of([1, 2, 4, 8, 16, 32, 64, 0.01, 0.02, 0.04, 0.08]) }

data Outcome { ledger: Ledger, ending: Ending }

// There are six files, which is more than there are senders.
fn payout_files() -> List<File> {
  split.into_files(payouts().items, split.Limits { max_count: 2, max_amount: 100 }) catch _ {
    panic("every payout fits in a file")
  }
}

fn new_books() -> Books {
  books.start(payouts(), payout_files(), none) catch _ { panic("nothing is saved") }
}

fn run_payouts(wait: Duration) -> Outcome {
  var started = new_books()
  ending = run(edit started, payout_files(), wait)
  Outcome { ledger: started.ledger, ending }
}

// Keeps the owner's latest ledger where a test can see it.
shared type Spy { ledger: Ledger, events: List<Event> = [] }

Spy is Progress {
  fn recorded(edit self, event: Event, ledger: Ledger) {
    @ledger = ledger
    @events.push(event)
  }
}

with Progress = Spy { ledger: new_books().ledger }, Bank = StrictBank {}

test "the run ends as soon as every item is answered"
    with Bank = FakeBank(Habits { delay: 1s, repeat: 50 }) {
  start = Clock.monotonic()
  outcome = run_payouts(1h)
  expect outcome.ending == :nothing_waiting and Clock.monotonic() - start < 2s
  expect outcome.ledger.totals(:accepted) == Totals { count: 11, amount: 127.15 }
}

// Rejects every item once it has all six files, and accepts p1 a second later.
shared type FickleBank { submitted: Int = 0, done_at: MonotonicTime? = none }

FickleBank is Bank {
  fn submit(edit self, _file: File) -> Bank.submit {
    @submitted += 1
    if @submitted == 6 { @done_at = Clock.monotonic() }
    :received
  }

  fn fetch_acks(self, skip: Size) -> Bank.fetch_acks {
    done_at = @done_at else return :ok([])
    var acks: List<Ack> = [ack_of(rejects: payouts().items.map(item => item.id))]
    if Clock.monotonic() >= done_at + 1s { acks.push(ack_of(accepts: ["p1"])) }
    :ok(copy acks[skip..])
  }
}

test "once every item has an answer, a later one isn't read" with Bank = FickleBank {} {
  sim.set_max_delay(0ms)
  outcome = run_payouts(1h)
  expect outcome.ending == :nothing_waiting
  expect outcome.ledger.state_of("p1") == :rejected and outcome.ledger.is_reconciled()
}

test "unanswered items stay sent, and get the whole wait"
    with Bank = FakeBank(Habits { lose: 100 }) {
  start = Clock.monotonic()
  outcome = run_payouts(3s)
  expect outcome.ending == :wait_expired and 3s <= Clock.monotonic() - start < 4s
  expect outcome.ledger.totals(:sent) == Totals { count: 11, amount: 127.15 }
}

// The first file reaches the bank three seconds after the others.
test "the wait starts only when the last file has been sent"
    with Bank = FakeBank(Habits { lose: 100 }) {
  sim.set_max_delay(0ms)
  start = Clock.monotonic()
  outcome = simulate(replay: "slow(Bank.submit, 1, 3s)", () => run_payouts(2s))
  expect outcome.ending == :wait_expired and Clock.monotonic() - start == 5s
}

test "an acknowledgment that's out by the deadline is applied"
    with Bank = FakeBank(Habits { delay: 5ms }) {
  sim.set_max_delay(0ms)
  expect run_payouts(5ms).ledger.totals(:accepted).count == 11
}

test "a refused file's items are unsent, and nothing waits for them"
    with Bank = FakeBank(Habits { refuse: 100 }) {
  outcome = run_payouts(1h)
  expect outcome.ending == :nothing_waiting and outcome.ledger.totals(:unsent).count == 11
}

test "a file whose reply is lost stays sent, and isn't sent again" with Bank = FakeBank(Habits {}) {
  Bank.submit.answer_next(each(:timed_out, :malformed))
  outcome = run_payouts(100ms)
  expect outcome.ledger.totals(:sent).count == 2 and outcome.ledger.totals(:accepted).count == 9
  expect Bank.submit.calls.size == 6
}

// A bank that remembers what it was sent. It rejects amounts under 1, and answers a file's items
// last first, then all again. Its answers can be fetched before `submit` has returned.
shared type StrictBank { holds: Set<Id> = Set(), paid: Set<Id> = Set(), acks: List<Ack> = [] }

StrictBank is Bank {
  fn submit(edit self, file: File) -> Bank.submit {
    if sim.should_fail("submit") { return :refused }
    for item in file.items {
      expect not @holds.has(item.id)  // Nobody is paid twice.
      @holds.add(item.id)
      if item.amount >= 1 { @paid.add(item.id) }
    }

    pieces = file.items.map(item => {
      if @paid.has(item.id) { ack_of(accepts: [item.id]) } else { ack_of(rejects: [item.id]) }
    })

    @acks.append(pieces.reversed() + pieces)
    Sim.delay(30)
    :received
  }

  fn fetch_acks(self, skip: Size) -> Bank.fetch_acks { :ok(copy @acks[skip..]) }
}

// Adds up the totals as they'd be printed, and compares them with a sum that was done by hand.
fn totals_match(ledger: Ledger) -> Bool {
  totals = State.all.map(state => ledger.totals(state))
  adds_up(ledger.entries, ledger.control)
    and totals.sum(total => total.count) == 11
    and totals.sum(total => total.amount) == 127.15
}

fn is_truthful(ledger: Ledger) -> Bool {
  ledger.entries.all((id, entry) => match entry.state {
    :unsent => not Bank.holds.has(id)
    :sent => true
    :accepted => Bank.paid.has(id)
    :rejected => Bank.holds.has(id) and not Bank.paid.has(id)
  })
}

test "whatever fails, the totals match and the states are true at every step" {
  outcome = sim.always(
    () => totals_match(Progress.ledger) and is_truthful(Progress.ledger),
    () => simulate(() => run_payouts(100ms)),
  )
  expect outcome.ledger == Progress.ledger and outcome.ledger.to_check.is_empty()
  expect (outcome.ending is :wait_expired | :bank_unreachable) == (outcome.ledger.waiting > 0)
  expect (outcome.ending == :bank_unreachable)
    == (outcome.ledger.waiting > 0 and not (last Bank.fetch_acks returned :ok(_)))
}

test "in any order of the tasks, every item ends as the bank decided" {
  outcome = simulate(only: [], () => run_payouts(1s))
  expect outcome.ledger.totals(:accepted) == Totals { count: 7, amount: 127 }
  expect outcome.ledger.totals(:rejected) == Totals { count: 4, amount: 0.15 }
}

test "a fetch that fails loses no acknowledgment" {
  outcome = simulate(replay: "lost_reply(Bank.fetch_acks, 1)", () => run_payouts(1m))
  expect outcome.ending == :nothing_waiting and outcome.ledger.totals(:accepted).count == 7
}

// Every answer is out by the deadline, and most come out after the first fetch. The second fetch is
// the one at the deadline.
test "a fetch that fails at the deadline is tried again"
    with Bank = FakeBank(Habits { delay: 5ms }) {
  sim.set_max_delay(0ms)
  fault = each(
    "lost_request(Bank.fetch_acks, 2)",
    "lost_reply(Bank.fetch_acks, 2)",
    "outage(Bank.fetch_acks, 2, 50s)",
  )
  outcome = simulate(replay: fault, () => run_payouts(5ms))
  expect outcome.ending == :nothing_waiting and outcome.ledger.totals(:accepted).count == 11
}

test "the wait expires with the first fetch that works after the deadline"
    with Bank = FakeBank(Habits { lose: 100 }) {
  for _ in 0..3 { Bank.fetch_acks.answer_next(:malformed) }
  expect run_payouts(0s).ending == :wait_expired and Bank.fetch_acks.calls.size == 4
}

test "if the bank stays out of reach, the run gives up a minute after the deadline"
    with Bank = FakeBank(Habits { delay: 5ms }) {
  sim.set_max_delay(0ms)
  start = Clock.monotonic()
  ending = simulate(replay: "outage(Bank.fetch_acks, 2, 600s)", () => {
    outcome = run_payouts(5ms)
    expect 1m <= Clock.monotonic() - start <= 1m + 11s  // A fetch takes up to 5s to fail.
    outcome.ending
  })

  expect ending == :bank_unreachable
}

// This bank answers every file that it receives within the wait.
test "whatever fails, an item that the bank answered in time isn't listed to resend"
    with Bank = FakeBank(Habits { delay: 15ms }) {
  outcome = simulate(() => run_payouts(15ms))
  to_resend = items_to_resend(payouts(), outcome.ledger, outcome.ending)
  for call in Bank.submit.calls {
    if call.result is some(:received) {
      expect not call.args.file.items.any(item => to_resend.has(item))
    }
  }
}

test "a cancel at any moment leaves the totals matching and the states true" {
  outcome = sim.always(
    () => totals_match(Progress.ledger) and is_truthful(Progress.ledger),
    () => simulate(only: [], () => tasks.limit_waits(1ms * Sim.below(150), () => run_payouts(1h))),
  )
  expect outcome.ledger == Progress.ledger and outcome.ending != :wait_expired
}

// The cancel comes while the bank has the first four files, and hasn't replied.
test "no file leaves after a cancel, and those that have left stay sent" {
  sim.set_max_delay(0ms)
  outcome = tasks.limit_waits(10ms, () => run_payouts(1h))
  expect outcome.ending == :interrupted and Bank.submit.calls.size == 4
  expect outcome.ledger.totals(:unsent) == Totals { count: 3, amount: 0.14 }
  expect outcome.ledger.entries.all((id, entry) => (entry.state != :unsent) == Bank.holds.has(id))
}

// Answers p1 from an earlier run, and is slow to take a file.
data BelatedBank {}

BelatedBank is Bank {
  fn submit(self, _file: File) -> Bank.submit {
    Sim.delay(100)
    :received
  }

  fn fetch_acks(self, skip: Size) -> Bank.fetch_acks {
    :ok(if skip == 0 { [ack_of(accepts: ["p1"])] } else { [] })
  }
}

// The bank refused p1 and p2 together. The answer comes while the first four new files are leaving.
test "an answer that comes during a resend holds back the files that it puts in doubt"
    with Bank = BelatedBank {}, Fs, Disk, FileInfo, FileControl = FakeDisk.new() {
  sim.set_max_delay(0ms)
  batch = batch_of([1, 2, 4, 8, 16, 32, 64])
  {
    first = [
      File { number: 1, items: batch.items[..2] },
      File { number: 2, items: batch.items[2..] },
    ]
    var earlier = books.start(batch, first, "ledger")
    expect earlier.record_ahead(:sent(["p1", "p2"]))
    expect earlier.record_ahead(:refused(["p1", "p2"]))
  }

  var resumed = books.resume(batch, "ledger")
  items = batch.items[2..6] + batch.items[..2] + batch.items[6..]
  files = split.into_files(items, split.Limits { max_count: 1, max_amount: 100 }, 2)
  for file in files { resumed.record(:filed(file.number, file.ids())) }
  expect run(edit resumed, files, 0s) == :wait_expired
  expect Bank.submit.calls.flat_map(call => call.args.file.ids()) == ["p3", "p4", "p5", "p6", "p7"]
  expect resumed.ledger.is_in_doubt("p2")
}
