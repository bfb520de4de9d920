// Where every item of a batch stands. Nothing here waits or uses a port.
part ledger_spec, ledger_proofs

import maps
import ./bank { Ack, Answer, Notice, Status, Verdict }
import ./batch { Amount, Batch, Id, Money, Totals }
import ./file_history { FileHistory }

pub type State = unsent | sent | accepted | rejected

// An item is put in a file, and leaves in it when that file is sent. It has left even if the bank
// then refuses the file.
pub data Entry {
  amount: Amount,
  state: State,
  first_file: Int? = none,        // the first file that it was put in
  file: Int? = none,              // the latest one
  has_left: Bool = false,         // whether it has left in that one
  earlier_files: List<Int> = [],  // the ones that it left in before, in order
}

// The last file that the item left in.
fn Entry.left_in(self) -> Int? {
  if @has_left { @file } else { @earlier_files.last() }
}

// Whether the item's latest file passes the test, or any that it left in before.
fn Entry.has_file(self, passes: fn(Int) -> Bool) -> Bool {
  (@file is some(latest) and passes(latest)) or @earlier_files.any(passes)
}

fn Entry.put_in_file(edit self, number: Int) {
  if @file is none { @first_file = number }
  if @has_left and @file is some(earlier) { @earlier_files.push(earlier) }
  @file = number
  @has_left = false
}

// Ways in which the bank's answers can disagree with what was sent, or with each other.
pub table Oddity | message: Str {
  unknown_id     | "was answered, but isn't in the batch"
  not_sent       | "was answered while it was unsent"
  contradicted   | "was both accepted and rejected, and counts as accepted"
}

pub data Discrepancy { id: Id, oddity: Oddity }

// An entry on the list to check with the bank. A discrepancy comes from what the bank says of its
// own id, so each method claims which ones it adds. Whether a resent item is listed depends on the
// other items' answers, so one claim on the ledger covers that.
pub type Concern = discrepancy(Discrepancy) | sent_again(Id)

fn discrepancy(id: Id, oddity: Oddity) -> Concern { :discrepancy(Discrepancy { id, oddity }) }

pub type Ledger {
  pub readonly entries: Map<Id, Entry>,
  pub readonly control: Totals,
  pub readonly waiting: Int,  // how many items are sent, and have no answer yet
  pub readonly to_check: Set<Concern> = Set(),
  pub readonly highest_file: Int = 0,
  history: FileHistory = FileHistory(),
}
  claim adds_up(@entries, @control)
  claim @waiting == count_in(@entries, :sent)
  claim every number: Int {
    @history.is_answered(number) == (answers_in(@entries, number) > 0)
  }
  claim every _, entry in @entries {
    if entry.file is some(file) { file <= @highest_file }
  }
  claim every _, entry in @entries {
    if entry.state == :sent { entry.left_in() == entry.file }
  }
  claim every _, entry in @entries { (entry.first_file is none) == (entry.file is none) }
  claim every _, entry in @entries {
    if entry.file is none { entry.earlier_files.is_empty() }
  }
  // The entries and the history agree on the files that each item has left in.
  claim every id, entry in @entries {
    every file: Int {
      (entry.earlier_files.has(file) or (entry.has_left and entry.file == file))
        == (entry.left_in() == file or @history.was_resent(id, file))
    }
  }
  // Nobody may have been paid twice without the clerk being told.
  claim every id: Id {
    @to_check.has(:sent_again(id))
      == any file: Int { @history.was_resent(id, file) and @history.is_answered(file) }
  }
  // No file that an item has left in is forgotten, and none is made up.
  claim every method {
    every id: Id {
      every file: Int {
        @history.was_resent(id, file)
          == ((old @history).was_resent(id, file)
            or ((old @entries).get(id)?.left_in() == file and @entries.get(id)?.left_in() != file))
      }
    }
  }
  // No item is ever added, dropped or given another amount.
  claim every method {
    @control == old @control
      and every id: Id { @entries.get(id)?.amount == (old @entries).get(id)?.amount }
  }
  // Only an unsent item changes its file, and it leaves in that file just when it's sent.
  claim every method {
    every id: Id { follows((old @entries).get(id), @entries.get(id)) }
  }
  // Nothing undoes an acknowledgment, so its repeat moves nothing however late it comes.
  claim every method {
    every ack: Ack {
      if (old self).has_taken_ack(ack) { @has_taken_ack(ack) }
    }
  }
  // The same goes for an answers file's row, unless its item then leaves in the file that it names.
  claim every method {
    every notice: Notice {
      if (old self).has_taken_notice(notice) and not @has_taken_notice(notice) {
        (old self).state_of(notice.id) == :unsent
          and @state_of(notice.id) == :sent
          and refuses_file(notice, @entries[notice.id], @entries[notice.id].file)
      }
    }
  }
  // Nor does a row's repeat add anything to the list, so long as it moves nothing.
  claim every method {
    every notice: Notice {
      if (old self).is_done_with(notice) { @is_done_with(notice) or not @has_taken_notice(notice) }
    }
  }
  // Nothing that the clerk should check with the bank is ever taken off the list.
  claim every method {
    every concern in old @to_check { @to_check.has(concern) }
  }

fn count_in(entries: Map<Id, Entry>, state: State) -> i128 {
  maps.count(entries, entry => entry.state == state)
}

fn cents_in(entries: Map<Id, Entry>, state: State) -> i128 {
  maps.sum(entries, entry => if entry.state == state { entry.amount.units } else { 0 })
}

// Whether the four states' counts and amounts add up to the control totals.
pub fn adds_up(entries: Map<Id, Entry>, control: Totals) -> Bool {
  count = count_in(entries, :unsent)
    + count_in(entries, :sent)
    + count_in(entries, :accepted)
    + count_in(entries, :rejected)
  cents = cents_in(entries, :unsent)
    + cents_in(entries, :sent)
    + cents_in(entries, :accepted)
    + cents_in(entries, :rejected)
  count == control.count and cents == control.amount.units
}

pub fn Ledger.new(batch: Batch) -> Ledger {
  claim result.control == batch.control and result.entries.size == batch.items.size
  claim result.to_check.is_empty()
  claim every item in batch.items {
    result.entries.get(item.id) == Entry { amount: item.amount, state: :unsent }
  }

  var entries = Map<Id, Entry>()
  for done, item in batch.items {
    invariant entries.size == done
    invariant every id, _ in entries { batch.items[..done].any(added => added.id == id) }
    invariant every added in batch.items[..done] {
      entries.get(added.id) == Entry { amount: added.amount, state: :unsent }
    }

    invariant count_in(entries, :unsent) == done
    invariant cents_in(entries, :unsent) == batch.items[..done].sum(added => added.amount.units)
    invariant count_in(entries, :sent) == 0 and cents_in(entries, :sent) == 0
    invariant count_in(entries, :accepted) == 0 and cents_in(entries, :accepted) == 0
    invariant count_in(entries, :rejected) == 0 and cents_in(entries, :rejected) == 0

    entries[item.id] = Entry { amount: item.amount, state: :unsent }
  }

  Ledger { entries, control: batch.control, waiting: 0 }
}

pub fn Ledger.state_of(self, id: Id) -> State? {
  // The other claims are worded with this function, so it has to be right itself.
  claim if @entries.has(id) { result == @entries[id].state } else { result is none }

  @entries.get(id)?.state
}

// Whether an item is unsent, though one of its files is partly answered. The bank evidently read
// that file, even if it refused it. Moving the item to another file doesn't clear the doubt.
pub fn Ledger.is_in_doubt(self, id: Id) -> Bool {
  claim result == (@state_of(id) == :unsent and @may_be_paid(id))

  entry = @entries.get(id) else return false
  entry.state == :unsent and entry.has_file(file => @history.is_answered(file))
}

// Whether sending an item now can't pay it twice.
pub fn Ledger.is_safe_to_send(self, id: Id) -> Bool {
  claim result == (@state_of(id) == :unsent and not @may_be_paid(id))

  // The bank has answered nothing in the last file that this item left in.
  claim if result and @entries[id].left_in() is some(file) {
    every _, other in @entries {
      if other.left_in() == file { other.state is :unsent | :sent }
    }
  }

  @state_of(id) == :unsent and not @is_in_doubt(id)
}

pub fn Ledger.totals(self, state: State) -> Totals {
  claim result.count == count_in(@entries, state)
  claim result.amount.units == cents_in(@entries, state)

  Totals {
    count: Int(count_in(@entries, state)),
    amount: Money.units(Int(cents_in(@entries, state))),
  }
}

// Whether every item has an answer, and there's nothing to check with the bank.
pub fn Ledger.is_reconciled(self) -> Bool {
  claim result == (@to_check.is_empty() and count_in(@entries, :unsent) == 0 and @waiting == 0)

  // Not a cent of a reconciled batch is unaccounted for.
  claim if result {
    cents_in(@entries, :accepted) + cents_in(@entries, :rejected) == @control.amount.units
  }

  @to_check.is_empty() and @entries.all((_, entry) => entry.state is :accepted | :rejected)
}

// Only an unsent item can be put in a file.
pub fn Ledger.put_in_file(edit self, number: Int, ids: [Id]) {
  claim every id: Id {
    (was, now) = ((old @entries).get(id), @entries.get(id))
    if was is some(entry) and entry.state == :unsent and ids.has(id) {
      now?.file == number and now?.state == :unsent and follows(was, now)
    } else {
      now == was
    }
  }

  claim identical(@to_check, old @to_check)
  claim @highest_file == max(old @highest_file, number)

  @highest_file = max(@highest_file, number)
  for id in ids {
    if edit @entries.get(id) is some(entry) and entry.state == :unsent { entry.put_in_file(number) }
  }
}

// Call this before the items leave, so that the bank never has one that's shown as unsent.
pub fn Ledger.mark_sent(edit self, ids: [Id]) {
  claim every id: Id {
    was = (old self).state_of(id)
    @state_of(id) == if ids.has(id) and was == :unsent { :sent } else { was }
  }

  claim every found: Discrepancy { @lists(found) == (old self).lists(found) }

  for done, id in ids {
    invariant every other: Id {
      was = (old self).state_of(other)
      @state_of(other) == if ids[..done].has(other) and was == :unsent { :sent } else { was }
    }

    invariant every other: Id { follows((old @entries).get(other), @entries.get(other)) }
    invariant every other: Id { @entries.get(other)?.file == (old @entries).get(other)?.file }

    @send_item(id)
  }
}

fn Ledger.send_item(edit self, id: Id) {
  edit entry = @entries.get(id) else return
  if entry.state != :unsent { return }
  entry.state = :sent
  @waiting += 1

  if entry.left_in() is some(earlier) and entry.file != earlier {
    @history.note_resend(id, earlier)
    if @history.is_answered(earlier) { @to_check.add(:sent_again(id)) }
  }

  entry.has_left = true
}

// Takes back `mark_sent`, for a file that the bank has said it didn't take. An answer that
// overtook the refusal stands, and is listed just as if it had come after it.
pub fn Ledger.mark_refused(edit self, ids: [Id]) {
  claim every id: Id {
    was = (old self).state_of(id)
    @state_of(id) == if ids.has(id) and was == :sent { :unsent } else { was }
  }

  claim every found: Discrepancy {
    @lists(found)
      == ((old self).lists(found)
        or (ids.has(found.id) and refusal_reveals(found, (old self).state_of(found.id))))
  }

  claim every id: Id {
    @to_check.has(:sent_again(id)) == (old @to_check).has(:sent_again(id))
  }

  claim every id: Id { has_same_files((old @entries).get(id), @entries.get(id)) }

  for done, id in ids {
    invariant every other: Id {
      was = (old self).state_of(other)
      @state_of(other) == if ids[..done].has(other) and was == :sent { :unsent } else { was }
    }

    invariant every found: Discrepancy {
      @lists(found)
        == ((old self).lists(found)
          or (ids[..done].has(found.id) and refusal_reveals(found, (old self).state_of(found.id))))
    }

    @refuse_item(id)
  }
}

fn Ledger.refuse_item(edit self, id: Id) {
  edit entry = @entries.get(id) else return
  match entry.state {
    :sent => {
      entry.state = :unsent
      @waiting -= 1
    }
    :accepted | :rejected => @to_check.add(discrepancy(id, :not_sent))
    :unsent => {}
  }
}

// Acceptance outranks rejection, so that the order of arrival never decides an item's state.
table after_verdict(state: State, verdict: Verdict) -> State {
  _         | :accept => :accepted
  :accepted | :reject => :accepted
  _         | :reject => :rejected
}

table oddity_of(state: State, verdict: Verdict) -> Oddity? {
  :unsent   | _       => :not_sent
  :accepted | :reject => :contradicted
  :rejected | :accept => :contradicted
  _         | _       => none
}

pub fn Ledger.apply_ack(edit self, ack: Ack) {
  claim every id: Id {
    @state_of(id) == state_after((old self).state_of(id), news_in_ack(ack.answers, id))
  }

  claim every found: Discrepancy {
    news = news_in_ack(ack.answers, found.id)
    @lists(found)
      == ((old self).lists(found) or reveals(news, found.oddity, (old self).state_of(found.id)))
  }

  // No answer is dropped in silence: its item shows it, or is listed to check with the bank.
  claim every answer in ack.answers {
    @state_of(answer.id) == if answer.verdict == :accept { :accepted } else { :rejected }
      or @lists(Discrepancy { id: answer.id, oddity: :unknown_id })
      or @lists(Discrepancy { id: answer.id, oddity: :contradicted })
  }

  claim every id: Id { has_same_files((old @entries).get(id), @entries.get(id)) }
  claim @has_taken_ack(ack)
  claim if (old self).has_taken_ack(ack) {
    every id: Id { @state_of(id) == (old self).state_of(id) }
  }

  for done, answer in ack.answers {
    invariant every id: Id {
      @state_of(id) == state_after((old self).state_of(id), news_in_ack(ack.answers[..done], id))
    }

    invariant every found: Discrepancy {
      news = news_in_ack(ack.answers[..done], found.id)
      @lists(found)
        == ((old self).lists(found) or reveals(news, found.oddity, (old self).state_of(found.id)))
    }

    @apply_verdict(answer.id, answer.verdict)
  }
}

fn Ledger.apply_verdict(edit self, id: Id, verdict: Verdict) {
  edit entry = @entries.get(id) else {
    @to_check.add(discrepancy(id, :unknown_id))
    return
  }

  if oddity_of(entry.state, verdict) is some(oddity) { @to_check.add(discrepancy(id, oddity)) }
  if entry.state == :sent { @waiting -= 1 }
  entry.state = after_verdict(entry.state, verdict)

  // The answer counts for both files, which differ if the item's latest one never left.
  at_risk = @history.note_answer(entry.file) + @history.note_answer(entry.left_in())
  list_as_sent_again(edit @to_check, at_risk, @entries)
}

// Lists the items in the batch's order.
fn list_as_sent_again(edit to_check: Set<Concern>, take ids: List<Id>, entries: Map<Id, Entry>) {
  claim every concern: Concern {
    to_check.has(concern)
      == ((old to_check).has(concern) or (concern is :sent_again(id) and (old ids).has(id)))
  }

  ids.sort_by_int(id => entries.position(id) else panic("only the batch's items are sent"))
  for done, id in ids {
    invariant every concern: Concern {
      to_check.has(concern)
        == ((old to_check).has(concern)
          or (concern is :sent_again(listed) and ids[..done].has(listed)))
    }

    to_check.add(:sent_again(id))
  }
}

// Whether a row refuses a file that isn't its item's latest. If such a row counted, it could take
// back the file that the item was resent in, and pay that twice.
pub fn Ledger.is_outdated(self, notice: Notice) -> Bool {
  claim result
    == (notice.status == :refused
      and @entries.get(notice.id) is some(listed)
      and not refuses_file(notice, listed, listed.file))

  if notice.status != :refused { return false }
  entry = @entries.get(notice.id) else return false
  (notice.file else entry.first_file) != entry.file
}

// Applies an answers file's rows in order. A refusal counts only for the item that it names.
pub fn Ledger.apply_notices(edit self, notices: [Notice]) {
  claim every id: Id {
    news = news_in_notices(notices, id, (old @entries).get(id))
    @state_of(id) == state_after((old self).state_of(id), news)
  }

  claim every found: Discrepancy {
    news = news_in_notices(notices, found.id, (old @entries).get(found.id))
    @lists(found)
      == ((old self).lists(found) or reveals(news, found.oddity, (old self).state_of(found.id)))
  }

  claim every id: Id { has_same_files((old @entries).get(id), @entries.get(id)) }

  // Nobody is paid twice: an item becomes unsent only if it had no answer, and a row refuses the
  // file that it last left in.
  claim every id, was in old @entries {
    if @state_of(id) == :unsent and was.state != :unsent {
      was.state == :sent
        and notices.any(notice => notice.id == id and refuses_file(notice, was, was.left_in()))
    }
  }

  claim every notice in notices { @has_taken_notice(notice) }
  claim if every notice in notices { (old self).has_taken_notice(notice) } {
    every id: Id { @state_of(id) == (old self).state_of(id) }
  }

  claim every notice in notices { @is_done_with(notice) }
  claim if every notice in notices { (old self).is_done_with(notice) } {
    every concern: Concern { @to_check.has(concern) == (old @to_check).has(concern) }
  } by {
    done_notices_reveal_nothing(old self, notices)
    prove every found: Discrepancy { @lists(found) == (old self).lists(found) }
    same_entries_list_the_same_resends(old self, self)
  }

  for done, notice in notices {
    invariant every id: Id {
      news = news_in_notices(notices[..done], id, (old @entries).get(id))
      @state_of(id) == state_after((old self).state_of(id), news)
    }

    invariant every found: Discrepancy {
      news = news_in_notices(notices[..done], found.id, (old @entries).get(found.id))
      @lists(found)
        == ((old self).lists(found) or reveals(news, found.oddity, (old self).state_of(found.id)))
    }

    invariant every id: Id { has_same_files((old @entries).get(id), @entries.get(id)) }

    // The earlier rows moved no item to another file, so this one is about the same file as before.
    prove refuses_latest_file(notice, @entries.get(notice.id))
      == refuses_latest_file(notice, (old @entries).get(notice.id))

    @apply_notice(notice)
  }
}

fn Ledger.apply_notice(edit self, notice: Notice) {
  spec news = news_in_notices([notice], notice.id, (old @entries).get(notice.id))
  claim every id: Id {
    was = (old self).state_of(id)
    @state_of(id) == if id == notice.id { state_after(was, news) } else { was }
  }

  claim every found: Discrepancy {
    @lists(found)
      == ((old self).lists(found)
        or (found.id == notice.id and reveals(news, found.oddity, (old self).state_of(found.id))))
  }

  claim every id: Id { has_same_files((old @entries).get(id), @entries.get(id)) }

  id = notice.id
  match notice.status {
    :accepted => @apply_verdict(id, :accept)
    :rejected => @apply_verdict(id, :reject)
    :refused if @is_outdated(notice) => {}
    :refused if @entries.has(id) => @refuse_item(id)
    :refused => @to_check.add(discrepancy(id, :unknown_id))
  }
}
