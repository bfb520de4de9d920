// The terms that the ledger's claims are worded in. None of this runs, and it's kept apart from the
// code that it judges, so that one slip can't change both.
part of ledger

pub spec fn Ledger.lists(self, found: Discrepancy) -> Bool { @to_check.has(:discrepancy(found)) }

// Whether an entry's files have changed only as they may in one step.
spec fn follows(before: Entry?, after: Entry?) -> Bool {
  was = before else return after is none
  now = after else return false
  (now.file == was.file or now.state == :unsent)
    and now.first_file == if was.file is none { now.file } else { was.first_file }
    and now.left_in()
      == if was.state == :unsent and now.state == :sent { was.file } else { was.left_in() }
}

spec fn has_same_files(was: Entry?, now: Entry?) -> Bool {
  now?.first_file == was?.first_file and now?.file == was?.file and now?.left_in() == was?.left_in()
}

// How many of a file's items are accepted or rejected.
spec fn answers_in(entries: Map<Id, Entry>, file: Int) -> Int {
  maps.count(entries, entry => {
    entry.state is :accepted | :rejected and (entry.file == file or entry.left_in() == file)
  })
}

spec fn is_in_answered_file(entry: Entry, entries: Map<Id, Entry>) -> Bool {
  (entry.file is some(file) and answers_in(entries, file) > 0)
    or (entry.left_in() is some(left) and answers_in(entries, left) > 0)
}

// Whether an item's latest file is partly answered, or any that it has left in.
spec fn Ledger.may_be_paid(self, id: Id) -> Bool {
  (@entries.get(id) is some(entry) and is_in_answered_file(entry, @entries)) or any file: Int {
    @history.was_resent(id, file) and answers_in(@entries, file) > 0
  }
}

// Whether refusing the file of an item whose state was `was` gives cause to check with the bank.
pub spec fn refusal_reveals(found: Discrepancy, was: State?) -> Bool {
  found.oddity == :not_sent and was is some(:accepted | :rejected)
}

spec fn says(answers: [Answer], id: Id, verdict: Verdict) -> Bool {
  answers.any(answer => answer.id == id and answer.verdict == verdict)
}

// Where an item should stand after these answers. It's none if the batch has no such item.
pub spec fn after_answers(was: State?, id: Id, answers: [Answer]) -> State? {
  if was is none or was == :accepted { return was }
  if says(answers, id, :accept) { return :accepted }
  if says(answers, id, :reject) { :rejected } else { was }
}

// Whether these answers give cause to check with the bank, about an item whose state was `was`.
pub spec fn reveals(answers: [Answer], found: Discrepancy, was: State?) -> Bool {
  accepts = says(answers, found.id, :accept)
  rejects = says(answers, found.id, :reject)
  match found.oddity {
    :unknown_id => was is none and (accepts or rejects)
    :not_sent => was == :unsent and (accepts or rejects)
    :contradicted =>
      was is not none and (accepts or was == :accepted) and (rejects or was == :rejected)
  }
}

// Whether the states already show all that the acknowledgment says.
spec fn Ledger.reflects(self, ack: Ack) -> Bool {
  every answer in ack.answers {
    state = @state_of(answer.id)
    state is none or state == :accepted or (state == :rejected and answer.verdict == :reject)
  }
}

spec fn tells(notices: [Notice], id: Id, status: Status) -> Bool {
  notices.any(notice => notice.id == id and notice.status == status)
}

// Whether a row says that the bank refused this file of an item's.
spec fn refuses_file(notice: Notice, entry: Entry, file: Int?) -> Bool {
  notice.status == :refused
    and file == if notice.file is none { entry.first_file } else { notice.file }
}

spec fn refuses_latest_file(notices: [Notice], id: Id, entry: Entry) -> Bool {
  notices.any(notice => notice.id == id and refuses_file(notice, entry, entry.file))
}

// Where an item should stand after an answers file. It's none if the batch has no such item.
spec fn after_notices(before: Entry?, id: Id, notices: [Notice]) -> State? {
  was = try before
  if was.state == :accepted or tells(notices, id, :accepted) { return :accepted }
  if tells(notices, id, :rejected) { return :rejected }
  if refuses_latest_file(notices, id, was) and was.state == :sent { :unsent } else { was.state }
}

// Whether an answers file gives cause to check with the bank, about an item that stood at `before`.
spec fn notices_reveal(notices: [Notice], found: Discrepancy, before: Entry?) -> Bool {
  accepts = tells(notices, found.id, :accepted)
  rejects = tells(notices, found.id, :rejected)
  was = before
    else return found.oddity == :unknown_id
      and (accepts or rejects or tells(notices, found.id, :refused))

  is_accepted = accepts or was.state == :accepted
  is_rejected = rejects or was.state == :rejected
  match found.oddity {
    :unknown_id => false
    :not_sent => (was.state == :unsent or refuses_latest_file(notices, found.id, was))
      and (is_accepted or is_rejected)
    :contradicted => is_accepted and is_rejected
  }
}

// Whether an answers file's row would move nothing.
spec fn Ledger.has_taken(self, notice: Notice) -> Bool {
  entry = @entries.get(notice.id) else return true
  match notice.status {
    :accepted => entry.state == :accepted
    :rejected => entry.state is :accepted | :rejected
    :refused => entry.state != :sent or not refuses_file(notice, entry, entry.file)
  }
}
