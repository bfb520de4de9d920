// The terms that the ledger's claims are worded in. None of this runs, and it's kept apart from the
// code that it judges, so that one slip can't change both.
part of ledger

pub spec fn Ledger.lists(self, found: Discrepancy) -> Bool { @to_check.has(:discrepancy(found)) }

// Whether an entry's files have changed only as they may in one step.
spec fn follows(before: Entry?, after: Entry?) -> Bool {
  was = before else return after is none
  now = after else return false
  (now.file == was.file or now.state == :unsent)
    and now.first_file == if was.file is none { now.file } else { was.first_file }
    and now.left_in()
      == if was.state == :unsent and now.state == :sent { was.file } else { was.left_in() }
}

spec fn has_same_files(was: Entry?, now: Entry?) -> Bool {
  now?.first_file == was?.first_file
    and now?.file == was?.file
    and now?.has_left == was?.has_left
    and now?.earlier_files == was?.earlier_files
}

// How many of a file's items are accepted or rejected.
spec fn answers_in(entries: Map<Id, Entry>, file: Int) -> Int {
  maps.count(entries, entry => {
    entry.state is :accepted | :rejected and (entry.file == file or entry.left_in() == file)
  })
}

spec fn is_in_answered_file(entry: Entry, entries: Map<Id, Entry>) -> Bool {
  (entry.file is some(file) and answers_in(entries, file) > 0)
    or (entry.left_in() is some(left) and answers_in(entries, left) > 0)
}

// Whether an item's latest file is partly answered, or any that it has left in.
spec fn Ledger.may_be_paid(self, id: Id) -> Bool {
  (@entries.get(id) is some(entry) and is_in_answered_file(entry, @entries)) or any file: Int {
    @history.was_resent(id, file) and answers_in(@entries, file) > 0
  }
}

// Whether refusing the file of an item whose state was `was` gives cause to check with the bank.
pub spec fn refusal_reveals(found: Discrepancy, was: State?) -> Bool {
  found.oddity == :not_sent and was is some(:accepted | :rejected)
}

// What the bank has said of one item. An acknowledgment and an answers file both come down to this,
// so one set of rules covers them.
pub spec data News { accepts: Bool, rejects: Bool, refuses: Bool }

pub spec fn news_in_ack(answers: [Answer], id: Id) -> News {
  News {
    accepts: answers.any(answer => answer.id == id and answer.verdict == :accept),
    rejects: answers.any(answer => answer.id == id and answer.verdict == :reject),
    refuses: false,
  }
}

// A refusal counts if it's about the item's latest file, or if the batch has no such item.
spec fn news_in_notices(notices: [Notice], id: Id, entry: Entry?) -> News {
  News {
    accepts: notices.any(notice => notice.id == id and notice.status == :accepted),
    rejects: notices.any(notice => notice.id == id and notice.status == :rejected),
    refuses: notices.any(notice => notice.id == id and refuses_latest_file(notice, entry)),
  }
}

// Whether a notice says that the bank refused this file of an item's.
spec fn refuses_file(notice: Notice, entry: Entry, file: Int?) -> Bool {
  notice.status == :refused
    and file == if notice.file is none { entry.first_file } else { notice.file }
}

spec fn refuses_latest_file(notice: Notice, entry: Entry?) -> Bool {
  known = entry else return notice.status == :refused
  refuses_file(notice, known, known.file)
}

// Where an item should stand after the news. It's none if the batch has no such item.
pub spec fn state_after(was: State?, news: News) -> State? {
  if was is none { return none }
  if was == :accepted or news.accepts { return :accepted }
  if news.rejects { return :rejected }
  if news.refuses and was == :sent { :unsent } else { was }
}

// Whether the news gives this cause to check with the bank, about an item whose state was `was`.
pub spec fn reveals(news: News, oddity: Oddity, was: State?) -> Bool {
  if was is none {
    return oddity == :unknown_id and (news.accepts or news.rejects or news.refuses)
  }

  is_accepted = news.accepts or was == :accepted
  is_rejected = news.rejects or was == :rejected
  match oddity {
    :unknown_id => false
    :not_sent => (was == :unsent or news.refuses) and (is_accepted or is_rejected)
    :contradicted => is_accepted and is_rejected
  }
}

// Whether the news would leave its item where it is.
spec fn Ledger.has_taken(self, id: Id, news: News) -> Bool {
  state_after(@state_of(id), news) == @state_of(id)
}

spec fn Ledger.has_taken_ack(self, ack: Ack) -> Bool {
  every id: Id { @has_taken(id, news_in_ack(ack.answers, id)) }
}

spec fn Ledger.has_taken_notice(self, notice: Notice) -> Bool {
  @has_taken(notice.id, news_in_notices([notice], notice.id, @entries.get(notice.id)))
}

// Whether a notice would neither move its item nor add to the list.
spec fn Ledger.is_done_with(self, notice: Notice) -> Bool {
  news = news_in_notices([notice], notice.id, @entries.get(notice.id))
  @has_taken_notice(notice) and every oddity: Oddity {
    if reveals(news, oddity, @state_of(notice.id)) { @lists(Discrepancy { id: notice.id, oddity }) }
  }
}
