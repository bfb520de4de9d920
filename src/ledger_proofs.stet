// Nothing calls these functions, which exist only to be proved. A claim can't edit a ledger, so
// each of them makes the calls that a rule compares, and claims that the rule held.
part of ledger

// Two acknowledgments leave every item in the same state, whichever comes first.
pub fn order_is_ignored(ledger: Ledger, first: Ack, second: Ack, id: Id) -> Bool {
  claim result

  var in_order = copy ledger, swapped = copy ledger
  in_order.apply_ack(first)
  in_order.apply_ack(second)
  swapped.apply_ack(second)
  swapped.apply_ack(first)
  in_order.state_of(id) == swapped.state_of(id)
}

// A refusal and an acknowledgment race each other, and the clerk is told the same whichever wins.
pub fn race_is_ignored(ledger: Ledger, refused: [Id], ack: Ack, id: Id, concern: Concern) -> Bool {
  claim result

  var in_order = copy ledger, swapped = copy ledger
  in_order.mark_refused(refused)
  in_order.apply_ack(ack)
  swapped.apply_ack(ack)
  swapped.mark_refused(refused)

  proof same_entries_list_the_same_resends(in_order, swapped)
  prove every found: Discrepancy { in_order.lists(found) == swapped.lists(found) }

  in_order.state_of(id) == swapped.state_of(id)
    and in_order.to_check.has(concern) == swapped.to_check.has(concern)
}

// An answers file that's applied twice in a row adds nothing to the list the second time, whatever
// its rows say.
pub fn repeat_lists_nothing(ledger: Ledger, notices: [Notice], concern: Concern) -> Bool {
  claim result

  var once = copy ledger
  once.apply_notices(notices)
  var twice = copy once
  twice.apply_notices(notices)

  once.to_check.has(concern) == twice.to_check.has(concern)
}

// If the entries are the same, so are the files that are partly answered.
proof fn same_entries_list_the_same_resends(one: Ledger, other: Ledger) {
  require every id: Id { one.entries.get(id) == other.entries.get(id) }
  require every id: Id {
    every file: Int {
      one.history.was_resent(id, file) == other.history.was_resent(id, file)
    }
  }

  claim every id: Id {
    one.to_check.has(:sent_again(id)) == other.to_check.has(:sent_again(id))
  }

  prove every file: Int {
    answers_in(one.entries, file) == answers_in(other.entries, file)
  } by {
    permutation_of_equal_maps(one.entries, other.entries)
  }
}

// Notices that each reveal nothing new don't do so together.
proof fn done_notices_reveal_nothing(ledger: Ledger, notices: [Notice]) {
  require every notice in notices { ledger.is_done_with(notice) }

  claim every found: Discrepancy {
    news = news_in_notices(notices, found.id, ledger.entries.get(found.id))
    if reveals(news, found.oddity, ledger.state_of(found.id)) { ledger.lists(found) }
  }
}
