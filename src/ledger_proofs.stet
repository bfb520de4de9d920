// Nothing calls these functions, which exist only to be proved. A claim can't edit a ledger, so
// each of them makes the calls that a rule compares, and claims that the rule held.
part of ledger

// Two acknowledgments leave every item in the same state, whichever comes first.
pub fn order_is_ignored(ledger: Ledger, first: Ack, second: Ack, id: Id) -> Bool {
  claim result

  var in_order = copy ledger, swapped = copy ledger
  in_order.apply_ack(first)
  in_order.apply_ack(second)
  swapped.apply_ack(second)
  swapped.apply_ack(first)
  in_order.state_of(id) == swapped.state_of(id)
}

// A refusal and an acknowledgment race each other, and the clerk is told the same whichever wins.
pub fn race_is_ignored(ledger: Ledger, refused: [Id], ack: Ack, id: Id, concern: Concern) -> Bool {
  claim result

  var in_order = copy ledger, swapped = copy ledger
  in_order.mark_refused(refused)
  in_order.apply_ack(ack)
  swapped.apply_ack(ack)
  swapped.mark_refused(refused)

  // The same files end up partly answered, so the same resent items are listed.
  prove every other: Id { in_order.entries.get(other) == swapped.entries.get(other) }
  prove every file: Int {
    answers_in(in_order.entries, file) == answers_in(swapped.entries, file)
  } by {
    permutation_of_equal_maps(in_order.entries, swapped.entries)
  }

  prove every other: Id {
    every file: Int {
      in_order.history.was_resent(other, file) == swapped.history.was_resent(other, file)
    }
  }

  prove every file: Int {
    in_order.history.is_answered(file) == swapped.history.is_answered(file)
  }

  prove every other: Id {
    in_order.to_check.has(:sent_again(other)) == swapped.to_check.has(:sent_again(other))
  }

  prove every found: Discrepancy { in_order.lists(found) == swapped.lists(found) }

  in_order.state_of(id) == swapped.state_of(id)
    and in_order.to_check.has(concern) == swapped.to_check.has(concern)
}
