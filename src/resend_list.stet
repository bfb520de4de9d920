// Picks the items for the report's list to resend. That's advice to the clerk, and may include sent
// ones. What --resend really sends is picked in plan.stet.
import ./batch { Batch, Item }
import ./ledger { Ledger, State }
import ./reconcile { Ending }

table needs_resend(state: State?, ending: Ending) -> Bool {
  some(:unsent) | :nothing_waiting or :wait_expired or :bank_unreachable => true
  some(:sent)   | :wait_expired => true
  _             | _             => false
}

pub fn items_to_resend(batch: Batch, ledger: Ledger, ending: Ending) -> List<Item> {
  // Nobody is paid twice: an item is listed only if the bank never took it, or had the whole wait
  // to answer and didn't.
  claim every item in result {
    state = ledger.state_of(item.id)
    batch.items.has(item) and (state == :unsent or (state == :sent and ending == :wait_expired))
  }

  // Nor is anybody listed twice.
  claim result.all_distinct(item => item.id)

  // Nobody is forgotten, whether the wait expired or the run ended early with nothing waiting.
  claim if ending == :wait_expired or (ending == :nothing_waiting and ledger.waiting == 0) {
    every item in batch.items {
      if ledger.state_of(item.id) is some(:unsent | :sent) { result.has(item) }
    }
  }

  // A refused file's items don't depend on the bank's answers, so only a signal or a failed save
  // keeps them off.
  claim if ending is :interrupted | :save_failed {
    result.is_empty()
  } else {
    every item in batch.items {
      if ledger.state_of(item.id) == :unsent { result.has(item) }
    }
  }

  batch.items.filter(item => needs_resend(ledger.state_of(item.id), ending))
}
