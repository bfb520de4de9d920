// Decides which items the clerk should send again.
import ./batch { Item }
import ./ledger { Ledger, State }
import ./reconcile { Ending }

table needs_resend(state: State?, ending: Ending) -> Bool {
  some(:unsent) | :nothing_waiting or :wait_expired or :bank_unreachable => true
  some(:sent)   | :wait_expired => true
  _             | _             => false
}

pub fn items_to_resend(items: [Item], ledger: Ledger, ending: Ending) -> List<Item> {
  // Nobody is paid twice: an item is listed only if the bank never took it, or had the whole wait
  // to answer and didn't.
  claim every item in result {
    state = ledger.state_of(item.id)
    items.has(item) and (state == :unsent or (state == :sent and ending == :wait_expired))
  }

  // Nobody is forgotten.
  claim if ending == :wait_expired {
    every item in items {
      if ledger.state_of(item.id) is some(:unsent | :sent) { result.has(item) }
    }
  }

  items.filter(item => needs_resend(ledger.state_of(item.id), ending))
}
