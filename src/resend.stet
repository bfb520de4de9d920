// Decides which items the clerk should send again.
import ./batch { Batch, Id, Item }
import ./ledger { Ledger, State }
import ./reconcile { Ending }
import ./split { File }

table needs_resend(state: State?, ending: Ending) -> Bool {
  some(:unsent) | :nothing_waiting or :wait_expired or :bank_unreachable => true
  some(:sent)   | :wait_expired => true
  _             | _             => false
}

pub fn items_to_resend(batch: Batch, ledger: Ledger, ending: Ending) -> List<Item> {
  // Nobody is paid twice: an item is listed only if the bank never took it, or had the whole wait
  // to answer and didn't.
  claim every item in result {
    state = ledger.state_of(item.id)
    batch.items.has(item) and (state == :unsent or (state == :sent and ending == :wait_expired))
  }

  // Nor is anybody listed twice.
  claim result.all_distinct(item => item.id)

  // Nobody is forgotten, whether the wait expired or the run ended early with nothing waiting.
  claim if ending == :wait_expired or (ending == :nothing_waiting and ledger.waiting == 0) {
    every item in batch.items {
      if ledger.state_of(item.id) is some(:unsent | :sent) { result.has(item) }
    }
  }

  // A refused file's items don't depend on the bank's answers, so only a signal keeps them off.
  claim if ending == :interrupted {
    result.is_empty()
  } else {
    every item in batch.items {
      if ledger.state_of(item.id) == :unsent { result.has(item) }
    }
  }

  batch.items.filter(item => needs_resend(ledger.state_of(item.id), ending))
}

spec fn is_in_doubt(id: Id, files: [File], ledger: Ledger) -> Bool {
  ledger.state_of(id) == :unsent and any file in files {
    file.items.any(item => item.id == id)
      and file.items.any(item => ledger.state_of(item.id) is some(:accepted | :rejected))
  }
}

// The unsent items of files that the bank has partly answered. It evidently read those files, even
// if it refused them.
pub fn ids_in_doubt(files: [File], ledger: Ledger) -> Set<Id> {
  claim every id: Id { result.has(id) == is_in_doubt(id, files, ledger) }

  var ids = Set<Id>()
  for done, file in files {
    invariant every id: Id { ids.has(id) == is_in_doubt(id, files[..done], ledger) }

    if file.items.any(item => ledger.state_of(item.id) is some(:accepted | :rejected)) {
      ids.extend(
        file.items.filter(item => ledger.state_of(item.id) == :unsent).map(item => item.id)
      )
    }
  }

  ids
}
