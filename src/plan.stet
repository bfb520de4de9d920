// Picks what a run sends, and in which files. Nothing here changes the ledger or uses a port.
import ./batch { Batch }
import ./ledger { Ledger }
import ./split { File, Limits }

// A first run sends the whole batch.
pub fn first_files(batch: Batch, limits: Limits) -> List<File> {
  split.into_files(batch.items, limits)
}

// --resend sends the items that are safe to send, in new files.
pub fn resend_files(batch: Batch, ledger: Ledger, limits: Limits) -> List<File> {
  claim if succeeds {
    result.flat_map(file => file.items)
      == batch.items.filter(item => ledger.is_safe_to_send(item.id))
  }

  claim if succeeds {
    every file in result { split.is_within(file.items, limits) }
  }

  // No file's number is used again.
  claim if succeeds {
    every index, file in result { file.number == ledger.highest_file + index + 1 }
  }

  items = batch.items.filter(item => ledger.is_safe_to_send(item.id))
  split.into_files(items, limits, ledger.highest_file)
}
