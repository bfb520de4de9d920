// The ledger, and the file that keeps it between runs. The file holds the batch and then each
// change, so a save costs only what's new, and a later run makes the same changes again.
import bytes { Bytes }
import io
import ./bank { Ack, Notice }
import ./batch { Batch, Id, Item }
import ./ledger { Ledger }
import ./log_file { LogFile }
import ./split { File }

data SavedBatch { items: List<Item> }
SavedBatch is Bytes { is_saved = true }

pub type Change =
  | filed(number: Int, ids: List<Id>)
  | sent(List<Id>)
  | refused(List<Id>)
  | acknowledged(Ack)
  | answers_file(List<Notice>)
  | old_answers_file(List<Notice>)  // only in a ledger from before the file column

// Saved ledgers have these names for the last three.
Change is Bytes {
  is_saved = true
  acknowledged as "answered"
  answers_file as "told"
  old_answers_file as "notified"
}

claim every saved: SavedBatch { bytes.try_decode<SavedBatch>(bytes.encode(saved)) == saved }
claim every change: Change { bytes.try_decode<Change>(bytes.encode(change)) == change }

fn make_change(edit ledger: Ledger, change: Change) {
  match change {
    :filed(number, ids) => ledger.put_in_file(number, ids)
    :sent(ids) => ledger.mark_sent(ids)
    :refused(ids) => ledger.mark_refused(ids)
    :acknowledged(ack) => ledger.apply_ack(ack)
    :old_answers_file(notices) => ledger.apply_notices(about_latest_files(notices, ledger))
    :answers_file(notices) => ledger.apply_notices(notices)
  }
}

// Before the file column, a refused row was about its item's latest file, and no repeat was saved.
fn about_latest_files(notices: [Notice], ledger: Ledger) -> List<Notice> {
  notices.map(notice => Notice { ..notice, file: ledger.entries.get(notice.id)?.file })
}

// Other modules can change the ledger only through these methods, so the file misses nothing.
pub type Books {
  pub readonly ledger: Ledger,
  pub readonly is_resumed: Bool = false,   // whether an earlier run started the ledger
  pub readonly failure: io.Error? = none,  // why a save failed, after which none is tried
  log: LogFile? = none,                    // none if the run keeps no ledger
  unsaved: List<u8>? = none,               // the changes since the last save, if one is due
}
  claim every method { @is_resumed == old @is_resumed }
  claim every method {
    @ledger.control == (old @ledger).control and every id: Id {
      @ledger.entries.get(id)?.amount == (old @ledger).entries.get(id)?.amount
    }
  }
  claim every method { old @failure is none or @failure is not none }

// Whether the ledger has the batch's items, with their amounts and its control totals.
pub spec fn Books.are_for(self, batch: Batch) -> Bool {
  @ledger.control == batch.control
    and every item in batch.items { @ledger.entries.get(item.id)?.amount == item.amount }
}

// Whether every change is in the file, if there is one.
pub spec fn Books.are_saved(self) -> Bool {
  @failure is none and (@log is none or @unsaved is none)
}

pub data AnotherBatch {}

// The books for a batch's first run. They're saved at `path`, if there is one.
pub fn start(batch: Batch, files: [File], path: Path?) -> Books {
  claim if succeeds { result.are_for(batch) and result.are_saved() }
  claim if succeeds { (result.log is none) == (path is none) }

  var ledger = Ledger(batch)
  changes = files.map(file => Change.filed(file.number, file.ids()))
  for change in changes { make_change(edit ledger, change) }
  place = path else return Books { ledger }

  var saved = bytes.encode(SavedBatch { items: batch.items })
  for change in changes { bytes.encode_to(change, edit saved) }
  Books { ledger, log: log_file.create(place, saved) }
}

// The books as the earlier runs left them. The file doesn't change until the first `save`.
pub fn resume(batch: Batch, path: Path) -> Books {
  claim if succeeds { result.are_for(batch) and result.log is not none }

  (log, saved) = log_file.open(path)
  var at = 0
  first = bytes.try_decode_at<SavedBatch>(saved, edit at) else fail log_file.Fault.damaged
  if first.items != batch.items { fail AnotherBatch {} }

  var ledger = Ledger(batch)
  while at < saved.size {
    change = bytes.try_decode_at<Change>(saved, edit at) else fail log_file.Fault.damaged
    make_change(edit ledger, change)
  }

  // A save is due even with no changes, since the last run may have been killed during its sync.
  Books { ledger, is_resumed: true, log, unsaved: some([]) }
}

// Makes a change now, and leaves it for the next save.
pub fn Books.record(edit self, change: Change) {
  claim Books.queue(_, change) called

  @queue(change)
  make_change(edit @ledger, change)
}

// Like `record`, but an answers file that was applied before doesn't even grow the ledger's file.
pub fn Books.record_if_new(edit self, change: Change) {
  before = copy @ledger
  make_change(edit @ledger, change)
  if @ledger != before { @queue(change) }
}

// Makes a change only once it's saved, and returns whether it was.
pub fn Books.record_ahead(edit self, change: Change) -> Bool {
  claim result == @are_saved()
  claim before Books.save(_) { Books.queue(_, change) returned _ }
  claim before make_change(_, _) { Books.save returned true }

  @queue(change)
  if not @save() { return false }
  make_change(edit @ledger, change)
  true
}

fn Books.queue(edit self, change: Change) {
  if @log is none { return }
  var unsaved = @unsaved.take() else []
  bytes.encode_to(change, edit unsaved)
  @unsaved = unsaved
}

// Returns whether every change so far is saved, which is always so if the run keeps no ledger.
pub fn Books.save(edit self) -> Bool {
  claim result == @are_saved() and result == (@failure is none)
  claim result or LogFile.append never returned _
  claim if result and @log is not none and old @unsaved is some(due) {
    any LogFile.append(_, data) returned _ { data == due }
  }

  if @failure is not none { return false }
  edit log = @log else return true
  unsaved = @unsaved.take() else return true
  log.append(unsaved) catch e {
    @failure = e
    return false
  }

  true
}
