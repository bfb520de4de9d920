// A file that only grows, that one run holds at a time, and that a crash leaves whole.
//
// Its header gives the size and the checksum of what's saved. New bytes are synced before the
// header counts them. So whatever lies past that size is a save that never finished, and anything
// short of it is damage. The header lies in one sector, which a disk writes whole or not at all.
import crc
import io
import system { FsError }
import unix { FileInfo }

const signature = "reconcile ledger 1\n"
const header_size = signature.size + 12

pub table Fault | message: Str {
  in_use        | "another run is using the ledger"
  empty         | "the ledger is empty"
  not_a_ledger  | "the file that --ledger names is not a ledger"
  damaged       | "the ledger is damaged"
}

// What a header says about the bytes that follow it.
data Extent { size: Size = 0, checksum: u32 = 0 }

fn Extent.followed_by(self, data: [u8]) -> Extent {
  Extent { size: @size + data.size, checksum: crc.crc32c(@checksum, data) }
}

fn Extent.header(self) -> List<u8> {
  concat([signature, u64(@size).be_bytes(), @checksum.be_bytes()])
}

fn Extent.end(self) -> Int { header_size + @size }

// The lock is on the file itself, so it holds under any name, and ends when the run does.
pub type LogFile { file: io.File, saved: Extent }

fn lock(file: io.File) {
  file.lock(wait: 0s) catch io.Error { reason: :busy, .. } { fail Fault.in_use }
}

// The file is whole and locked before it has its name. `io.save_new` would leave a moment in which
// another run could take it over.
pub fn create(path: Path, data: [u8]) -> LogFile {
  name = path.name() else fail io.error(path, :is_folder)
  if path.display().ends_with("/") { fail io.error(path, :is_folder) }
  folder = match FileInfo.open_parent(path, :manage) {
    :ok(handle) => handle
    :failed(reason) => fail io.error(path, reason)
  }

  draft = match Disk.draft(folder, name.bytes, :nothing, 0o666) {
    :ok(handle) => io.File.of(handle, path.display())
    :failed(reason) => fail_to_create(path, reason)
  }

  saved = Extent {}.followed_by(data)
  publish(draft, path, saved, data) catch e {
    discard(draft, path) catch _ {}  // The clerk needs the first failure.
    fail e
  }

  LogFile { file: draft, saved }
}

fn fail_to_create(path: Path, reason: FsError) -> never {
  if reason is :busy | :exists { fail Fault.in_use }
  fail io.error(path, reason)
}

fn publish(draft: io.File, path: Path, extent: Extent, data: [u8]) {
  lock(draft)
  draft.write_at(0, extent.header())
  draft.write_at(header_size, data)
  draft.sync()
  match Disk.publish(draft.handle, even_if_canceled: true, stays_open: true) {
    :done => io.sync_parent(path)
    :failed(reason) => fail_to_create(path, reason)
    :timed_out | :canceled | :malformed => fail io.error(path, :other)
  }
}

// A draft that failed may already have its name, or another run's ledger may.
fn discard(draft: io.File, path: Path) {
  _ = Disk.unlink(draft.handle)
  if io.stat(path) is some(named) and named.is_same_file(draft.stat()) { io.remove(path) }
}

// Returns the file and all that's saved in it, and changes nothing.
pub fn open(path: Path) -> (LogFile, List<u8>) {
  file = io.open_to_write(path, create: false)
  lock(file)
  size = file.size()
  if size == 0 { fail Fault.empty }
  if file.read_exact(0, signature.size) != copy signature.bytes { fail Fault.not_a_ledger }
  header = file.read_exact(0, header_size) else fail Fault.damaged
  saved_size = header.be64(signature.size) else fail Fault.damaged
  if saved_size > size - header_size { fail Fault.damaged }
  data = file.read_exact(header_size, Int(saved_size)) else fail Fault.damaged
  saved = Extent {}.followed_by(data)
  if saved.header() != header { fail Fault.damaged }

  // The run that made the file may have been killed before its name was durable.
  io.sync_parent(path)
  (LogFile { file, saved }, data)
}

// When this returns, `data` and all before it are durable, even if `data` is empty. If it fails,
// the file is as it was, unless the failure says `may_be_partly_done`. It's then still whole, with
// or without `data`.
pub fn LogFile.append(edit self, data: [u8]) {
  // A header that counts bytes which a power cut can still take would leave the file damaged.
  claim before LogFile.write_header(_, _) { LogFile.write_at_end returned _ }
  claim if succeeds { LogFile.write_header returned _ }

  grown = @saved.followed_by(data)
  var is_header_touched = false
  {
    @write_at_end(data)
    is_header_touched = true
    @write_header(grown)
  } catch e {
    fail io.Error { ..e, may_be_partly_done: not @roll_back(is_header_touched) }
  }

  @saved = grown
}

// Returns whether the file is as it was. A cut can work even though its sync fails.
fn LogFile.roll_back(edit self, is_header_touched: Bool) -> Bool {
  {
    if is_header_touched { @restore_header() }
    @cut_to(@saved.end())
  } catch _ {}

  (@file.size() == @saved.end()) catch _ { false }
}

fn LogFile.write_at_end(self, data: [u8]) {
  claim after io.File.write_at(_, _, _) returned _ { fails or io.File.sync returned _ }

  // Bytes whose sync once failed can stay lost, even if they're written again, until they're cut.
  if @file.size() > @saved.end() { @file.resize(@saved.end()) }
  @file.write_at(@saved.end(), data)
  @file.sync()
}

fn LogFile.write_header(self, extent: Extent) {
  claim after io.File.write_at(_, _, _) returned _ { fails or io.File.sync returned _ }

  @file.write_at(0, extent.header())
  @file.sync()
}

// This cuts nothing, since the disk may have the new header until the old one is durable.
fn LogFile.restore_header(edit self) {
  @cut_to(@file.size())
  @write_header(@saved)
}

// After a failed sync, only a new handle can change the file. It keeps the lock.
fn LogFile.cut_to(edit self, size: Int) {
  match Disk.truncate_and_reopen(@file.handle, size) {
    :ok(handle) => @file = io.File.of(handle, @file.name)
    :failed(reason) => fail @file.error(reason)
  }
}
