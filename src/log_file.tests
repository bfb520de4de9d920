import system { FakeDisk }
import unix { FileControl }

with Fs, Disk, FileInfo, FileControl = FakeDisk.new()

fn contents() -> List<u8> { open("log").1 }

fn save_two_pieces() {
  var log = create("log", "one ")
  log.append("two")
}

test "what's appended is read back, over several turns" {
  save_two_pieces()
  {
    var log = open("log").0
    log.append(" three")
  }

  expect contents() == "one two three".bytes
}

test "a file that another run holds can't be opened or made, even if it's new" {
  if each(false, true) { save_two_pieces() }
  _held = if io.exists("log") { open("log").0 } else { create("log", "one") }
  before = copy Fs.files["log"]
  expect open("log") fails Fault.in_use
  expect create("log", "other") fails Fault.in_use
  expect Fs.files["log"] == before and io.list_names(".") == ["log"]
}

test "a file that's empty or of another kind is refused" {
  Fs.files["log"] = []
  expect contents() fails Fault.empty
  Fs.files["log"] = copy each("id", "id,payee,amount\np1,Ann Lee,400.00\np2,Bo,1\n").bytes
  expect contents() fails Fault.not_a_ledger
}

fn fault_found() -> Fault? {
  _ = contents() catch Fault(fault) { return fault }
  none
}

test "any changed bit, and any lost end, is refused" {
  save_two_pieces()
  whole = copy Fs.files["log"]
  for at in 0..whole.size {
    fault: Fault = if at < signature.size { :not_a_ledger } else { :damaged }
    for bit in 0..8 {
      Fs.files["log"] = whole
      Fs.files["log"][at] ^= u8(1 << bit)
      expect fault_found() == fault
    }

    if at > 0 {
      Fs.files["log"] = copy whole[..at]
      expect fault_found() == fault
    }
  }
}

test "the part that a crash left is dropped by the next save" {
  save_two_pieces()
  whole = copy Fs.files["log"]
  Fs.files["log"].extend(" thr")
  var log = open("log").0
  log.append("")
  expect Fs.files["log"] == whole
}

test "a power cut at any moment keeps what was saved, and no part of a piece" {
  long = "x".repeat(5000)
  Disk.power_loss_after = each(0..16)
  var confirmed = 0
  {
    var log = create("log", "one ")
    confirmed = 1
    log.append(long)
    confirmed = 2
    log.append(" end")
    confirmed = 3
  } catch _ {}

  Disk.restart(each(0..12))
  stages: List<Text> = ["nothing", "one ", "one {long}", "one {long} end"]
  found = if io.exists("log") { contents().utf8_lossy() } else { "nothing" }
  expect stages[confirmed..].has(found)
}

test "a file that can't be made leaves nothing behind" {
  Fs.failing_changes = [each(0..6)]
  expect create("log", "one") fails io.Error { .. }
  expect io.list_names(".").is_empty()
}

test "a save that fails leaves the file as it was" {
  var log = create("log", "one ")
  before = copy Fs.files["log"]
  Fs.failing_changes = [each(0..4)]
  expect log.append("two") fails io.Error { .. }
  expect Fs.files["log"] == before
  expect open("log") fails Fault.in_use
}

test "a disk on which every sync fails leaves the file as it was" {
  var log = create("log", "one ")
  before = copy Fs.files["log"]
  Fs.syncs_before_failure = 0
  expect log.append("two") fails io.Error { may_be_partly_done: false, .. }
  expect Fs.files["log"] == before
}

test "a save that can't be taken back says so, and leaves the file whole" {
  {
    var log = create("log", "one ")
    Fs.syncs_before_failure = 1
    expect log.append("two") fails io.Error { may_be_partly_done: true, .. }
  }

  Fs.syncs_before_failure = none
  expect contents() == "one two".bytes
}

test "a full disk leaves the file as it was" {
  var log = create("log", "one ")
  before = copy Fs.files["log"]
  Fs.free_bytes = 1
  expect log.append("two") fails io.Error { reason: :full, may_be_partly_done: false, .. }
  expect Fs.files["log"] == before
}

test "a save fails if the file has been removed" {
  var log = create("log", "one ")
  io.remove("log")
  expect log.append("two") fails io.Error { reason: :missing, .. }
}
