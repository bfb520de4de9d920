// All that a run does before anything is sent: it reads the clerk's files, starts or resumes the
// books, and records the files that plan.stet picks.
import io
import ./answers_csv
import ./bank { Notice }
import ./batch { Batch }
import ./batch_csv
import ./books { Books }
import ./ledger { Ledger }
import ./log_file
import ./options { Options }
import ./plan
import ./split { File, Oversized }

// Why a run is refused before anything is sent.
pub data CannotStart { message: Text }

pub fn read_batch(options: Options) -> Batch {
  text = io.read_text(options.batch.path()) catch e { fail CannotStart { message: "{e}" } }
  batch = batch_csv.parse(text) catch e { fail CannotStart { message: "{e}" } }
  if options.control_count is some(count) and count != batch.control.count {
    fail CannotStart { message: "the batch has {batch.control}, but --control-count is {count}" }
  }

  if options.control_total is some(total) and total != batch.control.amount {
    fail CannotStart { message: "the batch has {batch.control}, but --control-total is {total}" }
  }

  batch
}

pub spec fn are_within_limits(files: [File], options: Options) -> Bool {
  every file in files {
    file.items.size <= options.max_count
      and file.items.sum(item => item.amount.units) <= options.max_amount.units
  }
}

// The books that a run begins with, and the files that it's to send.
pub data Setup { books: Books, files: List<File> }

pub fn set_up(batch: Batch, options: Options) -> Setup {
  // A first run sends the batch's items, and a later one sends nothing without --resend.
  claim if succeeds { result.books.is_resumed == (io.exists returned true) }
  claim if succeeds and not result.books.is_resumed {
    result.files.flat_map(file => file.items) == batch.items
      and options.acks is none
      and not options.resend
  }

  claim if succeeds and result.books.is_resumed and not options.resend { result.files.is_empty() }
  claim if succeeds {
    result.books.are_for(batch) and are_within_limits(result.files, options)
  }

  // No run sends an item that isn't the batch's.
  claim if succeeds {
    every item in result.files.flat_map(file => file.items) { batch.items.has(item) }
  }

  // Without --ledger nothing is saved, and a run that can't start has made no save that worked.
  claim if options.ledger is none { log_file.create never called and log_file.open never called }
  claim if fails {
    log_file.create never returned _ and log_file.LogFile.append never returned _
  }

  path = options.ledger?.path()
  (if path is some(found) and io.exists(found) {
    set_up_later_run(batch, found, options)
  } else {
    set_up_first_run(batch, path, options)
  }) catch e {
    fail match e {
      CannotStart(why) => why
      Oversized { item } => CannotStart {
        message: "item {item.id} is for {item.amount}, but a file may hold {options.max_amount}",
      }
      io.Error(error) => CannotStart { message: "the ledger can't be read or saved: {error}" }
      log_file.Fault(fault) => CannotStart { message: fault.message }
      books.AnotherBatch(_) => CannotStart { message: "the ledger is for another batch" }
    }
  }
}

fn set_up_first_run(batch: Batch, path: Path?, options: Options) -> Setup {
  // A mistyped path would otherwise pay everyone again.
  if options.acks is not none or options.resend {
    fail CannotStart { message: "there's no ledger to go on from, which --acks and --resend need" }
  }

  files = plan.first_files(batch, options.limits())
  Setup { books: books.start(batch, files, path), files }
}

fn set_up_later_run(batch: Batch, path: Path, options: Options) -> Setup {
  claim if succeeds { result.books.is_resumed and result.books.are_for(batch) }
  claim if succeeds { are_within_limits(result.files, options) }
  claim if succeeds {
    every item in result.files.flat_map(file => file.items) { batch.items.has(item) }
  }

  claim if succeeds and not options.resend { result.files.is_empty() }
  claim if succeeds and options.resend { record_resend returned result.files }
  claim before record_resend(_, _, _) { options.acks is none or Books.record_if_new returned _ }
  claim if fails { log_file.LogFile.append never returned _ }

  var resumed = books.resume(batch, path)
  if options.acks is some(file) { record_answers(edit resumed, file.path()) }
  files = if options.resend { record_resend(edit resumed, batch, options) } else { [] }

  // This comes last, since a run that can't start has to leave the ledger as it was.
  save_first_changes(edit resumed)
  Setup { books: resumed, files }
}

fn record_answers(edit resumed: Books, path: Path) {
  notices = read_answers(path, resumed.ledger)
  warn_of_outdated(notices, resumed.ledger)
  resumed.record_if_new(:answers_file(notices))
}

fn read_answers(path: Path, ledger: Ledger) -> List<Notice> {
  text = io.read_text(path) catch e { fail CannotStart { message: "{e}" } }
  answers_csv.parse(text, ledger) catch e { fail CannotStart { message: "{path.display()}: {e}" } }
}

fn warn_of_outdated(notices: [Notice], ledger: Ledger) {
  count = notices.count(notice => ledger.is_outdated(notice))
  if count == 0 { return }
  io.print_error("""
    reconcile: skipped {count.with_noun("refused row", "refused rows")} about an earlier file.
    A new refusal needs the number of the file that the bank refused, in a column named file.
    """)
}

fn record_resend(edit resumed: Books, batch: Batch, options: Options) -> List<File> {
  claim if succeeds {
    any plan.resend_files(given, ledger, _) returned files {
      given == batch and identical(ledger, (old resumed).ledger) and files == result
    }
  }

  claim if succeeds { are_within_limits(result, options) }
  claim resumed.is_resumed == (old resumed).is_resumed
  claim if (old resumed).are_for(batch) { resumed.are_for(batch) }

  files = plan.resend_files(batch, resumed.ledger, options.limits())
  for file in files { resumed.record(:filed(file.number, file.ids())) }
  files
}

// A save that couldn't be taken back doesn't fail here. It's reported like one that fails midway.
fn save_first_changes(edit resumed: Books) {
  _ = resumed.save()
  if resumed.failure is some(failure) and not failure.may_be_partly_done { fail failure }
}
