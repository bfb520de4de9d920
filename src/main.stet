// The command line: reads the batch, runs it against the fake bank, and prints the report.
import cli
import io
import sockets
import system
import tasks
import ./answers_csv
import ./bank { Bank, Notice }
import ./batch { Amount, Batch, Item, Money, hides_nothing }
import ./batch_csv
import ./books { Books }
import ./fake_bank { FakeBank, Habits, Percent }
import ./ledger { Ledger }
import ./log_file
import ./reconcile { Event, Progress }
import ./report
import ./split

const needs_attention: u8 = 1
const nothing_sent: u8 = 2
const record_lost: u8 = 3  // The report couldn't be written, or the ledger saved.

// The report may be the only record of who was paid. So signals are caught, without a break, from
// before the first file leaves until the report has been written.
claim before reconcile.run(_, _, _) inside sockets.until_signal { true }
claim before io.write_stdout(_) inside sockets.until_signal { reconcile.run returned _ }

// Sends a batch of payouts to a fake bank, and prints where each one stands.
data Options {
  batch: cli.File,          // a CSV file with the columns id, payee and amount
  max_count: split.Count,   // the most items that a file may hold
  max_amount: Amount,       // the most that a file's amounts may add up to
  control_count: Int?,      // send nothing unless the batch has this many items
  control_total: Money?,    // send nothing unless its amounts add up to this
  ledger: cli.File?,        // start a ledger here, or go on from the one that's here
  acks: cli.File?,          // first apply the answers in this CSV file of ids and statuses
  resend: Bool,             // send the ledger's unsent items, unless they may have been paid
  wait: Duration = 2s,      // how long to wait for answers after the last file is sent
  verbose: Bool,            // print each file and acknowledgment on standard error
  seed: Int = 1,            // fake bank: the seed for its choices
  delay: Duration = 500ms,  // fake bank: the longest that an acknowledgment takes
  refuse: Percent = 0,      // fake bank: the chance that it refuses a file
  reject: Percent = 10,     // fake bank: the chance that it rejects an item
  repeat: Percent = 20,     // fake bank: the chance that an acknowledgment comes twice
  lose: Percent = 0,        // fake bank: the chance that an acknowledgment never comes
}

Options is cli.Cli {
  batch as "BATCH",
  max_count as "--max-count N",
  max_amount as "--max-amount AMOUNT",
  control_count as "--control-count N",
  control_total as "--control-total AMOUNT",
  ledger as "--ledger PATH",
  acks as "--acks FILE",
  verbose as "-v --verbose",
  refuse as "--refuse PERCENT",
  reject as "--reject PERCENT",
  repeat as "--repeat PERCENT",
  lose as "--lose PERCENT"
}

// Why a run can't begin.
type Refusal { message: Text }

fn read_batch(options: Options) -> Batch {
  text = io.read_text(options.batch.path()) catch e { fail Refusal { message: "{e}" } }
  batch = batch_csv.parse(text) catch e { fail Refusal { message: "{e}" } }
  if options.control_count is some(count) and count != batch.control.count {
    fail Refusal { message: "the batch has {batch.control}, but --control-count is {count}" }
  }

  if options.control_total is some(total) and total != batch.control.amount {
    fail Refusal { message: "the batch has {batch.control}, but --control-total is {total}" }
  }

  batch
}

fn read_answers(path: Path, ledger: Ledger) -> List<Notice> {
  text = io.read_text(path) catch e { fail Refusal { message: "{e}" } }
  answers_csv.parse(text, ledger) catch e { fail Refusal { message: "{path.display()}: {e}" } }
}

fn outdated_warning(count: Int) -> Text {
  """
    reconcile: skipped {count.with_noun("refused row", "refused rows")} about an earlier file.
    A new refusal needs the number of the file that the bank refused, in a column named file.
    """
}

spec fn are_within_limits(files: [split.File], options: Options) -> Bool {
  every file in files {
    file.items.size <= options.max_count
      and file.items.sum(item => item.amount.units) <= options.max_amount.units
  }
}

fn split_items(items: [Item], highest_file: Int, options: Options) -> List<split.File> {
  claim if succeeds { are_within_limits(result, options) }

  limits = split.Limits { max_count: options.max_count, max_amount: options.max_amount }
  split.into_files(items, limits, highest_file) catch e {
    fail Refusal {
      message: "item {e.item.id} is for {e.item.amount}, but a file may hold {limits.max_amount}",
    }
  }
}

// The books that a run begins with, and the files that it's to send.
type Plan { books: Books, files: List<split.File> }

fn make_plan(batch: Batch, options: Options) -> Plan {
  // A first run sends the batch's items, and a later one sends nothing without --resend.
  claim if succeeds { result.books.is_resumed == (io.exists returned true) }
  claim if succeeds and not result.books.is_resumed {
    result.files.flat_map(file => file.items) == batch.items
      and options.acks is none
      and not options.resend
  }

  claim if succeeds and result.books.is_resumed and not options.resend { result.files.is_empty() }
  claim if succeeds {
    result.books.are_for(batch) and are_within_limits(result.files, options)
  }

  // Without --ledger nothing is saved, and a refusal follows no save that worked.
  claim if options.ledger is none { log_file.create never called and log_file.open never called }
  claim if fails {
    log_file.create never returned _ and log_file.LogFile.append never returned _
  }

  path = options.ledger?.path()
  (if path is some(found) and io.exists(found) {
    plan_later_run(batch, found, options)
  } else {
    plan_first_run(batch, path, options)
  }) catch e {
    fail match e {
      Refusal(refusal) => refusal
      io.Error(error) => Refusal { message: "the ledger can't be read or saved: {error}" }
      log_file.Fault(fault) => Refusal { message: fault.message }
      books.AnotherBatch(_) => Refusal { message: "the ledger is for another batch" }
    }
  }
}

fn plan_first_run(batch: Batch, path: Path?, options: Options) -> Plan {
  // A mistyped path would otherwise pay everyone again.
  if options.acks is not none or options.resend {
    fail Refusal { message: "there's no ledger to go on from, which --acks and --resend need" }
  }

  files = split_items(batch.items, 0, options)
  Plan { books: books.start(batch, files, path), files }
}

fn plan_later_run(batch: Batch, path: Path, options: Options) -> Plan {
  claim if succeeds { result.books.is_resumed and result.books.are_for(batch) }
  claim if succeeds { are_within_limits(result.files, options) }
  claim if succeeds and not options.resend { result.files.is_empty() }
  claim if succeeds and options.resend { file_again returned result.files }
  claim before file_again(_, _, _) { options.acks is none or Books.record_if_new returned _ }
  claim if fails { log_file.LogFile.append never returned _ }

  var resumed = books.resume(batch, path)
  if options.acks is some(file) {
    notices = read_answers(file.path(), resumed.ledger)
    outdated = notices.count(notice => resumed.ledger.is_outdated(notice))
    if outdated > 0 { io.print_error(outdated_warning(outdated)) }
    resumed.record_if_new(:answers_file(notices))
  }

  files = if options.resend { file_again(batch, edit resumed, options) } else { [] }

  // This comes last, since a refusal has to leave the ledger as it was. A save that couldn't be
  // taken back is reported like one that fails midway.
  _ = resumed.save()
  if resumed.failure is some(failure) and not failure.may_be_partly_done { fail failure }
  Plan { books: resumed, files }
}

// Puts the items that are safe to send in new files.
fn file_again(batch: Batch, edit resumed: Books, options: Options) -> List<split.File> {
  claim if succeeds {
    result.flat_map(file => file.items)
      == batch.items.filter(item => (old resumed).ledger.is_safe_to_send(item.id))
  }

  claim if succeeds { are_within_limits(result, options) }
  claim resumed.is_resumed == (old resumed).is_resumed
  claim if (old resumed).are_for(batch) { resumed.are_for(batch) }

  // No file's number is used again.
  claim if succeeds {
    every index, file in result { file.number == (old resumed).ledger.highest_file + index + 1 }
  }

  items = batch.items.filter(item => resumed.ledger.is_safe_to_send(item.id))
  files = split_items(items, resumed.ledger.highest_file, options)
  for file in files { resumed.record(:filed(file.number, file.ids())) }
  files
}

type ProgressPrinter { is_on: Bool }

ProgressPrinter is Progress {
  fn recorded(self, event: Event, ledger: Ledger) {
    if @is_on { io.print_error(report.progress_line(event, ledger)) }
  }
}

fn report_error(exit_code: u8, message: Str) -> u8 {
  io.report(exit_code, "reconcile: {system.unquoted_line(message)}")
}

// All that the command does with its options, for whichever bank the caller provides.
fn reconcile_batch(options: Options) -> u8 {
  // A script may run the batch again after a 2, so that code must mean that nothing has left.
  claim (result == 2) == (reconcile.run never called)
  claim reconcile.run.calls.size <= 1

  claim every send_and_report(_, _, _) returned code { result == code }
  claim never uses reconcile.run except [send_and_report]

  // The files that are sent are within the limits that the clerk gave.
  claim before reconcile.run(_, files, wait) {
    wait == options.wait and are_within_limits(files, options)
  }

  // The batch is the one that was read from the file.
  claim before make_plan(batch, _) {
    any io.read_text(_) returned text { batch_csv.parse(text) returned batch }
  }

  // No id that's sent holds an invisible character.
  claim before reconcile.run(_, files, _) {
    every item in files.flat_map(file => file.items) { hides_nothing(item.id) }
  }

  claim before make_plan(batch, _) {
    (options.control_count is none or options.control_count == batch.control.count)
      and (options.control_total is none or options.control_total == batch.control.amount)
  }

  // What's run is the plan that was made for it.
  claim before reconcile.run(given, files, _) {
    any make_plan(_, _) returned plan { plan.files == files and identical(plan.books, given) }
  }

  batch = read_batch(options) catch e { return report_error(nothing_sent, e.message) }
  var plan = make_plan(batch, options) catch e { return report_error(nothing_sent, e.message) }

  // A signal sets no time limit, since the report's reader may be slow, as a pager is.
  (exit_code, received) = with Progress = ProgressPrinter { is_on: options.verbose } {
    sockets.until_signal(
      [:int, :term, :hup],
      forever,
      () => send_and_report(batch, edit plan, options.wait),
    )
  }

  if received is some(signal) and exit_code != record_lost { Signals.exit_with_signal(signal) }
  exit_code
}

// Files may have left by the time a signal cancels this, so the report is printed even then.
fn send_and_report(batch: Batch, edit plan: Plan, wait: Duration) -> u8 {
  // Once the ledger is saved and the report written, the code says whether it's reconciled.
  claim result
    == if io.write_stdout failed _ or reconcile.run returned :save_failed {
      3
    } else if plan.books.ledger.is_reconciled() {
      0
    } else {
      1
    }

  ending = reconcile.run(edit plan.books, plan.files, wait)
  if plan.books.failure is some(failure) {
    _ = report_error(record_lost, "the ledger couldn't be saved: {failure}")
  }

  text = report.text(batch, plan.books.ledger, ending)
  tasks.uncanceled(forever, () => io.write_stdout(text)) catch e {
    return report_error(record_lost, "the report is incomplete: {e}")
  }

  if ending == :save_failed { return record_lost }
  if plan.books.ledger.is_reconciled() { 0 } else { needs_attention }
}

fn main() -> u8 {
  claim never uses Bank.submit except [reconcile.run]
  claim reconcile.run.calls.size <= 1
  claim never uses reconcile.run except [reconcile_batch]
  claim reconcile_batch called or cli.read failed _
  claim every reconcile_batch(_) returned code { result == code }

  options = cli.read<Options>("reconcile", reject_repeats: true) catch e { return cli.report(e) }
  habits = Habits {
    seed: options.seed,
    delay: options.delay,
    refuse: options.refuse,
    reject: options.reject,
    repeat: options.repeat,
    lose: options.lose,
  }

  with Bank = FakeBank(habits) { reconcile_batch(options) }
}
