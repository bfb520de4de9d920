// One run, from its options to its exit code: sets it up, sends its files to the fake bank, and
// prints the report.
import cli
import io
import sockets
import system
import tasks
import ./bank { Bank }
import ./batch { Batch, hides_nothing }
import ./batch_csv
import ./fake_bank { FakeBank, Habits }
import ./ledger { Ledger }
import ./options { Options }
import ./reconcile { Event, Progress }
import ./report
import ./setup { Setup, are_within_limits, read_batch, set_up }

const needs_attention: u8 = 1
const nothing_sent: u8 = 2
const record_lost: u8 = 3  // The report couldn't be written, or the ledger saved.

// The report may be the only record of who was paid. So signals are caught, without a break, from
// before the first file leaves until the report has been written.
claim before reconcile.run(_, _, _) inside sockets.until_signal { true }
claim before io.write_stdout(_) inside sockets.until_signal { reconcile.run returned _ }

type ProgressPrinter { is_on: Bool }

ProgressPrinter is Progress {
  fn recorded(self, event: Event, ledger: Ledger) {
    if @is_on { io.print_error(report.progress_line(event, ledger)) }
  }
}

fn report_error(exit_code: u8, message: Str) -> u8 {
  io.report(exit_code, "reconcile: {system.unquoted_line(message)}")
}

// All that the command does with its options, for whichever bank the caller provides.
fn reconcile_batch(options: Options) -> u8 {
  // A script may run the batch again after a 2, so that code must mean that nothing has left.
  claim (result == 2) == (reconcile.run never called)
  claim reconcile.run.calls.size <= 1

  claim every send_and_report(_, _, _) returned code { result == code }
  claim never uses reconcile.run except [send_and_report]

  // The files that are sent are within the limits that the clerk gave.
  claim before reconcile.run(_, files, wait) {
    wait == options.wait and are_within_limits(files, options)
  }

  // The batch is the one that was read from the file.
  claim before set_up(batch, _) {
    any io.read_text(_) returned text { batch_csv.parse(text) returned batch }
  }

  // No id that's sent holds an invisible character.
  claim before reconcile.run(_, files, _) {
    every item in files.flat_map(file => file.items) { hides_nothing(item.id) }
  }

  claim before set_up(batch, _) {
    (options.control_count is none or options.control_count == batch.control.count)
      and (options.control_total is none or options.control_total == batch.control.amount)
  }

  // What's run is what was set up for it.
  claim before reconcile.run(given, files, _) {
    any set_up(_, _) returned ready { ready.files == files and identical(ready.books, given) }
  }

  batch = read_batch(options) catch e { return report_error(nothing_sent, e.message) }
  var ready = set_up(batch, options) catch e { return report_error(nothing_sent, e.message) }

  // A signal sets no time limit, since the report's reader may be slow, as a pager is.
  (exit_code, received) = with Progress = ProgressPrinter { is_on: options.verbose } {
    sockets.until_signal(
      [:int, :term, :hup],
      forever,
      () => send_and_report(batch, edit ready, options.wait),
    )
  }

  if received is some(signal) and exit_code != record_lost { Signals.exit_with_signal(signal) }
  exit_code
}

// Files may have left by the time a signal cancels this, so the report is printed even then.
fn send_and_report(batch: Batch, edit ready: Setup, wait: Duration) -> u8 {
  // Once the ledger is saved and the report written, the code says whether it's reconciled.
  claim result
    == if io.write_stdout failed _ or reconcile.run returned :save_failed {
      3
    } else if ready.books.ledger.is_reconciled() {
      0
    } else {
      1
    }

  ending = reconcile.run(edit ready.books, ready.files, wait)
  if ready.books.failure is some(failure) {
    _ = report_error(record_lost, "the ledger couldn't be saved: {failure}")
  }

  text = report.text(batch, ready.books.ledger, ending)
  tasks.uncanceled(forever, () => io.write_stdout(text)) catch e {
    return report_error(record_lost, "the report is incomplete: {e}")
  }

  if ending == :save_failed { return record_lost }
  if ready.books.ledger.is_reconciled() { 0 } else { needs_attention }
}

fn main() -> u8 {
  claim never uses Bank.submit except [reconcile.run]
  claim reconcile.run.calls.size <= 1
  claim never uses reconcile.run except [reconcile_batch]
  claim reconcile_batch called or cli.read failed _
  claim every reconcile_batch(_) returned code { result == code }

  options = cli.read<Options>("reconcile", reject_repeats: true) catch e { return cli.report(e) }
  habits = Habits {
    seed: options.seed,
    delay: options.delay,
    refuse: options.refuse,
    reject: options.reject,
    repeat: options.repeat,
    lose: options.lose,
  }

  with Bank = FakeBank(habits) { reconcile_batch(options) }
}
