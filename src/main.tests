// Starts the real tool on a simulated machine, for the tests in end_to_end/. Each file there is
// named for the rules that it tests, apart from three helpers: reports.tests reads a report,
// expected.tests writes one out, and silent_bank.tests is a bank that never answers.
import server/scenarios { CommandResult, read_file_bytes, run_command, write_file }

pub const sample_batch = """
  id,payee,amount
  p1,Ann Lee,400.00
  p2,Bo Chen,600.00
  p3,Cy Diaz,12.75
  p4,Di Evans,250.50
  p5,Ed Ford,80.00

  """

pub const all_ids: List<Text> = ["p1", "p2", "p3", "p4", "p5"]

// These put p1 and p2 in file 1, p3 and p4 in file 2, and p5 in file 3.
pub const usual_limits = "--max-count 2 --max-amount 1000"

// The tool talks to its own fake bank, or to the one that the test provides as `Bank`.
pub type WhichBank = built_in | from_test

// Runs `scene` on a machine that has the tool, and the sample batch as batch.csv.
pub fn with_tool(bank: WhichBank = :built_in, scene: fn()) {
  files: List<(Str, [u8])> = [("batch.csv", sample_batch)]
  match bank {
    :built_in => scenarios.run(main, autostart: false, files: files, scene)
    :from_test => scenarios.run(main_without_bank, autostart: false, files: files, scene)
  }
}

fn main_without_bank() -> u8 {
  reconcile_batch(cli.read<Options>("reconcile") catch e { return cli.report(e) })
}

pub fn run_batch(options: Str = "", limits: Str = usual_limits) -> CommandResult {
  run_command("batch.csv {limits} {options}")
}

pub fn ledger_command(options: Str = "", limits: Str = usual_limits) -> Text {
  "batch.csv --ledger june.ledger {limits} {options}"
}

pub fn run_with_ledger(options: Str = "", limits: Str = usual_limits) -> CommandResult {
  run_command(ledger_command(options, limits))
}

pub fn saved_ledger() -> List<u8>? { read_file_bytes("june.ledger") }

pub fn refused_run(message: Str) -> CommandResult {
  CommandResult { exit_code: 2, stderr: "reconcile: {message}\n" }
}

// Runs a command that has to be refused, and to leave the ledger as it was.
pub fn expect_refused_run(command: Str, message: Str) {
  before = saved_ledger()
  expect run_command(command) == refused_run(message)
  expect saved_ledger() == before
}

pub fn expect_repeat_refused(command: Str, option: Str) {
  expect_refused_run(command, "{option} was given twice (see --help)")
}

pub const resend_and_accept = "--resend --reject 0 --delay 0s --wait 100ms"

// Applies an answers file and resends, to a bank that answers nothing.
pub fn resend_after(answers: Str) -> CommandResult {
  write_file("late.csv", answers)
  run_with_ledger("--acks late.csv --resend --lose 100 --wait 0s")
}

// What standard error says of this many refused rows about an earlier file.
pub fn skipped(rows: Int) -> Text {
  if rows == 0 { return "" }
  noun = if rows == 1 { "row" } else { "rows" }
  """
    reconcile: skipped {rows} refused {noun} about an earlier file.
    A new refusal needs the number of the file that the bank refused, in a column named file.

    """
}
