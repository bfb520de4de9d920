// These tests run the real main on a simulated machine.
import codec
import sim
import tasks
import server/scenarios {
  CommandResult, power_loss, read_file_bytes, run_command, set_disk_fault, start_command, wait,
  write_file,
}
import ./bank { Ack, Status, Verdict }
import ./end_to_end/expected { all_items }
import ./end_to_end/reports {
  contradicted, file_refused, no_answer, not_sent, partly_answered, read_report, sent_again,
  unknown_id,
}
import ./samples { DrawnAck, Name, ack_from, ack_of }
import ./split { File }

pub const sample_batch = """
  id,payee,amount
  p1,Ann Lee,400.00
  p2,Bo Chen,600.00
  p3,Cy Diaz,12.75
  p4,Di Evans,250.50
  p5,Ed Ford,80.00

  """

pub const all_ids: List<Text> = ["p1", "p2", "p3", "p4", "p5"]

// These put p1 and p2 in file 1, p3 and p4 in file 2, and p5 in file 3.
pub const usual_limits = "--max-count 2 --max-amount 1000"

// The tool talks to its own fake bank, or to the one that the test provides as `Bank`.
pub type WhichBank = built_in | from_test

// Runs `scene` on a machine that has the tool, and the sample batch as batch.csv.
pub fn with_tool(bank: WhichBank = :built_in, scene: fn()) {
  files: List<(Str, [u8])> = [("batch.csv", sample_batch)]
  match bank {
    :built_in => scenarios.run(main, autostart: false, files: files, scene)
    :from_test => scenarios.run(main_without_bank, autostart: false, files: files, scene)
  }
}

fn main_without_bank() -> u8 {
  reconcile_batch(cli.read<Options>("reconcile") catch e { return cli.report(e) })
}

pub fn run_batch(options: Str = "", limits: Str = usual_limits) -> CommandResult {
  run_command("batch.csv {limits} {options}")
}

pub fn ledger_command(options: Str = "", limits: Str = usual_limits) -> Text {
  "batch.csv --ledger june.ledger {limits} {options}"
}

pub fn run_with_ledger(options: Str = "", limits: Str = usual_limits) -> CommandResult {
  run_command(ledger_command(options, limits))
}

pub fn saved_ledger() -> List<u8>? { read_file_bytes("june.ledger") }

pub fn refused_run(message: Str) -> CommandResult {
  CommandResult { exit_code: 2, stderr: "reconcile: {message}\n" }
}

// Runs a command that has to be refused, and to leave the ledger as it was.
pub fn expect_refused_run(command: Str, message: Str) {
  before = saved_ledger()
  expect run_command(command) == refused_run(message)
  expect saved_ledger() == before
}

pub fn expect_repeat_refused(command: Str, option: Str) {
  expect_refused_run(command, "{option} was given twice (see --help)")
}

pub const resend_and_accept = "--resend --reject 0 --delay 0s --wait 100ms"

// Applies an answers file and resends, to a bank that answers nothing.
pub fn resend_after(answers: Str) -> CommandResult {
  write_file("late.csv", answers)
  run_with_ledger("--acks late.csv --resend --lose 100 --wait 0s")
}

// What standard error says of this many refused rows about an earlier file.
pub fn skipped(rows: Int) -> Text {
  if rows == 0 { return "" }
  noun = if rows == 1 { "row" } else { "rows" }
  """
    reconcile: skipped {rows} refused {noun} about an earlier file.
    A new refusal needs the number of the file that the bank refused, in a column named file.

    """
}

test "late answers finish a batch, however its file is laid out, and a bad row applies none"
    with scenarios {
  with_tool(() => {
    expect run_with_ledger("--lose 100 --wait 0s") == all_items(:sent).result()

    write_file("bad.csv", "id,status\np1,accepted\np2,pending\n")
    expect_refused_run(
      ledger_command("--acks bad.csv"),
      "bad.csv: line 3: the status must be accepted, rejected or refused",
    )
    expect_refused_run(ledger_command("--acks lost.csv"), "\"lost.csv\": no such file or folder")

    rows = [
      "Amount,note,id,payee",
      "400,rent,p1,\"Ann Lee\"",
      "600,,p2,Bo Chen",
      "12.75,,p3,Cy Diaz",
      "250.5,,p4,Di Evans",
      "80,,p5,Ed Ford",
    ]
    write_file("resaved.csv", "{rows.join("\r\n")}\r\n")
    write_file(
      "late.csv",
      "id,status\np5,accepted\np1,rejected\np2,accepted\np4,accepted\np3,accepted\n",
    )
    late = "resaved.csv --ledger june.ledger --max-count 1 --max-amount 100 --acks late.csv"
    finished = all_items(:accepted).but(["p1"], :rejected).result()
    expect run_command(late) == finished

    // The same answers again change not a byte.
    saved = saved_ledger()
    expect run_command(late) == finished and saved_ledger() == saved
  })
}

test "a refused batch is sent again, but for a file that was partly answered" with scenarios {
  with_tool(() => {
    var expected = all_items(:refused)
    expect run_with_ledger("--refuse 100") == expected.result()

    resend = ledger_command("--acks late.csv --resend", limits: "--max-count 3 --max-amount 1000")
    write_file("late.csv", "id,status\np3,accepted\n")
    expected = expected.but(["p3"], :accepted).but(["p4"], :in_doubt).listing("p3", not_sent)
    expected = expected.but(["p1", "p2"], :sent, file: 4).but(["p5"], :sent, file: 5)
    expect run_command("{resend} --lose 100 --wait 0s") == expected.result()

    write_file(
      "late.csv",
      """
        Status,note,ID
        ACCEPTED,,p1
         rejected ,closed,p2
        ,,
        rejected,,p9
        accepted,,p3
        accepted,reopened,p2
        accepted,,p1

        """,
    )
    expected = expected.but(["p1", "p2"], :accepted)
    expected = expected.listing("p9", unknown_id).listing("p2", contradicted)
    expect run_command("{resend} --reject 0 --delay 0s --wait 100ms") == expected.result()
  })
}

test "refused rows let a later run resend their items, but for a file that's partly answered"
    with scenarios {
  with_tool(() => {
    var expected = all_items(:sent)
    expect run_with_ledger("--lose 100 --wait 0s") == expected.result()

    write_file("late.csv", "id,status\np2, Refused \np1,REFUSED\n")
    expected = expected.but(["p1", "p2"], :refused)
    expect run_with_ledger("--acks late.csv --wait 0s") == expected.result()

    expected = expected.but(["p1", "p2"], :accepted, file: 4)
    expect run_with_ledger(resend_and_accept) == expected.result()

    write_file("bad.csv", "id,status\np5,refused\np4,refuse\n")
    expect_refused_run(
      ledger_command("--acks bad.csv --resend"),
      "bad.csv: line 3: the status must be accepted, rejected or refused",
    )

    write_file("late.csv", "id,status\np4,refused\np9,refused\np3,accepted\n")
    expected = expected.but(["p3"], :accepted).but(["p4"], :in_doubt).listing("p9", unknown_id)
    expect run_with_ledger("--acks late.csv {resend_and_accept}") == expected.result()
  })
}

test "refused rows' items are resent in the same run, and an answered one stays" with scenarios {
  with_tool(() => {
    _ = run_with_ledger("--lose 100 --wait 0s")
    write_file(
      "late.csv",
      "id,status\np3,rejected\np3,refused\np5,refused\np5,refused\np1,refused\n",
    )
    late = ledger_command("--acks late.csv", limits: "--max-count 3 --max-amount 1000")
    expected = all_items(:sent)
      .but(["p1", "p5"], :accepted, file: 4)
      .but(["p3"], :rejected)
      .listing("p3", not_sent)
    expect run_command("{late} {resend_and_accept}") == expected.result()
  })
}

test "the same refusals again change nothing after a resend, however they're saved" with scenarios {
  with_tool(() => {
    _ = run_with_ledger("{each("--lose 100", "--refuse 100")} --wait 0s")
    write_file("late.csv", "id,status\np1,refused\n")
    first =
      run_with_ledger("--acks late.csv --resend --delay 0s --wait 0s {each("--lose 100", "")}")
    expect read_report(first.stdout).files[0] == 4 and first.stderr == ""

    saved = saved_ledger()
    write_file("copy.csv", "Status,ID,note\r\nREFUSED,p1,again\r\n")
    expect run_with_ledger("--acks {each("late.csv", "copy.csv")} --resend --wait 0s")
      == CommandResult { ..first, stderr: skipped(1) }
    expect saved_ledger() == saved
  })
}

test "an old answers file that's added to, sorted or mended doesn't resend its items again"
    with scenarios {
  (rows, files) = each(
    ("p2,refused\np1,refused\nP5,refused\np3,refused\n", [4, 4, 5, 2, 3]),
    ("p1,refused\np2,refused\nP5,refused\n", [4, 4, 2, 2, 3]),
    ("p2,refused\np1,refused\np5,refused\n", [4, 4, 2, 2, 5]),
  )
  with_tool(() => {
    _ = run_with_ledger("--lose 100 --wait 0s")
    _ = resend_after("id,status\np2,refused\np1,refused\nP5,refused\n")
    expect read_report(resend_after("id,status\n{rows}").stdout).files == files
  })
}

test "each new refusal resends an item, if its row gives the file's number" with scenarios {
  with_tool(() => {
    _ = run_with_ledger("--lose 100 --wait 0s")
    for (refused_file, next_file) in [(1, 4), (4, 5), (5, 6)] {
      result = resend_after("id,status,file\np1,refused,{refused_file}\n")
      expect read_report(result.stdout).files == [next_file, 1, 2, 2, 3]
      expect result.stderr == ""
    }
  })
}

test "a refused row can't name the file that its own run would resend it in" with scenarios {
  with_tool(() => {
    _ = run_with_ledger("--refuse 100")
    write_file("late.csv", "id,status,file\np2,refused,1\np1,refused,4\n")
    expect_refused_run(
      ledger_command("--acks late.csv --resend"),
      "late.csv: line 3: the file is higher than the item's latest, which is 1",
    )
  })
}

test "a resent item is listed once its earlier file is partly answered, though it's accepted"
    with scenarios {
  with_tool(() => {
    _ = run_with_ledger("--lose 100 --wait 0s")
    write_file("late.csv", "id,status\np1,refused\np3,accepted\np4,accepted\np5,accepted\n")
    expect read_report(run_with_ledger("--acks late.csv {resend_and_accept}").stdout).to_check
      .is_empty()

    write_file("late.csv", "id,status\np2,{each("accepted", "rejected")}\n")
    result = run_with_ledger("--acks late.csv")
    expect result.exit_code == 1 and read_report(result.stdout).states[0] == "accepted"
    expect read_report(result.stdout).to_check == ["p1 {sent_again}"]
    expect run_with_ledger("--acks late.csv") == result and run_with_ledger() == result
  })
}

test "such items come in batch order after the answered one, and are never sent again"
    with scenarios {
  with_tool(() => {
    _ = run_with_ledger("--lose 100", limits: "--max-count 5 --max-amount 2000")
    _ = resend_after("id,status\np4,refused\n")
    _ = resend_after("id,status\np1,refused\n")
    result = resend_after("id,status,file\np4,refused,2\np5,refused,\np5,accepted,\np9,accepted,\n")
    expect read_report(result.stdout).to_check
      == ["p5 {not_sent}", "p1 {sent_again}", "p4 {sent_again}", "p9 {unknown_id}"]

    report = read_report(resend_after("id,status,file\np1,refused,3\n").stdout)
    expect report.files == [3, 1, 1, 2, 1]
    expect report.to_resend
      == [("p1", partly_answered), ("p2", no_answer), ("p3", no_answer), ("p4", partly_answered)]
  })
}

test "a batch is followed through old and new refusals, to an item that may be paid twice"
    with scenarios {
  with_tool(() => {
    var expected = all_items(:sent)
    expect run_with_ledger("--lose 100 --wait 0s") == expected.result()

    expected = expected.but(["p1", "p2"], :sent, file: 4).but(["p5"], :sent, file: 5)
    expect resend_after("id,status\np1,refused\np2,refused\np5,refused\n") == expected.result()

    // Only the last row is about its item's latest file.
    edited = "id,status,File\np5,refused,\np2,refused,\np1,refused,1\np5,refused, 5 \n"
    expected = expected.but(["p5"], :sent, file: 6)
    expect resend_after(edited) == expected.result(stderr: skipped(3))

    write_file("first.csv", "id,status\np3,accepted\n")
    write_file("second.csv", "id,status\np4,refused\n")
    expect_repeat_refused(
      ledger_command("--acks first.csv --acks second.csv {resend_and_accept}"),
      "--acks",
    )

    write_file("bad.csv", "id,status,file\np4,refused,2\np3,refused,4\n")
    expect_refused_run(
      ledger_command("--acks bad.csv {resend_and_accept}"),
      "bad.csv: line 3: the file is higher than the item's latest, which is 2",
    )

    write_file("late.csv", "file,id,status\nPAY-0604,p1,accepted\n,p2,accepted\n2,p3,refused\n")
    expected = expected.but(["p1", "p2"], :accepted).but(["p3"], :accepted, file: 7)
    expect run_with_ledger("--acks late.csv {resend_and_accept}") == expected.result()

    // p4's answer shows that the bank read file 2, which p3 left in too.
    write_file("late.csv", "id,status\np1,refused\np4,accepted\np5,refused\np5,accepted\n")
    expected = expected.but(["p4", "p5"], :accepted).listing("p3", sent_again)
    expect run_with_ledger("--acks late.csv {resend_and_accept}")
      == expected.result(stderr: skipped(2))

    expect_repeat_refused(
      ledger_command("--ledger=july.ledger --reject 0 --delay 0s --wait 100ms"),
      "--ledger",
    )
  })
}

// A program whose answers files had no refused rows saved this, with each kind of change that it
// had. The bank refused every file and then accepted p3. p1 and p2 were resent in file 4, and p5 in
// file 5. The last answers accepted p1, rejected p2 and p9, and then accepted p2.
const ledger_from_before_refused_rows = """
  cmVjb25jaWxlIGxlZGdlciAxCgAAAAAAAAEeERSB1IH2CaUDzDnYXV7CGUCcQnAxR0FubiBMZWUZYOpCcDJHQm8g
  Q2hlbhn7BEJwM0dDeSBEaWF6GdphQnA0SERpIEV2YW5zGUAfQnA1R0VkIEZvcmTCggcBYkJwMUJwMsKCBwJiQnAz
  QnA0woIHA2FCcDXBHs1iQnAxQnAywR7NYkJwM0JwNMEezWFCcDXBT7FiQnAxQnAywU+xYkJwM0JwNMFPsWFCcDXB
  3uiCbCgbqaEC2F3Wi0JwM8ANdkYtLWFja3PCggcEYkJwMUJwMsKCBwVhQnA1wR7NYkJwMUJwMsEezWFCcDXB3uiC
  bCgbqaYC2F3Wi0JwMcANdkJwMsDyT0JwOcDyT0JwM8ANdkJwMsANdkJwMcANdkYtLWFja3M=
  """

fn restore(ledger: Str) {
  write_file("june.ledger", codec.from_base64(ledger) else panic("it's base64"))
}

test "a ledger from before there were refused rows shows what it did" with scenarios {
  with_tool(() => {
    restore(ledger_from_before_refused_rows)
    expected = all_items(:accepted)
      .but(["p1", "p2"], :accepted, file: 4)
      .but(["p4"], :in_doubt)
      .but(["p5"], :sent, file: 5)
      .listing("p3", not_sent)
      .listing("p9", unknown_id)
      .listing("p2", contradicted)
    expect run_with_ledger("--wait 0s") == expected.result()
  })
}

test "a ledger from before there were refused rows takes them" with scenarios {
  with_tool(() => {
    restore(ledger_from_before_refused_rows)
    write_file("late.csv", "id,status,file\np5,refused,5\n")
    _ = run_with_ledger("--acks late.csv {resend_and_accept}")
    report = read_report(run_with_ledger().stdout)
    expect report.files == [4, 4, 2, 2, 6]
    expect report.states == ["accepted", "accepted", "accepted", "unsent", "accepted"]
  })
}

// A program whose answers files had no file column saved this, and took each refused row to be
// about its item's latest file. p1 and p5 were refused twice, and resent in files 4 and 5. The last
// answers were p9 refused, p1 refused, p2 accepted, p3 rejected and p3 refused.
const ledger_from_before_file_column = """
  cmVjb25jaWxlIGxlZGdlciAxCgAAAAAAAAEGu5E8VIH2CaUDzDnYXV7CGUCcQnAxR0FubiBMZWUZYOpCcDJHQm8g
  Q2hlbhn7BEJwM0dDeSBEaWF6GdphQnA0SERpIEV2YW5zGUAfQnA1R0VkIEZvcmTCggcBYkJwMUJwMsKCBwJiQnAz
  QnA0woIHA2FCcDXBHs1iQnAxQnAywR7NYkJwM0JwNMEezWFCcDXB+dGiAthdpM1CcDHAT7FCcDXAT7HCggcEYkJw
  MUJwNcEezWJCcDFCcDXB+dGiAthdpM1CcDXAT7FCcDHAT7HCggcFYkJwMUJwNcEezWJCcDFCcDXB+dGlAthdpM1C
  cDnAT7FCcDHAT7FCcDLAgCpCcDPAOJ5CcDPAT7E=
  """

test "a ledger from before the file column shows what it did, and lists the resent p1"
    with scenarios {
  with_tool(() => {
    restore(ledger_from_before_file_column)
    expected = all_items(:sent)
      .but(["p1"], :in_doubt, file: 5)
      .but(["p2"], :accepted)
      .but(["p3"], :rejected)
      .but(["p5"], :sent, file: 5)
      .listing("p9", unknown_id)
      .listing("p1", sent_again)
      .listing("p3", not_sent)
    expect run_with_ledger("--wait 0s") == expected.result()
  })
}

test "the limits apply just to what's resent, and a refusal for them saves no answer"
    with scenarios {
  with_tool(() => {
    _ = run_with_ledger("--refuse 100")
    resend = ledger_command("--resend --reject 0", limits: "--max-count 2 --max-amount 300")
    write_file("late.csv", "id,status\np5,accepted\n")
    expect_refused_run(
      "{resend} --acks late.csv",
      "item p1 is for 400.00, but a file may hold 300.00",
    )

    write_file("late.csv", "id,status\np1,accepted\n")
    report = read_report(run_command("{resend} --acks late.csv").stdout)
    expect report.files == [1, 1, 4, 4, 5]
    expect report.states == ["accepted", "unsent", "accepted", "accepted", "accepted"]
  })
}

// Remembers every run. It refuses files 2 and 3, and accepts the first item of each other one.
shared type WatchfulBank {
  never_gets: Int? = none,  // a file that it seems to take, and doesn't
  holds: Set<Text> = Set(),
  offered: Set<Int> = Set(),
  acks: List<Ack> = [],
}

WatchfulBank is Bank {
  fn submit(edit self, file: File) -> Bank.submit {
    expect not @offered.has(file.number)
    expect not file.items.any(item => @holds.has(item.id))  // Nobody is paid twice.
    @offered.add(file.number)
    if file.number is 2 | 3 { return :refused }
    if @never_gets == file.number { return :received }
    @holds.extend(file.ids())
    @acks.push(ack_of(accepts: [file.items[0].id]))
    :received
  }

  fn fetch_acks(self, skip: Size) -> Bank.fetch_acks { :ok(copy @acks[skip..]) }
}

with Bank = WatchfulBank {}

// Does what the clerk would after `earlier`, which may have ended in any way, and checks the
// ledger.
fn expect_recovery(earlier: CommandResult) {
  if each(false, true) { power_loss() }
  had_ledger = saved_ledger() is not none
  expect had_ledger or Bank.offered.is_empty()

  // This bank would repeat its answers, and hide any that the ledger had lost.
  Bank.acks.clear()
  next = run_with_ledger("--wait 0s")
  expect next.exit_code is 0 | 1 and next.stdout.contains("all           5  1343.25\n")
  if earlier.exit_code is 0 | 1 {
    expect read_report(next.stdout).rows == read_report(earlier.stdout).rows
  }

  // A run that recovers mustn't build on anything that a power cut could still take.
  power_loss()
  expect run_with_ledger("--wait 0s").stdout == next.stdout
  for index, state in read_report(next.stdout).states {
    expect state != "unsent" or not Bank.holds.has(all_ids[index])
  }

  for _ in 0..2 { _ = run_with_ledger("--wait 0s --resend") }
  expect not read_report(run_with_ledger("--wait 0s").stdout).states.has("unsent")
}

test "however a first run ends, the next needs no repair and pays nobody twice" with scenarios {
  set_time_limit(120s)
  with_tool(:from_test, () => expect_recovery(simulate(() => run_with_ledger("--wait 0s"))))
}

test "however a resend ends, nothing saved is lost, and nobody is paid twice" with scenarios {
  set_time_limit(120s)
  with_tool(:from_test, () => {
    _ = run_with_ledger("--wait 0s")
    write_file("late.csv", "id,status\np2,rejected\n")
    before = saved_ledger()
    result = simulate(() => {
      ended = run_with_ledger("--wait 0s --acks late.csv --resend")

      // This is checked at once, since a later power cut may bring back bytes that don't count.
      if ended.exit_code == 2 {
        expect ended.stdout == "" and Bank.offered.size == 3
        expect saved_ledger() == before
      }

      ended
    })

    expect_recovery(result)
    states = read_report(run_with_ledger("--wait 0s").stdout).states
    expect states[0] == "accepted" and (result.exit_code != 2 or states[1] == "sent")
  })
}

const resend_lost_file = "--wait 0s --acks late.csv --resend"

fn lose_first_file() {
  _ = run_with_ledger("--wait 0s")
  write_file("late.csv", "id,status\np1,refused\np2,refused\n")
}

test "however a resend of refused rows ends, the same command again pays nobody twice"
    with scenarios, Bank = WatchfulBank { never_gets: 1 } {
  set_time_limit(120s)
  with_tool(:from_test, () => {
    lose_first_file()
    _ = simulate(() => run_with_ledger(resend_lost_file))
    if each(false, true) { power_loss() }
    for _ in 0..2 { expect run_with_ledger(resend_lost_file).exit_code == 1 }

    // Every item has been put in a new file, and none is left to send.
    report = read_report(run_with_ledger("--wait 0s").stdout)
    expect report.files.all(file => file > 3) and not report.states.has("unsent")
  })
}

test "several runs with the same refused rows resend them once, whether or not they overlap"
    with scenarios, Bank = SilentBank { takes: [1, 2, 3, 4] } {
  set_time_limit(120s)
  with_tool(:from_test, () => {
    lose_first_file()
    _ = simulate(only: [], () => tasks.map_index(3, _ => run_with_ledger(resend_lost_file)))
    expect run_with_ledger(resend_lost_file).stderr == skipped(2)
    expect Bank.offered[3..] == [(4, ["p1", "p2"])]
  })
}

// The run that gets the ledger waits a minute for p2, so the others can't just come after it.
test "of several runs that start at once, one gets the ledger and the others are refused"
    with scenarios {
  set_time_limit(120s)
  with_tool(:from_test, () => {
    is_resend = each(false, true)
    if is_resend { _ = run_with_ledger("--wait 0s") }
    options = if is_resend { "--wait 1m --resend" } else { "--wait 1m" }
    results = simulate(only: [], () => tasks.map_index(3, _ => run_with_ledger(options)))
    expect results.count(result => result == refused_run("another run is using the ledger")) == 2
    expect results.count(result => result.exit_code == 1) == 1
    expect Bank.offered.size == if is_resend { 5 } else { 3 }
  })
}

test "two runs that overlap at any step end as if they had taken turns" with scenarios {
  with_tool(() => {
    if each(false, true) { _ = run_with_ledger("--refuse 100") }
    command = ledger_command("--wait 0s --delay 0s")
    scenarios.check_concurrent(command, "{command} --resend", reads: [command], busy: [
      "another run",
    ])
  })
}

test "two runs with the same refused rows that overlap at any step end as if they had taken turns"
    with scenarios {
  with_tool(() => {
    command = ledger_command("--lose 100 --wait 0s")
    _ = run_command(command)
    write_file("late.csv", "id,status\np1,refused\n")
    resend = "{command} --acks late.csv --resend"
    scenarios.check_concurrent(resend, resend, reads: [command], busy: ["another run"])
  })
}

// Takes or refuses each file as a test says, and leaves the answers to --acks.
shared type SilentBank { takes: List<u8>, offered: List<(Int, List<Text>)> = [] }

SilentBank is Bank {
  fn submit(edit self, file: File) -> Bank.submit {
    @offered.push((file.number, file.ids()))
    if @takes.any(number => number == file.number) { :received } else { :refused }
  }

  fn fetch_acks(self, _skip: Size) -> Bank.fetch_acks { :ok([]) }
}

// A batch over several runs, worked out from the rules in README.md and NOTES.md.
data ModelItem { id: Text, file: Int = 0, state: Text = "unsent" }
data ModelRow { id: Text, status: Text, file: Int? }

data Model {
  items: List<ModelItem>,
  offered: List<(Int, List<Text>)> = [],
  to_check: List<Text> = [],
}

fn Model.is_partly_answered(self, file: Int) -> Bool {
  @items.any(item => item.file == file and item.state is "accepted" | "rejected")
}

fn Model.is_in_doubt(self, item: ModelItem) -> Bool {
  @files_of(item.id).any(file => @is_partly_answered(file))
}

fn Model.files_of(self, id: Str) -> List<Int> {
  @offered.filter(((_, ids)) => ids.has(id)).map(((file, _)) => file)
}

fn Model.is_about_earlier_file(self, row: ModelRow) -> Bool {
  files = @files_of(row.id)
  row.status == "refused"
    and not files.is_empty()
    and (row.file else files[0]) < files[files.size - 1]
}

fn Model.answer(edit self, id: Str, status: Str) {
  at = @items.find_where(item => item.id == id) else {
    @to_check.push_unique("{id} {unknown_id}")
    return
  }

  was = copy @items[at].state
  if status == "refused" {
    if was == "sent" { @items[at].state = "unsent" }
    if was is "accepted" | "rejected" { @to_check.push_unique("{id} {not_sent}") }

    return
  }

  if was == "unsent" { @to_check.push_unique("{id} {not_sent}") }

  if was is "accepted" | "rejected" and was != status {
    @to_check.push_unique("{id} {contradicted}")
  }

  if was != "accepted" { @items[at].state = status }
  file = @items[at].file
  for other in @items {
    if other.file > file and @files_of(other.id).has(file) {
      @to_check.push_unique("{other.id} {sent_again}")
    }
  }
}

fn Model.send(edit self, max_count: Size, takes: [u8]) {
  to_send = @items.filter(item => item.state == "unsent" and not @is_in_doubt(item))
  for piece in to_send.chunks(max_count) {
    file = @offered.size + 1
    ids = piece.map(item => item.id)
    @offered.push((file, ids))
    state = if takes.any(number => number == file) { "sent" } else { "unsent" }
    for edit item in @items {
      if ids.has(item.id) { item = ModelItem { id: item.id, file, state } }
    }
  }
}

fn Model.to_resend(self) -> List<(Text, Text)> {
  @items.filter(item => item.state is "sent" | "unsent").map(item => {
    why = if item.state == "sent" {
      no_answer
    } else if @is_in_doubt(item) {
      partly_answered
    } else {
      file_refused
    }

    (copy item.id, copy why)
  })
}

type FileSize = Int where 1 <= it <= 3

type FileCell = blank | latest | lower

fn Model.row(self, name: Name, status: Status, cell: FileCell) -> ModelRow {
  latest = @files_of(name.name).last() else 1
  file: Int? = match cell {
    :blank => none
    :latest => latest
    :lower => max(latest - 1, 1)
  }

  ModelRow { id: name.name, status: status.name, file }
}

data LaterRun {
  answers: List<(Name, Status, FileCell)>,
  reuses_first_answers: Bool,  // in place of its own
  resend: Bool,
  max_count: FileSize,
}

type LaterRuns = List<LaterRun> where it.size <= 5

// A generated list names few of the files, so a bank that takes just those leaves little sent.
fn files_taken(listed: [u8], takes_the_rest: Bool) -> List<u8> {
  List.filled_by(256, number => u8(number)).filter(number => listed.has(number) != takes_the_rest)
}

// The whole batch is under this amount limit, so only the count ends a file.
fn run_with_max_count(max_count: FileSize, options: Str = "") -> CommandResult {
  run_with_ledger("--wait 0s {options}", limits: "--max-count {max_count} --max-amount 2000")
}

test "over any series of runs, the files and the reports agree with a plain model" (
  runs: LaterRuns,
  listed: List<u8>,
  takes_the_rest: Bool,
) with scenarios, Bank = SilentBank { takes: files_taken(listed, takes_the_rest) } {
  takes = files_taken(listed, takes_the_rest)
  with_tool(:from_test, () => {
    var model = Model { items: all_ids.map(id => ModelItem { id }) }
    model.send(2, takes)
    _ = run_with_max_count(2)
    var first_rows: List<ModelRow>? = none
    for run in runs {
      own_rows = run.answers.map(((name, status, cell)) => model.row(name, status, cell))
      if first_rows is none { first_rows = own_rows }
      rows = if run.reuses_first_answers and first_rows is some(first) { first } else { own_rows }
      var answers = "id,status,file\n"
      for row in rows {
        answers.add("{row.id},{row.status},{row.file.map(file => "{file}") else ""}\n")
        if not model.is_about_earlier_file(row) { model.answer(row.id, row.status) }
      }

      warning = skipped(rows.count(row => model.is_about_earlier_file(row)))
      if run.resend { model.send(run.max_count, takes) }
      write_file("late.csv", answers)
      acks = "--acks late.csv"
      result = run_with_max_count(run.max_count, if run.resend { "{acks} --resend" } else { acks })
      expect Bank.offered.sorted() == model.offered
      report = read_report(result.stdout)
      expect report.files == model.items.map(item => item.file)
      expect report.states == model.items.map(item => item.state)
      expect report.to_resend == model.to_resend() and report.to_check == model.to_check
      expect result.exit_code
        == if model.to_resend().is_empty() and model.to_check.is_empty() { 0 } else { 1 }

      expect result.stderr == warning

      // The same answers again change nothing.
      saved = saved_ledger()
      stderr = skipped(rows.count(row => model.is_about_earlier_file(row)))
      expect run_with_max_count(run.max_count, acks) == CommandResult { ..result, stderr }
      expect saved_ledger() == saved
    }
  })
}

// A row that was true when the clerk wrote it down: the bank had refused this file.
data TrueRow { id: Text, file: Int }

data ClerksDay {
  refusals: List<u8>,      // picks among the files so far, which the bank now says it refused
  rows: List<(u8, Bool)>,  // picks among all true rows, and whether to number a first file
  max_count: FileSize,
}

type ClerksDays = List<ClerksDay> where it.size <= 6

fn SilentBank.files_that_carried(self, id: Str) -> List<Int> {
  @offered.filter(((_, ids)) => ids.has(id)).map(((file, _)) => file)
}

// This knows only what the bank got and what it refused, and nothing of the ledger's rules.
test "whatever old rows the clerk gives, an item is sent again just if its last file was refused" (
  days: ClerksDays,
) with scenarios, Bank = SilentBank { takes: files_taken([], true) } {
  with_tool(:from_test, () => {
    _ = run_with_max_count(2)
    var true_rows = List<TrueRow>()
    for day in days {
      for pick in day.refusals {
        (file, ids) = Bank.offered[Int(pick) % Bank.offered.size]
        for id in ids { true_rows.push_unique(TrueRow { id, file }) }
      }

      if true_rows.is_empty() { continue }
      var answers = "id,status,file\n", to_resend = Set<Text>()
      for (pick, is_numbered) in day.rows {
        row = true_rows[Int(pick) % true_rows.size]
        carriers = Bank.files_that_carried(row.id)
        cell = if row.file == carriers.first() and not is_numbered { "" } else { "{row.file}" }
        answers.add("{row.id},refused,{cell}\n")
        if row.file == carriers.last() { to_resend.add(row.id) }
      }

      write_file("late.csv", answers)
      offered_before = Bank.offered.size
      expect run_with_max_count(day.max_count, "--acks late.csv --resend").exit_code == 1
      expect Bank.offered[offered_before..].flat_map(((_, ids)) => ids).sorted()
        == to_resend.keys().sorted()
    }
  })
}
