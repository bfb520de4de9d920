// Nobody is paid twice and nothing saved is lost, however runs end or overlap.
import sim
import tasks
import server/scenarios { CommandResult, power_loss, run_command, write_file }
import ../bank { Ack, Bank }
import ../main {
  all_ids, ledger_command, refused_run, run_with_ledger, saved_ledger, skipped, with_tool,
}
import ../samples { ack_of }
import ../split { File }
import ./reports { read_report }
import ./silent_bank { SilentBank }

// Remembers every run. It refuses files 2 and 3, and accepts the first item of each other one.
shared type WatchfulBank {
  never_gets: Int? = none,  // a file that it seems to take, and doesn't
  holds: Set<Text> = Set(),
  submitted: Set<Int> = Set(),
  acks: List<Ack> = [],
}

WatchfulBank is Bank {
  fn submit(edit self, file: File) -> Bank.submit {
    expect not @submitted.has(file.number)
    expect not file.items.any(item => @holds.has(item.id))  // Nobody is paid twice.
    @submitted.add(file.number)
    if file.number is 2 | 3 { return :refused }
    if @never_gets == file.number { return :received }
    @holds.extend(file.ids())
    @acks.push(ack_of(accepts: [file.items[0].id]))
    :received
  }

  fn fetch_acks(self, skip: Size) -> Bank.fetch_acks { :ok(copy @acks[skip..]) }
}

with Bank = WatchfulBank {}

// Does what the clerk would after `earlier`, which may have ended in any way, and checks the
// ledger.
fn expect_recovery(earlier: CommandResult) {
  if each(false, true) { power_loss() }
  had_ledger = saved_ledger() is not none
  expect had_ledger or Bank.submitted.is_empty()

  // This bank would repeat its answers, and hide any that the ledger had lost.
  Bank.acks.clear()
  next = run_with_ledger("--wait 0s")
  expect next.exit_code is 0 | 1 and next.stdout.contains("all           5  1343.25\n")
  if earlier.exit_code is 0 | 1 {
    expect read_report(next.stdout).rows == read_report(earlier.stdout).rows
  }

  // A run that recovers mustn't build on anything that a power cut could still take.
  power_loss()
  expect run_with_ledger("--wait 0s").stdout == next.stdout
  for index, state in read_report(next.stdout).states {
    expect state != "unsent" or not Bank.holds.has(all_ids[index])
  }

  for _ in 0..2 { _ = run_with_ledger("--wait 0s --resend") }
  expect not read_report(run_with_ledger("--wait 0s").stdout).states.has("unsent")
}

test "however a first run ends, the next needs no repair and pays nobody twice" with scenarios {
  set_time_limit(120s)
  with_tool(:from_test, () => expect_recovery(simulate(() => run_with_ledger("--wait 0s"))))
}

test "however a resend ends, nothing saved is lost, and nobody is paid twice" with scenarios {
  set_time_limit(120s)
  with_tool(:from_test, () => {
    _ = run_with_ledger("--wait 0s")
    write_file("late.csv", "id,status\np2,rejected\n")
    before = saved_ledger()
    result = simulate(() => {
      ended = run_with_ledger("--wait 0s --acks late.csv --resend")

      // This is checked at once, since a later power cut may bring back bytes that don't count.
      if ended.exit_code == 2 {
        expect ended.stdout == "" and Bank.submitted.size == 3
        expect saved_ledger() == before
      }

      ended
    })

    expect_recovery(result)
    states = read_report(run_with_ledger("--wait 0s").stdout).states
    expect states[0] == "accepted" and (result.exit_code != 2 or states[1] == "sent")
  })
}

const resend_lost_file = "--wait 0s --acks late.csv --resend"

fn lose_first_file() {
  _ = run_with_ledger("--wait 0s")
  write_file("late.csv", "id,status\np1,refused\np2,refused\n")
}

test "however a resend of refused rows ends, the same command again pays nobody twice"
    with scenarios, Bank = WatchfulBank { never_gets: 1 } {
  set_time_limit(120s)
  with_tool(:from_test, () => {
    lose_first_file()
    _ = simulate(() => run_with_ledger(resend_lost_file))
    if each(false, true) { power_loss() }
    for _ in 0..2 { expect run_with_ledger(resend_lost_file).exit_code == 1 }

    // Every item has been put in a new file, and none is left to send.
    report = read_report(run_with_ledger("--wait 0s").stdout)
    expect report.files.all(file => file > 3) and not report.states.has("unsent")
  })
}

test "several runs with the same refused rows resend them once, whether or not they overlap"
    with scenarios, Bank = SilentBank { takes: [1, 2, 3, 4] } {
  set_time_limit(120s)
  with_tool(:from_test, () => {
    lose_first_file()
    _ = simulate(only: [], () => tasks.map_index(3, _ => run_with_ledger(resend_lost_file)))
    expect run_with_ledger(resend_lost_file).stderr == skipped(2)
    expect Bank.submitted[3..] == [(4, ["p1", "p2"])]
  })
}

// The run that gets the ledger waits a minute for p2, so the others can't just come after it.
test "of several runs that start at once, one gets the ledger and the others are refused"
    with scenarios {
  set_time_limit(120s)
  with_tool(:from_test, () => {
    is_resend = each(false, true)
    if is_resend { _ = run_with_ledger("--wait 0s") }
    options = if is_resend { "--wait 1m --resend" } else { "--wait 1m" }
    results = simulate(only: [], () => tasks.map_index(3, _ => run_with_ledger(options)))
    expect results.count(result => result == refused_run("another run is using the ledger")) == 2
    expect results.count(result => result.exit_code == 1) == 1
    expect Bank.submitted.size == if is_resend { 5 } else { 3 }
  })
}

test "two runs that overlap at any step end as if they had taken turns" with scenarios {
  with_tool(() => {
    if each(false, true) { _ = run_with_ledger("--refuse 100") }
    command = ledger_command("--wait 0s --delay 0s")
    scenarios.check_concurrent(command, "{command} --resend", reads: [command], busy: [
      "another run",
    ])
  })
}

test "two runs with the same refused rows that overlap at any step end as if they had taken turns"
    with scenarios {
  with_tool(() => {
    command = ledger_command("--lose 100 --wait 0s")
    _ = run_command(command)
    write_file("late.csv", "id,status\np1,refused\n")
    resend = "{command} --acks late.csv --resend"
    scenarios.check_concurrent(resend, resend, reads: [command], busy: ["another run"])
  })
}
