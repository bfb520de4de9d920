// What one run sends and reports, against the tool's own fake bank.
import unix { SignalKind }
import server/scenarios { CommandResult, start_command, wait }
import ../main { all_ids, run_batch, usual_limits, with_tool }
import ./reports { file_refused, no_answer, read_report }

test "a batch is split, sent and reconciled" with scenarios {
  with_tool(() => {
    expect run_batch("--reject 0 --repeat 100") == CommandResult {
      stdout: """
        file  item  state     amount  payee
           1  p1    accepted  400.00  Ann Lee
           1  p2    accepted  600.00  Bo Chen
           2  p3    accepted   12.75  Cy Diaz
           2  p4    accepted  250.50  Di Evans
           3  p5    accepted   80.00  Ed Ford

        state     count   amount
        unsent        0     0.00
        sent          0     0.00
        accepted      5  1343.25
        rejected      0     0.00
        all           5  1343.25
        control       5  1343.25

        """,
    }
  })
}

test "the exit code is 1 if an item has no answer" with scenarios {
  with_tool(() => {
    expect run_batch("--reject 100").exit_code == 0
    expect run_batch("--lose 100").exit_code == 1
    expect run_batch("--refuse 100").exit_code == 1
    expect run_batch("--delay 1000h --wait 0s").exit_code == 1
  })
}

test "how late and how often acknowledgments come doesn't change the report" (seed: u16)
    with scenarios {
  with_tool(() => {
    habits = "--seed {seed} --reject 50"
    expect run_batch("{habits} --delay 1s --repeat 100")
      == run_batch("{habits} --delay 0s --repeat 0")
  })
}

test "the items to resend are exactly those with no answer" (seed: u16) with scenarios {
  with_tool(() => {
    result = run_batch("--seed {seed} --refuse 20 --reject 40 --lose 20 --delay 1s --wait 700ms")
    report = read_report(result.stdout)
    var unanswered = List<(Text, Text)>()
    for index, state in report.states {
      if state == "sent" { unanswered.push((all_ids[index], no_answer)) }
      if state == "unsent" { unanswered.push((all_ids[index], file_refused)) }
    }

    expect report.states.size == 5 and report.to_resend == unanswered
    expect result.exit_code == if report.to_resend.is_empty() { 0 } else { 1 }
  })
}

test "a refused file is listed to resend without a wait" with scenarios {
  with_tool(() => {
    expect run_batch("--refuse 100 --wait 1000h").stdout
      .contains("Resend 5 items totaling 1343.25:")
  })
}

test "a signal gets a report with nothing to resend, and then ends the program" with scenarios {
  with_tool(() => {
    (signal, exit_code) = each((SignalKind.hup, 129), (:int, 130), (:term, 143))
    process = start_command("batch.csv {usual_limits} --lose 100 --wait 1h")
    wait(1s)
    process.signal(signal)
    expect process.wait_for_exit(1s) == exit_code
    expect read_report(process.stdout()).states.count(state => state == "sent") == 5
    expect process.stdout()
      .ends_with("1343.25\n\nStopped before the wait expired, so nothing is listed to resend.\n")
  })
}
