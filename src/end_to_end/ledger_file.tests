// When a ledger is started, opened or refused, and what it has saved.
import server/scenarios { set_disk_fault, start_command, wait, write_file }
import ../main {
  expect_refused_run, ledger_command, run_batch, run_with_ledger, sample_batch, saved_ledger,
  usual_limits, with_tool,
}
import ./reports { read_report }

test "a first run works as it does without a ledger, and a second sends nothing" (seed: u16)
    with scenarios {
  with_tool(() => {
    habits = "--seed {seed} --refuse 20 --reject 40 --lose 20"
    plain = run_batch(habits)
    expect run_with_ledger(habits) == plain
    expect run_with_ledger("-v", limits: "--max-count 1 --max-amount 1") == plain
  })
}

test "there has to be a ledger to go on from" with scenarios {
  with_tool(() => {
    write_file("late.csv", "id,status\n")
    ledger = each("", "--ledger june.ledger")
    expect_refused_run(
      "batch.csv {usual_limits} {ledger} {each("--acks late.csv", "--resend")}",
      "there's no ledger to go on from, which --acks and --resend need",
    )
  })
}

test "a batch that's refused starts no ledger" with scenarios {
  with_tool(() => {
    expect_refused_run(
      ledger_command(limits: "--max-count 2 --max-amount 500"),
      "item p2 is for 600.00, but a file may hold 500.00",
    )
  })
}

test "a ledger is refused for another batch" with scenarios {
  with_tool(() => {
    _ = run_with_ledger()
    write_file(
      "batch.csv",
      sample_batch.replace("Ann Lee,400", "Ann Lee,600").replace("Chen,6", "Chen,4"),
    )
    expect_refused_run(ledger_command(each("", "--resend")), "the ledger is for another batch")
  })
}

test "a ledger that's empty, damaged or not a ledger is refused" with scenarios {
  with_tool(() => {
    _ = run_with_ledger()
    whole = saved_ledger() else panic("the run has saved one")
    write_file("june.ledger", whole[..whole.size - 1])
    expect_refused_run(ledger_command(), "the ledger is damaged")
    write_file("june.ledger", "")
    expect_refused_run(ledger_command(), "the ledger is empty")
    write_file("june.ledger", sample_batch)
    expect_refused_run(ledger_command(), "the file that --ledger names is not a ledger")
  })
}

test "a ledger is refused while another run uses it, and is free once that's killed"
    with scenarios {
  with_tool(() => {
    first = start_command(ledger_command("--reject 0 --lose 50 --wait 1h"))
    wait(10s)
    expect_refused_run(ledger_command(), "another run is using the ledger")
    first.signal(:kill)
    _ = first.wait_for_exit(1s)

    // The answers that came during the wait were saved.
    expect run_with_ledger() == run_batch("--reject 0 --lose 50")
  })
}

test "a ledger that can't be saved at the start is refused" with scenarios {
  with_tool(() => {
    if each(false, true) { _ = run_with_ledger() }
    before = saved_ledger()
    set_disk_fault(:error)
    result = run_with_ledger("-v")
    expect result.exit_code == 2 and result.stdout == "" and not result.stderr.contains("sending")
    expect result.stderr.contains("the ledger can't be read or saved")
    expect saved_ledger() == before
  })
}

// Starting the ledger takes two syncs, and so does each file.
test "once a save fails, no file leaves and nothing is listed to resend" with scenarios {
  with_tool(() => {
    set_disk_fault(:error_after(4))
    first = run_with_ledger("-v --lose 100 --wait 1000h")
    expect first.exit_code == 3 and first.stderr.count("sending file") == 1
    expect first.stderr.contains("reconcile: the ledger couldn't be saved: \"june.ledger\"")
    expect read_report(first.stdout).states == ["sent", "sent", "unsent", "unsent", "unsent"]
    expect first.stdout.ends_with(
      "1343.25\n\nThe ledger couldn't be saved, so nothing is listed to resend.\n"
    )
    set_disk_fault(:ok)
    expect read_report(run_with_ledger().stdout).states == read_report(first.stdout).states
  })
}

test "what a signal's report shows is saved, and a file that didn't leave says so" with scenarios {
  with_tool(() => {
    set_disk_fault(:slow(1s))
    first = start_command(ledger_command("--refuse 100", limits: "--max-count 1 --max-amount 1000"))
    wait(3s)  // The four senders are now waiting for their files to be saved.
    first.signal(:term)
    expect first.wait_for_exit(1m) == 143
    set_disk_fault(:ok)
    second = run_with_ledger()
    expect read_report(second.stdout).rows == read_report(first.stdout()).rows
    expect second.stdout.ends_with("""
      p4    250.50  Di Evans  the bank refused its file
      p5     80.00  Ed Ford   its file was never sent

      """)
  })
}
