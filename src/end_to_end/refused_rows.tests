// An answers file's refused rows: which file each is about, and what it lets --resend send.
import server/scenarios { CommandResult, run_command, write_file }
import ../main {
  expect_refused_run, ledger_command, resend_after, resend_and_accept, run_with_ledger,
  saved_ledger, skipped, with_tool,
}
import ./expected { all_items }
import ./reports { not_sent, read_report, unknown_id }

test "refused rows let a later run resend their items, but for a file that's partly answered"
    with scenarios {
  with_tool(() => {
    var expected = all_items(:sent)
    expect run_with_ledger("--lose 100 --wait 0s") == expected.result()

    write_file("late.csv", "id,status\np2, Refused \np1,REFUSED\n")
    expected = expected.but(["p1", "p2"], :refused)
    expect run_with_ledger("--acks late.csv --wait 0s") == expected.result()

    expected = expected.but(["p1", "p2"], :accepted, file: 4)
    expect run_with_ledger(resend_and_accept) == expected.result()

    write_file("bad.csv", "id,status\np5,refused\np4,refuse\n")
    expect_refused_run(
      ledger_command("--acks bad.csv --resend"),
      "bad.csv: line 3: the status must be accepted, rejected or refused",
    )

    write_file("late.csv", "id,status\np4,refused\np9,refused\np3,accepted\n")
    expected = expected.but(["p3"], :accepted).but(["p4"], :in_doubt).listing("p9", unknown_id)
    expect run_with_ledger("--acks late.csv {resend_and_accept}") == expected.result()
  })
}

test "refused rows' items are resent in the same run, and an answered one stays" with scenarios {
  with_tool(() => {
    _ = run_with_ledger("--lose 100 --wait 0s")
    write_file(
      "late.csv",
      "id,status\np3,rejected\np3,refused\np5,refused\np5,refused\np1,refused\n",
    )
    late = ledger_command("--acks late.csv", limits: "--max-count 3 --max-amount 1000")
    expected = all_items(:sent)
      .but(["p1", "p5"], :accepted, file: 4)
      .but(["p3"], :rejected)
      .listing("p3", not_sent)
    expect run_command("{late} {resend_and_accept}") == expected.result()
  })
}

test "the same refusals again change nothing after a resend, however they're saved" with scenarios {
  with_tool(() => {
    _ = run_with_ledger("{each("--lose 100", "--refuse 100")} --wait 0s")
    write_file("late.csv", "id,status\np1,refused\n")
    first =
      run_with_ledger("--acks late.csv --resend --delay 0s --wait 0s {each("--lose 100", "")}")
    expect read_report(first.stdout).files[0] == 4 and first.stderr == ""

    saved = saved_ledger()
    write_file("copy.csv", "Status,ID,note\r\nREFUSED,p1,again\r\n")
    expect run_with_ledger("--acks {each("late.csv", "copy.csv")} --resend --wait 0s")
      == CommandResult { ..first, stderr: skipped(1) }
    expect saved_ledger() == saved
  })
}

test "an old answers file that's added to, sorted or mended doesn't resend its items again"
    with scenarios {
  (rows, files) = each(
    ("p2,refused\np1,refused\nP5,refused\np3,refused\n", [4, 4, 5, 2, 3]),
    ("p1,refused\np2,refused\nP5,refused\n", [4, 4, 2, 2, 3]),
    ("p2,refused\np1,refused\np5,refused\n", [4, 4, 2, 2, 5]),
  )
  with_tool(() => {
    _ = run_with_ledger("--lose 100 --wait 0s")
    _ = resend_after("id,status\np2,refused\np1,refused\nP5,refused\n")
    expect read_report(resend_after("id,status\n{rows}").stdout).files == files
  })
}

test "each new refusal resends an item, if its row gives the file's number" with scenarios {
  with_tool(() => {
    _ = run_with_ledger("--lose 100 --wait 0s")
    for (refused_file, next_file) in [(1, 4), (4, 5), (5, 6)] {
      result = resend_after("id,status,file\np1,refused,{refused_file}\n")
      expect read_report(result.stdout).files == [next_file, 1, 2, 2, 3]
      expect result.stderr == ""
    }
  })
}

test "a refused row can't name the file that its own run would resend it in" with scenarios {
  with_tool(() => {
    _ = run_with_ledger("--refuse 100")
    write_file("late.csv", "id,status,file\np2,refused,1\np1,refused,4\n")
    expect_refused_run(
      ledger_command("--acks late.csv --resend"),
      "late.csv: line 3: the file is higher than the item's latest, which is 1",
    )
  })
}
