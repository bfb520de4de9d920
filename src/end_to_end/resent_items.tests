// An item that was sent again is listed to check with the bank, if an earlier file that it left in
// is partly answered.
import server/scenarios { run_command, write_file }
import ../main {
  expect_refused_run, expect_repeat_refused, ledger_command, resend_after, resend_and_accept,
  run_with_ledger, skipped, with_tool,
}
import ./expected { all_items }
import ./reports { no_answer, not_sent, partly_answered, read_report, sent_again, unknown_id }

test "a resent item is listed once its earlier file is partly answered, though it's accepted"
    with scenarios {
  with_tool(() => {
    _ = run_with_ledger("--lose 100 --wait 0s")
    write_file("late.csv", "id,status\np1,refused\np3,accepted\np4,accepted\np5,accepted\n")
    expect read_report(run_with_ledger("--acks late.csv {resend_and_accept}").stdout).to_check
      .is_empty()

    write_file("late.csv", "id,status\np2,{each("accepted", "rejected")}\n")
    result = run_with_ledger("--acks late.csv")
    expect result.exit_code == 1 and read_report(result.stdout).states[0] == "accepted"
    expect read_report(result.stdout).to_check == ["p1 {sent_again}"]
    expect run_with_ledger("--acks late.csv") == result and run_with_ledger() == result
  })
}

test "such items come in batch order after the answered one, and are never sent again"
    with scenarios {
  with_tool(() => {
    _ = run_with_ledger("--lose 100", limits: "--max-count 5 --max-amount 2000")
    _ = resend_after("id,status\np4,refused\n")
    _ = resend_after("id,status\np1,refused\n")
    result = resend_after("id,status,file\np4,refused,2\np5,refused,\np5,accepted,\np9,accepted,\n")
    expect read_report(result.stdout).to_check
      == ["p5 {not_sent}", "p1 {sent_again}", "p4 {sent_again}", "p9 {unknown_id}"]

    report = read_report(resend_after("id,status,file\np1,refused,3\n").stdout)
    expect report.files == [3, 1, 1, 2, 1]
    expect report.to_resend
      == [("p1", partly_answered), ("p2", no_answer), ("p3", no_answer), ("p4", partly_answered)]
  })
}

test "a batch is followed through old and new refusals, to an item that may be paid twice"
    with scenarios {
  with_tool(() => {
    var expected = all_items(:sent)
    expect run_with_ledger("--lose 100 --wait 0s") == expected.result()

    expected = expected.but(["p1", "p2"], :sent, file: 4).but(["p5"], :sent, file: 5)
    expect resend_after("id,status\np1,refused\np2,refused\np5,refused\n") == expected.result()

    // Only the last row is about its item's latest file.
    edited = "id,status,File\np5,refused,\np2,refused,\np1,refused,1\np5,refused, 5 \n"
    expected = expected.but(["p5"], :sent, file: 6)
    expect resend_after(edited) == expected.result(stderr: skipped(3))

    write_file("first.csv", "id,status\np3,accepted\n")
    write_file("second.csv", "id,status\np4,refused\n")
    expect_repeat_refused(
      ledger_command("--acks first.csv --acks second.csv {resend_and_accept}"),
      "--acks",
    )

    write_file("bad.csv", "id,status,file\np4,refused,2\np3,refused,4\n")
    expect_refused_run(
      ledger_command("--acks bad.csv {resend_and_accept}"),
      "bad.csv: line 3: the file is higher than the item's latest, which is 2",
    )

    write_file("late.csv", "file,id,status\nPAY-0604,p1,accepted\n,p2,accepted\n2,p3,refused\n")
    expected = expected.but(["p1", "p2"], :accepted).but(["p3"], :accepted, file: 7)
    expect run_with_ledger("--acks late.csv {resend_and_accept}") == expected.result()

    // p4's answer shows that the bank read file 2, which p3 left in too.
    write_file("late.csv", "id,status\np1,refused\np4,accepted\np5,refused\np5,accepted\n")
    expected = expected.but(["p4", "p5"], :accepted).listing("p3", sent_again)
    expect run_with_ledger("--acks late.csv {resend_and_accept}")
      == expected.result(stderr: skipped(2))

    expect_repeat_refused(
      ledger_command("--ledger=july.ledger --reject 0 --delay 0s --wait 100ms"),
      "--ledger",
    )
  })
}

test "items that were resent together are both listed, and the one that's refused again is held"
    with scenarios {
  with_tool(() => {
    limits = "--max-count 3 --max-amount 2000"
    resend = ledger_command("--acks late.csv --resend", limits)
    var expected = all_items(:sent).but(["p3"], :sent, file: 1).but(["p5"], :sent, file: 2)
    expect run_with_ledger("--lose 100 --wait 0s", limits) == expected.result()

    write_file("late.csv", ",\nid,state\np1,refused\n")
    expect_refused_run(resend, "late.csv: line 2: the header names no status column")

    write_file("late.csv", "id,status\np3,refused\np1,refused\n")
    expected = expected.but(["p1", "p3"], :sent, file: 3)
    expect run_command("{resend} --lose 100 --wait 0s") == expected.result()

    write_file("late.csv", "id,status,file\np3,refused,003\np2,rejected,\np4,refused,\n")
    expected = expected.but(["p2"], :rejected).but(["p3"], :in_doubt)
    expected = expected.but(["p4"], :accepted, file: 4)
    expected = expected.listing("p1", sent_again).listing("p3", sent_again)
    expect run_command("{resend} --reject 0 --delay 0s --wait 100ms") == expected.result()
  })
}
