// Finishing a batch with --acks and --resend.
import server/scenarios { run_command, write_file }
import ../main { expect_refused_run, ledger_command, run_with_ledger, saved_ledger, with_tool }
import ./expected { all_items }
import ./reports { contradicted, not_sent, read_report, unknown_id }

test "late answers finish a batch, however its file is laid out, and a bad row applies none"
    with scenarios {
  with_tool(() => {
    expect run_with_ledger("--lose 100 --wait 0s") == all_items(:sent).result()

    write_file("bad.csv", "id,status\np1,accepted\np2,pending\n")
    expect_refused_run(
      ledger_command("--acks bad.csv"),
      "bad.csv: line 3: the status must be accepted, rejected or refused",
    )
    expect_refused_run(ledger_command("--acks lost.csv"), "\"lost.csv\": no such file or folder")

    rows = [
      "Amount,note,id,payee",
      "400,rent,p1,\"Ann Lee\"",
      "600,,p2,Bo Chen",
      "12.75,,p3,Cy Diaz",
      "250.5,,p4,Di Evans",
      "80,,p5,Ed Ford",
    ]
    write_file("resaved.csv", "{rows.join("\r\n")}\r\n")
    write_file(
      "late.csv",
      "id,status\np5,accepted\np1,rejected\np2,accepted\np4,accepted\np3,accepted\n",
    )
    late = "resaved.csv --ledger june.ledger --max-count 1 --max-amount 100 --acks late.csv"
    finished = all_items(:accepted).but(["p1"], :rejected).result()
    expect run_command(late) == finished

    // The same answers again change not a byte.
    saved = saved_ledger()
    expect run_command(late) == finished and saved_ledger() == saved
  })
}

test "a refused batch is sent again, but for a file that was partly answered" with scenarios {
  with_tool(() => {
    var expected = all_items(:refused)
    expect run_with_ledger("--refuse 100") == expected.result()

    resend = ledger_command("--acks late.csv --resend", limits: "--max-count 3 --max-amount 1000")
    write_file("late.csv", "id,status\np3,accepted\n")
    expected = expected.but(["p3"], :accepted).but(["p4"], :in_doubt).listing("p3", not_sent)
    expected = expected.but(["p1", "p2"], :sent, file: 4).but(["p5"], :sent, file: 5)
    expect run_command("{resend} --lose 100 --wait 0s") == expected.result()

    write_file(
      "late.csv",
      """
        Status,note,ID
        ACCEPTED,,p1
         rejected ,closed,p2
        ,,
        rejected,,p9
        accepted,,p3
        accepted,reopened,p2
        accepted,,p1

        """,
    )
    expected = expected.but(["p1", "p2"], :accepted)
    expected = expected.listing("p9", unknown_id).listing("p2", contradicted)
    expect run_command("{resend} --reject 0 --delay 0s --wait 100ms") == expected.result()
  })
}

test "the limits apply just to what's resent, and a run that they stop saves no answer"
    with scenarios {
  with_tool(() => {
    _ = run_with_ledger("--refuse 100")
    resend = ledger_command("--resend --reject 0", limits: "--max-count 2 --max-amount 300")
    write_file("late.csv", "id,status\np5,accepted\n")
    expect_refused_run(
      "{resend} --acks late.csv",
      "item p1 is for 400.00, but a file may hold 300.00",
    )

    write_file("late.csv", "id,status\np1,accepted\n")
    report = read_report(run_command("{resend} --acks late.csv").stdout)
    expect report.files == [1, 1, 4, 4, 5]
    expect report.states == ["accepted", "unsent", "accepted", "accepted", "accepted"]
  })
}
