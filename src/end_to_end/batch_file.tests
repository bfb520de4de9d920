// Which batches are sent, and which are refused.
import server/scenarios { CommandResult, run_command, write_file }
import ../main { refused_run, run_batch, sample_batch, with_tool }
import ./expected { all_items }

test "a batch has to match the control totals that the clerk gives" with scenarios {
  with_tool(() => {
    expect run_batch("--control-count 5 --control-total 1343.25").exit_code == 0
    expect run_batch("--control-count 6")
      == refused_run("the batch has 5 items totaling 1343.25, but --control-count is 6")
    expect run_batch("--control-total 1343.24")
      == refused_run("the batch has 5 items totaling 1343.25, but --control-total is 1343.24")
  })
}

test "the control total catches a batch that's cut short in its last amount" with scenarios {
  with_tool(() => {
    write_file("batch.csv", sample_batch.trim_suffix("0.00\n"))
    expect run_batch("--control-count 5 --control-total 1343.25")
      == refused_run("the batch has 5 items totaling 1271.25, but --control-total is 1343.25")
  })
}

test "a batch that can't be read is refused" with scenarios {
  with_tool(() => {
    expect run_command("other.csv --max-count 1 --max-amount 1")
      == refused_run("\"other.csv\": no such file or folder")
    write_file("batch.csv", "{sample_batch}p1,Flo,1\n")
    expect run_batch() == refused_run("line 7: an earlier item has the same id")
    write_file("batch.csv", "id,amount\n")
    expect run_batch() == refused_run("the first line names no payee column")
    write_file("batch.csv", "id,payee,sum\np1,Ann Lee,400.00\n")
    expect run_batch() == refused_run("the first line names no amount column")
  })
}

test "a batch that can't be split is refused" with scenarios {
  with_tool(() => {
    expect run_batch(limits: "--max-count 2 --max-amount 599.99")
      == refused_run("item p2 is for 600.00, but a file may hold 599.99")
    expect run_batch(limits: "--max-count 0 --max-amount 1000").exit_code == 2
    expect run_batch(limits: "--max-count 2 --max-amount 0").exit_code == 2
  })
}

test "a file may hold exactly the amount limit, and a rejected batch is reconciled" with scenarios {
  with_tool(() => {
    result = run_batch(
      "--control-count 5 --control-total 1343.25 --reject 100 --repeat 100 --delay 0s",
      limits: "--max-count 5 --max-amount 600",
    )
    expected =
      all_items(:rejected).but(["p2"], :rejected, file: 2).but(["p3", "p4"], :rejected, file: 3)
    expect result == expected.result()
  })
}

test "a batch of blank rows and a header has no items" with scenarios {
  with_tool(() => {
    write_file("batch.csv", ",,\nAmount,ID,Payee\n,,\n")
    expect run_batch() == CommandResult {
      stdout: """
        file  item  state  amount  payee

        state     count  amount
        unsent        0    0.00
        sent          0    0.00
        accepted      0    0.00
        rejected      0    0.00
        all           0    0.00
        control       0    0.00

        """,
    }
  })
}

test "an empty batch is reconciled" with scenarios {
  with_tool(() => {
    write_file("batch.csv", "id,payee,amount\n")
    result = run_batch()
    expect result.exit_code == 0 and result.stdout.ends_with("control       0    0.00\n")
  })
}

// Runs a batch with limits that let any of these tests' items through.
fn run_on_csv(batch: Str) -> CommandResult {
  write_file("batch.csv", batch)
  run_batch("--reject 0 --delay 0s", limits: "--max-count 3 --max-amount 10000")
}

const advice = "so look for a stray quote or a cell with several lines"

test "a batch whose rows run together is refused, at the line where they begin" with scenarios {
  (line, batch) = each(
    (
      2,
      """
        id,payee,amount
        p1,"Ann Lee,400.00
        p2,Bo Chen,600.00
        p3,Cy Diaz",9000.00
        p4,Di Evans,5.00

        """,
    ),
    (
      3,
      """
        id,payee,amount,note
        p1,Ann Lee,400.00,rent
        p2,Bo Chen,600.00,"
        p3,Cy Diaz,250.00,"

        """,
    ),
    (1, "id,payee,amount,\"note\r\np1,Ann Lee,400.00,rent\"\r\np2,Bo Chen,600.00,fee\r\n"),
  )
  with_tool(() => {
    expect run_on_csv(batch)
      == refused_run("line {line}: a quote isn't closed on this line, {advice}")
  })
}

test "a batch with an invisible character in an id is refused" with scenarios {
  (line, code, rows) = each(
    (3, "U+200B", "p1,Ann Lee,400.00\np1\u{200b},Ann Lee,400.00\n"),
    (4, "U+00A0", "\np1,Ann Lee,400.00\nINV\u{a0}7,Bo Chen,600.00\np3,\"Cy\nDiaz\",1.00\n"),
    (2, "U+3164", "p\u{3164}1,Ann Lee,400.00\n"),
    (2, "U+FEFF", "\u{feff}p1,Ann Lee,400.00\n"),
    (2, "U+E0041", "p\u{e0041}\u{200b}1,,0\n"),
  )
  with_tool(() => {
    expect run_on_csv("id,payee,amount\n{rows}")
      == refused_run("line {line}: the id holds {code}, which is invisible or can't be printed")
  })
}

test "an id may be in any script, and other cells may hold invisible characters" with scenarios {
  header = "\u{feff}id,payee,amount,note\r\n"
  first = "\u{a0}INV 7\t,\"Lee, \"\"Ann\"\"\",400.00,\"a\tb\"\r\n"
  second = "Été-1,Zoë\u{200c}R,600.00,\u{200b}\r\n"
  with_tool(() => {
    expect run_on_csv("{header}{first}{second}") == CommandResult {
      stdout: """
        file  item   state     amount  payee
           1  INV 7  accepted  400.00  Lee, "Ann"
           1  Été-1  accepted  600.00  Zoë\u{200c}R

        state     count   amount
        unsent        0     0.00
        sent          0     0.00
        accepted      2  1000.00
        rejected      0     0.00
        all           2  1000.00
        control       2  1000.00

        """,
    }
  })
}
