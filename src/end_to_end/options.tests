// The command line's own rules.
import server/scenarios { read_file_bytes, run_command, write_file }
import ../main { expect_repeat_refused, ledger_command, run_batch, run_with_ledger, with_tool }

test "--verbose shows each step" with scenarios {
  with_tool(() => {
    write_file("batch.csv", "id,payee,amount\np1,Ann,1\n")
    sending = "sending file 1, with 1 item; 1 waiting\n"
    expect run_batch("-v --repeat 0").stderr == "{sending}ack 1-1 answers 1 item; 0 waiting\n"
    expect run_batch("-v --refuse 100").stderr == "{sending}the bank refused file 1; 0 waiting\n"
  })
}

test "a second --acks or --ledger is refused, and drops no earlier one" with scenarios {
  with_tool(() => {
    _ = run_with_ledger("--refuse 100")
    write_file("mon.csv", "id,status\np1,accepted\n")
    write_file("tue.csv", "id,status\np3,accepted\n")
    expect_repeat_refused(ledger_command("--acks mon.csv --acks tue.csv --resend"), "--acks")
    expect_repeat_refused(ledger_command("--ledger=july.ledger"), "--ledger")
    expect read_file_bytes("july.ledger") is none
  })
}

test "no option's value may be given twice, even the same one, in either form" with scenarios {
  options: List<(Text, Text)> = [
    ("--max-count", "2"),
    ("--max-amount", "1000"),
    ("--control-count", "5"),
    ("--control-total", "1343.25"),
    ("--ledger", "june.ledger"),
    ("--acks", "late.csv"),
    ("--wait", "0s"),
    ("--seed", "1"),
    ("--delay", "0s"),
    ("--refuse", "0"),
    ("--reject", "0"),
    ("--repeat", "0"),
    ("--lose", "0"),
  ]
  with_tool(() => {
    _ = run_with_ledger("--refuse 100")
    write_file("late.csv", "id,status\n")
    once = "batch.csv --resend {options.map(((name, value)) => "{name} {value}").join(" ")}"
    for (name, value) in options {
      expect_repeat_refused("{once} {name} {value}", name)
      expect_repeat_refused("{once} {name}={value}", name)
    }

    expect run_command(once).exit_code == 0
  })
}
