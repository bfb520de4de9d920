// These tests run the real main on a simulated machine.
import server/scenarios { CommandResult, run_command, write_file }

const payouts = """
  id,payee,amount
  p1,Ann,40.00
  p2,Bo,60.00
  p3,Cy,0.01
  p4,Di,25.50
  p5,Ed,100.00
  """

fn with_tool(scene: fn()) {
  scenarios.run(main, autostart: false, files: [("batch.csv", payouts)], scene)
}

fn reconcile(options: Str) -> CommandResult {
  run_command("batch.csv --max-count 2 --max-amount 100 {options}")
}

fn refused(message: Str) -> CommandResult {
  CommandResult { exit_code: 2, stderr: "reconcile: {message}\n" }
}

test "a batch has to match the control totals that the clerk gives" with scenarios {
  with_tool(() => {
    expect reconcile("--control-count 5 --control-total 225.51").exit_code == 0
    expect reconcile("--control-count 6")
      == refused("the batch has 5 items totaling 225.51, but --control-count is 6")
    expect reconcile("--control-total 225.50")
      == refused("the batch has 5 items totaling 225.51, but --control-total is 225.50")
  })
}

test "a batch that can't be read is refused" with scenarios {
  with_tool(() => {
    expect run_command("other.csv --max-count 1 --max-amount 1")
      == refused("\"other.csv\": no such file or folder")
    write_file("batch.csv", "{payouts}\np1,Flo,1\n")
    expect reconcile("") == refused("line 7: an earlier item has the same id")
    write_file("batch.csv", "id,amount\n")
    expect reconcile("") == refused("the first line names no payee column")
  })
}

test "a batch that can't be split is refused" with scenarios {
  with_tool(() => {
    expect run_command("batch.csv --max-count 2 --max-amount 99.99")
      == refused("item p5 is for 100.00, but a file may hold 99.99")
    expect run_command("batch.csv --max-count 0 --max-amount 100").exit_code == 2
    expect run_command("batch.csv --max-count 2 --max-amount 0").exit_code == 2
  })
}
