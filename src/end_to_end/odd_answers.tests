// What a run makes of a bank that contradicts itself, or can't be reached.
import sim
import server/scenarios { CommandResult }
import ../bank { Ack, Bank, Verdict }
import ../main { all_ids, run_batch, with_tool }
import ../samples { DrawnAck, Name, ack_from, ack_of }
import ../split { File }
import ./expected { all_items }
import ./reports {
  contradicted, file_refused, no_answer, not_sent, partly_answered, read_report, unknown_id,
}

// The program's own fake bank never contradicts itself, so this one says whatever a test wants. It
// gives out all its acknowledgments once it has got the batch's three files.
shared type ScriptedBank {
  acks: List<Ack> = [],
  refuses: List<Int> = [],  // file numbers
  is_down: Bool = false,    // whether every fetch fails
  is_slow: Bool = false,    // whether its answers are fetched before `submit` has returned
  submitted: Int = 0,
}

ScriptedBank is Bank {
  fn submit(edit self, file: File) -> Bank.submit {
    @submitted += 1
    if @is_slow { Sim.delay(1000) }
    if @refuses.has(file.number) { :refused } else { :received }
  }

  fn fetch_acks(self, skip: Size) -> Bank.fetch_acks {
    if @is_down { return :malformed }
    :ok(if @submitted == 3 { copy @acks[skip..] } else { [] })
  }
}

fn run_with_test_bank() -> CommandResult {
  var result = CommandResult {}
  with_tool(:from_test, () => result = run_batch())
  result
}

test "a contradiction is reported, and the exit code is 1 though every item has an answer"
    with scenarios,
      Bank = ScriptedBank { acks: [ack_of(accepts: all_ids), ack_of(rejects: ["p2"])] } {
  expect run_with_test_bank() == all_items(:accepted).listing("p2", contradicted).result()
}

test "an unknown id is reported once, and the exit code is 1 though every item has an answer"
    with scenarios,
      Bank = ScriptedBank { acks: [ack_of(accepts: ["P1"] + all_ids), ack_of(rejects: ["P1"])] } {
  expect run_with_test_bank() == all_items(:accepted).listing("P1", unknown_id).result()
}

test "an item that's answered though its file was refused is reported, and isn't listed to resend"
    with scenarios, Bank = ScriptedBank { acks: [ack_of(accepts: all_ids)], refuses: [3] } {
  expect run_with_test_bank() == all_items(:accepted).listing("p5", not_sent).result()
}

test "an item that's answered before its file's refusal arrives is reported too"
    with scenarios,
      Bank = ScriptedBank { acks: [ack_of(accepts: all_ids)], refuses: [3], is_slow: true } {
  expect run_with_test_bank() == all_items(:accepted).listing("p5", not_sent).result()
}

test "the rest of a refused file that was partly answered may have been paid, whichever came first"
    with scenarios,
      Bank = ScriptedBank {
        acks: [ack_of(accepts: ["p1", "p3"])],
        refuses: [2, 3],
        is_slow: each(false, true),
      } {
  expected = all_items(:sent)
    .but(["p1", "p3"], :accepted)
    .but(["p4"], :in_doubt)
    .but(["p5"], :refused)
    .listing("p3", not_sent)
  expect run_with_test_bank() == expected.result()
}

test "if the bank's answers can't be fetched, no sent item is listed to resend"
    with scenarios, Bank = ScriptedBank { acks: [ack_of(accepts: all_ids)], is_down: true } {
  result = run_with_test_bank()
  expect result.exit_code == 1 and not result.stdout.contains("Resend")
  expect result.stdout.ends_with("Ask the bank about 5 items totaling 1343.25.\n")
}

type FileNumber = Int where 1 <= it <= 3

table file_of(name: Name) -> Int? {
  :p1 or :p2 => 1
  :p3 or :p4 => 2
  :p5        => 3
  :p6        => none
}

// What the report should say, worked out from the rules in README.md and NOTES.md.
data Prediction {
  states: List<Text> = [],
  to_resend: List<(Text, Text)> = [],
  to_check: List<Text> = [],
}

fn predict(answers: [(Name, Verdict)], refuses: [FileNumber]) -> Prediction {
  var expected = Prediction {}
  for name in Name.all {
    is_accepted = answers.has((name, :accept))
    is_rejected = answers.has((name, :reject))
    is_answered = is_accepted or is_rejected
    file = file_of(name) else {
      if is_answered { expected.to_check.push("{name} {unknown_id}") }

      continue
    }

    is_refused = refuses.any(number => number == file)
    state = if is_accepted {
      "accepted"
    } else if is_rejected {
      "rejected"
    } else if is_refused {
      "unsent"
    } else {
      "sent"
    }

    expected.states.push(state)
    if not is_answered {
      why = if not is_refused {
        no_answer
      } else if answers.any(((other, _)) => file_of(other) == file) {
        partly_answered
      } else {
        file_refused
      }

      expected.to_resend.push((name.name, why))
    }

    if is_answered and is_refused { expected.to_check.push("{name} {not_sent}") }

    if is_accepted and is_rejected { expected.to_check.push("{name} {contradicted}") }
  }

  expected
}

test "whatever the bank says, the report and the exit code agree with a plain model" (
  pieces: List<DrawnAck>,
  refuses: List<FileNumber>,
  is_slow: Bool,
)
    with scenarios,
      Bank = ScriptedBank {
        acks: pieces.map(piece => ack_from(piece)),
        refuses: refuses.map(number => Int(number)),
        is_slow,
      } {
  result = run_with_test_bank()
  expected = predict(pieces.flat_map(piece => piece), refuses)
  report = read_report(result.stdout)
  expect report.states == expected.states and report.to_resend == expected.to_resend
  expect report.to_check.sorted() == expected.to_check.sorted()
  expect result.exit_code
    == if expected.to_resend.is_empty() and expected.to_check.is_empty() { 0 } else { 1 }
}
