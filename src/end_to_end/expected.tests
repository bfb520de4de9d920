// Writes out all that a run on the sample batch should print. A test names just the rows that it's
// about, as in `all_items(:sent).but(["p2"], :accepted).result()`, and still checks every byte.
// This shares no code with report.stet.
import server/scenarios { CommandResult }
import ../batch { Money }
import ./reports { file_refused, no_answer, partly_answered }

// An item's state, and why it's listed to resend.
pub table Standing | state: Str | why: Str? {
  accepted         | "accepted" | none
  rejected         | "rejected" | none
  sent             | "sent"     | no_answer
  refused          | "unsent"   | file_refused
  in_doubt         | "unsent"   | partly_answered
}

data Row { file: Int, id: Text, standing: Standing, amount: Money, payee: Text }

pub type Expected { rows: List<Row>, to_check: List<Text> = [] }

// The items are in the files that the usual limits give them.
pub fn all_items(standing: Standing) -> Expected {
  Expected {
    rows: [
      Row { file: 1, id: "p1", standing, amount: 400.00, payee: "Ann Lee" },
      Row { file: 1, id: "p2", standing, amount: 600.00, payee: "Bo Chen" },
      Row { file: 2, id: "p3", standing, amount: 12.75, payee: "Cy Diaz" },
      Row { file: 2, id: "p4", standing, amount: 250.50, payee: "Di Evans" },
      Row { file: 3, id: "p5", standing, amount: 80.00, payee: "Ed Ford" },
    ],
  }
}

// Without a `file`, each of the items stays in its own.
pub fn Expected.but(self, ids: [Str], standing: Standing, file: Int? = none) -> Expected {
  rows = @rows.map(row => {
    if ids.has(row.id) { Row { ..row, standing, file: file else row.file } } else { copy row }
  })

  Expected { ..self, rows }
}

// Adds an entry at the end of the list to check with the bank.
pub fn Expected.listing(self, id: Str, why: Str) -> Expected {
  Expected { ..self, to_check: @to_check + ["{id} {why}"] }
}

pub fn Expected.result(self, stderr: Str = "") -> CommandResult {
  var sections: List<Text> = [items_table(@rows), totals_table(@rows)]
  to_resend = @rows.filter(row => row.standing.why is not none)
  if not to_resend.is_empty() { sections.push(resend_table(to_resend)) }
  if not @to_check.is_empty() {
    sections.push("Check with the bank:\n{@to_check.join("\n")}\n")
  }

  CommandResult {
    exit_code: if to_resend.is_empty() and @to_check.is_empty() { 0 } else { 1 },
    stdout: sections.join("\n"),
    stderr,
  }
}

fn total(rows: [Row]) -> Money { rows.sum(row => row.amount) }

fn items_table(rows: [Row]) -> Text {
  var lines: List<List<Text>> = [["file", "item", "state", "amount", "payee"]]
  for row in rows {
    lines.push(["{row.file}", row.id, row.standing.state, "{row.amount}", row.payee])
  }

  lined_up(lines, numbers_at: [0, 3])
}

fn totals_table(rows: [Row]) -> Text {
  var lines: List<List<Text>> = [["state", "count", "amount"]]
  for state in ["unsent", "sent", "accepted", "rejected"] {
    in_state = rows.filter(row => row.standing.state == state)
    lines.push([state, "{in_state.size}", "{total(in_state)}"])
  }

  lines.push(["all", "5", "1343.25"])
  lines.push(["control", "5", "1343.25"])
  lined_up(lines, numbers_at: [1, 2])
}

fn resend_table(rows: [Row]) -> Text {
  var lines: List<List<Text>> = [["item", "amount", "payee", "why"]]
  for row in rows {
    why = row.standing.why else panic("a listed item has a reason")
    lines.push([row.id, "{row.amount}", row.payee, why])
  }

  noun = if rows.size == 1 { "item" } else { "items" }
  "Resend {rows.size} {noun} totaling {total(rows)}:\n{lined_up(lines, numbers_at: [1])}"
}

// Numbers line up on the right, and the other cells on the left.
fn lined_up(lines: [List<Text>], numbers_at: [Int]) -> Text {
  var text = ""
  for line in lines {
    cells = List.filled_by(line.size, at => {
      width = lines.map(other => other[at].size).max() else panic("there's a heading")
      if numbers_at.has(at) { line[at].pad_start(width) } else { line[at].pad_end(width) }
    })

    text.add("{cells.join("  ").trim_end()}\n")
  }

  text
}
