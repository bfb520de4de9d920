// Reads a batch from CSV, which has the columns id, payee and amount.
import csv
import unicode
import ./batch { Amount, Batch, Item, Money }

const columns: List<Text> = ["id", "payee", "amount"]

data Row { id: Text, payee: Text, amount: Text }
Row is csv.Csv

pub table Problem | message: Str {
  no_id           | "the id is blank"
  no_payee        | "the payee is blank"
  bad_amount      | "the amount must be above zero, with at most two decimals, such as 1250.50"
  repeated_id     | "an earlier item has the same id"
  total_too_large | "the batch's total is too large to add up"
}

pub data BadRow { line: Int, problem: Problem }

pub BadRow is Shown {
  fn text(self) -> Text { "line {@line}: {@problem.message}" }
}

pub data MissingColumn { column: Text }

pub MissingColumn is Shown {
  fn text(self) -> Text { "the first line names no {@column} column" }
}

// Fails at the first bad row, since a batch with a row left out would have other control totals.
pub fn parse(text: Str) -> Batch {
  var rows = csv.named_reader(text, ','), batch = Batch()
  rows.rename_columns(name => name.trim().lower_ascii())
  for column in columns {
    if not rows.names.has(column) { fail MissingColumn { column } }
  }

  while rows.next() {
    // A spreadsheet saves a blank row as a line of commas.
    if rows.row.all(cell => cell.is_blank()) { continue }
    row = rows.decode<Row>()
    add_row(edit batch, row) catch problem { fail BadRow { line: rows.line, problem } }
  }

  batch
}

fn add_row(edit batch: Batch, row: Row) {
  id = unicode.trim(row.id)
  payee = unicode.trim(row.payee)
  if id.is_empty() { fail Problem.no_id }
  if payee.is_empty() { fail Problem.no_payee }
  amount = parse_amount(row.amount.trim()) else fail Problem.bad_amount
  batch.add(Item { id, payee, amount }) catch refusal {
    match refusal {
      :repeated_id => fail Problem.repeated_id
      :total_too_large => fail Problem.total_too_large
    }
  }
}

// Stricter than `Money.read`: 1.23E+11 is what a spreadsheet leaves of a longer number, and 1.500
// may mean fifteen hundred.
fn parse_amount(text: Str) -> Amount? {
  if not text.bytes.all(byte => byte.is_digit() or byte == '.') { return none }
  if text.cut('.') is (_, some(decimals)) and decimals.size > 2 { return none }
  Amount.of(try Money.read(text))
}
