// Reads a batch from CSV, which has the columns id, payee and amount.
import csv
import unicode
import ./batch { Amount, Batch, Item, Money }

data Row { id: Str, payee: Str, amount: Str }

pub table Problem | message: Str {
  no_id           | "the id is blank"
  no_payee        | "the payee is blank"
  bad_amount      | "the amount must be above zero, with at most two decimals, such as 1250.50"
  repeated_id     | "an earlier item has the same id"
  total_too_large | "the batch's total is too large to add up"
}

pub data BadRow { line: Int, problem: Problem }

pub BadRow is Shown {
  fn text(self) -> Text { "line {@line}: {@problem.message}" }
}

pub data MissingColumn { column: Text }

pub MissingColumn is Shown {
  fn text(self) -> Text { "the first line names no {@column} column" }
}

// Fails at the first bad row, since a batch with a row left out would have other control totals.
pub fn parse(text: Str) -> Batch {
  // `csv.named_reader` would hold blank rows and unused columns to its rules too.
  var rows = csv.reader(text, ','), batch = Batch(), names = List<Text>()
  if next_filled(edit rows) { names = rows.row.map(name => name.trim().lower_ascii()) }
  id_at = find_column(names, "id", rows.line)
  payee_at = find_column(names, "payee", rows.line)
  amount_at = find_column(names, "amount", rows.line)
  while next_filled(edit rows) {
    cells = rows.row
    if cells.size != names.size {
      fail csv.ParseError { line: rows.line, kind: :wrong_cell_count }
    }

    row = Row { id: cells[id_at], payee: cells[payee_at], amount: cells[amount_at] }
    add_row(edit batch, row) catch problem { fail BadRow { line: rows.line, problem } }
  }

  batch
}

// Reads the next row that isn't blank. A spreadsheet saves a blank row as a line of commas.
fn next_filled(edit rows: csv.Reader) -> Bool {
  while rows.next() {
    if not rows.row.all(cell => cell.is_blank()) { return true }
  }

  false
}

fn find_column(names: [Text], column: Str, line: Size) -> Size {
  if names.count(name => name == column) > 1 {
    fail csv.ParseError { line, kind: :duplicate_column }
  }

  names.find_where(name => name == column) else fail MissingColumn { column }
}

fn add_row(edit batch: Batch, row: Row) {
  id = unicode.trim(row.id)
  payee = unicode.trim(row.payee)
  if id.is_empty() { fail Problem.no_id }
  if payee.is_empty() { fail Problem.no_payee }
  amount = parse_amount(row.amount.trim()) else fail Problem.bad_amount
  batch.add(Item { id, payee, amount }) catch refusal {
    match refusal {
      :repeated_id => fail Problem.repeated_id
      :total_too_large => fail Problem.total_too_large
    }
  }
}

// Stricter than `Money.read`: 1.23E+11 is what a spreadsheet leaves of a longer number, and 1.500
// may mean fifteen hundred.
fn parse_amount(text: Str) -> Amount? {
  if not text.bytes.all(byte => byte.is_digit() or byte == '.') { return none }
  if text.cut('.') is (_, some(decimals)) and decimals.size > 2 { return none }
  Amount.of(try Money.read(text))
}
