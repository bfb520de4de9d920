// Reads a batch from CSV, which has the columns id, payee and amount.
import csv
import unicode
import ./batch { Amount, Batch, Item, Money, first_hidden_char }

data Header { width: Size, id_at: Size, payee_at: Size, amount_at: Size }
data Row { id: Str, payee: Str, amount: Str }

pub type Problem =
  | open_quote
  | lone_cr
  | no_id
  | hidden_char(Char)
  | no_payee
  | bad_amount
  | repeated_id
  | total_too_large

const advice = "so look for a stray quote or a cell with several lines"

fn Problem.message(self) -> Text {
  match self {
    :open_quote => "a quote isn't closed on this line, {advice}"
    :lone_cr => "a CR isn't followed by an LF, {advice} (a line has to end in LF or CRLF)"
    :no_id => "the id is blank"
    :hidden_char(char) =>
      "the id holds U+{Int(char).hex(4).upper_ascii()}, which is invisible or can't be printed"
    :no_payee => "the payee is blank"
    :bad_amount => "the amount must be above zero, with at most two decimals, such as 1250.50"
    :repeated_id => "an earlier item has the same id"
    :total_too_large => "the batch's total is too large to add up"
  }
}

pub data BadRow { line: Int, problem: Problem }

pub BadRow is Shown {
  fn text(self) -> Text { "line {@line}: {@problem.message()}" }
}

pub data MissingColumn { column: Text }

pub MissingColumn is Shown {
  fn text(self) -> Text { "the first line names no {@column} column" }
}

// The cells of each line that isn't a blank row. A line that can't be read counts, with no cells.
spec fn filled_rows(lines: [Str]) -> List<List<Text>> {
  written = lines.last() else return []
  above = filled_rows(lines[..lines.size - 1])
  cells = cells_on(written, lines.size) catch _ { return above + [[]] }
  if cells.all(cell => cell.is_blank()) { above } else { above + [cells] }
}

spec fn column_at(header: [Text], column: Str) -> Int? {
  header.map(name => name.trim().lower_ascii()).find_where(name => name == column)
}

spec fn is_read_from(item: Item, cells: [Text], header: [Text]) -> Bool {
  id_at = column_at(header, "id") else return false
  payee_at = column_at(header, "payee") else return false
  amount_at = column_at(header, "amount") else return false
  cells.size == header.size
    and item.id == unicode.trim(cells[id_at])
    and item.payee == unicode.trim(cells[payee_at])
    and item.amount == parse_amount(cells[amount_at].trim())
}

// Whether each row below the header, which is the first, is exactly one of the items, in order.
spec fn are_read_from(items: [Item], rows: [List<Text>]) -> Bool {
  rows.size == items.size + 1
    and every at, item in items { is_read_from(item, rows[at + 1], rows[0]) }
}

// Fails at the first bad row, since a batch with a row left out would have other control totals.
pub fn parse(text: Str) -> Batch {
  claim if succeeds { are_read_from(result.items, filled_rows(text.lines())) }

  var header: Header? = none, batch = Batch()
  lines = text.lines()
  for index, written in lines {
    invariant if header is some(found) {
      rows = filled_rows(lines[..index])
      are_read_from(batch.items, rows)
        and found.width == rows[0].size
        and found.id_at == column_at(rows[0], "id")
        and found.payee_at == column_at(rows[0], "payee")
        and found.amount_at == column_at(rows[0], "amount")
    } else {
      filled_rows(lines[..index]).is_empty() and batch.items.is_empty()
    }

    line = index + 1
    cells = cells_on(written, line)

    // A spreadsheet saves a blank row as a line of commas.
    if cells.all(cell => cell.is_blank()) { continue }
    columns = header else {
      header = read_header(cells, line)
      continue
    }

    if cells.size != columns.width { fail csv.ParseError { line, kind: :wrong_cell_count } }
    row = Row {
      id: cells[columns.id_at],
      payee: cells[columns.payee_at],
      amount: cells[columns.amount_at],
    }

    add_row(edit batch, row) catch problem { fail BadRow { line, problem } }
  }

  if header is none { fail MissingColumn { column: "id" } }
  batch
}

// CSV lets a quoted cell span lines, but two stray quotes look just the same, and would swallow the
// rows between them. So the reader is only ever given one line.
fn cells_on(written: Str, line: Size) -> List<Text> {
  if written.has('\r') { fail BadRow { line, problem: :lone_cr } }

  // `csv.reader` would drop a byte-order mark from the start of every line.
  var reader = csv.reader_with_blank_lines(written, ',')
  _ = reader.next() catch e {
    if e.kind is :unclosed_quote { fail BadRow { line, problem: :open_quote } }
    fail csv.ParseError { line, kind: e.kind }
  }

  reader.row
}

fn read_header(cells: [Text], line: Size) -> Header {
  names = cells.map(name => name.trim().lower_ascii())
  Header {
    width: names.size,
    id_at: find_column(names, "id", line),
    payee_at: find_column(names, "payee", line),
    amount_at: find_column(names, "amount", line),
  }
}

fn find_column(names: [Text], column: Str, line: Size) -> Size {
  if names.count(name => name == column) > 1 {
    fail csv.ParseError { line, kind: :duplicate_column }
  }

  names.find_where(name => name == column) else fail MissingColumn { column }
}

fn add_row(edit batch: Batch, row: Row) {
  id = unicode.trim(row.id)
  payee = unicode.trim(row.payee)
  if id.is_empty() { fail Problem.no_id }
  if first_hidden_char(id) is some(char) { fail Problem.hidden_char(char) }
  if payee.is_empty() { fail Problem.no_payee }
  amount = parse_amount(row.amount.trim()) else fail Problem.bad_amount
  batch.add(Item { id, payee, amount }) catch refusal {
    match refusal {
      :repeated_id => fail Problem.repeated_id
      :total_too_large => fail Problem.total_too_large
    }
  }
}

// Stricter than `Money.read`: 1.23E+11 is what a spreadsheet leaves of a longer number, and 1.500
// may mean fifteen hundred.
fn parse_amount(text: Str) -> Amount? {
  if not text.bytes.all(byte => byte.is_digit() or byte == '.') { return none }
  if text.cut('.') is (_, some(decimals)) and decimals.size > 2 { return none }
  Amount.of(try Money.read(text))
}
