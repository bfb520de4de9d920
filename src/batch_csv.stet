// Reads a batch from CSV, which has the columns id, payee and amount.
import csv
import unicode
import ./batch { Amount, Batch, Item, Money }
import ./csv_rows {
  BadRow, MissingColumn, Problem, cells_on, column_at, filled_rows, find_column, read_id,
}

data Header { width: Size, id_at: Size, payee_at: Size, amount_at: Size }
data Row { id: Str, payee: Str, amount: Str }

spec fn is_read_from(item: Item, cells: [Text], header: [Text]) -> Bool {
  id_at = column_at(header, "id") else return false
  payee_at = column_at(header, "payee") else return false
  amount_at = column_at(header, "amount") else return false
  cells.size == header.size
    and item.id == unicode.trim(cells[id_at])
    and item.payee == unicode.trim(cells[payee_at])
    and item.amount == parse_amount(cells[amount_at].trim())
}

// Whether each row below the header, which is the first, is exactly one of the items, in order.
spec fn are_read_from(items: [Item], rows: [List<Text>]) -> Bool {
  rows.size == items.size + 1
    and every at, item in items { is_read_from(item, rows[at + 1], rows[0]) }
}

// Fails at the first bad row, since a batch with a row left out would have other control totals.
pub fn parse(text: Str) -> Batch {
  claim if succeeds { are_read_from(result.items, filled_rows(text.lines())) }

  var header: Header? = none, batch = Batch()
  lines = text.lines()
  for index, written in lines {
    invariant if header is some(found) {
      rows = filled_rows(lines[..index])
      are_read_from(batch.items, rows)
        and found.width == rows[0].size
        and found.id_at == column_at(rows[0], "id")
        and found.payee_at == column_at(rows[0], "payee")
        and found.amount_at == column_at(rows[0], "amount")
    } else {
      filled_rows(lines[..index]).is_empty() and batch.items.is_empty()
    }

    line = index + 1
    cells = cells_on(written, line)

    // A spreadsheet saves a blank row as a line of commas.
    if cells.all(cell => cell.is_blank()) { continue }
    columns = header else {
      header = read_header(cells, line)
      continue
    }

    if cells.size != columns.width { fail csv.ParseError { line, kind: :wrong_cell_count } }
    row = Row {
      id: cells[columns.id_at],
      payee: cells[columns.payee_at],
      amount: cells[columns.amount_at],
    }

    add_row(edit batch, row) catch problem { fail BadRow { line, problem } }
  }

  if header is none { fail MissingColumn { column: "id" } }
  batch
}

fn read_header(cells: [Text], line: Size) -> Header {
  names = cells.map(name => name.trim().lower_ascii())
  Header {
    width: names.size,
    id_at: find_column(names, "id", line),
    payee_at: find_column(names, "payee", line),
    amount_at: find_column(names, "amount", line),
  }
}

fn add_row(edit batch: Batch, row: Row) {
  id = read_id(row.id)
  payee = unicode.trim(row.payee)
  if payee.is_empty() { fail Problem.no_payee }
  amount = parse_amount(row.amount.trim()) else fail Problem.bad_amount
  batch.add(Item { id, payee, amount }) catch refusal {
    match refusal {
      :repeated_id => fail Problem.repeated_id
      :total_too_large => fail Problem.total_too_large
    }
  }
}

// Stricter than `Money.read`: 1.23E+11 is what a spreadsheet leaves of a longer number, and 1.500
// may mean fifteen hundred.
fn parse_amount(text: Str) -> Amount? {
  if not text.bytes.all(byte => byte.is_digit() or byte == '.') { return none }
  if text.cut('.') is (_, some(decimals)) and decimals.size > 2 { return none }
  Amount.of(try Money.read(text))
}
