// Reads a batch from CSV, which has the columns id, payee and amount.
import unicode
import ./batch { Amount, Batch, Item, Money }
import ./csv_rows { Rows, column_at, filled_rows }

data Columns { id_at: Size, payee_at: Size, amount_at: Size }

pub data MissingColumn { column: Text }

pub MissingColumn is Shown {
  fn text(self) -> Text { "the first line names no {@column} column" }
}

spec fn is_read_from(item: Item, cells: [Text], header: [Text]) -> Bool {
  id_at = column_at(header, "id") else return false
  payee_at = column_at(header, "payee") else return false
  amount_at = column_at(header, "amount") else return false
  cells.size == header.size
    and item.id == unicode.trim(cells[id_at])
    and item.payee == unicode.trim(cells[payee_at])
    and item.amount == parse_amount(cells[amount_at].trim())
}

// Whether each row below the header, which is the first, is exactly one of the items, in order.
spec fn are_read_from(items: [Item], rows: [List<Text>]) -> Bool {
  rows.size == items.size + 1
    and every at, item in items { is_read_from(item, rows[at + 1], rows[0]) }
}

// Fails at the first bad row, since a batch with a row left out would have other control totals.
pub fn parse(text: Str) -> Batch {
  claim if succeeds { are_read_from(result.items, filled_rows(text.lines())) }

  var rows = Rows(text), batch = Batch()
  columns = Columns {
    id_at: required_column(rows, "id"),
    payee_at: required_column(rows, "payee"),
    amount_at: required_column(rows, "amount"),
  }

  loop {
    invariant are_read_from(batch.items, rows.so_far()) and rows.so_far()[0] == rows.header

    cells = rows.next() else return batch
    item = read_item(rows, cells, columns)
    batch.add(item) catch error { fail rows.bad_row(error.message) }
  }
}

fn required_column(rows: Rows, column: Str) -> Size {
  rows.find_column(column) else fail MissingColumn { column }
}

fn read_item(rows: Rows, cells: [Text], columns: Columns) -> Item {
  id = rows.read_id(cells[columns.id_at])
  payee = unicode.trim(cells[columns.payee_at])
  if payee.is_empty() { fail rows.bad_row("the payee is blank") }
  amount = parse_amount(cells[columns.amount_at].trim()) else fail rows.bad_row(bad_amount)
  Item { id, payee, amount }
}

const bad_amount = "the amount must be above zero, with at most two decimals, such as 1250.50"

// Stricter than `Money.read`: 1.23E+11 is what a spreadsheet leaves of a longer number, and 1.500
// may mean fifteen hundred.
fn parse_amount(text: Str) -> Amount? {
  if not text.bytes.all(byte => byte.is_digit() or byte == '.') { return none }
  if text.cut('.') is (_, some(decimals)) and decimals.size > 2 { return none }
  Amount.of(try Money.read(text))
}
