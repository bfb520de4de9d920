// Reads an answers file: a Notice for each row. It has the columns id and status, and may have a
// column file.
import unicode
import ./bank { Notice, Status }
import ./csv_rows { BadRow, Rows, column_at, filled_rows }
import ./ledger { Ledger }

data Columns { id_at: Size, status_at: Size, file_at: Size? }

spec fn is_read_from(notice: Notice, cells: [Text], header: [Text]) -> Bool {
  id_at = column_at(header, "id") else return false
  status_at = column_at(header, "status") else return false
  cells.size == header.size
    and notice.file
      == if notice.status == :refused and column_at(header, "file") is some(file_at) {
        unicode.trim(cells[file_at]).parse_digits(10)
      } else {
        none
      }
    and notice.id == unicode.trim(cells[id_at])
    and unicode.trim(cells[status_at]).lower_ascii() == match notice.status {
      :accepted => "accepted"
      :rejected => "rejected"
      :refused => "refused"
    }
}

// Whether each row below the header, which is the first, is exactly one of the notices, in order.
spec fn are_read_from(notices: [Notice], rows: [List<Text>]) -> Bool {
  rows.size == notices.size + 1
    and every at, notice in notices { is_read_from(notice, rows[at + 1], rows[0]) }
}

// Fails at the first bad row, so that a file is applied whole or not at all.
pub fn parse(text: Str, ledger: Ledger) -> List<Notice> {
  claim if succeeds { are_read_from(result, filled_rows(text.lines())) }

  // No row can lie in wait for a file that its item is yet to be put in.
  claim if succeeds {
    every notice in result {
      if notice.file is some(number) and ledger.entries.get(notice.id)?.file is some(latest) {
        1 <= number <= latest
      }
    }
  }

  var rows = Rows(text), notices = List<Notice>()
  columns = Columns {
    id_at: required_column(rows, "id"),
    status_at: required_column(rows, "status"),
    file_at: rows.find_column("file"),
  }

  loop {
    invariant are_read_from(notices, rows.so_far()) and rows.so_far()[0] == rows.header

    cells = rows.next() else return notices
    notices.push(read_notice(rows, cells, columns, ledger))
  }
}

fn required_column(rows: Rows, column: Str) -> Size {
  rows.find_column(column)
    else fail BadRow { line: rows.header_line, problem: "the header names no {column} column" }
}

fn read_notice(rows: Rows, cells: [Text], columns: Columns, ledger: Ledger) -> Notice {
  id = rows.read_id(cells[columns.id_at])
  status: Status = match unicode.trim(cells[columns.status_at]).lower_ascii() {
    "accepted" => :accepted
    "rejected" => :rejected
    "refused" => :refused
    else => fail rows.bad_row("the status must be accepted, rejected or refused")
  }

  if status == :refused and columns.file_at is some(at) {
    file = read_file_number(rows, cells[at], ledger.entries.get(id)?.file)
    Notice { id, status, file }
  } else {
    Notice { id, status }
  }
}

// An unknown id has no latest file, so any number will do for it, even one too large for an Int.
fn read_file_number(rows: Rows, cell: Str, latest_file: Int?) -> Int? {
  digits = unicode.trim(cell)
  if digits.is_empty() { return none }
  number = digits.parse_digits(10)
  if number == 0 or not digits.bytes.all(byte => byte.is_digit()) {
    fail rows.bad_row("the file must be blank or a number above zero, in plain digits")
  }

  if latest_file is some(latest) and not (number is some(given) and given <= latest) {
    fail rows.bad_row("the file is higher than the item's latest, which is {latest}")
  }

  number
}
