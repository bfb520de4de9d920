// Reads an answers file: a Notice for each row. It has the columns id and status, and may have a
// column file.
import csv
import unicode
import ./bank { Notice, Status }
import ./csv_rows {
  BadRow, MissingColumn, Problem, cells_on, column_at, filled_rows, find_column, read_id,
}
import ./ledger { Ledger }

data Header { width: Size, id_at: Size, status_at: Size, file_at: Size? }

spec fn is_read_from(notice: Notice, cells: [Text], header: [Text]) -> Bool {
  id_at = column_at(header, "id") else return false
  status_at = column_at(header, "status") else return false
  cells.size == header.size
    and notice.file
      == if notice.status == :refused and column_at(header, "file") is some(file_at) {
        unicode.trim(cells[file_at]).parse_digits(10)
      } else {
        none
      }
    and notice.id == unicode.trim(cells[id_at])
    and unicode.trim(cells[status_at]).lower_ascii() == match notice.status {
      :accepted => "accepted"
      :rejected => "rejected"
      :refused => "refused"
    }
}

// Whether each row below the header, which is the first, is exactly one of the notices, in order.
spec fn are_read_from(notices: [Notice], rows: [List<Text>]) -> Bool {
  rows.size == notices.size + 1
    and every at, notice in notices { is_read_from(notice, rows[at + 1], rows[0]) }
}

// Fails at the first bad row, so that a file is applied whole or not at all.
pub fn parse(text: Str, ledger: Ledger) -> List<Notice> {
  claim if succeeds { are_read_from(result, filled_rows(text.lines())) }

  // No row can lie in wait for a file that its item is yet to be put in.
  claim if succeeds {
    every notice in result {
      if notice.file is some(number) and ledger.entries.get(notice.id)?.file is some(latest) {
        1 <= number <= latest
      }
    }
  }

  var header: Header? = none, notices = List<Notice>()
  lines = text.lines()
  for index, written in lines {
    invariant if header is some(found) {
      rows = filled_rows(lines[..index])
      are_read_from(notices, rows)
        and found.width == rows[0].size
        and found.id_at == column_at(rows[0], "id")
        and found.status_at == column_at(rows[0], "status")
        and found.file_at == column_at(rows[0], "file")
    } else {
      filled_rows(lines[..index]).is_empty() and notices.is_empty()
    }

    line = index + 1
    cells = cells_on(written, line)
    if cells.all(cell => cell.is_blank()) { continue }
    columns = header else {
      header = read_header(cells, line) catch MissingColumn(missing) {
        fail BadRow { line, problem: :no_column(missing.column) }
      }

      continue
    }

    if cells.size != columns.width { fail csv.ParseError { line, kind: :wrong_cell_count } }
    notice = read_notice(cells, columns, ledger) catch problem { fail BadRow { line, problem } }

    notices.push(notice)
  }

  if header is none { fail BadRow { line: 1, problem: :no_column("id") } }
  notices
}

fn read_header(cells: [Text], line: Size) -> Header {
  names = cells.map(name => name.trim().lower_ascii())
  Header {
    width: names.size,
    id_at: find_column(names, "id", line),
    status_at: find_column(names, "status", line),
    file_at: if names.has("file") { find_column(names, "file", line) } else { none },
  }
}

fn read_notice(cells: [Text], columns: Header, ledger: Ledger) -> Notice {
  id = read_id(cells[columns.id_at])
  status: Status = match unicode.trim(cells[columns.status_at]).lower_ascii() {
    "accepted" => :accepted
    "rejected" => :rejected
    "refused" => :refused
    else => fail Problem.bad_status
  }

  if status == :refused and columns.file_at is some(at) {
    Notice { id, status, file: read_file_number(cells[at], ledger.entries.get(id)?.file) }
  } else {
    Notice { id, status }
  }
}

// An unknown id has no latest file, so any number will do for it, even one too large for an Int.
fn read_file_number(cell: Str, latest_file: Int?) -> Int? {
  digits = unicode.trim(cell)
  if digits.is_empty() { return none }
  number = digits.parse_digits(10)
  if number == 0 or not digits.bytes.all(byte => byte.is_digit()) { fail Problem.bad_file }
  if latest_file is some(latest) and not (number is some(given) and given <= latest) {
    fail Problem.file_too_high(latest)
  }

  number
}
