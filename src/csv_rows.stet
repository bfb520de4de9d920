// The rules for lines, columns, blank rows and ids in the CSV files that the clerk gives.
import csv
import unicode
import ./batch { first_hidden_char }

pub type Problem =
  | open_quote
  | lone_cr
  | no_column(Text)
  | no_id
  | hidden_char(Char)
  | no_payee
  | bad_amount
  | repeated_id
  | total_too_large
  | bad_status
  | bad_file
  | file_too_high(latest: Int)

const advice = "so look for a stray quote or a cell with several lines"

fn Problem.message(self) -> Text {
  match self {
    :open_quote => "a quote isn't closed on this line, {advice}"
    :lone_cr => "a CR isn't followed by an LF, {advice} (a line has to end in LF or CRLF)"
    :no_column(column) => "the header names no {column} column"
    :no_id => "the id is blank"
    :hidden_char(char) =>
      "the id holds U+{Int(char).hex(4).upper_ascii()}, which is invisible or can't be printed"
    :no_payee => "the payee is blank"
    :bad_amount => "the amount must be above zero, with at most two decimals, such as 1250.50"
    :repeated_id => "an earlier item has the same id"
    :total_too_large => "the batch's total is too large to add up"
    :bad_status => "the status must be accepted, rejected or refused"
    :bad_file => "the file must be blank or a number above zero, in plain digits"
    :file_too_high(latest) => "the file is higher than the item's latest, which is {latest}"
  }
}

pub data BadRow { line: Int, problem: Problem }

pub BadRow is Shown {
  fn text(self) -> Text { "line {@line}: {@problem.message()}" }
}

pub data MissingColumn { column: Text }

pub MissingColumn is Shown {
  fn text(self) -> Text { "the first line names no {@column} column" }
}

// The cells of each line that isn't a blank row. A line that can't be read counts, with no cells.
pub spec fn filled_rows(lines: [Str]) -> List<List<Text>> {
  written = lines.last() else return []
  above = filled_rows(lines[..lines.size - 1])
  cells = cells_on(written, lines.size) catch _ { return above + [[]] }
  if cells.all(cell => cell.is_blank()) { above } else { above + [cells] }
}

pub spec fn column_at(header: [Text], column: Str) -> Int? {
  header.map(name => name.trim().lower_ascii()).find_where(name => name == column)
}

// CSV lets a quoted cell span lines, but two stray quotes look just the same, and would swallow the
// rows between them. So the reader is only ever given one line.
pub fn cells_on(written: Str, line: Size) -> List<Text> {
  if written.has('\r') { fail BadRow { line, problem: :lone_cr } }

  // `csv.reader` would drop a byte-order mark from the start of every line.
  var reader = csv.reader_with_blank_lines(written, ',')
  _ = reader.next() catch e {
    if e.kind is :unclosed_quote { fail BadRow { line, problem: :open_quote } }
    fail csv.ParseError { line, kind: e.kind }
  }

  reader.row
}

pub fn find_column(names: [Text], column: Str, line: Size) -> Size {
  if names.count(name => name == column) > 1 {
    fail csv.ParseError { line, kind: :duplicate_column }
  }

  names.find_where(name => name == column) else fail MissingColumn { column }
}

pub fn read_id(cell: Str) -> Str {
  id = unicode.trim(cell)
  if id.is_empty() { fail Problem.no_id }
  if first_hidden_char(id) is some(char) { fail Problem.hidden_char(char) }
  id
}
