// The rules for lines, columns, blank rows and ids in the CSV files that the clerk gives.
import csv
import unicode
import ./batch { first_hidden_char }

pub data BadRow { line: Int, problem: Text }

pub BadRow is Shown {
  fn text(self) -> Text { "line {@line}: {@problem}" }
}

// The cells of each line that isn't a blank row. A line that can't be read counts, with no cells.
pub spec fn filled_rows(lines: [Str]) -> List<List<Text>> {
  written = lines.last() else return []
  above = filled_rows(lines[..lines.size - 1])
  cells = cells_on(written, lines.size) catch _ { return above + [[]] }
  if cells.all(cell => cell.is_blank()) { above } else { above + [cells] }
}

pub spec fn column_at(header: [Text], column: Str) -> Int? {
  header.map(name => name.trim().lower_ascii()).find_where(name => name == column)
}

// Reads a file a row at a time, and skips its blank rows. The first other row is the header.
pub type Rows {
  pub readonly lines: List<Str>,
  pub readonly header: List<Text> = [],  // empty if every row is blank
  pub readonly header_line: Size = 1,
  lines_read: Size = 0,
}
  claim @lines_read <= @lines.size

// The header, and the rows that `next` has returned.
pub spec fn Rows.so_far(self) -> List<List<Text>> { filled_rows(@lines[..@lines_read]) }

pub fn Rows.new(text: Str) -> Rows {
  claim if succeeds { result.lines == text.lines() }
  claim if succeeds and not result.header.is_empty() { result.so_far() == [result.header] }

  var rows = Rows { lines: text.lines() }
  if rows.next_filled() is some(header) {
    rows.header = header
    rows.header_line = rows.lines_read
  }

  rows
}

// Returns the next row's cells, of which there's one for each column.
pub fn Rows.next(edit self) -> List<Text>? {
  claim @lines == old @lines and @header == old @header
  claim if succeeds and result is some(cells) {
    @so_far() == (old self).so_far() + [cells] and cells.size == @header.size
  }

  claim if succeeds and result is none { (old self).so_far() == filled_rows(@lines) }

  cells = try @next_filled()
  if cells.size != @header.size {
    fail csv.ParseError { line: @lines_read, kind: :wrong_cell_count }
  }

  cells
}

fn Rows.next_filled(edit self) -> List<Text>? {
  claim @lines == old @lines and @header == old @header
  claim if succeeds and result is some(cells) { @so_far() == (old self).so_far() + [cells] }
  claim if succeeds and result is none { (old self).so_far() == filled_rows(@lines) }

  while @lines_read < @lines.size {
    @lines_read += 1
    cells = cells_on(@lines[@lines_read - 1], @lines_read)

    // A spreadsheet saves a blank row as a line of commas.
    if not cells.all(cell => cell.is_blank()) { return cells }
  }

  none
}

// Fails if the header names the column twice.
pub fn Rows.find_column(self, column: Str) -> Size? {
  claim if succeeds { result == column_at(@header, column) }

  names = @header.map(name => name.trim().lower_ascii())
  if names.count(name => name == column) > 1 {
    fail csv.ParseError { line: @header_line, kind: :duplicate_column }
  }

  names.find_where(name => name == column)
}

// The failure for a problem in the row that was read last.
pub fn Rows.bad_row(self, problem: Str) -> BadRow { BadRow { line: @lines_read, problem } }

pub fn Rows.read_id(self, cell: Str) -> Text {
  id = unicode.trim(cell)
  if id.is_empty() { fail @bad_row("the id is blank") }
  if first_hidden_char(id) is some(char) {
    code = Int(char).hex(4).upper_ascii()
    fail @bad_row("the id holds U+{code}, which is invisible or can't be printed")
  }

  id
}

const advice = "so look for a stray quote or a cell with several lines"
const open_quote = "a quote isn't closed on this line, {advice}"
const lone_cr = "a CR isn't followed by an LF, {advice} (a line has to end in LF or CRLF)"

// CSV lets a quoted cell span lines, but two stray quotes look just the same, and would swallow the
// rows between them. So the reader is only ever given one line.
fn cells_on(written: Str, line: Size) -> List<Text> {
  if written.has('\r') { fail BadRow { line, problem: lone_cr } }

  // `csv.reader` would drop a byte-order mark from the start of every line.
  var reader = csv.reader_with_blank_lines(written, ',')
  _ = reader.next() catch e {
    if e.kind is :unclosed_quote { fail BadRow { line, problem: open_quote } }
    fail csv.ParseError { line, kind: e.kind }
  }

  reader.row
}
