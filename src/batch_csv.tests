import csv
import ./batch { Totals, first_hidden_char }
import ./csv_rows { told_of_lone_cr, told_of_open_quote }

// The message that the clerk gets, or "" if the batch is read.
fn message_for(text: Str) -> Text {
  _ = parse(text) catch e { return "{e}" }
  ""
}

test parse_amount {
  "12"                   => 12.00
  "0.01"                 => 0.01
  "1250.5"               => 1250.50
  "92233720368547758.07" => 92233720368547758.07
  "92233720368547758.08" => none
  "0.00"                 => none
  "-5"                   => none
  "1.500"                => none
  "1.23E+11"             => none
  "1,250.50"             => none
  "1.2.3"                => none
  "."                    => none
  ""                     => none
}

test "a spreadsheet's export is read, with its control totals" {
  batch = parse("\u{feff}Amount, ID,Note,Payee\r\n10.50, a ,x,\"Lee, Ann\"\r\n,,,\r\n2,b,,Bo\r\n")
  expect batch.items == [
    Item { id: "a", payee: "Lee, Ann", amount: 10.50 },
    Item { id: "b", payee: "Bo", amount: 2 },
  ]
  expect batch.control == Totals { count: 2, amount: 12.50 }
}

test "a bad row fails the batch, and is named by its line" {
  start = "id,payee,amount\na,Ann,1\n"
  (row, problem) = each(
    (" ,Bo,1", "the id is blank"),
    ("b,,1", "the payee is blank"),
    ("b,Bo,0", "the amount must be above zero, with at most two decimals, such as 1250.50"),
    ("a ,Bo,1", "an earlier item has the same id"),
    ("b,Bo,92233720368547758", "the batch's total is too large to add up"),
  )
  expect message_for("{start}{row}") == "line 3: {problem}"
  expect parse("{start}b,Bo,1,250.00") fails csv.ParseError { line: 3, kind: :wrong_cell_count }
}

test "a header alone is an empty batch" { expect parse("id,payee,amount\n").items.is_empty() }

test "a file without the header isn't taken for an empty batch" {
  expect parse(each("", "a,Ann,1\n", "id,payee\n")) fails MissingColumn { .. }
}

test "other columns and blank rows are ignored, however they're written" {
  text = each(
    "id,payee,amount,note,Note\na,Ann,1,x,y\n",
    "id,payee,amount\na,Ann,1\n  \n",
    "id,payee,amount\n,\na,Ann,1\n",
    ",,\nid,payee,amount\na,Ann,1\n",
  )
  expect parse(text).items == [Item { id: "a", payee: "Ann", amount: 1 }]
}

type Unused = unnamed | note | loud_note | fee
type Place = Int where 0 <= it <= 9
type Width = Int where 1 <= it <= 9

table heading(unused: Unused) -> Str {
  :unnamed   => ""
  :note      => "note"
  :loud_note => " NOTE"
  :fee       => "fee"
}

test "no other columns or blank rows change the batch, wherever they are" (
  extra_columns: List<(Place, Unused)>,
  blank_rows: List<(Place, Width, Bool)>,
) {
  var rows: List<List<Text>> = [["Payee", "amount", " ID"], ["Ann", "1", "a"], ["Bo", "2.50", "b"]]
  for (place, unused) in extra_columns {
    at = min(place, rows[0].size)
    rows[0].insert(at, heading(unused))
    for edit row in rows[1..] { row.insert(at, "7") }
  }

  for (place, width, has_spaces) in blank_rows {
    cell: Text = if has_spaces { " \t" } else { "" }
    rows.insert(min(place, rows.size), List.filled(width, cell))
  }

  expect parse(rows.map(row => row.join(",")).join("\n")).items
    == [Item { id: "a", payee: "Ann", amount: 1 }, Item { id: "b", payee: "Bo", amount: 2.50 }]
}

test "a file that leaves any doubt about which cell is meant is refused" {
  expect parse(
    "id,payee,amount,{each("ID", "payee", " Amount")}\na,Ann,1,2\n"
  ) fails csv.ParseError { line: 1, kind: :duplicate_column }
  expect parse(
    "id,payee,amount,note\n{each("a,Ann,1", "a,Ann,1,250,x", "a,Ann,1,x,", "a")}\n"
  ) fails csv.ParseError { line: 2, kind: :wrong_cell_count }
}

test "a row that spans lines is named by its first, whatever else is wrong with it" {
  rest = each("Ann,1\np2,\"Bo\",2\n", "A\nnn\",1\"\n", "A\nnn\"\n", "A\nnn\",0\n", "Ann,1")
  expect message_for("id,payee,amount\n\np1,\"{rest}") == "line 3: {told_of_open_quote}"
}

test "a bad row above one that spans lines is still the one named" {
  expect message_for("id,payee,amount\np1,Ann,0\np2,\"B\no\",1\n") == "line 2: {bad_amount}"
}

test "a CR is refused unless it's part of a line's ending" {
  row = each("p1,Ann,1\r", "p1,Ann,1\r\r\n", "p1,Ann,1\rp2,Bo,2\n", "\r")
  expect message_for("id,payee,amount\r\n{row}") == "line 2: {told_of_lone_cr}"
}

// How a row is written. Its columns are id, payee, amount and note.
data Style { is_blank: Bool, is_quoted: Bool, ends_in_crlf: Bool }
type Column = Int where 0 <= it <= 3

type Flaw =
  | opening_quote
  | closing_quote
  | ditto_mark
  | break_at_start(LineBreak)
  | break_inside(LineBreak)
  | break_at_end(LineBreak)
  | unquoted_cr

table LineBreak | characters: Str {
  lf            | "\n"
  cr            | "\r"
  crlf          | "\r\n"
}

fn quoted(cell: Str) -> Text { "\"{cell.replace("\"", "\"\"")}\"" }

fn with_flaw(cell: Str, flaw: Flaw) -> Text {
  match flaw {
    :opening_quote => "\"{cell}"
    :closing_quote => "{cell}x\""
    :ditto_mark => "\""
    :break_at_start(line_break) => quoted("{line_break.characters}{cell}")
    :break_inside(line_break) => quoted("{cell}{line_break.characters}{cell}")
    :break_at_end(line_break) => quoted("{cell}{line_break.characters}")
    :unquoted_cr => "{cell}\rx"
  }
}

fn cells_for(line: Int, style: Style) -> List<Text> {
  if line == 1 { return ["id", "payee", "amount", "note"] }
  if style.is_blank { return ["", "", "", ""] }
  ["p{line}", if style.is_quoted { "Lee, \"{line}\"" } else { "Lee {line}" }, "{line}.00", "rent"]
}

// A file with a row for each style, of which the first is the header. `flaws` is by line.
fn file_of(styles: [Style], flaws: Map<Int, (Column, Flaw)>) -> Text {
  var text = ""
  for index, style in styles {
    cells = cells_for(index + 1, style)
    written = if flaws.get(index + 1) is some((column, flaw)) {
      // A second quote on the line might close a stray one.
      var plain = cells_for(index + 1, Style { ..style, is_quoted: false })
      plain[column] = with_flaw(plain[column], flaw)
      plain
    } else {
      cells.map(cell => if style.is_quoted { quoted(cell) } else { copy cell })
    }

    text.add(written.join(",") + if style.ends_in_crlf { "\r\n" } else { "\n" })
  }

  text
}

test "every line that isn't blank is one payout, with that line's id, payee and amount" (
  header: Style,
  rows: List<Style>,
) {
  var expected = List<List<Text>>()
  for index, style in rows {
    if not style.is_blank { expected.push(copy cells_for(index + 2, style)[..3]) }
  }

  items = parse(file_of([header] + rows, Map())).items
  expect items.map(item => List<Text>() + [item.id, item.payee, item.amount.text()]) == expected
}

test "the first row with a stray quote or a line break is named, wherever they are" (
  header: Style,
  rows: List<Style>,
  first: (Place, Column, Flaw),
  others: List<(Place, Column, Flaw)>,
) {
  styles = [header] + rows
  flaws =
    Map.of(others + [first], ((place, column, flaw)) => (place % styles.size + 1, (column, flaw)))
  line = flaws.keys().min() else panic("there's a first flaw")
  message = message_for(file_of(styles, flaws))
  if flaws[line].1 is :closing_quote {
    expect message.starts_with("an unquoted cell contains a quote, on line {line} ")
  } else {
    expect message.starts_with("line {line}: ")
    expect message.contains("look for a stray quote or a cell with several lines")
  }
}

test "ids that only look alike are different ids" {
  ids: List<Text> = ["pa", "p\u{430}", "\u{e9}", "e\u{301}", "p a", "p  a"]
  batch = parse("id,payee,amount\n" + ids.map(id => "{id},Ann,1\n").join(""))
  expect batch.items.map(item => item.id) == ids
}

// Marks the code points that have one of these Unicode properties.
fn code_points_with(properties: [Str]) -> List<Bool> {
  var has = List.filled(0x11_0000, false)
  for name in properties {
    ranges = unicode.property_ranges(name) else panic("{name} is a property")
    for range in ranges.chunks(2) {
      for code in range[0]..=range[1] { has[code] = true }
    }
  }

  has
}

test "of all characters, an id may hold just those that are visible, and the space" {
  is_graphic = code_points_with(["Letter", "Mark", "Number", "Punctuation", "Symbol"])
  is_ignorable = code_points_with(["Default_Ignorable_Code_Point"])
  for code in 0..0x11_0000 {
    char = Char.of(u32(code)) else continue
    is_allowed = char == ' ' or (is_graphic[code] and not is_ignorable[code])
    expect first_hidden_char("p{char}") == if is_allowed { none } else { some(char) }
  }
}
