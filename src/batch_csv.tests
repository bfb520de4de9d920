import ./batch { Totals }

test parse_amount {
  "12"                   => 12.00
  "0.01"                 => 0.01
  "1250.5"               => 1250.50
  "92233720368547758.07" => 92233720368547758.07
  "92233720368547758.08" => none
  "0.00"                 => none
  "-5"                   => none
  "1.500"                => none
  "1.23E+11"             => none
  "1,250.50"             => none
  "1.2.3"                => none
  "."                    => none
  ""                     => none
}

test "a spreadsheet's export is read, with its control totals" {
  batch = parse("\u{feff}Amount, ID,Note,Payee\r\n10.50, a ,x,\"Lee, Ann\"\r\n,,,\r\n2,b,,Bo\r\n")
  expect batch.items == [
    Item { id: "a", payee: "Lee, Ann", amount: 10.50 },
    Item { id: "b", payee: "Bo", amount: 2 },
  ]
  expect batch.control == Totals { count: 2, amount: 12.50 }
}

test "a bad row fails the batch, and is named by its line" {
  start = "id,payee,amount\na,Ann,1\n"
  expect parse("{start} ,Bo,1") fails BadRow { line: 3, problem: :no_id }
  expect parse("{start}b,,1") fails BadRow { line: 3, problem: :no_payee }
  expect parse("{start}b,Bo,0") fails BadRow { line: 3, problem: :bad_amount }
  expect parse("{start}a ,Bo,1") fails BadRow { line: 3, problem: :repeated_id }
  expect parse("{start}b,Bo,92233720368547758") fails BadRow { line: 3, problem: :total_too_large }
  expect parse("{start}b,Bo,1,250.00") fails csv.ParseError { line: 3, kind: :wrong_cell_count }
}

test "a header alone is an empty batch" { expect parse("id,payee,amount\n").items.is_empty() }

test "a file without the header isn't taken for an empty batch" {
  expect parse(each("", "a,Ann,1\n", "id,payee\n")) fails MissingColumn { .. }
}

test "other columns and blank rows are ignored, however they're written" {
  text = each(
    "id,payee,amount,note,Note\na,Ann,1,x,y\n",
    "id,payee,amount\na,Ann,1\n  \n",
    "id,payee,amount\n,\na,Ann,1\n",
    ",,\nid,payee,amount\na,Ann,1\n",
  )
  expect parse(text).items == [Item { id: "a", payee: "Ann", amount: 1 }]
}

type Unused = unnamed | note | loud_note | fee
type Place = Int where 0 <= it <= 9
type Width = Int where 1 <= it <= 9

table heading(unused: Unused) -> Str {
  :unnamed   => ""
  :note      => "note"
  :loud_note => " NOTE"
  :fee       => "fee"
}

test "no other columns or blank rows change the batch, wherever they are" (
  extra_columns: List<(Place, Unused)>,
  blank_rows: List<(Place, Width, Bool)>,
) {
  var rows: List<List<Text>> = [["Payee", "amount", " ID"], ["Ann", "1", "a"], ["Bo", "2.50", "b"]]
  for (place, unused) in extra_columns {
    at = min(place, rows[0].size)
    rows[0].insert(at, heading(unused))
    for edit row in rows[1..] { row.insert(at, "7") }
  }

  for (place, width, has_spaces) in blank_rows {
    cell: Text = if has_spaces { " \t" } else { "" }
    rows.insert(min(place, rows.size), List.filled(width, cell))
  }

  expect parse(rows.map(row => row.join(",")).join("\n")).items
    == [Item { id: "a", payee: "Ann", amount: 1 }, Item { id: "b", payee: "Bo", amount: 2.50 }]
}

test "a file that leaves any doubt about which cell is meant is refused" {
  expect parse(
    "id,payee,amount,{each("ID", "payee", " Amount")}\na,Ann,1,2\n"
  ) fails csv.ParseError { line: 1, kind: :duplicate_column }
  expect parse(
    "id,payee,amount,note\n{each("a,Ann,1", "a,Ann,1,250,x", "a,Ann,1,x,", "a")}\n"
  ) fails csv.ParseError { line: 2, kind: :wrong_cell_count }
}
