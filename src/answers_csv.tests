test "a spreadsheet's export is read in order, and an id may repeat" {
  text = "\u{feff},,\r\nStatus,note, ID\r\nACCEPTED,,p1\r\n,,\r\n rejected\u{a0},\"a, b\", p1 \r\n"
  expect parse(text)
    == [Notice { id: "p1", status: :accepted }, Notice { id: "p1", status: :rejected }]
}

test "refused is read like the other statuses" {
  expect parse("id,status\np1,{each("refused", "REFUSED", " Refused\u{a0}")}\n")
    == [Notice { id: "p1", status: :refused }]
}

test "a header alone has no answers" { expect parse("id,status\n").is_empty() }

test "the first bad row is named by its line" {
  (row, problem) = each(
    ("p2,pending", Problem.bad_status),
    ("p2,", :bad_status),
    ("p2,accept", :bad_status),
    ("p2,refuse", :bad_status),
    (" ,accepted", :no_id),
    ("p\u{200b}2,accepted", :hidden_char('\u{200b}')),
    ("\"p2,accepted\np3\",accepted", :open_quote),
    ("p2,accepted\rp3,accepted", :lone_cr),
  )
  expect parse("id,status\n\np1,accepted\n{row}\np4,unknown\n") fails BadRow { line: 4, problem }
}

test "a file that leaves any doubt about which cell is meant is refused" {
  expect parse("") fails BadRow { line: 1, problem: :no_column("id") }
  expect parse("p1,accepted\n") fails BadRow { line: 1, problem: :no_column("id") }
  expect parse("\nid,state\n") fails BadRow { line: 2, problem: :no_column("status") }
  expect parse("id,status,Status\n") fails csv.ParseError { line: 1, kind: :duplicate_column }
  expect parse("id,status\n{each("p1", "p1,accepted,")}\n") fails csv.ParseError {
    line: 2,
    kind: :wrong_cell_count,
  }
}
