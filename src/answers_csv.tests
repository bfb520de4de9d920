import ./samples { batch_of }

// Reads an answers file for a batch whose p1 is now in file 4, and p2 in file 1.
fn notices_in(text: Str) -> List<Notice> {
  var ledger = Ledger(batch_of([1, 2]))
  ledger.put_in_file(1, ["p1", "p2"])
  ledger.put_in_file(4, ["p1"])
  parse(text, ledger)
}

test "a spreadsheet's export is read in order, and an id may repeat" {
  text = "\u{feff},,\r\nStatus,note, ID\r\nACCEPTED,,p1\r\n,,\r\n rejected\u{a0},\"a, b\", p1 \r\n"
  expect notices_in(text)
    == [Notice { id: "p1", status: :accepted }, Notice { id: "p1", status: :rejected }]
}

test "refused is read like the other statuses" {
  expect notices_in("id,status\np1,{each("refused", "REFUSED", " Refused\u{a0}")}\n")
    == [Notice { id: "p1", status: :refused }]
}

test "a header alone has no notices" { expect notices_in("id,status\n").is_empty() }

test "the first bad row is named by its line" {
  (row, problem) = each(
    ("p2,pending", Problem.bad_status),
    ("p2,", :bad_status),
    ("p2,accept", :bad_status),
    ("p2,refuse", :bad_status),
    (" ,accepted", :no_id),
    ("p\u{200b}2,accepted", :hidden_char('\u{200b}')),
    ("\"p2,accepted\np3\",accepted", :open_quote),
    ("p2,accepted\rp3,accepted", :lone_cr),
  )
  expect notices_in("id,status\n\np1,accepted\n{row}\np4,unknown\n") fails BadRow {
    line: 4,
    problem,
  }
}

test "a file that leaves any doubt about which cell is meant is refused" {
  expect notices_in("") fails BadRow { line: 1, problem: :no_column("id") }
  expect notices_in("p1,accepted\n") fails BadRow { line: 1, problem: :no_column("id") }
  expect notices_in("\nid,state\n") fails BadRow { line: 2, problem: :no_column("status") }
  expect notices_in("id,status,Status\n") fails csv.ParseError { line: 1, kind: :duplicate_column }
  expect notices_in("id,status\n{each("p1", "p1,accepted,")}\n") fails csv.ParseError {
    line: 2,
    kind: :wrong_cell_count,
  }
}

test "a refused row may give its file's number" {
  (cell, file) = each(("", none), (" \u{a0}", none), ("4", some(4)), (" 003\u{a0}", some(3)))
  expect notices_in(" File ,id,status\n{cell},p1,refused\n")
    == [Notice { id: "p1", status: :refused, file }]
}

test "the file cell is ignored on other rows" {
  expect notices_in("id,status,file\np1,accepted,PAY-0604\np2,rejected,9\n")
    == [Notice { id: "p1", status: :accepted }, Notice { id: "p2", status: :rejected }]
}

test "a file has to be plain digits above zero, even for an unknown id" {
  cell = each("0", "000", "-1", "+1", "1.0", "1e0", "1 1", "1_0", "one", "\u{661}", "\u{200b}")
  expect notices_in("id,status,file\n{each("p1", "p9")},refused,{cell}\n") fails BadRow {
    line: 2,
    problem: :bad_file,
  }
}

test "a file can't be higher than its item's latest, and an unknown id has none" {
  cell = each("2", "4", "99999999999999999999")
  expect notices_in("id,status,file\np1,refused,4\np2,refused,{cell}\np1,unknown,\n") fails BadRow {
    line: 3,
    problem: :file_too_high(1),
  }

  expect notices_in("id,status,file\np9,refused,{cell}\n").size == 1
}

test "there may be only one file column" {
  expect notices_in("id,file,status,FILE\n") fails csv.ParseError {
    line: 1,
    kind: :duplicate_column,
  }
}
