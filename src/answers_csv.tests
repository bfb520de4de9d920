import csv
import ./csv_rows { told_of_lone_cr, told_of_open_quote }
import ./samples { batch_of }

// Reads an answers file for a batch whose p1 is now in file 4, and p2 in file 1.
fn notices_in(text: Str) -> List<Notice> {
  var ledger = Ledger(batch_of([1, 2]))
  ledger.put_in_file(1, ["p1", "p2"])
  ledger.put_in_file(4, ["p1"])
  parse(text, ledger)
}

// The message that the clerk gets, or "" if the file is read.
fn message_for(text: Str) -> Text {
  _ = notices_in(text) catch e { return "{e}" }
  ""
}

test "a spreadsheet's export is read in order, and an id may repeat" {
  text = "\u{feff},,\r\nStatus,note, ID\r\nACCEPTED,,p1\r\n,,\r\n rejected\u{a0},\"a, b\", p1 \r\n"
  expect notices_in(text)
    == [Notice { id: "p1", status: :accepted }, Notice { id: "p1", status: :rejected }]
}

test "refused is read like the other statuses" {
  expect notices_in("id,status\np1,{each("refused", "REFUSED", " Refused\u{a0}")}\n")
    == [Notice { id: "p1", status: :refused }]
}

test "a header alone has no notices" { expect notices_in("id,status\n").is_empty() }

test "the first bad row is named by its line" {
  bad_status = "the status must be accepted, rejected or refused"
  (row, problem) = each<(Str, Str)>(
    ("p2,pending", bad_status),
    ("p2,", bad_status),
    ("p2,accept", bad_status),
    ("p2,refuse", bad_status),
    (" ,accepted", "the id is blank"),
    ("p\u{200b}2,accepted", "the id holds U+200B, which is invisible or can't be printed"),
    ("\"p2,accepted\np3\",accepted", told_of_open_quote),
    ("p2,accepted\rp3,accepted", told_of_lone_cr),
  )
  expect message_for("id,status\n\np1,accepted\n{row}\np4,unknown\n") == "line 4: {problem}"
}

test "a file that leaves any doubt about which cell is meant is refused" {
  expect message_for(each("", "\n,\n")) == "line 1: the header names no id column"
  expect message_for("p1,accepted\n") == "line 1: the header names no id column"
  expect message_for("\nid,state\n") == "line 2: the header names no status column"
  expect notices_in("id,status,Status\n") fails csv.ParseError { line: 1, kind: :duplicate_column }
  expect notices_in("id,status\n{each("p1", "p1,accepted,")}\n") fails csv.ParseError {
    line: 2,
    kind: :wrong_cell_count,
  }
}

test "a refused row may give its file's number" {
  (cell, file) = each(("", none), (" \u{a0}", none), ("4", some(4)), (" 003\u{a0}", some(3)))
  expect notices_in(" File ,id,status\n{cell},p1,refused\n")
    == [Notice { id: "p1", status: :refused, file }]
}

test "the file cell is ignored on other rows" {
  expect notices_in("id,status,file\np1,accepted,PAY-0604\np2,rejected,9\n")
    == [Notice { id: "p1", status: :accepted }, Notice { id: "p2", status: :rejected }]
}

test "a file has to be plain digits above zero, even for an unknown id" {
  cell = each("0", "000", "-1", "+1", "1.0", "1e0", "1 1", "1_0", "one", "\u{661}", "\u{200b}")
  expect message_for("id,status,file\n{each("p1", "p9")},refused,{cell}\n")
    == "line 2: the file must be blank or a number above zero, in plain digits"
}

test "a file can't be higher than its item's latest, and an unknown id has none" {
  cell = each("2", "4", "99999999999999999999")
  expect message_for("id,status,file\np1,refused,4\np2,refused,{cell}\np1,unknown,\n")
    == "line 3: the file is higher than the item's latest, which is 1"

  expect notices_in("id,status,file\np9,refused,{cell}\n").size == 1
}

test "there may be only one file column" {
  expect notices_in("id,file,status,FILE\n") fails csv.ParseError {
    line: 1,
    kind: :duplicate_column,
  }
}
