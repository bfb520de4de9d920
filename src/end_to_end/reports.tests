// Reads the report that a run has printed.

pub data Report {
  rows: List<Text>,  // the items' rows, as they're printed
  files: List<Int>,
  states: List<Text>,
  to_resend: List<(Text, Text)>,  // each item's id, and why it's listed
  to_check: List<Text>,
}

pub fn read_report(stdout: Str) -> Report {
  rows = lines_below(stdout, "file")
  resend_table = lines_below(stdout, "Resend")
  resend_rows = if resend_table.is_empty() { [] } else { resend_table[1..].map(row => cells(row)) }
  Report {
    rows,
    files: rows.map(row => cells(row)[0].to_int() else panic("a row begins with its file")),
    states: rows.map(row => copy cells(row)[2]),
    to_resend: resend_rows.map(row => (copy row[0], copy row[3])),
    to_check: lines_below(stdout, "Check with the bank"),
  }
}

// The rest of the section that starts with `heading`, or nothing if there's no such section.
fn lines_below(stdout: Str, heading: Str) -> List<Text> {
  section = stdout.split_text("\n\n").first_where(part => part.starts_with(heading)) else return []
  section.lines()[1..].map(line => copy line)
}

// Two spaces or more lie between a row's cells.
fn cells(row: Str) -> List<Text> {
  row.split_text("  ").filter(cell => not cell.is_blank()).map(cell => copy cell.trim())
}

// Why an item is listed to resend.
pub const no_answer = "no answer, so it may have been paid"
pub const file_refused = "the bank refused its file"
pub const partly_answered = "its file was refused but partly answered, so it may have been paid"

// Why an id is listed to check with the bank.
pub const unknown_id = "was answered, but isn't in the batch"
pub const not_sent = "was answered while it was unsent"
pub const contradicted = "was both accepted and rejected, and counts as accepted"
pub const sent_again = "was sent again, but an earlier file was partly answered"
