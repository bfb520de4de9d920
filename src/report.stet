// The text that the clerk reads.
import printf
import unicode
import ./batch { Batch, Item, Totals }
import ./ledger { Entry, Ledger, State }
import ./reconcile { Ending, Event }
import ./resend_list

const interruption_notice = "Stopped before the wait expired, so nothing is listed to resend.\n"
const failed_save_notice = "The ledger couldn't be saved, so nothing is listed to resend.\n"
const max_lined_up_bytes = 200  // A longer cell is still printed whole.

pub fn text(batch: Batch, ledger: Ledger, ending: Ending) -> Text {
  var sections: List<Text> = [items_table(batch, ledger), totals_table(ledger)]
  to_resend = resend_list.items_to_resend(batch, ledger, ending)
  if not to_resend.is_empty() { sections.push(resend_table(to_resend, ledger)) }
  if ending == :interrupted { sections.push(interruption_notice) }
  if ending == :save_failed { sections.push(failed_save_notice) }
  if ending == :bank_unreachable { sections.push(unreachable_notice(ledger)) }
  if not ledger.to_check.is_empty() { sections.push(list_to_check(ledger)) }
  sections.join("\n")
}

pub fn progress_line(event: Event, ledger: Ledger) -> Text {
  what = match event {
    :sending(file) =>
      "sending file {file.number}, with {file.items.size.with_noun("item", "items")}"
    :refused(file) => "the bank refused file {file.number}"
    :acknowledged(ack) =>
      "ack {ack.reference} answers {ack.answers.size.with_noun("item", "items")}"
  }

  "{what}; {ledger.waiting} waiting"
}

// A row with a very long cell is laid out by itself. Padding every other row to match it would make
// the report far larger than the batch.
fn lined_up(rows: [List<Text>], alignments: [unicode.Align]) -> Text {
  if rows.all(row => can_line_up(row)) { return unicode.format_table(rows, alignments) }
  others = rows.map(row => if can_line_up(row) { copy row } else { List<Text>() })
  var lines = ""
  for index, line in unicode.format_table(others, alignments).lines() {
    row = rows[index]
    lines.add(if can_line_up(row) { "{line}\n" } else { unicode.format_table([row], alignments) })
  }

  lines
}

// The last column is never padded, so its length doesn't matter.
fn can_line_up(row: [Text]) -> Bool {
  row[..row.size - 1].all(cell => cell.size <= max_lined_up_bytes)
}

fn items_table(batch: Batch, ledger: Ledger) -> Text {
  var rows: List<List<Text>> = [["file", "item", "state", "amount", "payee"]]
  for at, item in batch.items {
    // This is much faster than looking up each id.
    if ledger.entries.key_at(at) != item.id { panic("the ledger keeps the batch's order") }
    entry = ledger.entries.value_at(at)
    file = entry.file else panic("every item is put in a file before any is sent")
    rows.push(["{file}", item.id, entry.state.name, item.amount.text(), item.payee])
  }

  lined_up(rows, [:right, :left, :left, :right])
}

fn totals_table(ledger: Ledger) -> Text {
  var rows: List<List<Text>> = [["state", "count", "amount"]], all = Totals {}
  for state in State.all {
    totals = ledger.totals(state)
    rows.push(totals_row(state.name, totals))
    all.count += totals.count
    all.amount += totals.amount
  }

  rows.push(totals_row("all", all))
  rows.push(totals_row("control", ledger.control))
  lined_up(rows, [:left, :right, :right])
}

fn totals_row(name: Str, totals: Totals) -> List<Text> {
  [name, "{totals.count}", totals.amount.text()]
}

fn reason_to_resend(item: Item, ledger: Ledger) -> Str {
  entry = ledger.entries.get(item.id) else panic("the ledger is this batch's")
  if ledger.is_in_doubt(item.id) {
    "its file was refused but partly answered, so it may have been paid"
  } else if entry.state != :unsent {
    "no answer, so it may have been paid"
  } else if entry.has_left {
    "the bank refused its file"
  } else {
    "its file was never sent"
  }
}

fn resend_table(items: [Item], ledger: Ledger) -> Text {
  var rows: List<List<Text>> = [["item", "amount", "payee", "why"]], totals = Totals {}
  for item in items {
    rows.push([item.id, item.amount.text(), item.payee, reason_to_resend(item, ledger)])
    totals.count += 1
    totals.amount += item.amount
  }

  "Resend {totals}:\n{lined_up(rows, [:left, :right])}"
}

fn unreachable_notice(ledger: Ledger) -> Text {
  """
    The bank couldn't be reached after the wait, so it may have answers that weren't read.
    No sent item is listed to resend. Ask the bank about {ledger.totals(:sent)}.

    """
}

fn list_to_check(ledger: Ledger) -> Text {
  var list = "Check with the bank:\n"
  for concern in ledger.to_check {
    (id, why) = match concern {
      :discrepancy(found) => (found.id[..], found.oddity.message)
      :sent_again(id) => (id[..], "was sent again, but an earlier file was partly answered")
    }

    list.add("{printf.replace_control_chars(id)} {why}\n")
  }

  list
}
