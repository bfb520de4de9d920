import ./samples { ack_of, batch_of }

// A report on four items: one accepted, one rejected, one sent and one unsent.
fn report_of(ending: Ending, also_accepted: [Text] = []) -> Text {
  batch = batch_of([1, 20, 300, 0.04])
  var ledger = Ledger(batch)
  ledger.put_in_file(1, ["p1", "p2", "p3"])
  ledger.put_in_file(2, ["p4"])
  ledger.mark_sent(["p1", "p2", "p3", "p4"])
  ledger.mark_refused(["p4"])
  ledger.apply_ack(ack_of(accepts: ["p1"], rejects: ["p2"]))
  ledger.apply_ack(ack_of(accepts: also_accepted))
  text(batch, ledger, ending)
}

const tables = """
  file  item  state     amount  payee
     1  p1    accepted    1.00  Payee 1
     1  p2    rejected   20.00  Payee 2
     1  p3    sent      300.00  Payee 3
     2  p4    unsent      0.04  Payee 4

  state     count  amount
  unsent        1    0.04
  sent          1  300.00
  accepted      1    1.00
  rejected      1   20.00
  all           4  321.04
  control       4  321.04

  """

test "the report has every item, each state's totals, and the unanswered items to resend" {
  expect report_of(:wait_expired) == tables + """

    Resend 2 items totaling 300.04:
    item  amount  payee    why
    p3    300.00  Payee 3  no answer, so it may have been paid
    p4      0.04  Payee 4  the bank refused its file

    """
}

test "an interrupted run says so, and lists nothing to resend" {
  expect report_of(:interrupted)
    == "{tables}\nStopped before the wait expired, so nothing is listed to resend.\n"
}

test "a run whose save failed says so, and lists nothing to resend" {
  expect report_of(:save_failed)
    == "{tables}\nThe ledger couldn't be saved, so nothing is listed to resend.\n"
}

test "if the bank was out of reach, only the refused items are listed to resend" {
  expect report_of(:bank_unreachable) == tables + """

    Resend 1 item totaling 0.04:
    item  amount  payee    why
    p4      0.04  Payee 4  the bank refused its file

    The bank couldn't be reached after the wait, so it may have answers that weren't read.
    No sent item is listed to resend. Ask the bank about 1 item totaling 300.00.

    """
}

test "the report names what the bank got wrong, with no control characters" {
  expect report_of(:wait_expired, also_accepted: ["p2", "x\u{1b}"]).ends_with("""
    Check with the bank:
    p2 was both accepted and rejected, and counts as accepted
    x\u{fffd} was answered, but isn't in the batch

    """)
}

test "the items of a file that never left say so, unless it's partly answered" {
  batch = batch_of([1, 2, 4])
  var ledger = Ledger(batch)
  ledger.put_in_file(1, ["p1", "p2"])
  ledger.put_in_file(2, ["p3"])
  ledger.apply_ack(ack_of(accepts: ["p1"]))
  expect text(batch, ledger, :nothing_waiting).contains("""
    p2      2.00  Payee 2  its file was refused but partly answered, so it may have been paid
    p3      4.00  Payee 3  its file was never sent
    """)
}

// A report on a run in which no file was taken, so that every item is in both tables.
fn report_on_refused(items: [Item]) -> Text {
  var batch = Batch()
  for item in items {
    batch.add(item) catch error { panic("that isn't a batch: {error}") }
  }

  ids = items.map(item => item.id)
  var ledger = Ledger(batch)
  ledger.put_in_file(1, ids)
  ledger.mark_sent(ids)
  ledger.mark_refused(ids)
  text(batch, ledger, :nothing_waiting)
}

test "a very long payee is printed whole, and doesn't widen the other rows" {
  long = "x".repeat(5000)
  report = report_on_refused([
    Item { id: "p1", payee: "Ann", amount: 1 },
    Item { id: "p2", payee: long, amount: 2 },
    Item { id: "p3", payee: "Bo", amount: 3 },
  ])
  expect report.ends_with("""
    item  amount  payee  why
    p1      1.00  Ann    the bank refused its file
    p2  2.00  {long}  the bank refused its file
    p3      3.00  Bo     the bank refused its file

    """)
}

type CellSize = Int where 0 <= it <= 3000

test "a row's length doesn't grow with other rows' ids and payees" (
  sizes: List<(CellSize, CellSize)>,
) {
  items = List.filled_by(sizes.size, i => Item {
    id: "p{i}-{"x".repeat(sizes[i].0)}.",
    payee: "{"y".repeat(sizes[i].1)}!",
    amount: 1,
  })

  report = report_on_refused(items)
  lines = report.lines()
  for line in lines { expect line.size - line.count("x") - line.count("y") <= 500 }

  // Nothing is shortened or moved to get there.
  expect lines.filter(line => line.contains("!")).map(line => line.words().list().join(" "))
    == items.map(item => "1 {item.id} unsent 1.00 {item.payee}")
      + items.map(item => "{item.id} 1.00 {item.payee} the bank refused its file")
}
