import ./samples { DrawnAck, Name, ack_from, ack_of, batch_of, ids_of }

fn Ledger.states(self) -> List<State> { @entries.map((_, entry) => entry.state) }

test "every item starts unsent" {
  ledger = Ledger(batch_of([1, 2.50]))
  expect ledger.totals(:unsent) == Totals { count: 2, amount: 3.50 }
  expect ledger.totals(each(:sent, :accepted, :rejected)) == Totals {}
}

test "a file's items are sent, and unsent again if the bank refuses it" {
  var ledger = Ledger(batch_of([1, 2, 4]))
  ledger.mark_sent(["p1", "p2"])
  ledger.mark_sent(["p3"])
  ledger.mark_refused(["p3"])
  expect ledger.states() == [:sent, :sent, :unsent] and ledger.waiting == 2
  expect ledger.totals(:sent) == Totals { count: 2, amount: 3 }
  expect ledger.totals(:unsent) == Totals { count: 1, amount: 4 }
}

test "totals that are off by a cent or an item don't add up" {
  entries = Ledger(batch_of([1, 2])).entries
  expect adds_up(entries, Totals { count: 2, amount: 3 })
  expect not adds_up(entries, Totals { count: 2, amount: 3.01 })
  expect not adds_up(entries, Totals { count: 3, amount: 3 })
}

test "the largest control total is added up exactly" {
  ledger = Ledger(batch_of([92233720368547758.06, 0.01]))
  expect ledger.totals(:unsent) == Totals { count: 2, amount: 92233720368547758.07 }
}

fn three_sent() -> Ledger {
  var ledger = Ledger(batch_of([1, 2, 4]))
  ledger.mark_sent(["p1", "p2", "p3"])
  ledger
}

test "an acknowledgment moves just the items that it names" {
  var ledger = three_sent()
  ledger.apply_ack(ack_of(accepts: ["p3"], rejects: ["p1"]))
  expect ledger.states() == [:rejected, :sent, :accepted] and ledger.waiting == 1
  expect ledger.totals(:accepted) == Totals { count: 1, amount: 4 }
  expect ledger.totals(:rejected) == Totals { count: 1, amount: 1 }
  expect ledger.to_check.is_empty()
}

test "an item that's accepted and rejected counts as accepted, and is noted" {
  var ledger = three_sent()
  ledger.apply_ack(ack_of(accepts: ["p1"], rejects: ["p2"]))
  ledger.apply_ack(ack_of(accepts: ["p2"], rejects: ["p1"]))
  expect ledger.states() == [:accepted, :accepted, :sent]
  expect ledger.to_check
    == Set.of([discrepancy("p1", :contradicted), discrepancy("p2", :contradicted)])
}

test "an unknown id is noted, and the rest of its acknowledgment is applied" {
  var ledger = three_sent()
  ledger.apply_ack(ack_of(accepts: ["p9", "p2"]))
  expect ledger.states() == [:sent, :accepted, :sent]
  expect ledger.to_check.keys() == [discrepancy("p9", :unknown_id)]
}

test "an answer stands even if the bank said that it refused the file" {
  var ledger = three_sent()
  ledger.apply_ack(ack_of(accepts: ["p1"]))
  ledger.mark_refused(["p1", "p2", "p3"])
  ledger.apply_ack(ack_of(accepts: ["p2"]))
  expect ledger.states() == [:accepted, :accepted, :unsent]
  expect ledger.to_check.keys() == [discrepancy("p1", :not_sent), discrepancy("p2", :not_sent)]
}

test "a batch is reconciled only when every item is answered, with no discrepancy" {
  var ledger = three_sent()
  ledger.apply_ack(ack_of(accepts: ["p1"], rejects: ["p2"]))
  expect not ledger.is_reconciled()
  ledger.apply_ack(ack_of(accepts: ["p3"]))
  expect ledger.is_reconciled()
  ledger.apply_ack(ack_of(rejects: ["p3"]))
  expect not ledger.is_reconciled()
}

// The bank has refused file 1, which held p1 and p2, and each has been put in a new file.
fn refiled() -> Ledger {
  var ledger = Ledger(batch_of([1, 2]))
  ledger.put_in_file(1, ["p1", "p2"])
  ledger.mark_sent(["p1", "p2"])
  ledger.mark_refused(["p1", "p2"])
  ledger.put_in_file(2, ["p1"])
  ledger.put_in_file(3, ["p2"])
  ledger
}

test "an answer to a later file puts no doubt on the rest of the earlier one" {
  var ledger = refiled()
  ledger.mark_sent(["p1"])
  ledger.apply_ack(ack_of(accepts: ["p1"]))
  expect not ledger.is_in_doubt("p2")
}

test "a file that never left doesn't hide an answer to the one that did" {
  var ledger = refiled()
  ledger.apply_ack(ack_of(accepts: ["p1"]))
  expect ledger.is_in_doubt("p2")
}

fn Ledger.apply_rows(edit self, rows: [(Str, Status)]) {
  @apply_notices(rows.map(((id, status)) => Notice { id, status }))
}

// File 1 holds p1 and p2, and is sent. File 2 holds p3, and never left.
fn one_file_sent() -> Ledger {
  var ledger = Ledger(batch_of([1, 2, 4]))
  ledger.put_in_file(1, ["p1", "p2"])
  ledger.put_in_file(2, ["p3"])
  ledger.mark_sent(["p1", "p2"])
  ledger
}

test "a refused row makes just its own item unsent, in the same file" {
  var ledger = one_file_sent()
  ledger.apply_rows([("p1", :refused), ("p1", :refused)])
  expect ledger.entries["p1"]
    == Entry { amount: 1, state: :unsent, first_file: 1, file: 1, has_left: true }
  expect ledger.states() == [:unsent, :sent, :unsent] and ledger.waiting == 1
  expect ledger.is_safe_to_send("p1") and ledger.to_check.is_empty()
}

test "a refused row leaves an unsent item as it is, with nothing to check" {
  var ledger = one_file_sent()
  ledger.apply_rows([("p3", :refused)])
  expect ledger.entries == one_file_sent().entries and ledger.to_check.is_empty()
}

test "only an acceptance or a rejection puts a refused row's item in doubt" {
  var ledger = one_file_sent()
  other = each(Status.all)
  rows: List<(Str, Status)> = [("p1", :refused), ("p2", other)]
  ledger.apply_rows(each(rows, rows.reversed()))
  expect ledger.state_of("p1") == :unsent and ledger.is_in_doubt("p1") == (other != :refused)
}

test "an item that's answered and refused keeps its answer and is noted, in either order" {
  var ledger = one_file_sent()
  (status, state) = each((Status.accepted, State.accepted), (:rejected, :rejected))
  rows: List<(Str, Status)> = [("p1", status), ("p1", :refused)]
  ledger.apply_rows(each(rows, rows.reversed()))
  expect ledger.states() == [state, :sent, :unsent]
  expect ledger.to_check.keys() == [discrepancy("p1", :not_sent)]
}

test "rows of every status are noted in their order, unknown ids among them" {
  var ledger = one_file_sent()
  ledger.apply_rows([("p9", :refused), ("p3", :accepted), ("p8", :refused), ("p9", :rejected)])
  expect ledger.to_check.keys() == [
    discrepancy("p9", :unknown_id),
    discrepancy("p3", :not_sent),
    discrepancy("p8", :unknown_id),
  ]
}

test "a refused row takes back a resent item only if it names the new file" {
  var ledger = one_file_sent()
  id = each("p1", "p3")
  ledger.apply_rows([(id, :refused)])
  ledger.put_in_file(3, [id])
  ledger.mark_sent([id])
  ledger.apply_notices([Notice { id, status: :refused, file: each(none, some(1), some(2)) }])
  expect ledger.state_of(id) == :sent
  ledger.apply_notices([Notice { id, status: :refused, file: 3 }])
  expect ledger.state_of(id) == :unsent and ledger.entries[id].file == 3
}

test "a refused row about an earlier file changes and lists nothing, whatever its item's state" {
  var ledger = refiled()
  if each(false, true) { ledger.mark_sent(["p1"]) }
  ledger.apply_ack(each(ack_of(), ack_of(accepts: ["p1"]), ack_of(rejects: ["p1"])))
  before = copy ledger
  ledger.apply_notices([Notice { id: "p1", status: :refused, file: each(none, some(1)) }])
  expect ledger == before
}

// A row says whether it gives the number of its item's latest file.
type Step =
  | send(Name)
  | refuse(Name)
  | acknowledge(DrawnAck)
  | answers_file(List<(Name, Status, Bool)>)

test "after any history, a repeated acknowledgment or answers file changes nothing" (
  steps: List<Step>,
) {
  var ledger = Ledger(batch_of([1, 2, 4, 8, 16]))
  var acks = List<Ack>(), files = List<List<Notice>>()
  ledger.put_in_file(1, ledger.entries.keys())
  for step in steps {
    match step {
      :send(name) => {
        ledger.put_in_file(ledger.highest_file + 1, [name.name])
        ledger.mark_sent([name.name])
      }
      :refuse(name) => ledger.mark_refused([name.name])
      :acknowledge(drawn) => {
        acks.push(ack_from(drawn))
        ledger.apply_ack(acks[acks.size - 1])
      }
      :answers_file(rows) => {
        files.push(rows.map(((name, status, is_numbered)) => {
          latest = ledger.entries.get(name.name)?.file
          Notice { id: name.name, status, file: if is_numbered { latest } else { none } }
        }))

        ledger.apply_notices(files[files.size - 1])
      }
    }
  }

  before = copy ledger
  for _, ack in reverse acks {
    ledger.apply_ack(ack)
    expect ledger == before
  }

  for notices in files {
    ledger.apply_notices(notices)
    expect ledger == before
  }
}

type Move =
  | resend(List<Name>)           // refuse their files, and send them in a new one
  | refile(List<Name>)           // the same, but the new file never leaves
  | answer(Name, Verdict, Bool)  // whether it comes in an acknowledgment, or in an answers file

// This keeps its own record of the files that each item left in.
test "an item that may have been paid twice is listed, and never looks safe to send" (
  moves: List<Move>,
) {
  ids = ids_of(Name.all)
  var ledger = Ledger(batch_of([1, 2, 4, 8, 16, 32]))
  var left_in = Map.of(ids, id => (copy id, List.filled(1, 1))), read_by_bank = Set<Int>()
  ledger.put_in_file(1, ids)
  ledger.mark_sent(ids)
  for move in moves {
    match move {
      :resend(names) | :refile(names) => {
        file = ledger.highest_file + 1
        named = ids.filter(id => ids_of(names).has(id))
        ledger.mark_refused(named)
        unsent = named.filter(id => ledger.state_of(id) == :unsent)
        ledger.put_in_file(file, unsent)
        if move is :resend(_) {
          ledger.mark_sent(unsent)
          for id in unsent { left_in[id].push(file) }
        }
      }
      :answer(name, verdict, is_ack) => {
        if is_ack {
          ledger.apply_ack(ack_from([(name, verdict)]))
        } else {
          ledger.apply_rows([(name.name, if verdict == :accept { :accepted } else { :rejected })])
        }

        read_by_bank.add(left_in[name.name].last() else panic("every item has left"))
      }
    }

    for id, files in left_in {
      may_be_paid_twice = files[..files.size - 1].any(file => read_by_bank.has(file))
      expect ledger.to_check.has(:sent_again(id)) == may_be_paid_twice
      if files.any(file => read_by_bank.has(file)) { expect not ledger.is_safe_to_send(id) }
    }
  }
}
