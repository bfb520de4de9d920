import ./samples { batch_of }

fn Ledger.states(self) -> List<State> { @entries.map((_, entry) => entry.state) }

test "every item starts unsent" {
  ledger = Ledger(batch_of([1, 2.50]))
  expect ledger.totals(:unsent) == Totals { count: 2, amount: 3.50 }
  expect ledger.totals(each(:sent, :accepted, :rejected)) == Totals {}
}

test "a file's items are sent, and unsent again if the bank refuses it" {
  var ledger = Ledger(batch_of([1, 2, 4]))
  ledger.mark_sent(["p1", "p2"])
  ledger.mark_sent(["p3"])
  ledger.mark_refused(["p3"])
  expect ledger.states() == [:sent, :sent, :unsent] and ledger.waiting == 2
  expect ledger.totals(:sent) == Totals { count: 2, amount: 3 }
  expect ledger.totals(:unsent) == Totals { count: 1, amount: 4 }
}

test "totals that are off by a cent or an item don't add up" {
  entries = Ledger(batch_of([1, 2])).entries
  expect adds_up(entries, Totals { count: 2, amount: 3 })
  expect not adds_up(entries, Totals { count: 2, amount: 3.01 })
  expect not adds_up(entries, Totals { count: 3, amount: 3 })
}

test "the largest control total is added up exactly" {
  ledger = Ledger(batch_of([92233720368547758.06, 0.01]))
  expect ledger.totals(:unsent) == Totals { count: 2, amount: 92233720368547758.07 }
}
