import sim
import ./batch { Id, Totals }
import ./fake_bank { FakeBank, Habits }
import ./ledger { State, adds_up }
import ./samples { batch_of }
import ./split

fn payouts() -> Batch { batch_of([1, 2, 4, 8, 16, 32, 64, 0.01, 0.02, 0.04, 0.08]) }

// There are six files, which is more than there are senders.
fn run_payouts(wait: Duration) -> Outcome {
  batch = payouts()
  files = split.into_files(batch.items, split.Limits { max_count: 2, max_amount: 100 }) catch _ {
    panic("every payout fits in a file")
  }

  run(batch, files, wait)
}

// Keeps the owner's latest ledger where a test can see it.
shared type Spy { ledger: Ledger = Ledger(payouts()), events: List<Event> = [] }

Spy is Progress {
  fn recorded(edit self, event: Event, ledger: Ledger) {
    @ledger = ledger
    @events.push(event)
  }
}

with Progress = Spy {}

test "the run ends as soon as every item is answered"
    with Bank = FakeBank(Habits { delay: 1s, repeat: 50 }) {
  start = Clock.monotonic()
  outcome = run_payouts(1h)
  expect outcome.ending == :nothing_waiting and Clock.monotonic() - start < 2s
  expect outcome.ledger.totals(:accepted) == Totals { count: 11, amount: 127.15 }
}

test "unanswered items stay sent, and get the whole wait"
    with Bank = FakeBank(Habits { lose: 100 }) {
  start = Clock.monotonic()
  outcome = run_payouts(3s)
  expect outcome.ending == :wait_expired and 3s <= Clock.monotonic() - start < 4s
  expect outcome.ledger.totals(:sent) == Totals { count: 11, amount: 127.15 }
}

test "an acknowledgment that's out by the deadline is applied"
    with Bank = FakeBank(Habits { delay: 5ms }) {
  sim.set_max_delay(0ms)
  expect run_payouts(5ms).ledger.totals(:accepted).count == 11
}

test "a refused file's items are unsent, and nothing waits for them"
    with Bank = FakeBank(Habits { refuse: 100 }) {
  outcome = run_payouts(1h)
  expect outcome.ending == :nothing_waiting and outcome.ledger.totals(:unsent).count == 11
}

test "a file whose reply is lost stays sent, and isn't sent again" with Bank = FakeBank(Habits {}) {
  Bank.submit.answer_next(each(:timed_out, :malformed))
  outcome = run_payouts(100ms)
  expect outcome.ledger.totals(:sent).count == 2 and outcome.ledger.totals(:accepted).count == 9
  expect Bank.submit.calls.size == 6
}
