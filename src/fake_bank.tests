import tasks
import ./samples { batch_of }

fn file_of(size: Size) -> File {
  File { number: 1, items: batch_of(List.filled(size, 1)).items }
}

fn fetch(skip: Size = 0) -> List<Ack> {
  :ok(acks) = Bank.fetch_acks(skip) else panic("the fake always answers")
  acks
}

// All that the bank ever says about one file of 40 items.
fn acks_with(habits: Habits) -> List<Ack> {
  with Bank = FakeBank(habits) {
    _ = Bank.submit(file_of(40))
    _ = tasks.sleep(habits.delay)
    fetch()
  }
}

fn answers_with(habits: Habits) -> List<Answer> { acks_with(habits).flat_map(ack => ack.answers) }

test "each item is answered once, in several pieces" (seed: Int) {
  habits = Habits { seed, delay: 1s, reject: 50 }
  expect acks_with(habits).size >= 2
  expect answers_with(habits).map(answer => answer.id).sorted()
    == file_of(40).items.map(item => item.id).sorted()
}

test "the pieces come out of order" {
  expect not acks_with(Habits { delay: 1s }).map(ack => ack.reference).is_sorted()
}

test "each habit can be always or never" {
  expect answers_with(Habits {}).count(answer => answer.verdict == :accept) == 40
  expect answers_with(Habits { reject: 100 }).count(answer => answer.verdict == :reject) == 40
  expect answers_with(Habits { repeat: 100 }).size == 80
  expect acks_with(Habits { lose: 100 }).is_empty()
}

test "a refused file is never answered" with Bank = FakeBank(Habits { refuse: 100 }) {
  expect Bank.submit(file_of(3)) is :refused
  expect fetch().is_empty()
}

test "an acknowledgment comes after its delay, and can be fetched again"
    with Bank = FakeBank(Habits { delay: 1h }) {
  expect Bank.submit(file_of(2)) is :received
  expect fetch().is_empty()
  _ = tasks.sleep(1h)
  acks = fetch()
  expect acks.size == 2 and fetch() == acks and fetch(skip: 1) == acks[1..]
}
