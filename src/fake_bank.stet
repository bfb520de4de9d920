// A bank that pays nobody. It answers each file in pieces, out of order and sometimes twice.
import random
import ./bank { Ack, Answer, Bank, Verdict }
import ./split { File }

pub type Percent = Int where 0 <= it <= 100

pub data Habits {
  seed: Int = 1,
  delay: Duration = 0s,  // the longest time from a file's arrival to one of its acknowledgments
  refuse: Percent = 0,   // of files
  reject: Percent = 0,   // of items
  repeat: Percent = 0,   // of acknowledgments
  lose: Percent = 0,     // of acknowledgments
}

data Scheduled { due: MonotonicTime, ack: Ack }

pub shared type FakeBank {
  habits: Habits,
  scheduled: Heap<Scheduled> = Heap(),
  given_out: List<Ack> = [],
}

pub fn FakeBank.new(habits: Habits) -> FakeBank { FakeBank { habits } }

pub FakeBank is Bank {
  fn submit(edit self, file: File) -> Bank.submit {
    // Each file has its own generator, so its fate doesn't depend on the order of sending.
    var rng = random.stream(@habits.seed, file.number)
    if happens(edit rng, @habits.refuse) { return :refused }
    now = Clock.monotonic()
    for ack in acknowledge(file, @habits.reject, edit rng) {
      if happens(edit rng, @habits.lose) { continue }
      copies = if happens(edit rng, @habits.repeat) { 2 } else { 1 }
      for _ in 0..copies {
        delay = Duration.from_ms(rng.between(0, @habits.delay.ms()))
        @scheduled.push(Scheduled { due: now + delay, ack }, is_due_sooner)
      }
    }

    :received
  }

  fn fetch_acks(edit self, skip: Size) -> Bank.fetch_acks {
    now = Clock.monotonic()
    while @scheduled.peek() is some(next) and next.due <= now {
      @given_out.push(next.ack)
      @scheduled.pop(is_due_sooner)
    }

    :ok(copy @given_out[skip..])
  }
}

fn is_due_sooner(a: Scheduled, b: Scheduled) -> Bool { a.due < b.due }

fn happens(edit rng: random.Rng, chance: Percent) -> Bool { rng.below(100) < chance }

// Answers each item once, in shuffled pieces that hold at most half of the file, rounded up.
fn acknowledge(file: File, reject: Percent, edit rng: random.Rng) -> List<Ack> {
  var answers = List<Answer>(), acks = List<Ack>()
  for item in file.items {
    verdict: Verdict = if happens(edit rng, reject) { :reject } else { :accept }
    answers.push(Answer { id: item.id, verdict })
  }

  rng.shuffle(edit answers)
  while not answers.is_empty() {
    size = rng.between(1, min(answers.size, file.items.size.ceil_div(2)))
    piece = answers.split_off(answers.size - size)
    acks.push(Ack { reference: "{file.number}-{acks.size + 1}", answers: piece })
  }

  acks
}
