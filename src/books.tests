import system { FakeDisk }
import unix { FileControl, FileInfo }
import ./bank { Status }
import ./samples { DrawnAck, Name, ack_from, ack_of, batch_of, ids_of }

with Fs, Disk, FileInfo, FileControl = FakeDisk.new()

fn payouts() -> Batch { batch_of([1, 2, 4, 8, 16]) }

fn new_books(path: Path? = "ledger") -> Books {
  start(payouts(), [File { number: 1, items: payouts().items }], path)
}

type Step =
  | file(u8, List<Name>)
  | send(List<Name>)
  | refuse(List<Name>)
  | acknowledge(DrawnAck)
  | answers_file(List<(Name, Status, u8?)>)

fn take_step(edit books: Books, step: Step) {
  match step {
    :file(number, names) => books.record(:filed(number, ids_of(names)))
    :send(names) => expect books.record_ahead(:sent(ids_of(names)))
    :refuse(names) => books.record(:refused(ids_of(names)))
    :acknowledge(drawn) => books.record(:acknowledged(ack_from(drawn)))
    :answers_file(rows) => {
      notices = rows.map(((name, status, file)) => {
        Notice { id: name.name, status, file: file.map(number => Int(number)) }
      })

      books.record_if_new(:answers_file(notices))
    }
  }
}

test "a ledger that's saved and read between runs ends like one that never left memory" (
  runs: List<List<Step>>,
) {
  var in_memory = new_books(none)
  _ = new_books()
  for steps in runs + [[]] {
    var books = resume(payouts(), "ledger")
    expect books.ledger == in_memory.ledger
    expect books.ledger.to_check.keys() == in_memory.ledger.to_check.keys()
    for step in steps {
      take_step(edit books, step)
      take_step(edit in_memory, step)
    }

    expect books.save()
  }
}

test "without a path, nothing is saved" {
  var books = new_books(none)
  expect books.record_ahead(:sent(["p1"])) and books.save() and Fs.changes_tried == 0
}

test "a ledger is only for its own ids, payees, amounts and order" {
  _ = new_books()
  var items = copy payouts().items
  match each(0..6) {
    0 => items[0].id = "P1"
    1 => items[0].payee = "Ann"
    2 => (items[0].amount, items[1].amount) = (2, 1)
    3 => items.swap(0, 1)
    4 => items.truncate(4)
    else => items.push(Item { id: "p6", payee: "Flo", amount: 32 })
  }

  var other = Batch()
  for item in items { other.add(item) }
  expect resume(other, "ledger") fails AnotherBatch {}
}

test "a change that can't be saved ahead isn't made, and no later save is tried" {
  var books = new_books()
  before = copy Fs.files["ledger"]
  Fs.failing_changes = [each(0..4)]
  expect not books.record_ahead(:sent(["p1"])) and books.ledger.state_of("p1") == :unsent
  books.record(:acknowledged(ack_of(accepts: ["p2"])))
  expect not books.save() and Fs.files["ledger"] == before
}
