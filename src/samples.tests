// Sample data that several modules' tests share.
import ./bank { Ack, Answer, Verdict }
import ./batch { Amount, Batch, Id, Item }

// A batch whose items are called p1, p2 and so on.
pub fn batch_of(amounts: [Amount]) -> Batch {
  var batch = Batch()
  for index, amount in amounts {
    batch.add(Item { id: "p{index + 1}", payee: "Payee {index + 1}", amount }) catch error {
      panic("the sample isn't a batch: {error}")
    }
  }

  batch
}

pub fn ack_of(accepts: [Id] = [], rejects: [Id] = []) -> Ack {
  answers = accepts.map(id => Answer { id, verdict: :accept })
    + rejects.map(id => Answer { id, verdict: :reject })
  Ack { reference: "sample", answers }
}

// The ids that generated tests draw from. There are few, so that a test's steps often meet. A batch
// of five items has no p6, which makes that an unknown id.
pub type Name = p1 | p2 | p3 | p4 | p5 | p6

pub fn ids_of(names: [Name]) -> List<Id> { names.map(name => copy name.name) }

pub type DrawnAck = List<(Name, Verdict)>

pub fn ack_from(drawn: [(Name, Verdict)]) -> Ack {
  answers = drawn.map(((name, verdict)) => Answer { id: name.name, verdict })
  Ack { reference: "generated", answers }
}
