// Sample data that several modules' tests share.
import ./bank { Ack, Answer }
import ./batch { Amount, Batch, Id, Item }

// A batch whose items are called p1, p2 and so on.
pub fn batch_of(amounts: [Amount]) -> Batch {
  var batch = Batch()
  for index, amount in amounts {
    batch.add(Item { id: "p{index + 1}", payee: "Payee {index + 1}", amount }) catch refusal {
      panic("the sample isn't a batch: {refusal}")
    }
  }

  batch
}

pub fn ack_of(accepts: [Id] = [], rejects: [Id] = []) -> Ack {
  answers = accepts.map(id => Answer { id, verdict: :accept })
    + rejects.map(id => Answer { id, verdict: :reject })
  Ack { reference: "sample", answers }
}
