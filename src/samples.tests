// Sample data that several modules' tests share.
import ./batch { Amount, Batch, Item }

// A batch whose items are called p1, p2 and so on.
pub fn batch_of(amounts: [Amount]) -> Batch {
  var batch = Batch()
  for index, amount in amounts {
    batch.add(Item { id: "p{index + 1}", payee: "Payee {index + 1}", amount }) catch refusal {
      panic("the sample isn't a batch: {refusal}")
    }
  }

  batch
}
