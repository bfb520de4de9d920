// A batch of payouts, and the control totals that everything else has to agree with.
import unicode

pub type Money = Decimal(2)
pub type Amount = Money where it > 0, "must be above zero"
pub type Id = Text

pub data Item { id: Id, payee: Text, amount: Amount }
pub data Totals { count: Int = 0, amount: Money = 0 }

// Whether an id has only letters, marks, numbers, punctuation, symbols and ordinary spaces, and
// nothing that Unicode lets a screen leave out.
pub spec fn hides_nothing(id: Str) -> Bool {
  every char in id.char_list() {
    unicode.is_printable(char) and not unicode.is_default_ignorable(char)
  }
}

pub fn first_hidden_char(id: Str) -> Char? {
  claim (result is none) == hides_nothing(id)

  id.chars.first_where(char => unicode.is_default_ignorable(char) or not unicode.is_printable(char))
}

// Why an item can't be added to a batch.
pub table AddError | message: Str {
  repeated_id      | "an earlier item has the same id"
  total_too_large  | "the batch's total is too large to add up"
}

pub type Batch {
  pub readonly items: List<Item> = [],
  pub readonly control: Totals = Totals {},
  ids: Set<Id> = Set(),
}
  claim @control.count == @items.size
  claim @control.amount.units == @items.sum(item => item.amount.units)
  // An acknowledgment names an item by its id, so no two items may share one.
  claim every i in 0..@items.size {
    every j in 0..i { @items[i].id != @items[j].id }
  }
  claim every id: Id { @ids.has(id) == @items.any(item => item.id == id) }
  // Otherwise a second copy of a payout could pass for another, and be paid too.
  claim every item in @items { hides_nothing(item.id) }

pub fn Batch.new() -> Batch {
  claim result.items.is_empty()

  Batch {}
}

pub fn Batch.add(edit self, item: Item) {
  proved require hides_nothing(item.id)
  claim @items == if succeeds { old @items + [item] } else { old @items }
  claim fails
    == ((old @items).any(other => other.id == item.id)
      or (old @control).amount.units + item.amount.units > Int.max_value())

  if @ids.has(item.id) { fail AddError.repeated_id }
  amount = @control.amount.checked_add(item.amount) else fail AddError.total_too_large
  @ids.add(item.id)
  @items.push(item)
  @control = Totals { count: @items.size, amount }
}

pub Totals is Shown {
  fn text(self) -> Text { "{@count.with_noun("item", "items")} totaling {@amount}" }
}
