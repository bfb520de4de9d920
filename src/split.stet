// Splits items into files that the bank will take.
import ./batch { Amount, Id, Item, Money }

pub type Count = Int where it >= 1, "must be at least 1"

// The bank's limits for one file.
pub data Limits { max_count: Count, max_amount: Amount }

// Files are numbered from 1.
pub data File { number: Int, items: List<Item> }

pub fn File.ids(self) -> List<Id> {
  claim every id: Id { result.has(id) == @items.any(item => item.id == id) }

  @items.map(item => item.id)
}

// An item that no file can hold.
pub data Oversized { item: Item }

spec fn cents(items: [Item]) -> Int { items.sum(item => item.amount.units) }

pub spec fn is_within(items: [Item], limits: Limits) -> Bool {
  items.size <= limits.max_count and cents(items) <= limits.max_amount.units
}

// Keeps the items in order, and starts a new file when the next one doesn't fit. The files are
// numbered on from `highest`.
pub fn into_files(items: [Item], limits: Limits, highest: Int = 0) -> List<File> {
  claim fails == items.any(item => item.amount > limits.max_amount)

  // Put end to end, the files are the items that were given, so each is in exactly one.
  claim if succeeds { result.flat_map(file => file.items) == items }
  claim if succeeds {
    every file in result { file.items.size > 0 and is_within(file.items, limits) }
  }

  claim if succeeds {
    every index, file in result { file.number == highest + index + 1 }
  }

  var files = List<File>(), open = List<Item>(), room: Money = limits.max_amount
  for done, item in items {
    invariant files.flat_map(file => file.items) + open == items[..done]
    invariant room.units == limits.max_amount.units - cents(open) and is_within(open, limits)

    if item.amount > limits.max_amount { fail Oversized { item } }
    if open.size == limits.max_count or item.amount > room {
      files.push(File { number: highest + files.size + 1, items: replace(edit open, []) })
      room = limits.max_amount
    }

    open.push(item)
    room -= item.amount
  }

  if not open.is_empty() {
    files.push(File { number: highest + files.size + 1, items: open })
  }

  files
}
