fn items_of(amounts: [Amount]) -> List<Item> {
  List.filled_by(amounts.size, i => Item { id: "p{i}", payee: "Ann", amount: amounts[i] })
}

fn file_sizes(amounts: [Amount], max_count: Count, max_amount: Amount) -> List<Int> {
  into_files(items_of(amounts), Limits { max_count, max_amount }).map(file => file.items.size)
}

test "a file may reach either limit exactly, and goes no further" {
  expect file_sizes([1, 1, 1, 1, 1], 2, 100) == [2, 2, 1]
  expect file_sizes([40, 60, 0.01], 9, 100) == [2, 1]
  expect file_sizes([40, 60.01, 39.99], 9, 100) == [1, 2]
  expect file_sizes([100, 100], 9, 100) == [1, 1]
}

test "an empty batch makes no files" { expect file_sizes([], 1, 1).is_empty() }

test "the largest amounts don't overflow" {
  largest: Amount = 92233720368547758.07
  expect file_sizes([largest, largest, 0.01], Int.max_value(), largest) == [1, 1, 1]
}

test "an item above the amount limit is named" {
  expect file_sizes([1, 100.01], 9, 100) fails Oversized { item: Item { id: "p1", .. } }
}

type SmallAmount = Money where 0.01 <= it <= 0.09
type SmallCount = Int where 1 <= it <= 4

test "a file ends only when the next item wouldn't fit" (
  amounts: List<SmallAmount>,
  max_count: SmallCount,
) {
  files = into_files(items_of(amounts.map(a => Amount(a))), Limits { max_count, max_amount: 0.12 })
  for next in 1..files.size {
    full = files[next - 1].items
    expect full.size == max_count
      or full.sum(item => item.amount) + files[next].items[0].amount > 0.12
  }
}
