fn expect_items(list: SharedList<Int>, items: [Int]) {
  expect list.size() == items.size
  for index in 0..items.size + 2 { expect list.get(index) == items.get(index) }
}

test "a list can be ended on either side of a chunk's edge, and its copy is left alone" {
  var list = SharedList<Int>.new()
  items = List.filled_by(each(0, 1, chunk_size, 2 * chunk_size + 1), index => 7 * index)
  for index, item in items { list.end_with(index, item) }

  for index in 0..=items.size {
    var other = copy list
    other.end_with(index, -1)
    expect_items(other, items[..index] + [-1])
  }

  expect_items(list, items)
}
