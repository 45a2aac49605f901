const health = Component { index: 0 }
const frozen = Component { index: 1 }
const widths: [Size; 2] = [2, 0]

// Entity n has the health [n, n + 10].
fn table_of_three() -> Table {
  var bare = Table.new([], widths), healthy = Table.new([health], widths)
  for n in 0..3 {
    bare.push_packed(Entity { index: u32(n), generation: 1 }, [], now: n)
    healthy.push_from(bare, n, [u8(n), u8(n + 10)], now: n)
  }

  healthy
}

test "the last row fills the gap that a removed row leaves" {
  var healthy = table_of_three()
  (removed, left) = each((0, [2, 1]), (1, [0, 2]), (2, [0, 1]))
  healthy.swap_remove(removed)
  expect healthy.entities.map(entity => Int(entity.index)) == left
  for row, n in left { expect healthy.value(row, health) == [u8(n), u8(n + 10)] }
}

test "a write changes only its own row" {
  var healthy = table_of_three()
  second = Run { layout: 0, start: 1, end: 2 }
  expect healthy.write(second, health, [7, 8], now: 3)
  expect not healthy.write(second, frozen, [], now: 4)
  expect healthy.value(0, health) == [0, 10]
  expect healthy.value(1, health) == [7, 8]
  expect healthy.value(2, health) == [2, 12]
}

test "a row keeps its values as it gains a marker and loses a component" {
  healthy = table_of_three()
  var both = Table.new([health, frozen], widths)
  both.push_from(healthy, 2, [], now: 3)
  expect both.value(0, health) == [2, 12] and both.value(0, frozen) == []
  expect both.stamps(health) == [2] and both.stamps(frozen) == [3]

  var marked = Table.new([frozen], widths)
  marked.push_from(both, 0, [], now: 4)
  expect marked.value(0, health) is none and marked.value(0, frozen) == []
}
