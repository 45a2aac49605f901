test "an old id doesn't refer to the entity that takes its index" {
  var ids = Ids.new()
  wolf = ids.issue() else panic("no id")
  ids.retire(wolf)
  lamb = ids.issue() else panic("no id")
  expect lamb.index == wolf.index

  ids.retire(wolf)
  expect ids.is_alive(lamb) and not ids.is_alive(wolf)
}

test "an id of zeros is never alive" {
  var ids = Ids.new()
  _ = ids.issue()
  expect not ids.is_alive(Entity { index: 0, generation: 0 })
}

test "an index is given up before its generation can wrap around" {
  var ids = Ids { slots: [Slot { generation: last_generation - 1, is_alive: false }], vacant: [0] }
  last = ids.issue() else panic("no id")
  expect last == Entity { index: 0, generation: last_generation }

  ids.retire(last)
  expect ids.issue() == Entity { index: 1, generation: 1 }
}
