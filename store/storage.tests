const health = Component { index: 0 }
const speed = Component { index: 1 }
const wolf = Entity { index: 0, generation: 1 }
const lamb = Entity { index: 1, generation: 1 }

fn wolf_and_lamb() -> Storage {
  var storage = Storage.new()
  for width in [2, 1] { _ = storage.define(width) }
  for entity in [wolf, lamb] { storage.insert(entity) }
  storage
}

test "entities with the same components share a table, in whatever order they got them" {
  var storage = wolf_and_lamb()
  storage.add(wolf, health, [1, 2])
  storage.add(wolf, speed, [3])
  storage.add(lamb, speed, [4])
  storage.add(lamb, health, [5, 6])
  expect storage.tables.any(stored => stored.entities == [wolf, lamb])
}

test "an entity that leaves a table takes its bytes, and leaves its neighbor's" {
  var storage = wolf_and_lamb()
  storage.add(wolf, health, [1, 2])
  storage.add(lamb, health, [5, 6])
  storage.add(wolf, speed, [3])
  expect storage.get(wolf, health) == [1, 2] and storage.get(lamb, health) == [5, 6]

  storage.remove(wolf, health)
  expect storage.get(wolf, health) is none and storage.get(wolf, speed) == [3]
}

test "gaining and losing a component over and over makes no more tables" {
  var storage = wolf_and_lamb()
  for _ in 0..10 {
    storage.add(wolf, speed, [3])
    storage.remove(wolf, speed)
  }

  expect storage.tables.size == 2
}

test "a change to an erased entity doesn't reach the one that has its index" {
  var storage = wolf_and_lamb()
  cub = Entity { ..wolf, generation: 2 }
  storage.erase(wolf)
  storage.insert(cub)
  storage.add(cub, speed, [9])

  storage.add(wolf, health, [1, 2])
  storage.remove(wolf, speed)
  storage.erase(wolf)
  expect storage.get(cub, speed) == [9] and storage.get(cub, health) is none
}

test "a packed row can be stored for another entity, in the same table" {
  var storage = wolf_and_lamb()
  cub = Entity { index: 2, generation: 1 }
  storage.add(wolf, speed, [3])
  storage.add(wolf, health, [1, 2])
  var values = List<u8>()
  expect storage.pack(cub, edit values) is none

  layout = storage.pack(wolf, edit values) else panic("the wolf is stored")
  storage.insert(cub, layout, values)
  expect storage.tables[layout].entities == [wolf, cub]
  expect storage.get(cub, health) == [1, 2] and storage.get(cub, speed) == [3]
}
