const health = Component { index: 0 }
const speed = Component { index: 1 }
const frozen = Component { index: 2 }
const undefined = Component { index: 3 }
const beginning = Tick { count: 0 }

fn new_world() -> World {
  var world = World.new()
  for size in [1, 2, 0] { _ = world.define_component(u32(size)) }
  world
}

fn World.spawn_with_health(edit self, points: u8) -> Entity {
  entity = @spawn()
  @add(entity, health, [points])
  entity
}

fn World.walk_over(edit self, filter: Filter, since: Tick = beginning) -> Walk {
  @begin_walk(@create_query(filter), since)
}

// Returns what a walk visits, in order of index.
fn World.visits(self, walk: Walk) -> List<Entity> {
  var visited = List<Entity>()
  for batch in 0..walk.batch_count { visited.extend(@batch_entities(walk, batch)) }
  visited.sorted_by(entity => entity.index)
}

fn World.changed_since(edit self, since: Tick, watched: [Component]) -> List<Entity> {
  walk = @walk_over(Filter { changed: watched }, since)
  visited = @visits(walk)
  @end_walk(walk)
  visited
}

test "a component can be added, overwritten and removed" {
  var world = new_world()
  wolf = world.spawn_with_health(9)
  world.add(wolf, speed, [1, 2])
  world.add(wolf, speed, [3, 4])
  world.set(wolf, health, [8])
  expect world.get(wolf, health) == [8] and world.get(wolf, speed) == [3, 4]

  for _ in 0..2 { world.remove(wolf, health) }
  expect world.get(wolf, health) is none and world.get(wolf, speed) == [3, 4]
}

test "a destroyed entity can't be read or changed" {
  var world = new_world()
  wolf = world.spawn_with_health(9)
  world.destroy(wolf)
  lamb = world.spawn_with_health(3)

  expect not world.is_alive(wolf) and world.get(wolf, health) is none
  expect world.add(wolf, health, [1]) fails :dead_entity
  expect world.set(wolf, health, [1]) fails :dead_entity
  expect world.remove(wolf, health) fails :dead_entity
  expect world.destroy(wolf) fails :dead_entity
  expect world.get(lamb, health) == [3]
}

test "a value has to fit a component that's defined" {
  var world = new_world()
  wolf = world.spawn_with_health(9)
  expect world.add(wolf, speed, [1]) fails :wrong_size
  expect world.add(wolf, frozen, [1]) fails :wrong_size
  expect world.set(wolf, health, []) fails :wrong_size
  expect world.set(wolf, speed, [1, 2]) fails :missing_component
  expect world.add(wolf, undefined, []) fails :unknown_component
  expect world.remove(wolf, undefined) fails :unknown_component
  expect world.get(wolf, undefined) is none and world.get(wolf, health) == [9]
}

test "a query follows entities into tables that are made after it" {
  var world = new_world()
  active = world.create_query(Filter { has: [health], lacks: [frozen] })
  expect world.count(active, beginning) == 0

  wolf = world.spawn_with_health(9)
  lamb = world.spawn_with_health(3)
  world.add(wolf, speed, [1, 2])
  expect world.count(active, beginning) == 2

  world.add(wolf, frozen, [])
  expect world.count(active, beginning) == 1

  world.destroy(lamb)
  expect world.count(active, beginning) == 0
}

test "an empty filter matches everything, and one that contradicts itself matches nothing" {
  var world = new_world()
  _ = world.spawn()
  _ = world.spawn_with_health(9)
  everything = world.create_query(Filter {})
  impossible = world.create_query(Filter { has: [health], lacks: [health] })
  expect world.count(everything, beginning) == 2 and world.count(impossible, beginning) == 0
}

test "a query can only name components that are defined" {
  var world = new_world()
  expect world.create_query(Filter { has: [undefined] }) fails :unknown_component
  expect world.create_query(Filter { lacks: [undefined] }) fails :unknown_component
  expect world.create_query(Filter { changed: [undefined] }) fails :unknown_component
}

test "a dropped query isn't mistaken for a later one" {
  var world = new_world()
  dropped = world.create_query(Filter {})
  world.drop_query(dropped)
  _ = world.create_query(Filter {})
  expect world.count(dropped, beginning) fails :unknown_query
  expect world.drop_query(dropped) fails :unknown_query
}

test "a walk visits what matched at its start, and its changes wait for its end" {
  var world = new_world()
  wolf = world.spawn_with_health(9)
  lamb = world.spawn_with_health(3)
  rock = world.spawn()
  world.add(wolf, speed, [1, 2])

  walk = world.walk_over(Filter { has: [health] })
  world.remove(wolf, health)
  world.destroy(lamb)
  world.add(rock, health, [5])
  cub = world.spawn_with_health(1)
  expect world.visits(walk) == [wolf, lamb]
  expect world.get(wolf, health) == [9] and world.is_alive(lamb) and world.get(cub, health) is none

  world.end_walk(walk)
  next = world.walk_over(Filter { has: [health] })
  expect world.visits(next) == [rock, cub]
  expect world.get(rock, health) == [5] and world.get(cub, health) == [1]
}

test "queued changes are applied in the order they were asked for" {
  var world = new_world()
  wolf = world.spawn_with_health(9)
  walk = world.walk_over(Filter {})
  world.remove(wolf, health)
  world.add(wolf, health, [4])
  world.add(wolf, frozen, [])
  world.remove(wolf, frozen)
  world.end_walk(walk)
  expect world.get(wolf, health) == [4] and world.get(wolf, frozen) is none
}

test "changes that are queued behind an entity's destruction reach nobody" {
  var world = new_world()
  wolf = world.spawn_with_health(9)
  walk = world.walk_over(Filter {})
  world.destroy(wolf)
  cub = world.spawn_with_health(1)
  world.add(wolf, frozen, [])
  world.remove(wolf, health)
  world.destroy(wolf)
  world.end_walk(walk)

  heir = world.spawn_with_health(1)
  world.end_walk(world.walk_over(Filter {}))
  expect heir.index == wolf.index and not world.is_alive(wolf)
  for newer in [cub, heir] {
    expect world.get(newer, health) == [1] and world.get(newer, frozen) is none
  }
}

test "the queue waits for the last of several walks, whichever that is" {
  var world = new_world()
  wolf = world.spawn_with_health(9)
  outer = world.walk_over(Filter {})
  world.destroy(wolf)
  _ = world.spawn()
  inner = world.walk_over(Filter {})

  (first, last) = if each(true, false) { (inner, outer) } else { (outer, inner) }
  world.end_walk(first)
  expect world.end_walk(first) fails :unknown_walk
  expect world.visits(last) == [wolf] and world.is_alive(wolf)

  world.end_walk(last)
  expect not world.is_alive(wolf)
}

test "only the batches of an open walk can be read" {
  var world = new_world()
  _ = world.spawn()
  walk = world.walk_over(Filter {})
  for batch in [-1, 1] {
    expect world.batch_entities(walk, batch) fails :unknown_batch
  }

  world.end_walk(walk)
  expect world.batch_entities(walk, 0) fails :unknown_walk
}

test "adding or writing a component changes it, and moving between tables doesn't" {
  var world = new_world()
  moved = world.spawn_with_health(1)
  written = world.spawn_with_health(2)
  shifted = world.spawn_with_health(3)
  moment = world.now()
  expect world.changed_since(moment, [health]) == []

  world.set(written, health, [2])
  world.add(moved, frozen, [])
  added = world.spawn_with_health(4)
  expect world.changed_since(moment, [health]) == [written, added]
  expect world.changed_since(moment, [health, frozen]) == [moved, written, added]
  expect world.changed_since(beginning, [health, frozen]) == [moved, written, shifted, added]
}

test "a write during a walk doesn't bring its entity into that walk" {
  var world = new_world()
  wolf = world.spawn_with_health(9)
  lamb = world.spawn_with_health(3)
  moment = world.now()
  world.set(wolf, health, [8])

  walk = world.walk_over(Filter { changed: [health] }, moment)
  world.set(lamb, health, [2])
  expect world.visits(walk) == [wolf] and world.changed_since(moment, [health]) == [wolf, lamb]
}

test "a queued addition isn't missed by a moment that's taken before it's applied" {
  var world = new_world()
  walk = world.walk_over(Filter {})
  cub = world.spawn_with_health(1)
  moment = world.now()
  world.end_walk(walk)
  expect world.changed_since(moment, [health]) == [cub]
}

test "a batch's values are read and written together, and its table's other rows are left alone" {
  var world = new_world(), pack = List<Entity>()
  for n in 0..4 {
    pack.push(world.spawn())
    world.add(pack[n], speed, [0, 0])
  }

  moment = world.now()
  world.set(pack[1], speed, [1, 2])
  world.set(pack[2], speed, [3, 4])
  walk = world.walk_over(Filter { changed: [speed] }, moment)
  expect world.get_batch(walk, 0, speed) == [1, 2, 3, 4]

  later = world.now()
  world.set_batch(walk, 0, speed, [5, 6, 7, 8])
  for n, expected in [[u8(0), 0], [5, 6], [7, 8], [0, 0]] {
    expect world.get(pack[n], speed) == expected
  }

  expect world.changed_since(later, [speed]) == pack[1..3]
}

test "a batch's values have to fit a component that it has" {
  var world = new_world()
  _ = world.spawn_with_health(9)
  walk = world.walk_over(Filter {})
  expect world.get_batch(walk, 0, speed) fails :missing_component
  expect world.get_batch(walk, 0, undefined) fails :unknown_component
  expect world.set_batch(walk, 0, speed, [1, 2]) fails :missing_component
  expect world.set_batch(walk, 0, undefined, []) fails :unknown_component
  expect world.set_batch(walk, 0, health, [1, 2]) fails :wrong_size
}

test "a queued addition overwrites a later write, and counts as a change when it's applied" {
  var world = new_world()
  wolf = world.spawn_with_health(50)
  walk = world.walk_over(Filter {})
  world.add(wolf, health, [100])
  world.set(wolf, health, [5])
  moment = world.now()
  expect world.get(wolf, health) == [5]

  world.end_walk(walk)
  hurt = world.create_query(Filter { changed: [health] })
  expect world.get(wolf, health) == [100] and world.count(hurt, moment) == 1
}

test "a walk goes on after its query is dropped" {
  var world = new_world(), pack = List<Entity>(), visited = List<Entity>()
  for _ in 0..3 { pack.push(world.spawn_with_health(9)) }
  world.add(pack[2], frozen, [])
  living = world.create_query(Filter { has: [health] })
  walk = world.begin_walk(living, beginning)
  for batch in 0..walk.batch_count {
    for entity in copy world.batch_entities(walk, batch) {
      if visited.is_empty() { world.drop_query(living) }
      visited.push(entity)
      world.destroy(entity)
    }
  }

  world.end_walk(walk)
  expect visited.sorted_by(entity => entity.index) == pack
  expect world.count(living, beginning) fails :unknown_query

  everything = world.create_query(Filter {})
  expect world.count(everything, beginning) == 0
}
