const health = Component { index: 0 }
const speed = Component { index: 1 }
const frozen = Component { index: 2 }
const undefined = Component { index: 3 }

fn new_world() -> World {
  var world = World.new()
  for size in [1, 2, 0] { _ = world.define_component(u32(size)) }
  world
}

fn World.spawn_with_health(edit self, points: u8) -> Entity {
  entity = @spawn()
  @add(entity, health, [points])
  entity
}

test "a component can be added, overwritten and removed" {
  var world = new_world()
  wolf = world.spawn_with_health(9)
  world.add(wolf, speed, [1, 2])
  world.add(wolf, speed, [3, 4])
  world.set(wolf, health, [8])
  expect world.get(wolf, health) == [8] and world.get(wolf, speed) == [3, 4]

  for _ in 0..2 { world.remove(wolf, health) }
  expect world.get(wolf, health) is none and world.get(wolf, speed) == [3, 4]
}

test "a destroyed entity can't be read or changed" {
  var world = new_world()
  wolf = world.spawn_with_health(9)
  world.destroy(wolf)
  lamb = world.spawn_with_health(3)

  expect not world.is_alive(wolf) and world.get(wolf, health) is none
  expect world.add(wolf, health, [1]) fails :dead_entity
  expect world.set(wolf, health, [1]) fails :dead_entity
  expect world.remove(wolf, health) fails :dead_entity
  expect world.destroy(wolf) fails :dead_entity
  expect world.get(lamb, health) == [3]
}

test "a value has to fit a component that's defined" {
  var world = new_world()
  wolf = world.spawn_with_health(9)
  expect world.add(wolf, speed, [1]) fails :wrong_size
  expect world.add(wolf, frozen, [1]) fails :wrong_size
  expect world.set(wolf, health, []) fails :wrong_size
  expect world.set(wolf, speed, [1, 2]) fails :missing_component
  expect world.add(wolf, undefined, []) fails :unknown_component
  expect world.remove(wolf, undefined) fails :unknown_component
  expect world.get(wolf, undefined) is none and world.get(wolf, health) == [9]
}

test "a query follows entities into tables that are made after it" {
  var world = new_world()
  active = world.create_query(Filter { has: [health], lacks: [frozen] })
  expect world.count(active) == 0

  wolf = world.spawn_with_health(9)
  lamb = world.spawn_with_health(3)
  world.add(wolf, speed, [1, 2])
  expect world.count(active) == 2

  world.add(wolf, frozen, [])
  expect world.count(active) == 1

  world.destroy(lamb)
  expect world.count(active) == 0
}

test "an empty filter matches everything, and one that contradicts itself matches nothing" {
  var world = new_world()
  _ = world.spawn()
  _ = world.spawn_with_health(9)
  everything = world.create_query(Filter {})
  impossible = world.create_query(Filter { has: [health], lacks: [health] })
  expect world.count(everything) == 2 and world.count(impossible) == 0
}

test "a query can only name components that are defined" {
  var world = new_world()
  expect world.create_query(Filter { has: [undefined] }) fails :unknown_component
  expect world.create_query(Filter { lacks: [undefined] }) fails :unknown_component
}

test "a dropped query isn't mistaken for a later one" {
  var world = new_world()
  dropped = world.create_query(Filter {})
  world.drop_query(dropped)
  _ = world.create_query(Filter {})
  expect world.count(dropped) fails :unknown_query
  expect world.drop_query(dropped) fails :unknown_query
}
