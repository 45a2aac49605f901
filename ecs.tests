const health = Component { index: 0 }
const speed = Component { index: 1 }
const frozen = Component { index: 2 }
const undefined = Component { index: 3 }

fn new_world() -> World {
  var world = World.new()
  for size in [1, 2, 0] { _ = world.define_component(u32(size)) }
  world
}

fn World.spawn_with_health(edit self, points: u8) -> Entity {
  entity = @spawn()
  @add(entity, health, [points])
  entity
}

test "a component can be added, overwritten and removed" {
  var world = new_world()
  wolf = world.spawn_with_health(9)
  world.add(wolf, speed, [1, 2])
  world.add(wolf, speed, [3, 4])
  world.set(wolf, health, [8])
  expect world.get(wolf, health) == [8] and world.get(wolf, speed) == [3, 4]

  for _ in 0..2 { world.remove(wolf, health) }
  expect world.get(wolf, health) is none and world.get(wolf, speed) == [3, 4]
}

test "a destroyed entity can't be read or changed" {
  var world = new_world()
  wolf = world.spawn_with_health(9)
  world.destroy(wolf)
  lamb = world.spawn_with_health(3)

  expect not world.is_alive(wolf) and world.get(wolf, health) is none
  expect world.add(wolf, health, [1]) fails :dead_entity
  expect world.set(wolf, health, [1]) fails :dead_entity
  expect world.remove(wolf, health) fails :dead_entity
  expect world.destroy(wolf) fails :dead_entity
  expect world.get(lamb, health) == [3]
}

test "a value has to fit a component that's defined" {
  var world = new_world()
  wolf = world.spawn_with_health(9)
  expect world.add(wolf, speed, [1]) fails :wrong_size
  expect world.add(wolf, frozen, [1]) fails :wrong_size
  expect world.set(wolf, health, []) fails :wrong_size
  expect world.set(wolf, speed, [1, 2]) fails :missing_component
  expect world.add(wolf, undefined, []) fails :unknown_component
  expect world.remove(wolf, undefined) fails :unknown_component
  expect world.get(wolf, undefined) is none and world.get(wolf, health) == [9]
}
