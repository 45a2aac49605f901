// Examples of copying an entity.

import ../ecs { Tick, Walk, World }
import ../store/ids { Entity }
import ../store/queries { Filter }
import ../store/tables { Component }

const health = Component { index: 0 }
const sprite = Component { index: 1 }
const target = Component { index: 2 }
const frozen = Component { index: 3 }
const beginning = Tick { count: 0 }

fn new_world() -> World {
  var world = World.new()
  for size in [1, 1, 8, 0] { _ = world.define_component(u32(size)) }
  world
}

// All of an entity's components.
data Parts {
  health: u8? = none,
  sprite: u8? = none,
  target: Entity? = none,
  is_frozen: Bool = false,
}

const slime = Parts { health: 50, sprite: 7 }

fn bytes_of(entity: Entity) -> List<u8> {
  concat([entity.index.le_bytes(), entity.generation.le_bytes()])
}

fn entity_in(bytes: [u8]) -> Entity? {
  Entity { index: try bytes.le32(0), generation: try bytes.le32(4) }
}

fn World.spawn_with(edit self, parts: Parts) -> Entity {
  entity = @spawn()
  if parts.health is some(points) { @add(entity, health, [points]) }
  if parts.sprite is some(number) { @add(entity, sprite, [number]) }
  if parts.target is some(other) { @add(entity, target, bytes_of(other)) }
  if parts.is_frozen { @add(entity, frozen, []) }
  entity
}

fn World.walk_over_all(edit self) -> Walk { @begin_walk(@create_query(Filter {}), beginning) }

// Returns none if the entity isn't alive.
fn World.parts(self, entity: Entity) -> Parts? {
  if not @is_alive(entity) { return none }

  Parts {
    health: @get(entity, health).map(bytes => bytes[0]),
    sprite: @get(entity, sprite).map(bytes => bytes[0]),
    target: entity_in(@get(entity, target) else []),
    is_frozen: @get(entity, frozen) is not none,
  }
}

test "a copy has its original's components, markers included, and no others" {
  var world = new_world()
  parts = Parts { health: 50, sprite: 7, is_frozen: true }
  a = world.spawn_with(parts)
  b = world.copy(a)
  expect b != a and world.parts(a) == parts and world.parts(b) == parts
}

test "a copy and its original go their own ways" {
  var world = new_world()
  a = world.spawn_with(slime)
  b = world.copy(a)
  world.set(b, health, [10])
  world.add(b, frozen, [])
  world.remove(a, sprite)
  expect world.parts(a) == Parts { health: 50 }
  expect world.parts(b) == Parts { health: 10, sprite: 7, is_frozen: true }

  world.destroy(a)
  expect world.parts(b) == Parts { health: 10, sprite: 7, is_frozen: true }
}

test "an entity with no components can be copied, and so can its copy" {
  var world = new_world()
  a = world.spawn()
  b = world.copy(a)
  expect world.parts(b) == Parts {}

  world.add(b, health, [5])
  c = world.copy(b)
  expect world.parts(c) == Parts { health: 5 } and world.parts(a) == Parts {}
}

test "the same queries find a copy" {
  var world = new_world()
  active = world.create_query(Filter { has: [health], lacks: [frozen] })
  a = world.spawn_with(Parts { health: 1 })
  b = world.spawn_with(Parts { health: 2, is_frozen: true })
  expect world.count(active, beginning) == 1

  for _ in 0..2 { _ = world.copy(a) }
  statue = world.copy(b)
  everything = world.create_query(Filter {})
  expect world.count(active, beginning) == 3 and world.count(everything, beginning) == 5

  world.remove(statue, frozen)
  expect world.count(active, beginning) == 4
}

test "bytes are copied as they are, even an id's or those of a kind that was defined later" {
  var world = new_world()
  a = world.spawn()
  world.add(a, target, bytes_of(a))
  novel = world.define_component(100)
  bytes = List.filled_by(100, i => u8(i))
  world.add(a, novel, bytes)
  b = world.copy(a)
  expect world.parts(b) == Parts { target: a } and world.get(b, novel) == bytes
}

test "an entity that's dead or was never made can't be copied" {
  var world = new_world()
  a = world.spawn_with(Parts { health: 1 })
  b = world.spawn_with(Parts { health: 2 })
  world.destroy(b)
  expect world.copy(b) fails :dead_entity
  expect world.copy(Entity { index: 2, generation: 1 }) fails :dead_entity

  // This is the id that the next entity will get.
  expect world.copy(Entity { ..b, generation: 2 }) fails :dead_entity
  everything = world.create_query(Filter {})
  expect world.count(everything, beginning) == 1

  c = world.copy(a)
  expect c != b and not world.is_alive(b) and world.parts(c) == Parts { health: 1 }
  expect world.copy(b) fails :dead_entity
}

test "100,000 copies can be made, each of the one before" {
  var world = new_world()
  var line: List<Entity> = [world.spawn_with(slime)]
  for n in 0..100_000 { line.push(world.copy(line[n])) }
  expect Set.of(line).size == 100_001 and line.all(entity => world.parts(entity) == slime)
}

test "a copy that's made during a walk is alive at once, and gets its components afterward" {
  var world = new_world()
  everything = world.create_query(Filter {})
  a = world.spawn_with(slime)
  walk = world.walk_over_all()
  b = world.copy(a)
  expect world.parts(b) == Parts {} and world.count(everything, beginning) == 1
  expect walk.batch_count == 1 and world.batch_entities(walk, 0) == [a]
  expect world.set(b, health, [25]) fails :missing_component

  world.add(b, health, [25])
  world.end_walk(walk)
  expect world.parts(a) == slime and world.parts(b) == Parts { health: 25, sprite: 7 }
}

test "a queued copy has what its original had at the call, whatever else the walk asks for" {
  var world = new_world()
  a = world.spawn_with(slime)
  walk = world.walk_over_all()
  world.set(a, health, [40])
  world.add(a, frozen, [])
  world.remove(a, sprite)
  if each(true, false) { world.destroy(a) }
  b = world.copy(a)
  world.set(a, health, [30])
  world.add(a, sprite, [8])
  if each(true, false) { world.destroy(a) }
  world.end_walk(walk)
  expect world.parts(b) == Parts { health: 40, sprite: 7 }
}

test "a queued copy can be copied in turn" {
  var world = new_world()
  a = world.spawn_with(slime)
  other = world.spawn_with(Parts { target: a })
  walk = world.walk_over_all()
  b = world.copy(a)
  _ = world.copy(other)
  world.set(a, health, [1])
  world.add(b, frozen, [])
  c = world.copy(b)
  world.destroy(c)
  d = world.copy(c)
  world.end_walk(walk)
  expect world.parts(b) == Parts { ..slime, is_frozen: true }
  expect world.parts(c) is none and world.parts(d) == slime
}

test "a copy of an entity whose spawning and additions are still queued has no components" {
  var world = new_world()
  walk = world.walk_over_all()
  a = world.spawn_with(slime)
  b = world.copy(a)
  world.end_walk(walk)
  expect world.parts(a) == slime and world.parts(b) == Parts {}
}

test "a copy's components count as changed from when it gets them, and its original's don't" {
  var world = new_world()
  hurt = world.create_query(Filter { changed: [health] })
  a = world.spawn_with(slime)
  before = world.now()
  _ = world.copy(a)
  expect world.count(hurt, before) == 1 and world.count(hurt, world.now()) == 0

  walk = world.walk_over_all()
  _ = world.copy(a)
  during = world.now()
  world.end_walk(walk)
  expect world.count(hurt, during) == 1 and world.count(hurt, before) == 2
}

test "a copy arrives in just the watches that it matches" {
  var world = new_world()
  a = world.spawn_with(slime)
  drawn = world.create_watch(Filter { has: [sprite] })
  unseen = world.create_watch(Filter { lacks: [sprite] })
  _ = world.read_watch(drawn)

  walk = if each(true, false) { world.walk_over_all() } else { none }
  b = world.copy(a)
  if walk is some(open) { world.end_walk(open) }
  report = world.read_watch(drawn)
  expect report.arrivals() == [b] and report.departures() == []
  expect world.read_watch(unseen).arrivals() == []
}

test "a large copy has all of its bytes, even in the room that another has left" {
  var world = new_world()
  terrain = world.define_component(20_000)
  bytes = List.filled_by(20_000, i => u8(i % 251))
  a = world.spawn()
  world.add(a, terrain, bytes)
  b = world.copy(a)
  world.set(b, terrain, List.filled(20_000, u8(255)))
  world.destroy(b)
  c = world.copy(a)
  d = world.copy(c)
  for entity in [a, c, d] { expect world.get(entity, terrain) == bytes }
}

test "a queued copy finds its table, though that's emptied and others are swept away first" {
  var world = new_world()
  var markers = List<Component>()
  for _ in 0..13 { markers.push(world.define_component(0)) }
  a = world.spawn_with(Parts { health: 50 })
  stray = world.spawn()
  living = world.create_watch(Filter { has: [health] })
  _ = world.read_watch(living)

  walk = world.walk_over_all()
  world.destroy(a)

  // A Gray code goes through every set of the markers, by changing one at a time.
  for step in 1..1 << markers.size {
    at = step.trailing_zeros()
    is_gained = ((step ^ (step >> 1)) >> at & 1) == 1
    if is_gained { world.add(stray, markers[at], []) } else { world.remove(stray, markers[at]) }
  }

  b = world.copy(a)
  c = world.copy(b)
  world.end_walk(walk)
  for entity in [b, c] {
    expect world.parts(entity) == Parts { health: 50 }
    expect markers.all(marker => world.get(entity, marker) is none)
  }

  healthy = world.create_query(Filter { has: [health] })
  expect world.count(healthy, beginning) == 2

  report = world.read_watch(living)
  expect report.departures() == [a] and report.get(0, health) == [50]
  expect report.arrivals().sorted_by(entity => entity.index) == [b, c]
}
