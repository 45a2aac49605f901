// Examples of what a watch reports.

import ../ecs { Report, ReportSize, Tick, Walk, World }
import ../store/ids { Entity }
import ../store/queries { Filter }
import ../store/tables { Component }
import ../store/watches { Watch }

const sprite = Component { index: 0 }
const health = Component { index: 1 }
const hidden = Component { index: 2 }
const undefined = Component { index: 3 }
const visible = Filter { has: [sprite], lacks: [hidden] }

fn new_world() -> World {
  var world = World.new()
  for size in [1, 1, 0] { _ = world.define_component(u32(size)) }
  world
}

fn World.spawn_sprite(edit self, number: u8) -> Entity {
  entity = @spawn()
  @add(entity, sprite, [number])
  entity
}

// Makes a watch, and reads it once.
fn World.watch_from_now(edit self, filter: Filter) -> Watch {
  watch = @create_watch(filter)
  _ = @read_watch(watch)
  watch
}

fn World.walk_over_all(edit self) -> Walk {
  @begin_walk(@create_query(Filter {}), Tick { count: 0 })
}

// Both lists are in order of index. A departure has its sprite, if the filter requires one.
data Summary { left: List<(Entity, u8?)> = [], entered: List<Entity> = [] }

fn Report.sprite_of(self, departure: Int) -> u8? {
  bytes = @get(departure, sprite) catch :not_required { return none }
  bytes[0]
}

fn Report.summary(self) -> Summary {
  var left = List<(Entity, u8?)>()
  for n, entity in @departures() { left.push((entity, @sprite_of(n))) }
  Summary {
    left: left.sorted_by(departure => departure.0.index),
    entered: @arrivals().sorted_by(entity => entity.index),
  }
}

fn World.news(edit self, watch: Watch) -> Summary { @read_watch(watch).summary() }

test "the first read has all that match, and later ones only what's new" {
  var world = new_world()
  a = world.spawn_sprite(7)
  b = world.spawn_sprite(8)
  world.add(b, hidden, [])
  world.add(world.spawn(), health, [1])
  watch = world.create_watch(visible)
  expect world.news(watch) == Summary { entered: [a] }
  expect world.news(watch) == Summary {}

  world.remove(b, hidden)
  expect world.news(watch) == Summary { entered: [b] }
}

test "nobody departs before the first read" {
  var world = new_world()
  a = world.spawn_sprite(1)
  b = world.spawn_sprite(2)
  watch = world.create_watch(visible)
  world.destroy(a)
  world.remove(b, sprite)
  world.add(b, sprite, [3])
  expect world.news(watch) == Summary { entered: [b] }
}

test "a departure has the value that it left with, and its report never changes" {
  var world = new_world()
  (a, b, c) = (world.spawn_sprite(1), world.spawn_sprite(2), world.spawn_sprite(3))
  watch = world.watch_from_now(visible)
  world.set(a, sprite, [10])
  world.remove(a, sprite)
  world.add(b, hidden, [])
  world.set(b, sprite, [20])
  world.destroy(c)
  d = world.spawn_sprite(4)

  expected = Summary { left: [(a, 10), (b, 2), (c, 3)], entered: [d] }
  report = world.read_watch(watch)
  expect report.summary() == expected

  world.destroy(d)
  world.drop_watch(watch)
  expect report.summary() == expected
}

test "one that left and came back is in both lists, and one that came and went is in neither" {
  var world = new_world()
  a = world.spawn_sprite(1)
  watch = world.watch_from_now(visible)
  for number in [u8(2), 3] {
    world.remove(a, sprite)
    world.add(a, sprite, [number])
  }

  world.destroy(world.spawn_sprite(9))
  expect world.news(watch) == Summary { left: [(a, 1)], entered: [a] }

  world.destroy(a)
  expect world.news(watch) == Summary { left: [(a, 3)] }
}

test "writes and components that the filter doesn't name aren't reported" {
  var world = new_world()
  a = world.spawn_sprite(1)
  watch = world.watch_from_now(visible)
  world.set(a, sprite, [2])
  world.add(a, sprite, [3])
  world.add(a, health, [50])
  world.remove(a, health)
  world.remove(a, hidden)
  expect world.news(watch) == Summary {}

  walk = world.walk_over_all()
  world.set_batch(walk, 0, sprite, [4])
  world.end_walk(walk)
  world.destroy(a)
  expect world.news(watch) == Summary { left: [(a, 4)] }
}

test "queued changes count when they're applied, one at a time" {
  var world = new_world()
  (a, b) = (world.spawn_sprite(1), world.spawn_sprite(2))
  watch = world.watch_from_now(visible)
  walk = world.walk_over_all()
  for _ in 0..2 { world.destroy(a) }
  world.set(a, sprite, [5])
  world.add(b, sprite, [6])
  world.remove(b, sprite)
  world.add(b, sprite, [7])
  c = world.spawn_sprite(3)
  expect world.news(watch) == Summary {}

  world.end_walk(walk)
  expect world.news(watch) == Summary { left: [(a, 5), (b, 6)], entered: [b, c] }
}

test "watches are independent" {
  var world = new_world()
  a = world.spawn_sprite(1)
  (watch, twin) = (world.watch_from_now(visible), world.watch_from_now(visible))
  everyone = world.watch_from_now(Filter {})
  world.remove(a, sprite)
  expect world.news(watch) == Summary { left: [(a, 1)] } and world.news(everyone) == Summary {}

  world.add(a, sprite, [2])
  expect world.news(watch) == Summary { entered: [a] }

  world.destroy(a)
  expect world.news(watch) == Summary { left: [(a, 2)] }
  expect world.news(twin) == Summary { left: [(a, 1)] }
  expect world.news(everyone) == Summary { left: [(a, none)] }
}

test "a departure has each required component, even if the filter names it twice" {
  var world = new_world()
  a = world.spawn_sprite(1)
  world.add(a, health, [50])
  world.add(a, hidden, [])
  watch = world.watch_from_now(Filter { has: [hidden, health, sprite, health] })
  world.remove(a, health)
  report = world.read_watch(watch)
  expect report.summary() == Summary { left: [(a, 1)] }
  expect report.get(0, health) == [50] and report.get(0, hidden) == []
}

test "a watch that requires nothing sees bare entities, and one that contradicts itself sees none" {
  var world = new_world()
  shown = world.watch_from_now(Filter { lacks: [hidden] })
  impossible = world.watch_from_now(Filter { has: [hidden], lacks: [hidden] })
  a = world.spawn()
  expect world.news(shown) == Summary { entered: [a] }

  world.add(a, hidden, [])
  expect world.news(shown) == Summary { left: [(a, none)] }
  expect world.news(impossible) == Summary {}
}

test "a watch can be made, read and dropped during a walk, and doesn't see what's queued" {
  var world = new_world()
  a = world.spawn()
  dropped = world.create_watch(Filter {})
  walk = world.walk_over_all()
  world.destroy(a)
  b = world.spawn()
  watch = world.create_watch(Filter {})
  expect world.news(watch) == Summary { entered: [a] }

  world.drop_watch(dropped)
  expect world.read_watch(dropped) fails :unknown_watch
  world.end_walk(walk)
  expect world.news(watch) == Summary { left: [(a, none)], entered: [b] }
}

test "a call that's refused leaves a watch as it was" {
  var world = new_world()
  a = world.spawn_sprite(1)
  world.add(a, health, [50])
  watch = world.watch_from_now(visible)
  world.destroy(a)
  expect world.create_watch(Filter { changed: [sprite] }) fails :changed_in_watch
  expect world.create_watch(Filter { has: [undefined] }) fails :unknown_component
  expect world.create_watch(Filter { lacks: [undefined] }) fails :unknown_component
  for unmade in [Watch { serial: 0 }, Watch { serial: watch.serial + 1 }] {
    expect world.read_watch(unmade) fails :unknown_watch
    expect world.drop_watch(unmade) fails :unknown_watch
  }

  report = world.read_watch(watch)
  expect report.summary() == Summary { left: [(a, 1)] }
  for other in [health, hidden, undefined] { expect report.get(0, other) fails :not_required }
  for departure in [-1, 1] {
    expect report.get(departure, sprite) fails :unknown_departure
  }

  world.drop_watch(watch)
  _ = world.create_watch(visible)
  expect world.read_watch(watch) fails :unknown_watch
  expect world.drop_watch(watch) fails :unknown_watch
}

test "starting to match is an arrival, and isn't a change" {
  var world = new_world()
  a = world.spawn()
  world.add(a, health, [50])
  world.add(a, hidden, [])
  hurt = world.create_query(Filter { lacks: [hidden], changed: [health] })
  shown = world.create_watch(Filter { has: [health], lacks: [hidden] })
  first = world.now()
  world.set(a, health, [9])
  second = world.now()
  world.remove(a, hidden)
  expect world.count(hurt, first) == 1 and world.count(hurt, second) == 0
  expect world.news(shown) == Summary { entered: [a] }
}

test "a report's size leaves out what's queued, and asking for it isn't a read" {
  var world = new_world()
  a = world.spawn_sprite(7)
  drawn = world.watch_from_now(Filter { has: [sprite] })
  walk = world.walk_over_all()
  world.destroy(a)
  b = world.spawn_sprite(7)
  c = world.spawn_sprite(7)
  expect world.report_size(drawn) == ReportSize { arrivals: 0, departures: 0 }

  world.end_walk(walk)
  for _ in 0..2 {
    expect world.report_size(drawn) == ReportSize { arrivals: 2, departures: 1 }
  }

  expect world.news(drawn) == Summary { left: [(a, 7)], entered: [b, c] }
  expect world.report_size(drawn) == ReportSize { arrivals: 0, departures: 0 }
}
