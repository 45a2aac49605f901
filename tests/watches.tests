// Examples of what a watch reports.

import ../ecs { Report, Tick, Walk, World }
import ../store/ids { Entity }
import ../store/queries { Filter }
import ../store/tables { Component }
import ../store/watches { Watch }

const sprite = Component { index: 0 }
const health = Component { index: 1 }
const hidden = Component { index: 2 }
const undefined = Component { index: 3 }
const visible = Filter { has: [sprite], lacks: [hidden] }

fn new_world() -> World {
  var world = World.new()
  for size in [1, 1, 0] { _ = world.define_component(u32(size)) }
  world
}

fn World.spawn_sprite(edit self, number: u8) -> Entity {
  entity = @spawn()
  @add(entity, sprite, [number])
  entity
}

// Makes a watch, and reads it once.
fn World.watch_from_now(edit self, filter: Filter) -> Watch {
  watch = @create_watch(filter)
  _ = @read_watch(watch)
  watch
}

fn World.walk_over_all(edit self) -> Walk {
  @begin_walk(@create_query(Filter {}), Tick { count: 0 })
}

// Both lists are in order of index.
data Summary { left: List<Entity> = [], entered: List<Entity> = [] }

fn Report.summary(self) -> Summary {
  Summary {
    left: @departures().sorted_by(entity => entity.index),
    entered: @arrivals().sorted_by(entity => entity.index),
  }
}

fn World.news(edit self, watch: Watch) -> Summary { @read_watch(watch).summary() }

test "the first read has all that match, and later ones only what's new" {
  var world = new_world()
  a = world.spawn_sprite(7)
  b = world.spawn_sprite(8)
  world.add(b, hidden, [])
  world.add(world.spawn(), health, [1])
  watch = world.create_watch(visible)
  expect world.news(watch) == Summary { entered: [a] }
  expect world.news(watch) == Summary {}

  world.remove(b, hidden)
  expect world.news(watch) == Summary { entered: [b] }
}

test "nobody departs before the first read" {
  var world = new_world()
  a = world.spawn_sprite(1)
  b = world.spawn_sprite(2)
  watch = world.create_watch(visible)
  world.destroy(a)
  world.remove(b, sprite)
  world.add(b, sprite, [3])
  expect world.news(watch) == Summary { entered: [b] }
}

test "a watch that requires nothing sees bare entities, and one that contradicts itself sees none" {
  var world = new_world()
  shown = world.watch_from_now(Filter { lacks: [hidden] })
  impossible = world.watch_from_now(Filter { has: [hidden], lacks: [hidden] })
  a = world.spawn()
  expect world.news(shown) == Summary { entered: [a] }

  world.add(a, hidden, [])
  expect world.news(shown) == Summary { left: [a] } and world.news(impossible) == Summary {}
}

test "a watch can be made, read and dropped during a walk, and doesn't see what's queued" {
  var world = new_world()
  a = world.spawn()
  dropped = world.create_watch(Filter {})
  walk = world.walk_over_all()
  world.destroy(a)
  b = world.spawn()
  watch = world.create_watch(Filter {})
  expect world.news(watch) == Summary { entered: [a] }

  world.drop_watch(dropped)
  expect world.read_watch(dropped) fails :unknown_watch
  world.end_walk(walk)
  expect world.news(watch) == Summary { left: [a], entered: [b] }
}

test "a call that's refused leaves a watch as it was" {
  var world = new_world()
  a = world.spawn_sprite(1)
  world.add(a, health, [50])
  watch = world.watch_from_now(visible)
  world.destroy(a)
  expect world.create_watch(Filter { changed: [sprite] }) fails :changed_in_watch
  expect world.create_watch(Filter { has: [undefined] }) fails :unknown_component
  expect world.create_watch(Filter { lacks: [undefined] }) fails :unknown_component
  for unmade in [Watch { serial: 0 }, Watch { serial: watch.serial + 1 }] {
    expect world.read_watch(unmade) fails :unknown_watch
    expect world.drop_watch(unmade) fails :unknown_watch
  }

  expect world.news(watch) == Summary { left: [a] }

  world.drop_watch(watch)
  _ = world.create_watch(visible)
  expect world.read_watch(watch) fails :unknown_watch
  expect world.drop_watch(watch) fails :unknown_watch
}
