// The queue where structural changes wait while a walk is open.

import ./changes { Change }
import ./ids { Entity, Ids }
import ./layouts
import ./queries { Filter }
import ./storage { Fate, Storage, fate_of }
import ./tables { Component }
import ./watches { Watcher, Watchers, all_agree, all_follow }

pub data Queued { change: Change, start: Size, end: Size }

// The changes' values share one buffer, so queuing one seldom allocates. `copies` finds the entry
// of each entity that will be spawned with components, so that a copy of it can share its bytes.
pub type Queue {
  pub readonly entries: List<Queued> = [],
  bytes: List<u8> = [],
  copies: Map<Entity, Size> = Map(),
}
  claim every entry in @entries { entry.start <= entry.end <= @bytes.size }
  // Nothing is asked of an entity before it's spawned.
  claim every later, entry in @entries {
    if entry.change.action is :spawn(_) {
      every earlier in 0..later { @entries[earlier].change.entity != entry.change.entity }
    }
  }
  claim every entity, at in @copies { at < @entries.size and @entries[at].change.spawns(entity) }
  claim every entry in @entries {
    if entry.change.action is :spawn(layout) {
      layout == layouts.bare or @copies.has(entry.change.entity)
    }
  }

pub fn Queue.new() -> Queue { Queue {} }

pub spec fn Queue.changes(self) -> [Change] { @entries.map(entry => entry.change) }

// The bytes that were given with a change.
pub spec fn Queue.given(self, at: Int) -> [u8] {
  entry = @entries.get(at) else return []
  @bytes.slice(entry.start, entry.end) else []
}

pub spec fn Queue.fits(self, storage: Storage) -> Bool {
  every at, entry in @entries { entry.change.fits(@given(at), storage) }
}

// Whether this is the earlier queue, with one more change at its end.
pub spec fn Queue.extends(self, before: Queue, change: Change, value: [u8]) -> Bool {
  @changes() == before.changes() + [change]
    and @given(before.entries.size) == value
    and every at in 0..before.entries.size { @given(at) == before.given(at) }
}

pub spec fn Queue.destroys(self, entity: Entity) -> Bool {
  any entry in @entries { entry.change == Change { entity, action: :destroy } }
}

// The bytes that an entity will start with for a component, if its spawning is queued.
pub spec fn Queue.first_bytes(self, was: Storage, entity: Entity, component: Component) -> [u8]? {
  opaque

  at = try @entries.find_where(entry => entry.change.spawns(entity))
  :spawn(layout) = @entries[at].change.action else return none
  was.unpack(layout, @given(at), component)
}

// What the queue asks for a component. The latest addition, removal or spawning decides.
pub spec fn Queue.fate(self, was: Storage, entity: Entity, component: Component) -> Fate {
  @fate_after(@entries.size, was, entity, component)
}

spec fn Queue.fate_after(
  self,
  count: Int,
  was: Storage,
  entity: Entity,
  component: Component,
) -> Fate {
  if not 0 < count <= @entries.size { return :kept }

  latest = @entries[count - 1].change
  if latest == Change { entity, action: :add(component) } { return :written(@given(count - 1)) }
  if latest == Change { entity, action: :remove(component) } { return :removed }
  if latest.spawns(entity) { return fate_of(@first_bytes(was, entity, component)) }
  @fate_after(count - 1, was, entity, component)
}

pub spec fn Queue.spawns(self, entity: Entity) -> Bool {
  any entry in @entries { entry.change.spawns(entity) }
}

// Whether one of the first `count` changes would stop an entity from matching a filter.
pub spec fn Queue.ejects(self, count: Int, entity: Entity, filter: Filter) -> Bool {
  any at, entry in @entries { at < count and entry.change.ejects(entity, filter) }
}

// Whether each entity that the first `count` changes ejected from a watch left with the values that
// it had just before the earliest such change.
pub spec fn Queue.gave_partings(
  self,
  count: Int,
  watcher: Watcher,
  before: Watcher,
  was: Storage,
) -> Bool {
  every at, entry in @entries {
    entity = entry.change.entity
    is_first_break = before.has_stayed(was, entity)
      and not @ejects(at, entity, before.filter)
      and entry.change.ejects(entity, before.filter)
    if at < count and is_first_break {
      every component in before.filter.has {
        watcher.parting(entity, component) == @bytes_after(at, was, entity, component)
      }
    }
  }
}

// Whether the watches have lost just the entities that the first `count` changes ejected, with the
// values that they had then. The watches were `before` when the storage was `was`.
spec fn Queue.has_reached(
  self,
  count: Int,
  watchers: Watchers,
  storage: Storage,
  before: Watchers,
  was: Storage,
) -> Bool {
  every watch, watcher in watchers.items {
    before.get(watch) is some(earlier)
      and @gave_partings(count, watcher, earlier, was)
      and every entity: Entity {
        watcher.has_stayed(storage, entity)
          == (earlier.has_stayed(was, entity) and not @ejects(count, entity, earlier.filter))
      }
  }
}

// A component's bytes, once the first `count` changes have been made to `was`.
spec fn Queue.bytes_after(
  self,
  count: Int,
  was: Storage,
  entity: Entity,
  component: Component,
) -> [u8]? {
  opaque

  match @fate_after(count, was, entity, component) {
    :kept => was.cell(entity, component)?.bytes
    :written(value) => value
    :removed => none
  }
}

pub inline fn Queue.push(edit self, change: Change, value: [u8]) {
  proved require if change.action is :spawn(_) {
    every entry in @entries { entry.change.entity != change.entity }
  }

  claim @extends(old self, change, value)

  start = @bytes.size
  @bytes.extend(value)
  enter(Queued { change, start, end: @bytes.size }, edit @entries, edit @copies)
}

// Queues an entity's spawning, with the row that another has now, or will be spawned with.
pub inline fn Queue.push_copy(edit self, entity: Entity, original: Entity, storage: Storage) {
  spec last = old @entries.size

  proved require @fits(storage) and every entry in @entries { entry.change.entity != entity }
  claim @entries.last() is some(entry)
    and entry.change.entity == entity
    and entry.change.action is :spawn(layout)
    and @extends(old self, entry.change, @given(last))
    and storage.fits_row(layout, @given(last))
    and every component: Component {
      storage.unpack(layout, @given(last), component)
        == if storage.holds(original) {
          storage.cell(original, component)?.bytes
        } else {
          (old self).first_bytes(storage, original, component)
        }
    }

  start = @bytes.size
  entry = if storage.pack(original, edit @bytes) is some(layout) {
    Queued { change: Change { entity, action: :spawn(layout) }, start, end: @bytes.size }
  } else if @copies.get(original) is some(at) {
    Queued { ..@entries[at], change: Change { entity, action: @entries[at].change.action } }
  } else {
    Queued { change: Change { entity, action: :spawn(layouts.bare) }, start, end: start }
  }

  enter(entry, edit @entries, edit @copies)
}

inline fn enter(entry: Queued, edit entries: List<Queued>, edit copies: Map<Entity, Size>) {
  if entry.change.action is :spawn(layout) and layout != layouts.bare {
    copies[entry.change.entity] = entries.size
  }

  entries.push(entry)
}

// Makes the changes, in order.
pub fn Queue.apply(self, edit ids: Ids, edit storage: Storage, edit watchers: Watchers) {
  proved require @fits(storage)
  proved require all_agree(watchers, storage)
  proved require every entity: Entity {
    storage.holds(entity) == (ids.is_alive(entity) and not @spawns(entity))
  }

  claim every entity: Entity { storage.holds(entity) == ids.is_alive(entity) }
  claim every entity: Entity {
    ids.is_alive(entity) == ((old ids).is_alive(entity) and not @destroys(entity))
  }

  claim every entity: Entity {
    every component: Component {
      not ids.is_alive(entity)
        or storage.shows(@fate(old storage, entity, component), old storage, entity, component)
    }
  }

  claim ids.follows(old ids)
  claim storage.clock >= (old storage).clock and storage.widths == (old storage).widths
  claim storage.keeps_shapes(old storage)

  // What no change names is left alone.
  claim every entity: Entity {
    @changes().any(change => change.entity == entity) or storage.keeps(old storage, entity)
  }

  claim every entity: Entity {
    every component: Component {
      @changes().any(change => change.concerns(entity, component))
        or storage.cell(entity, component) == (old storage).cell(entity, component)
    }
  }

  claim all_follow(watchers, storage, old watchers, old storage)
  claim @has_reached(@entries.size, watchers, storage, old watchers, old storage)

  // Entities pass through a table for each change, which would pile up in a long queue. Queued
  // copies and standing queries know the tables that are already here by their numbers.
  pinned = storage.tables.size
  var clutter = storage.clutter()
  for done, entry in @entries {
    // A write's stamp is later than the clock was at the start.
    invariant storage.clock >= (old storage).clock
    invariant storage.tables.size >= pinned and storage.keeps_shapes(old storage)
    invariant every entity: Entity {
      storage.holds(entity)
        == (ids.is_alive(entity)
          and not any at in done..@entries.size { @entries[at].change.spawns(entity) })
    }

    invariant every entity: Entity {
      every component: Component {
        fate = @fate_after(done, old storage, entity, component)
        not ids.is_alive(entity) or storage.shows(fate, old storage, entity, component)
      }
    }

    invariant all_follow(watchers, storage, old watchers, old storage)
    invariant @has_reached(done, watchers, storage, old watchers, old storage)

    // An earlier change may have destroyed the entity, and then no watch has it to lose.
    if not ids.is_alive(entry.change.entity) {
      prove every filter: Filter { not filter.finds(storage, entry.change.entity) }
      continue
    }

    // If this change ejects its entity from a watch, these are the bytes that it leaves with.
    prove every component: Component {
      storage.cell(entry.change.entity, component)?.bytes
        == @bytes_after(done, old storage, entry.change.entity, component)
    }

    entry.change.apply(@bytes[entry.start..entry.end], edit ids, edit storage, edit watchers)
    storage.sweep_if_due(pinned, edit clutter)
  }
}
