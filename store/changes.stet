// Structural changes, and the queue where they wait while a walk is open.

import ./ids { Entity, Ids }
import ./layouts
import ./queries { Filter, finds_alike }
import ./storage { Fate, Storage, fate_of }
import ./tables { Component }
import ./watches { Watch, Watcher, announce }

// An entity is spawned straight into a layout, which is the bare one unless it's a copy.
pub type Action = spawn(Size) | destroy | add(Component) | remove(Component)

// A change names its entity by the whole id, so that it can't reach a later one at the same index.
pub data Change { entity: Entity, action: Action }

// Whether a change is about this component of this entity, or about the whole entity.
pub spec fn Change.concerns(self, entity: Entity, component: Component) -> Bool {
  @entity == entity and match @action {
    :add(named) | :remove(named) => named == component
    :spawn(_) | :destroy => true
  }
}

pub spec fn Change.spawns(self, entity: Entity) -> Bool {
  @entity == entity and @action is :spawn(_)
}

// Whether the component or the layout that it's given exists, and the value has the right size.
pub spec fn Change.fits(self, value: [u8], storage: Storage) -> Bool {
  match @action {
    :add(component) => storage.widths.get(component.index) == value.size
    :spawn(layout) => storage.fits_row(layout, value)
    :remove(_) | :destroy => true
  }
}

// Whether the change's entity will have a component afterward.
spec fn Change.leaves_with(self, component: Component, storage: Storage) -> Bool {
  has_it = storage.cell(@entity, component) is not none
  match @action {
    :add(gained) => has_it or component == gained
    :remove(lost) => has_it and component != lost
    :spawn(layout) => storage.tables.get(layout) is some(stored) and stored.has(component)
    :destroy => false
  }
}

// Whether the change's entity will match afterward.
pub spec fn Change.leaves_matching(self, filter: Filter, storage: Storage) -> Bool {
  opaque

  (@action is :spawn(_) or (@action is not :destroy and storage.holds(@entity)))
    and (every component in filter.has { @leaves_with(component, storage) })
    and every component in filter.lacks { not @leaves_with(component, storage) }
}

// Whether each filter finds just what it should, now that the change has been made to `before`.
pub spec fn Change.foretells(self, storage: Storage, before: Storage) -> Bool {
  every filter: Filter {
    every other: Entity {
      filter.finds(storage, other)
        == if other == @entity {
          @leaves_matching(filter, before)
        } else {
          filter.finds(before, other)
        }
    }
  }
}

// Whether the change would stop an entity from matching a filter.
pub spec fn Change.ejects(self, entity: Entity, filter: Filter) -> Bool {
  @entity == entity and match @action {
    :add(gained) => filter.lacks.has(gained)
    :remove(lost) => filter.has.has(lost)
    :destroy => true
    :spawn(_) => false
  }
}

// The value is an addition's bytes or a spawning's packed row, and otherwise empty.
pub inline fn Change.apply(
  self,
  value: [u8],
  edit ids: Ids,
  edit storage: Storage,
  edit watchers: Map<Watch, Watcher>,
) {
  proved require @fits(value, storage)
  proved require every _, watcher in watchers { watcher.agrees_with(storage) }
  proved require every entity: Entity {
    if storage.holds(entity) { ids.is_alive(entity) }
  }

  proved require if @action is :spawn(_) { not storage.holds(@entity) }
  claim every entity: Entity {
    ids.is_alive(entity)
      == ((old ids).is_alive(entity) and not (entity == @entity and @action is :destroy))
  }

  claim ids.follows(old ids) and storage.clock >= (old storage).clock
  claim storage.keeps_shapes(old storage)
  claim if (old ids).is_alive(@entity) {
    storage.holds(@entity)
      == (@action is :spawn(_) or (@action is not :destroy and (old storage).holds(@entity)))
  } else {
    identical(storage, old storage)
  }

  claim if ids.is_alive(@entity) {
    match @action {
      :add(component) => not storage.holds(@entity)
        or storage.shows(:written(value), old storage, @entity, component)
      :remove(component) => storage.shows(:removed, old storage, @entity, component)
      :spawn(layout) => every component: Component {
        fate = fate_of((old storage).unpack(layout, value, component))
        storage.shows(fate, old storage, @entity, component)
      }
      :destroy => true
    }
  }

  claim every other: Entity { other == @entity or storage.keeps(old storage, other) }
  claim every component: Component {
    @concerns(@entity, component)
      or storage.cell(@entity, component) == (old storage).cell(@entity, component)
  }

  claim every _, watcher in watchers { watcher.agrees_with(storage) }

  claim every watch: Watch { watchers.has(watch) == (old watchers).has(watch) }
  claim every watch, watcher in watchers {
    (old watchers).get(watch) is some(before)
      and watcher.follows(storage, before, old storage)
      and every entity: Entity {
        watcher.has_stayed(storage, entity)
          == (before.has_stayed(old storage, entity) and not @ejects(entity, before.filter))
      }
  }

  claim every watch, watcher in watchers {
    (old watchers).get(watch) is some(before)
      and watcher.keeps_partings(before)
      and watcher.took_partings(before, old storage)
  }

  if not ids.is_alive(@entity) { return }  // An earlier change in the queue destroyed it.

  announce(self, storage, edit watchers)
  match @action {
    // allow(slow-guard): See `World.spawn`.
    :spawn(layout) => storage.insert(@entity, layout, value)
    :add(component) => storage.add(@entity, component, value)
    :remove(component) => storage.remove(@entity, component)
    :destroy => {
      storage.erase(@entity)
      ids.retire(@entity)
    }
  }

  prove every filter: Filter {
    every other: Entity {
      other == @entity or filter.finds(storage, other) == filter.finds(old storage, other)
    }
  }

  prove every filter: Filter {
    filter.finds(storage, @entity) == @leaves_matching(filter, old storage)
  }

  prove every filter: Filter {
    if filter.finds(old storage, @entity) {
      @leaves_matching(filter, old storage) != @ejects(@entity, filter)
    }
  }
}

pub data Queued { change: Change, start: Size, end: Size }

// The changes' values share one buffer, so queuing one seldom allocates. `copies` finds the entry
// of each entity that will be spawned with components, so that a copy of it can share its bytes.
pub type Queue {
  pub readonly entries: List<Queued> = [],
  bytes: List<u8> = [],
  copies: Map<Entity, Size> = Map(),
}
  claim every entry in @entries { entry.start <= entry.end <= @bytes.size }
  // Nothing is asked of an entity before it's spawned.
  claim every later, entry in @entries {
    if entry.change.action is :spawn(_) {
      every earlier in 0..later { @entries[earlier].change.entity != entry.change.entity }
    }
  }
  claim every entity, at in @copies { at < @entries.size and @entries[at].change.spawns(entity) }
  claim every entry in @entries {
    if entry.change.action is :spawn(layout) {
      layout == layouts.bare or @copies.has(entry.change.entity)
    }
  }

pub fn Queue.new() -> Queue { Queue {} }

pub spec fn Queue.changes(self) -> [Change] { @entries.map(entry => entry.change) }

// The bytes that were given with a change.
pub spec fn Queue.given(self, at: Int) -> [u8] {
  entry = @entries.get(at) else return []
  @bytes.slice(entry.start, entry.end) else []
}

pub spec fn Queue.fits(self, storage: Storage) -> Bool {
  every at, entry in @entries { entry.change.fits(@given(at), storage) }
}

// Whether this is the earlier queue, with one more change at its end.
pub spec fn Queue.extends(self, before: Queue, change: Change, value: [u8]) -> Bool {
  @changes() == before.changes() + [change]
    and @given(before.entries.size) == value
    and every at in 0..before.entries.size { @given(at) == before.given(at) }
}

pub spec fn Queue.destroys(self, entity: Entity) -> Bool {
  any entry in @entries { entry.change == Change { entity, action: :destroy } }
}

// The bytes that an entity will start with for a component, if its spawning is queued.
pub spec fn Queue.first_bytes(self, was: Storage, entity: Entity, component: Component) -> [u8]? {
  opaque

  at = try @entries.find_where(entry => entry.change.spawns(entity))
  :spawn(layout) = @entries[at].change.action else return none
  was.unpack(layout, @given(at), component)
}

// What the queue asks for a component. The latest addition, removal or spawning decides.
pub spec fn Queue.fate(self, was: Storage, entity: Entity, component: Component) -> Fate {
  @fate_after(@entries.size, was, entity, component)
}

spec fn Queue.fate_after(
  self,
  count: Int,
  was: Storage,
  entity: Entity,
  component: Component,
) -> Fate {
  if not 0 < count <= @entries.size { return :kept }

  latest = @entries[count - 1].change
  if latest == Change { entity, action: :add(component) } { return :written(@given(count - 1)) }
  if latest == Change { entity, action: :remove(component) } { return :removed }
  if latest.spawns(entity) { return fate_of(@first_bytes(was, entity, component)) }
  @fate_after(count - 1, was, entity, component)
}

pub spec fn Queue.spawns(self, entity: Entity) -> Bool {
  any entry in @entries { entry.change.spawns(entity) }
}

// Whether one of the first `count` changes would stop an entity from matching a filter.
pub spec fn Queue.ejects(self, count: Int, entity: Entity, filter: Filter) -> Bool {
  any at, entry in @entries { at < count and entry.change.ejects(entity, filter) }
}

// Whether each entity that the first `count` changes ejected from a watch left with the values that
// it had just before the earliest such change.
pub spec fn Queue.gave_partings(
  self,
  count: Int,
  watcher: Watcher,
  before: Watcher,
  was: Storage,
) -> Bool {
  every at, entry in @entries {
    entity = entry.change.entity
    is_first_break = before.has_stayed(was, entity)
      and not @ejects(at, entity, before.filter)
      and entry.change.ejects(entity, before.filter)
    if at < count and is_first_break {
      every component in before.filter.has {
        watcher.parting(entity, component) == @bytes_after(at, was, entity, component)
      }
    }
  }
}

// A component's bytes, once the first `count` changes have been made to `was`.
spec fn Queue.bytes_after(
  self,
  count: Int,
  was: Storage,
  entity: Entity,
  component: Component,
) -> [u8]? {
  opaque

  match @fate_after(count, was, entity, component) {
    :kept => was.cell(entity, component)?.bytes
    :written(value) => value
    :removed => none
  }
}

pub inline fn Queue.push(edit self, change: Change, value: [u8]) {
  proved require if change.action is :spawn(_) {
    every entry in @entries { entry.change.entity != change.entity }
  }

  claim @extends(old self, change, value)

  start = @bytes.size
  @bytes.extend(value)
  enter(Queued { change, start, end: @bytes.size }, edit @entries, edit @copies)
}

// Queues an entity's spawning, with the row that another has now, or will be spawned with.
pub fn Queue.push_copy(edit self, entity: Entity, original: Entity, storage: Storage) {
  spec last = old @entries.size

  proved require @fits(storage) and every entry in @entries { entry.change.entity != entity }
  claim @entries.last() is some(entry)
    and entry.change.entity == entity
    and entry.change.action is :spawn(layout)
    and @extends(old self, entry.change, @given(last))
    and storage.fits_row(layout, @given(last))
    and every component: Component {
      storage.unpack(layout, @given(last), component)
        == if storage.holds(original) {
          storage.cell(original, component)?.bytes
        } else {
          (old self).first_bytes(storage, original, component)
        }
    }

  start = @bytes.size
  entry = if storage.pack(original, edit @bytes) is some(layout) {
    Queued { change: Change { entity, action: :spawn(layout) }, start, end: @bytes.size }
  } else if @copies.get(original) is some(at) {
    Queued { ..@entries[at], change: Change { entity, action: @entries[at].change.action } }
  } else {
    Queued { change: Change { entity, action: :spawn(layouts.bare) }, start, end: start }
  }

  enter(entry, edit @entries, edit @copies)
}

inline fn enter(entry: Queued, edit entries: List<Queued>, edit copies: Map<Entity, Size>) {
  if entry.change.action is :spawn(layout) and layout != layouts.bare {
    copies[entry.change.entity] = entries.size
  }

  entries.push(entry)
}

// Makes the changes, in order.
pub fn Queue.apply(self, edit ids: Ids, edit storage: Storage, edit watchers: Map<Watch, Watcher>) {
  proved require @fits(storage)
  proved require every _, watcher in watchers { watcher.agrees_with(storage) }
  proved require every entity: Entity {
    storage.holds(entity) == (ids.is_alive(entity) and not @spawns(entity))
  }

  claim every entity: Entity { storage.holds(entity) == ids.is_alive(entity) }
  claim every entity: Entity {
    ids.is_alive(entity) == ((old ids).is_alive(entity) and not @destroys(entity))
  }

  claim every entity: Entity {
    every component: Component {
      not ids.is_alive(entity)
        or storage.shows(@fate(old storage, entity, component), old storage, entity, component)
    }
  }

  claim ids.follows(old ids)
  claim storage.clock >= (old storage).clock and storage.widths == (old storage).widths
  claim storage.tables.size >= (old storage).tables.size
    and every layout, was in (old storage).tables {
      storage.tables[layout].components == was.components
    }

  // What no change names is left alone.
  claim every entity: Entity {
    @changes().any(change => change.entity == entity) or storage.keeps(old storage, entity)
  }

  claim every entity: Entity {
    every component: Component {
      @changes().any(change => change.concerns(entity, component))
        or storage.cell(entity, component) == (old storage).cell(entity, component)
    }
  }

  claim every _, watcher in watchers { watcher.agrees_with(storage) }

  claim every watch: Watch { watchers.has(watch) == (old watchers).has(watch) }
  claim every watch, watcher in watchers {
    (old watchers).get(watch) is some(before)
      and watcher.follows(storage, before, old storage)
      and every entity: Entity {
        watcher.has_stayed(storage, entity)
          == (before.has_stayed(old storage, entity)
            and not @ejects(@entries.size, entity, before.filter))
      }
  }

  claim every watch, watcher in watchers {
    (old watchers).get(watch) is some(before)
      and watcher.keeps_partings(before)
      and @gave_partings(@entries.size, watcher, before, old storage)
  }

  // Entities pass through a table for each change, which would pile up in a long queue. Queued
  // copies and standing queries know the tables that are already here by their numbers.
  pinned = storage.tables.size
  var clutter = storage.clutter()
  for done, entry in @entries {
    // A write's stamp is later than the clock was at the start.
    invariant storage.clock >= (old storage).clock
    invariant storage.keeps_shapes(old storage)
    invariant every entity: Entity {
      storage.holds(entity)
        == (ids.is_alive(entity)
          and not any at in done..@entries.size { @entries[at].change.spawns(entity) })
    }

    invariant every entity: Entity {
      every component: Component {
        fate = @fate_after(done, old storage, entity, component)
        not ids.is_alive(entity) or storage.shows(fate, old storage, entity, component)
      }
    }

    invariant every _, watcher in watchers { watcher.agrees_with(storage) }
    invariant every watch: Watch { watchers.has(watch) == (old watchers).has(watch) }
    invariant every watch, watcher in watchers {
      (old watchers).get(watch) is some(before)
        and watcher.follows(storage, before, old storage)
        and every entity: Entity {
          watcher.has_stayed(storage, entity)
            == (before.has_stayed(old storage, entity) and not @ejects(done, entity, before.filter))
        }
    }

    invariant every watch, watcher in watchers {
      (old watchers).get(watch) is some(before)
        and watcher.keeps_partings(before)
        and @gave_partings(done, watcher, before, old storage)
    }

    // If this change ejects its entity from a watch, these are the bytes that it leaves with.
    prove if ids.is_alive(entry.change.entity) {
      every component: Component {
        storage.cell(entry.change.entity, component)?.bytes
          == @bytes_after(done, old storage, entry.change.entity, component)
      }
    }

    entry.change.apply(@bytes[entry.start..entry.end], edit ids, edit storage, edit watchers)
    if storage.is_due_for_sweep(clutter) {
      spec unswept = storage
      storage.sweep(pinned)
      prove finds_alike(storage, unswept)
      clutter = storage.clutter()
    }
  }
}
