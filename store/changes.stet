// A single structural change, and what it does to the ids, the storage and the watches.

import ./ids { Entity, Ids }
import ./queries { Filter }
import ./storage { Storage, fate_of }
import ./tables { Component }
import ./watches { Watchers, all_agree, all_follow, announce }

// An entity is spawned straight into a layout, which is the bare one unless it's a copy.
pub type Action = spawn(Size) | destroy | add(Component) | remove(Component)

// A change names its entity by the whole id, so that it can't reach a later one at the same index.
pub data Change { entity: Entity, action: Action }

// Whether a change is about this component of this entity, or about the whole entity.
pub spec fn Change.concerns(self, entity: Entity, component: Component) -> Bool {
  @entity == entity and match @action {
    :add(named) | :remove(named) => named == component
    :spawn(_) | :destroy => true
  }
}

pub spec fn Change.spawns(self, entity: Entity) -> Bool {
  @entity == entity and @action is :spawn(_)
}

// Whether the component or the layout that it's given exists, and the value has the right size.
pub spec fn Change.fits(self, value: [u8], storage: Storage) -> Bool {
  match @action {
    :add(component) => storage.widths.get(component.index) == value.size
    :spawn(layout) => storage.fits_row(layout, value)
    :remove(_) | :destroy => true
  }
}

// Whether the change's entity will have a component afterward.
spec fn Change.leaves_with(self, component: Component, storage: Storage) -> Bool {
  has_it = storage.cell(@entity, component) is not none
  match @action {
    :add(gained) => has_it or component == gained
    :remove(lost) => has_it and component != lost
    :spawn(layout) => storage.tables.get(layout) is some(stored) and stored.has(component)
    :destroy => false
  }
}

// Whether the change's entity will match afterward.
pub spec fn Change.leaves_matching(self, filter: Filter, storage: Storage) -> Bool {
  opaque

  (@action is :spawn(_) or (@action is not :destroy and storage.holds(@entity)))
    and (every component in filter.has { @leaves_with(component, storage) })
    and every component in filter.lacks { not @leaves_with(component, storage) }
}

// Whether the change would stop an entity from matching a filter.
pub spec fn Change.ejects(self, entity: Entity, filter: Filter) -> Bool {
  @entity == entity and match @action {
    :add(gained) => filter.lacks.has(gained)
    :remove(lost) => filter.has.has(lost)
    :destroy => true
    :spawn(_) => false
  }
}

// Tells the watches of a change, and makes it. Every structural change comes here, at once or from
// the queue. The value is an addition's bytes or a spawning's packed row, and otherwise empty. A
// copy that's made at once names its `original` instead, so that its bytes are only copied once.
pub inline fn Change.apply(
  self,
  value: [u8],
  edit ids: Ids,
  edit storage: Storage,
  edit watchers: Watchers,
  original: Entity? = none,
) {
  proved require ids.is_alive(@entity)
  proved require if original is some(copied) {
    storage.holds(copied) and @action == :spawn(storage.layout_of(copied))
  } else {
    @fits(value, storage)
  }

  proved require all_agree(watchers, storage)
  proved require every entity: Entity {
    if storage.holds(entity) { ids.is_alive(entity) }
  }

  proved require if @action is :spawn(_) { not storage.holds(@entity) }
  claim every entity: Entity {
    ids.is_alive(entity)
      == ((old ids).is_alive(entity) and not (entity == @entity and @action is :destroy))
  }

  claim ids.follows(old ids) and storage.clock >= (old storage).clock
  claim storage.keeps_shapes(old storage)

  // A new entity leaves nothing to tidy.
  claim if @action is :spawn(_) and not (old storage).is_untidy() { not storage.is_untidy() }

  claim storage.holds(@entity)
    == (@action is :spawn(_) or (@action is not :destroy and (old storage).holds(@entity)))

  claim if ids.is_alive(@entity) {
    match @action {
      :add(component) => not storage.holds(@entity)
        or storage.shows(:written(value), old storage, @entity, component)
      :remove(component) => storage.shows(:removed, old storage, @entity, component)
      :spawn(layout) => every component: Component {
        bytes = if original is some(copied) {
          (old storage).cell(copied, component)?.bytes
        } else {
          (old storage).unpack(layout, value, component)
        }

        storage.shows(fate_of(bytes), old storage, @entity, component)
      }
      :destroy => true
    }
  }

  claim every other: Entity { other == @entity or storage.keeps(old storage, other) }
  claim every component: Component {
    @concerns(@entity, component)
      or storage.cell(@entity, component) == (old storage).cell(@entity, component)
  }

  // The watches lose just the entity that it ejects, with the values that it had.
  claim all_follow(watchers, storage, old watchers, old storage)
  claim every watch, watcher in watchers.items {
    (old watchers).get(watch) is some(before)
      and watcher.took_partings(before, old storage)
      and every entity: Entity {
        watcher.has_stayed(storage, entity)
          == (before.has_stayed(old storage, entity) and not @ejects(entity, before.filter))
      }
  }

  announce(self, storage, edit watchers)
  match @action {
    :spawn(_) if original is some(copied) => storage.insert_copy(@entity, copied)
    // allow(slow-guard): The size check adds up one table's few widths. The thorough tests need it,
    // since they call `insert` with bytes of the wrong size.
    :spawn(layout) => storage.insert(@entity, layout, value)
    :add(component) => storage.add(@entity, component, value)
    :remove(component) => storage.remove(@entity, component)
    :destroy => {
      storage.erase(@entity)
      ids.retire(@entity)
    }
  }

  prove every filter: Filter {
    every other: Entity {
      other == @entity or filter.finds(storage, other) == filter.finds(old storage, other)
    }
  }

  prove every filter: Filter {
    filter.finds(storage, @entity) == @leaves_matching(filter, old storage)
  }
}
