// A watch hears of each structural change, and remembers who has entered and left its filter since
// it was last read.

import ./changes { Action, Change }
import ./ids { Entity }
import ./queries { Filter }
import ./room { ShrinkingMap }
import ./storage { Storage }
import ./tables { Component, Table }

// A watch, from `create_watch`.
pub data Watch { serial: Int }

// An entity that leaves is forgotten if it's in `arrived`, since the game never heard of it. So
// `arrived` only has entities that match now, and `departed` ones that matched at the last read.
// `departed` has a copy of each one's row as it left, with just the components that are required.
pub type Watcher {
  pub readonly filter: Filter,
  pub readonly arrived: Set<Entity>,
  pub readonly departed: Table,
}
  claim @filter.changed.is_empty()
  claim every component: Component {
    @departed.components.has(component) == @filter.has.has(component)
  }
  claim every entity: Entity { @departed.entities.count_of(entity) <= 1 }

pub type Watchers = ShrinkingMap<Watch, Watcher>

// Whether an entity matched at the last read, and has ever since.
pub spec fn Watcher.has_stayed(self, storage: Storage, entity: Entity) -> Bool {
  @filter.finds(storage, entity) and not @arrived.has(entity)
}

pub spec fn Watcher.has_departed(self, entity: Entity) -> Bool { @departed.entities.has(entity) }

// Whether an entity matched at the last read, and so is in the set that a game keeps from reports.
pub spec fn Watcher.has_reported(self, storage: Storage, entity: Entity) -> Bool {
  @has_stayed(storage, entity) or @has_departed(entity)
}

// The bytes that it has kept for a departure's component.
pub spec fn Watcher.parting(self, entity: Entity, component: Component) -> [u8]? {
  opaque
  @departed.cell(try @departed.entities.find(entity), component)?.bytes
}

// Whether those that had departed before still have the values that they had then.
pub spec fn Watcher.keeps_partings(self, before: Watcher) -> Bool {
  every entity: Entity {
    if before.has_departed(entity) {
      every component in before.filter.has {
        @parting(entity, component) == before.parting(entity, component)
      }
    }
  }
}

// Whether those that have departed since `before` have the values that they had in `was`.
pub spec fn Watcher.took_partings(self, before: Watcher, was: Storage) -> Bool {
  every entity: Entity {
    if @has_departed(entity) and not before.has_departed(entity) {
      every component in before.filter.has {
        @parting(entity, component) == was.cell(entity, component)?.bytes
      }
    }
  }
}

pub spec fn Watcher.agrees_with(self, storage: Storage) -> Bool {
  @fits(storage.widths)
    and (every entity: Entity {
      if @arrived.has(entity) { @filter.finds(storage, entity) }
    })
    and every entity: Entity { not (@has_stayed(storage, entity) and @has_departed(entity)) }
}

// Whether this is the same watch as `before`, which went with `was`, and hasn't been read since.
pub spec fn Watcher.follows(self, storage: Storage, before: Watcher, was: Storage) -> Bool {
  @filter == before.filter and every entity: Entity {
    @has_reported(storage, entity) == before.has_reported(was, entity)
  }
}

pub spec fn all_agree(watchers: Watchers, storage: Storage) -> Bool {
  every _, watcher in watchers.items { watcher.agrees_with(storage) }
}

// Whether these are the same watches as `before`, which went with `was`. They're up to date, and
// none has been read since, or has altered the values of an earlier departure.
pub spec fn all_follow(
  watchers: Watchers,
  storage: Storage,
  before: Watchers,
  was: Storage,
) -> Bool {
  all_agree(watchers, storage)
    and (every watch: Watch { watchers.has(watch) == before.has(watch) })
    and every watch, watcher in watchers.items {
      before.get(watch) is some(earlier)
        and watcher.follows(storage, earlier, was)
        and watcher.keeps_partings(earlier)
    }
}

// Whether its required components are defined, and it keeps their values at these sizes.
pub spec fn Watcher.fits(self, widths: [Size]) -> Bool {
  every component in @departed.components {
    @departed.width(component) == widths.get(component.index)
  }
}

// All that match already are arrivals.
pub fn Watcher.new(take filter: Filter, storage: Storage) -> Watcher {
  proved require filter.changed.is_empty()
  proved require every component in filter.has { component.index < storage.widths.size }
  claim result.filter == old filter and result.agrees_with(storage)
  claim every entity: Entity { not result.has_reported(storage, entity) }

  proof storage.is_its_tables()
  var arrived = Set<Entity>()
  for done, stored in storage.tables {
    invariant every entity: Entity {
      arrived.has(entity) == any layout in 0..done {
        storage.tables[layout].entities.has(entity)
          and filter.admits(storage.tables[layout].components)
      }
    }

    if filter.admits(stored.components) { arrived.extend(stored.entities) }
  }

  // A filter may name a component twice, but a table has one column for each.
  var required = List<Component>()
  for component in filter.has { required.push_unique(component) }
  Watcher { filter, arrived, departed: Table.new(required, storage.widths) }
}

// Returns the arrivals and the departures, and starts again with none. Their room goes with them.
pub fn Watcher.drain(edit self, widths: [Size]) -> (List<Entity>, Table) {
  proved require @fits(widths)
  claim @filter == old @filter and @fits(widths)
  claim @arrived.is_empty() and @departed.entities.is_empty()
  claim every entity: Entity { result.0.count_of(entity) == Int((old @arrived).has(entity)) }
  claim result.0.size == old @arrived.size and identical(result.1, old @departed)

  emptied = Table.new(@departed.components, widths)
  (replace(edit @arrived, Set()).into_list(), replace(edit @departed, emptied))
}

// Call this just before a change is made to a living entity. It's inline so that a game with no
// watches doesn't pay for a call.
pub inline fn announce(change: Change, storage: Storage, edit watchers: Watchers) {
  proved require all_agree(watchers, storage)
  proved require if change.action is :spawn(layout) { layout < storage.tables.size }
  claim every watch: Watch { watchers.has(watch) == (old watchers).has(watch) }
  claim every watch, watcher in watchers.items {
    (old watchers).get(watch) is some(before) and watcher.has_heard(change, before, storage)
  }

  for _, edit watcher in watchers.items { watcher.observe(change, storage) }
}

// Whether this is `before`, once it has been told of a change that's about to be made.
pub spec fn Watcher.has_heard(self, change: Change, before: Watcher, storage: Storage) -> Bool {
  entity = change.entity
  had_stayed = before.has_stayed(storage, entity)
  matches_after = change.leaves_matching(before.filter, storage)
  @filter == before.filter
    and @fits(storage.widths)
    and @keeps_partings(before)
    and @took_partings(before, storage)
    and @arrived.has(entity) == (matches_after and not had_stayed)
    and (every other: Entity {
      other == entity or @arrived.has(other) == before.arrived.has(other)
    })
    and if had_stayed and not matches_after {
      @departed.entities == before.departed.entities + [entity]
    } else {
      identical(@departed, before.departed)
    }
}

fn Watcher.observe(edit self, change: Change, storage: Storage) {
  proved require @agrees_with(storage)
  proved require if change.action is :spawn(layout) { layout < storage.tables.size }
  claim @has_heard(change, old self, storage)

  entity = change.entity
  components = storage.components_of(entity)
  matches_now = components is some(present) and @filter.admits(present)
  if matches_now == will_match(@filter, components, change.action, storage.tables) { return }

  if not matches_now {
    @arrived.add(entity)
  } else if not @arrived.swap_remove(entity) {
    storage.save_departure(entity, edit @departed)
  }
}

// Whether an entity will match after an action. It has no list of components until it's stored.
fn will_match(filter: Filter, components: [Component]?, action: Action, all: [Table]) -> Bool {
  proved require if action is :spawn(layout) { layout < all.size }

  match action {
    :spawn(layout) => filter.admits(all[layout].components)
    :destroy => false
    :add(gained) => {
      components is some(present)
        and filter.has.all(wanted => wanted == gained or present.has(wanted))
        and not filter.lacks.any(banned => banned == gained or present.has(banned))
    }
    :remove(lost) => {
      components is some(present)
        and filter.has.all(wanted => wanted != lost and present.has(wanted))
        and not filter.lacks.any(banned => banned != lost and present.has(banned))
    }
  }
}
