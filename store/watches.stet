// A watch hears of each structural change, and remembers who has entered and left its filter since
// it was last read.

import ./changes { Action, Change }
import ./ids { Entity }
import ./queries { Filter }
import ./storage { Storage }
import ./tables { Component, Table }

// A watch, from `create_watch`.
pub data Watch { serial: Int }

// An entity that leaves is forgotten if it's in `arrived`, since the game never heard of it. So
// `arrived` only has entities that match now, and `departed` ones that matched at the last read.
// `departed` has a copy of each one's row as it left, with just the components that are required.
pub type Watcher {
  pub readonly filter: Filter,
  pub readonly arrived: Set<Entity>,
  pub readonly departed: Table,
}
  claim @filter.changed.is_empty()
  claim every component: Component {
    @departed.components.has(component) == @filter.has.has(component)
  }

// Whether its required components are defined, and it keeps their values at these sizes.
pub spec fn Watcher.fits(self, widths: [Size]) -> Bool {
  every component in @departed.components {
    @departed.width(component) == widths.get(component.index)
  }
}

// All that match already are arrivals.
pub fn Watcher.new(take filter: Filter, storage: Storage) -> Watcher {
  proved require filter.changed.is_empty()
  proved require every component in filter.has { component.index < storage.widths.size }
  claim result.filter == old filter and result.fits(storage.widths)

  var arrived = Set<Entity>()
  for stored in storage.tables {
    if filter.admits(stored.components) { arrived.extend(stored.entities) }
  }

  // A filter may name a component twice, but a table has one column for each.
  var required = List<Component>()
  for component in filter.has { required.push_unique(component) }
  Watcher { filter, arrived, departed: Table.new(required, storage.widths) }
}

// Returns the arrivals and the departures, and starts again with none. Their room goes with them.
pub fn Watcher.drain(edit self, widths: [Size]) -> (List<Entity>, Table) {
  proved require @fits(widths)
  claim @filter == old @filter and @fits(widths)

  emptied = Table.new(@departed.components, widths)
  (replace(edit @arrived, Set()).into_list(), replace(edit @departed, emptied))
}

// Call this just before a change is made to a living entity. It's inline so that a game with no
// watches doesn't pay for a call.
pub inline fn announce(change: Change, storage: Storage, edit watchers: Map<Watch, Watcher>) {
  proved require every _, watcher in watchers { watcher.fits(storage.widths) }
  claim every _, watcher in watchers { watcher.fits(storage.widths) }

  for _, edit watcher in watchers { watcher.observe(change, storage) }
}

fn Watcher.observe(edit self, change: Change, storage: Storage) {
  proved require @fits(storage.widths)
  claim @filter == old @filter and @fits(storage.widths)

  entity = change.entity
  components = storage.components_of(entity)
  matches_now = components is some(present) and @filter.admits(present)
  if matches_now == will_match(@filter, components, change.action) { return }

  if not matches_now {
    @arrived.add(entity)
  } else if not @arrived.swap_remove(entity) {
    storage.copy_row(entity, edit @departed)
  }
}

// Whether an entity will match after an action. It has no list of components until it's stored.
fn will_match(filter: Filter, components: [Component]?, action: Action) -> Bool {
  match action {
    :spawn => filter.has.is_empty()
    :destroy => false
    :add(gained) => {
      components is some(present)
        and filter.has.all(wanted => wanted == gained or present.has(wanted))
        and not filter.lacks.any(banned => banned == gained or present.has(banned))
    }
    :remove(lost) => {
      components is some(present)
        and filter.has.all(wanted => wanted != lost and present.has(wanted))
        and not filter.lacks.any(banned => banned != lost and present.has(banned))
    }
  }
}
