// Keeps each entity in the table for its components. Every change here takes effect at once. This
// file finds, reads and writes an entity's values, and its parts do the rest.

part storage/moves, storage/tidying, storage/lemmas

import ./column { nth_value }
import ./ids { Entity }
import ./layouts { Layouts }
import ./queries { Queries, Query, finds_alike }
import ./room { ListPeak, byte_cap, max_excess, spare_bytes, spare_tables }
import ./tables { Cell, Component, Run, Shape, Table, times_covered }

// The generation says which of an index's entities is there.
type Location { generation: u32, layout: Size, row: Size }

// `widths` is indexed by component, `tables` by layout and `locations` by entity. The clock
// moves on before each change that it stamps, so no change is ever level with an earlier reading.
pub type Storage {
  pub readonly widths: List<Size> = [],
  pub readonly tables: List<Table>,
  pub readonly clock: Int = 0,
  layouts: Layouts,
  locations: List<Location?> = [],
  tally: Tally = Tally {},
  last_tidied: Size = 0,
  peak: ListPeak = ListPeak.new(),
}
  claim @tally.excess == @tables.sum(stored => stored.excess)
  claim @tally.occupied_tables == @tables.count(stored => not stored.entities.is_empty())
  claim @tables.size == @layouts.all.size
  claim every layout, stored in @tables { stored.components == @layouts.all[layout] }
  // A component's values have its own size, in every table.
  claim every stored in @tables {
    every component in stored.components { stored.width(component) == @widths.get(component.index) }
  }
  // Each location leads to its entity's row, and each row's entity has that location. So no entity
  // is in two rows.
  claim every index, location in @locations {
    if location is some(at) {
      at.layout < @tables.size
        and @tables[at.layout].entities.get(at.row) is some(entity)
        and entity.index == index
        and entity.generation == at.generation
    }
  }
  claim every layout, stored in @tables {
    every row, entity in stored.entities {
      entity.index < @locations.size
        and @locations[entity.index] == Location { generation: entity.generation, layout, row }
    }
  }
  claim every pub method { @clock >= old @clock }
  claim every pub method except [tidy, sweep_if_due] { @keeps_shapes(old self) }

pub spec fn Storage.holds(self, entity: Entity) -> Bool { @locate(entity) is not none }

// What an entity has for a component, wherever that's kept.
pub spec fn Storage.cell(self, entity: Entity, component: Component) -> Cell? {
  at = try @locate(entity)
  (try @tables.get(at.layout)).cell(at.row, component)
}

pub spec fn Storage.shape(self, layout: Int) -> Shape? { (try @tables.get(layout)).shape() }

// Whether each layout still has its number, so that a row that was packed before can be stored.
pub spec fn Storage.keeps_shapes(self, before: Storage) -> Bool {
  claim if result {
    @tables.size >= before.tables.size
      and every layout, was in before.tables { @tables[layout].components == was.components }
  }

  every layout in 0..before.tables.size { @shape(layout) == before.shape(layout) }
}

// Whether these values are a whole row for the layout.
pub spec fn Storage.fits_row(self, layout: Int, values: [u8]) -> Bool {
  @shape(layout)?.packed_size() == values.size
}

// One component's bytes in a packed row, or none if its layout doesn't have the component.
pub spec fn Storage.unpack(self, layout: Int, values: [u8], component: Component) -> [u8]? {
  (try @shape(layout)).unpack(values, component)
}

// Whether all is as it was before, apart from one component of one entity.
pub spec fn Storage.differs_only_in(
  self,
  before: Storage,
  entity: Entity,
  component: Component,
) -> Bool {
  (every other: Entity { @holds(other) == before.holds(other) }) and every other: Entity {
    every kind: Component {
      (other == entity and kind == component) or @cell(other, kind) == before.cell(other, kind)
    }
  }
}

// What a call, or a queue of changes, does to one component of one entity.
pub spec type Fate = kept | written(List<u8>) | removed

// Whether that's what has become of the component since `before`. A write has to be stamped with
// a time in between, even if the bytes are the same.
pub spec fn Storage.shows(
  self,
  fate: Fate,
  before: Storage,
  entity: Entity,
  component: Component,
) -> Bool {
  match fate {
    :kept => @cell(entity, component) == before.cell(entity, component)
    :written(value) => {
      @cell(entity, component) is some(cell)
        and cell.bytes == value
        and before.clock < cell.stamp <= @clock
    }
    :removed => @cell(entity, component) is none
  }
}

// A component is added if there are bytes for it, and is absent if not.
pub spec fn fate_of(bytes: [u8]?) -> Fate {
  if bytes is some(value) { :written(value) } else { :removed }
}

// Whether an entity is as it was before.
pub spec fn Storage.keeps(self, before: Storage, entity: Entity) -> Bool {
  @holds(entity) == before.holds(entity)
    and every component: Component { @cell(entity, component) == before.cell(entity, component) }
}

pub spec fn Storage.entities_in(self, run: Run) -> [Entity] {
  if run.is_inside(@tables) { @tables[run.layout].entities[run.start..run.end] } else { [] }
}

// How many times an entity appears in the runs' rows.
pub spec fn Storage.times_listed(self, runs: [Run], entity: Entity) -> Int {
  opaque
  runs.sum(run => @entities_in(run).count_of(entity))
}

pub fn Storage.new() -> Storage {
  claim every entity: Entity { not result.holds(entity) }

  Storage { tables: [Table.new([], [])], layouts: Layouts.new() }
}

// Returns none if all 2^32 indexes are taken.
pub fn Storage.define(edit self, width: Size) -> Component? {
  index = try u32.of(@widths.size)
  @widths.push(width)
  Component { index }
}

fn Storage.locate(self, entity: Entity) -> Location? {
  location = try try @locations.get(entity.index)
  if location.generation == entity.generation { location } else { none }
}

inline fn Storage.location_of(self, entity: Entity) -> Location {
  proved require @holds(entity)

  @locate(entity) else panic("a stored entity has a location")
}

pub fn Storage.layout_of(self, entity: Entity) -> Size {
  proved require @holds(entity)

  @location_of(entity).layout
}

// Returns none if the entity isn't stored.
pub fn Storage.components_of(self, entity: Entity) -> [Component]? {
  claim (result is not none) == @holds(entity)
  claim if result is some(present) {
    every component: Component {
      present.has(component) == (@cell(entity, component) is not none)
    }
  }

  @tables[(try @locate(entity)).layout].components
}

pub inline fn Storage.get(self, entity: Entity, component: Component) -> [u8]? {
  claim result == @cell(entity, component)?.bytes

  at = try @locate(entity)
  @tables[at.layout].value(at.row, component)
}

// Keeps an entity's values in a watch's table of departures, for just that table's components.
pub fn Storage.save_departure(self, entity: Entity, edit target: Table) {
  spec row = (old target).entities.size

  proved require @holds(entity) and every component in target.components {
    @cell(entity, component) is not none and target.width(component) == @widths.get(component.index)
  }

  claim target.components == (old target).components
  claim target.entities == (old target).entities + [entity]
  claim every component in target.components {
    target.width(component) == (old target).width(component)
      and target.cell(row, component) == @cell(entity, component)
      and every kept in 0..row {
        target.cell(kept, component) == (old target).cell(kept, component)
      }
  }

  at = @location_of(entity)
  target.push_from(@tables[at.layout], at.row, [], @clock)
}

// Appends an entity's packed row to `values`, and returns its layout, or none if it isn't stored.
pub inline fn Storage.pack(self, entity: Entity, edit values: List<u8>) -> Size? {
  spec start = old values.size

  claim (result is not none) == @holds(entity)
  claim values.size >= start and values[..start] == old values
  claim if result is some(layout) {
    @fits_row(layout, values[start..]) and every component: Component {
      @unpack(layout, values[start..], component) == @cell(entity, component)?.bytes
    }
  } else {
    values.size == start
  }

  at = try @locate(entity)
  @tables[at.layout].pack(at.row, edit values)
  at.layout
}

// Overwrites a value. Returns false if the entity doesn't have the component.
pub fn Storage.write(edit self, entity: Entity, component: Component, value: [u8]) -> Bool {
  proved require @widths.get(component.index) == value.size
  claim result == ((old self).cell(entity, component) is not none)
  claim @differs_only_in(old self, entity, component)
  claim if result {
    @shows(:written(value), old self, entity, component)
  } else {
    identical(self, old self)
  }

  at = @locate(entity) else return false
  @write_run(Run { layout: at.layout, start: at.row, end: at.row + 1 }, component, value)
}

// Returns a component's values for a run, end to end, or none if its entities don't have it.
pub fn Storage.read_run(self, run: Run, component: Component) -> [u8]? {
  spec entities = @entities_in(run)
  spec width = @widths.get(component.index) else 0

  proved require run.is_inside(@tables)
  claim (result is not none) == any entity in entities { @cell(entity, component) is not none }
  claim if result is some(values) {
    values.size == entities.size * width and every n, entity in entities {
      @cell(entity, component)?.bytes == nth_value(values, n, width)
    }
  }

  @tables[run.layout].values(run, component)
}

// Overwrites those values. Returns false if the entities don't have the component.
pub fn Storage.write_run(edit self, run: Run, component: Component, values: [u8]) -> Bool {
  spec entities = (old self).entities_in(run)
  spec width = (old @widths).get(component.index) else 0

  proved require run.is_inside(@tables) and values.size == run.size() * width
  claim result == any entity in entities { (old self).cell(entity, component) is not none }
  claim if result {
    every n, entity in entities {
      @shows(:written(nth_value(values, n, width)), old self, entity, component)
    }
  } else {
    identical(self, old self)
  }

  claim every entity: Entity {
    every other: Component {
      (other == component and entities.has(entity)) or @shows(:kept, old self, entity, other)
    }
  }

  now = @clock.checked_add(1) else panic("a world makes fewer than 2^63 changes")

  // allow(slow-guard): The size check searches one table's few components, in under 10 ns.
  if not @tables[run.layout].write(run, component, values, now) { return false }
  @clock = now
  true
}
