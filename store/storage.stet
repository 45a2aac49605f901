// Keeps each entity in the table for its components, and moves it when it gains or loses one. Every
// change here takes effect at once.

import ./column { nth_value }
import ./ids { Entity }
import ./layouts { Layouts }
import ./peak { Peak }
import ./tables { Cell, Component, Run, Shape, Table, max_excess, spare_bytes, times_covered }

// An empty table saves work if its layout comes back, but there's no end of layouts. So empty
// tables may outnumber the others by this many, which is a megabyte or two.
const spare_tables = 1024

// The generation says which of an index's entities is there.
type Location { generation: u32, layout: Size, row: Size }

// `widths` is indexed by component, `tables` by layout and `locations` by entity. The clock
// moves on before each change that it stamps, so no change is ever level with an earlier reading.
pub type Storage {
  pub readonly widths: List<Size> = [],
  pub readonly tables: List<Table>,
  pub readonly clock: Int = 0,
  layouts: Layouts,
  locations: List<Location?> = [],
  occupied_tables: Size = 0,
  excess: i128 = 0,
  last_tidied: Size = 0,
  peak: Peak = Peak.new(),
}
  claim @excess == @tables.sum(stored => stored.excess)
  claim @occupied_tables == @tables.count(stored => not stored.entities.is_empty())
  claim @tables.size == @layouts.all.size
  claim every layout, stored in @tables { stored.components == @layouts.all[layout] }
  // A component's values have its own size, in every table.
  claim every stored in @tables {
    every component in stored.components { stored.width(component) == @widths.get(component.index) }
  }
  // Each location leads to its entity's row, and each row's entity has that location. So no entity
  // is in two rows.
  claim every index, location in @locations {
    if location is some(at) {
      at.layout < @tables.size
        and @tables[at.layout].entities.get(at.row) is some(entity)
        and entity.index == index
        and entity.generation == at.generation
    }
  }
  claim every layout, stored in @tables {
    every row, entity in stored.entities {
      entity.index < @locations.size
        and @locations[entity.index] == Location { generation: entity.generation, layout, row }
    }
  }
  claim every pub method { @clock >= old @clock }
  claim every pub method except [tidy_next, sweep] { @keeps_shapes(old self) }

pub spec fn Storage.holds(self, entity: Entity) -> Bool { @locate(entity) is not none }

// What an entity has for a component, wherever that's kept.
pub spec fn Storage.cell(self, entity: Entity, component: Component) -> Cell? {
  at = try @locate(entity)
  (try @tables.get(at.layout)).cell(at.row, component)
}

pub spec fn Storage.shape(self, layout: Int) -> Shape? { (try @tables.get(layout)).shape() }

// Whether each layout still has its number, so that a row that was packed before can be stored.
pub spec fn Storage.keeps_shapes(self, before: Storage) -> Bool {
  every layout in 0..before.tables.size { @shape(layout) == before.shape(layout) }
}

// Whether these values are a whole row for the layout.
pub spec fn Storage.fits_row(self, layout: Int, values: [u8]) -> Bool {
  @shape(layout)?.packed_size() == values.size
}

// One component's bytes in a packed row, or none if its layout doesn't have the component.
pub spec fn Storage.unpack(self, layout: Int, values: [u8], component: Component) -> [u8]? {
  (try @shape(layout)).unpack(values, component)
}

// Whether all is as it was before, apart from one component of one entity.
pub spec fn Storage.differs_only_in(
  self,
  before: Storage,
  entity: Entity,
  component: Component,
) -> Bool {
  (every other: Entity { @holds(other) == before.holds(other) }) and every other: Entity {
    every kind: Component {
      (other == entity and kind == component) or @cell(other, kind) == before.cell(other, kind)
    }
  }
}

// What a call, or a queue of changes, does to one component of one entity.
pub spec type Fate = kept | written(List<u8>) | removed

// Whether that's what has become of the component since `before`. A write has to be stamped with
// a time in between, even if the bytes are the same.
pub spec fn Storage.shows(
  self,
  fate: Fate,
  before: Storage,
  entity: Entity,
  component: Component,
) -> Bool {
  match fate {
    :kept => @cell(entity, component) == before.cell(entity, component)
    :written(value) => {
      @cell(entity, component) is some(cell)
        and cell.bytes == value
        and before.clock < cell.stamp <= @clock
    }
    :removed => @cell(entity, component) is none
  }
}

// A component is added if there are bytes for it, and is absent if not.
pub spec fn fate_of(bytes: [u8]?) -> Fate {
  if bytes is some(value) { :written(value) } else { :removed }
}

// Whether an entity is as it was before.
pub spec fn Storage.keeps(self, before: Storage, entity: Entity) -> Bool {
  @holds(entity) == before.holds(entity)
    and every component: Component { @cell(entity, component) == before.cell(entity, component) }
}

pub spec fn Storage.entities_in(self, run: Run) -> [Entity] {
  if run.is_inside(@tables) { @tables[run.layout].entities[run.start..run.end] } else { [] }
}

// How many times an entity appears in the runs' rows.
pub spec fn Storage.times_listed(self, runs: [Run], entity: Entity) -> Int {
  opaque
  runs.sum(run => @entities_in(run).count_of(entity))
}

pub fn Storage.new() -> Storage {
  claim every entity: Entity { not result.holds(entity) }

  Storage { tables: [Table.new([], [])], layouts: Layouts.new() }
}

// Returns none if all 2^32 indexes are taken.
pub fn Storage.define(edit self, width: Size) -> Component? {
  index = try u32.of(@widths.size)
  @widths.push(width)
  Component { index }
}

fn Storage.locate(self, entity: Entity) -> Location? {
  location = try try @locations.get(entity.index)
  if location.generation == entity.generation { location } else { none }
}

// This and the next return none if the entity isn't stored.
pub fn Storage.layout_of(self, entity: Entity) -> Size? { @locate(entity)?.layout }

pub fn Storage.components_of(self, entity: Entity) -> [Component]? {
  claim (result is not none) == @holds(entity)
  claim if result is some(present) {
    every component: Component {
      present.has(component) == (@cell(entity, component) is not none)
    }
  }

  @tables[(try @locate(entity)).layout].components
}

pub inline fn Storage.get(self, entity: Entity, component: Component) -> [u8]? {
  claim result == @cell(entity, component)?.bytes

  at = try @locate(entity)
  @tables[at.layout].value(at.row, component)
}

// Adds an entity to a table that isn't one of these, with its values for that table's components.
pub fn Storage.copy_row(self, entity: Entity, edit target: Table) {
  spec row = (old target).entities.size

  proved require @holds(entity) and every component in target.components {
    @cell(entity, component) is not none and target.width(component) == @widths.get(component.index)
  }

  claim target.components == (old target).components
  claim target.entities == (old target).entities + [entity]
  claim every component in target.components {
    target.width(component) == (old target).width(component)
      and target.cell(row, component) == @cell(entity, component)
      and every kept in 0..row {
        target.cell(kept, component) == (old target).cell(kept, component)
      }
  }

  at = @locate(entity) else panic("only a stored entity is copied")
  target.push_from(@tables[at.layout], at.row, [], @clock)
}

// Appends an entity's packed row to `values`, and returns its layout, or none if it isn't stored.
pub fn Storage.pack(self, entity: Entity, edit values: List<u8>) -> Size? {
  spec start = old values.size

  claim (result is not none) == @holds(entity)
  claim values.size >= start and values[..start] == old values
  claim if result is some(layout) {
    @fits_row(layout, values[start..]) and every component: Component {
      @unpack(layout, values[start..], component) == @cell(entity, component)?.bytes
    }
  } else {
    values.size == start
  }

  at = try @locate(entity)
  @tables[at.layout].pack(at.row, edit values)
  at.layout
}

// Overwrites a value. Returns false if the entity doesn't have the component.
pub fn Storage.write(edit self, entity: Entity, component: Component, value: [u8]) -> Bool {
  proved require @widths.get(component.index) == value.size
  claim result == ((old self).cell(entity, component) is not none)
  claim @differs_only_in(old self, entity, component)
  claim if result {
    @shows(:written(value), old self, entity, component)
  } else {
    identical(self, old self)
  }

  at = @locate(entity) else return false
  @write_run(Run { layout: at.layout, start: at.row, end: at.row + 1 }, component, value)
}

// Returns a component's values for a run, end to end, or none if its entities don't have it.
pub fn Storage.read_run(self, run: Run, component: Component) -> [u8]? {
  spec entities = @entities_in(run)
  spec width = @widths.get(component.index) else 0

  proved require run.is_inside(@tables)
  claim (result is not none) == any entity in entities { @cell(entity, component) is not none }
  claim if result is some(values) {
    values.size == entities.size * width and every n, entity in entities {
      @cell(entity, component)?.bytes == nth_value(values, n, width)
    }
  }

  @tables[run.layout].values(run, component)
}

// Overwrites those values. Returns false if the entities don't have the component.
pub fn Storage.write_run(edit self, run: Run, component: Component, values: [u8]) -> Bool {
  spec entities = (old self).entities_in(run)
  spec width = (old @widths).get(component.index) else 0

  proved require run.is_inside(@tables) and values.size == run.size() * width
  claim result == any entity in entities { (old self).cell(entity, component) is not none }
  claim if result {
    every n, entity in entities {
      @shows(:written(nth_value(values, n, width)), old self, entity, component)
    }
  } else {
    identical(self, old self)
  }

  claim every entity: Entity {
    every other: Component {
      (other == component and entities.has(entity)) or @shows(:kept, old self, entity, other)
    }
  }

  now = @clock.checked_add(1) else panic("a world makes fewer than 2^63 changes")

  // allow(slow-guard): The size check searches one table's few components, in under 10 ns.
  if not @tables[run.layout].write(run, component, values, now) { return false }
  @clock = now
  true
}

// Stores an entity, and gives it a packed row's components. No stored entity may have its index.
pub inline fn Storage.insert(
  edit self,
  entity: Entity,
  layout: Size = layouts.bare,
  values: [u8] = [],
) {
  require @locations.get(entity.index) is not some(some(_))
  require layout < @tables.size and @tables[layout].fits_row(values)
  claim @holds(entity) and every component: Component {
    @shows(fate_of((old self).unpack(layout, values, component)), old self, entity, component)
  }

  claim every other: Entity { other == entity or @keeps(old self, other) }

  row = @tables[layout].entities.size
  if row == 0 { @occupied_tables += 1 }
  if layout != layouts.bare { @clock += 1 }
  @tables[layout].push_packed(entity, values, @clock)
  @locations.grow_to(Int(entity.index) + 1, none)
  @locations[entity.index] = Location { generation: entity.generation, layout, row }
}

// Stores an entity beside another, with the same components. No stored entity may have its index.
pub fn Storage.insert_copy(edit self, entity: Entity, original: Entity) {
  require @locations.get(entity.index) is not some(some(_))
  proved require @holds(original)
  claim @holds(entity) and every component: Component {
    @shows(fate_of((old self).cell(original, component)?.bytes), old self, entity, component)
  }

  claim every other: Entity { other == entity or @keeps(old self, other) }

  at = @locate(original) else panic("only a stored entity is copied")
  row = @tables[at.layout].entities.size
  if at.layout != layouts.bare { @clock += 1 }
  @tables[at.layout].push_copy(entity, at.row, @clock)
  @locations.grow_to(Int(entity.index) + 1, none)
  @locations[entity.index] = Location { ..at, generation: entity.generation, row }
}

// This and the next two do nothing to an entity that isn't stored.
pub fn Storage.erase(edit self, entity: Entity) {
  claim not @holds(entity)
  claim every other: Entity { other == entity or @keeps(old self, other) }

  at = @locate(entity) else return
  vacate(edit @tables[at.layout], edit @locations, edit @excess, at)
  if @tables[at.layout].entities.is_empty() { @occupied_tables -= 1 }
  @locations[entity.index] = none
}

// Gives an entity a component, or overwrites the one that it has.
pub fn Storage.add(edit self, entity: Entity, component: Component, value: [u8]) {
  require @widths.get(component.index) == value.size
  claim if @holds(entity) { @shows(:written(value), old self, entity, component) }
  claim @differs_only_in(old self, entity, component)

  if not @write(entity, component, value) { @toggle(entity, component, value) }
}

pub fn Storage.remove(edit self, entity: Entity, component: Component) {
  claim @cell(entity, component) is none
  claim @differs_only_in(old self, entity, component)

  if @get(entity, component) is not none { @toggle(entity, component, []) }
}

// Moves an entity to the table that differs from its own by one component. If it gains that
// component, `added` is the value.
fn Storage.toggle(edit self, entity: Entity, component: Component, added: [u8]) {
  proved require @cell(entity, component) is not none or @widths.get(component.index) == added.size
  claim if (old self).cell(entity, component) is not none {
    @cell(entity, component) is none
  } else if @holds(entity) {
    @shows(:written(added), old self, entity, component)
  }

  claim @differs_only_in(old self, entity, component)

  from = @locate(entity) else return
  layout = @neighbor(from.layout, component)
  row = @tables[layout].entities.size
  if row == 0 { @occupied_tables += 1 }
  @clock += 1
  @tables.edit_two(from.layout, layout, (edit source, edit target) => {
    target.push_from(source, from.row, added, @clock)
  })

  vacate(edit @tables[from.layout], edit @locations, edit @excess, from)
  if @tables[from.layout].entities.is_empty() { @occupied_tables -= 1 }
  @locations[entity.index] = Location { ..from, layout, row }
}

// Finds the layout that differs by one component, and makes its table if it's new.
inline fn Storage.neighbor(edit self, from: Size, component: Component) -> Size {
  proved require from < @tables.size and component.index < @widths.size
  claim result < @tables.size
    and layouts.differ_by(@tables[from].components, @tables[result].components, component)

  layout = @layouts.toggle(from, component)
  if layout == @tables.size { @tables.push(Table.new(@layouts.all[layout], @widths)) }
  layout
}

pub fn Storage.is_untidy(self) -> Bool { @has_too_many_tables() or @has_too_much_excess() }

fn Storage.has_too_many_tables(self) -> Bool {
  @tables.size - @occupied_tables > @occupied_tables + spare_tables
}

fn Storage.has_too_much_excess(self) -> Bool { @excess > max_excess }

// Trims or drops the next table, if that would help. It goes round them in turn, so that a new one
// isn't the first to go. If it drops one, it moves the last table into its place, which it returns.
pub fn Storage.tidy_next(edit self) -> Size? {
  claim @tables.size == old @tables.size - Int(result is not none)
  claim every layout, stored in @tables {
    layout == result or stored.components == (old @tables)[layout].components
  }

  claim @clock == old @clock and @widths == old @widths
  claim every entity: Entity { @keeps(old self, entity) }

  layout = if @last_tidied + 1 < @tables.size { @last_tidied + 1 } else { layouts.bare }
  @last_tidied = layout
  if @has_too_much_excess() { @trim_table(layout) }
  if layout == layouts.bare or not @tables[layout].entities.is_empty() { return none }

  is_too_wide = @has_too_much_excess() and @tables[layout].excess > 0
  if not is_too_wide and not @has_too_many_tables() { return none }
  @drop_table(layout)
  layout
}

// Roughly how many bytes the tables hold and have no use for.
pub fn Storage.clutter(self) -> i128 {
  @excess + i128(@tables.size - @occupied_tables) * spare_bytes
}

// A sweep visits every table, so it waits until there's much more clutter than the last one left.
pub fn Storage.is_due_for_sweep(self, left: i128) -> Bool {
  @clutter() - max_excess - i128(@occupied_tables) * spare_bytes > left
}

// Tidies all that it can without renumbering the first `pinned` tables. So it only trims those, and
// drops any later one that's empty.
pub fn Storage.sweep(edit self, pinned: Size) {
  proved require layouts.bare < pinned <= @tables.size
  claim every layout in 0..pinned { @shape(layout) == (old self).shape(layout) }
  claim @clock == old @clock and @widths == old @widths
  claim every entity: Entity { @keeps(old self, entity) }

  for layout in reverse 0..@tables.size {
    if layout >= pinned and @tables[layout].entities.is_empty() {
      @drop_table(layout)
    } else {
      @trim_table(layout)
    }
  }
}

fn Storage.trim_table(edit self, layout: Size) {
  proved require layout < @tables.size
  claim @tables.size == old @tables.size and @keeps_shapes(old self)
  claim every entity: Entity { @keeps(old self, entity) }

  @excess -= @tables[layout].excess
  @tables[layout].trim()
  @excess += @tables[layout].excess
}

// Drops an empty table, and moves the last table into its place.
fn Storage.drop_table(edit self, layout: Size) {
  proved require layouts.bare < layout < @tables.size and @tables[layout].entities.is_empty()
  claim @tables.size == old @tables.size - 1
  claim every kept in 0..@tables.size { kept == layout or @shape(kept) == (old self).shape(kept) }
  claim every entity: Entity { @keeps(old self, entity) }

  @excess -= @tables[layout].excess
  @layouts.swap_remove(layout)
  @tables.swap_remove(layout)
  if layout < @tables.size { relocate(@tables[layout].entities, layout, edit @locations) }
  if @peak.should_shrink(@tables.size) { @tables.shrink_to_fit() }
}

// Records that a table's entities are in the same rows, under its new number.
fn relocate(entities: [Entity], layout: Size, edit locations: [Location?]) {
  proved require every row, entity in entities {
    locations.get(entity.index) is some(some(at))
      and at.row == row
      and at.generation == entity.generation
  }

  claim every row, entity in entities {
    locations[entity.index] == Location { generation: entity.generation, layout, row }
  }

  claim every index, location in locations {
    location == (old locations)[index] or any entity in entities { entity.index == index }
  }

  for row, entity in entities {
    locations[entity.index] = Location { generation: entity.generation, layout, row }
  }
}

// Removes a row, and records where the table's last entity went.
inline fn vacate(edit source: Table, edit locations: [Location?], edit excess: i128, at: Location) {
  proved require at.row < source.entities.size and 0 <= excess < 1 << 100
  proved require every entity in source.entities { entity.index < locations.size }

  moved = source.entities[source.entities.size - 1]
  before = source.excess
  source.swap_remove(at.row)
  excess += source.excess - before
  locations[moved.index] = Location { ..at, generation: moved.generation }
}

// Two entities share a table exactly if they have the same components.
pub proof fn Storage.packs_alike_together(self, a: Entity, b: Entity) {
  spec are_alike = every component: Component {
    (@cell(a, component) is none) == (@cell(b, component) is none)
  }

  require @holds(a), @holds(b)

  claim are_alike == any stored in @tables { stored.entities.has(a) and stored.entities.has(b) }

  if are_alike and @locate(a) is some(first) and @locate(b) is some(second) {
    @layouts.are_distinct(first.layout, second.layout)
  }
}

// The entities that are stored are those in the tables, and each has its table's components.
pub proof fn Storage.is_its_tables(self) {
  claim every entity: Entity {
    @holds(entity) == any stored in @tables { stored.entities.has(entity) }
  }

  claim every stored in @tables {
    every entity in stored.entities {
      every component: Component {
        stored.components.has(component) == (@cell(entity, component) is not none)
      }
    }
  }
}

// An entity appears once for each run that includes its own row, since it's in no other.
pub proof fn Storage.listed_as_covered(self, runs: [Run]) {
  require every run in runs { run.is_inside(@tables) }
  claim every entity: Entity {
    @times_listed(runs, entity)
      == if @locate(entity) is some(at) { times_covered(runs, at.layout, at.row) } else { 0 }
  }

  if runs.last() is some(run) {
    @listed_as_covered(runs[..runs.size - 1])
    @counted_in_rows(run.layout, run.start, run.end)
  }
}

proof fn Storage.counted_in_rows(self, layout: Int, start: Int, end: Int) {
  require 0 <= layout < @tables.size, 0 <= start <= end <= @tables[layout].entities.size
  claim every entity: Entity {
    @tables[layout].entities[start..end].count_of(entity)
      == Int(@locate(entity) is some(at) and at.layout == layout and start <= at.row < end)
  }

  if start < end { @counted_in_rows(layout, start, end - 1) }
}

// If the runs list the same entities as a list does, their sizes add up to its size.
pub proof fn Storage.sizes_add_up(self, runs: [Run], entities: [Entity]) {
  require every run in runs { run.is_inside(@tables) }
  require every entity: Entity { @times_listed(runs, entity) == entities.count_of(entity) }
  claim runs.sum(run => run.size()) == entities.size

  @listed_end_to_end(runs)
  permutation_size(runs.flat_map(run => @entities_in(run)), entities)
}

proof fn Storage.listed_end_to_end(self, runs: [Run]) {
  spec listed = runs.flat_map(run => @entities_in(run))

  require every run in runs { run.is_inside(@tables) }

  claim listed.size == runs.sum(run => run.size())
  claim every entity: Entity { listed.count_of(entity) == @times_listed(runs, entity) }

  if not runs.is_empty() { @listed_end_to_end(runs[..runs.size - 1]) }
}
