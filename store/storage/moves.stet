// Puts an entity in a table, takes it out, and moves it when it gains or loses a component.

part of storage

// Stores an entity, and gives it a packed row's components. No stored entity may have its index.
pub inline fn Storage.insert(
  edit self,
  entity: Entity,
  layout: Size = layouts.bare,
  values: [u8] = [],
) {
  require @locations.get(entity.index) is not some(some(_))
  require layout < @tables.size and @tables[layout].fits_row(values)
  claim @holds(entity) and every component: Component {
    @shows(fate_of((old self).unpack(layout, values, component)), old self, entity, component)
  }

  claim every other: Entity { other == entity or @keeps(old self, other) }

  @tick_for(layout)
  @tables[layout].push_packed(entity, values, @clock)
  occupy(@tables[layout], layout, entity, edit @locations, edit @tally)
}

// Stores an entity beside another, with the same components. No stored entity may have its index.
pub inline fn Storage.insert_copy(edit self, entity: Entity, original: Entity) {
  require @locations.get(entity.index) is not some(some(_))
  proved require @holds(original)
  claim @holds(entity) and every component: Component {
    @shows(fate_of((old self).cell(original, component)?.bytes), old self, entity, component)
  }

  claim every other: Entity { other == entity or @keeps(old self, other) }

  at = @location_of(original)
  @tick_for(at.layout)
  @tables[at.layout].push_copy(entity, at.row, @clock)
  occupy(@tables[at.layout], at.layout, entity, edit @locations, edit @tally)
}

// Moves the clock on, if a new row in this layout has components to stamp.
inline fn Storage.tick_for(edit self, layout: Size) {
  if layout != layouts.bare { @clock += 1 }
}

// This and the next two do nothing to an entity that isn't stored.
pub fn Storage.erase(edit self, entity: Entity) {
  claim not @holds(entity)
  claim every other: Entity { other == entity or @keeps(old self, other) }

  at = @locate(entity) else return
  vacate(edit @tables[at.layout], edit @locations, edit @tally, at)
  @locations[entity.index] = none
}

// Gives an entity a component, or overwrites the one that it has.
pub fn Storage.add(edit self, entity: Entity, component: Component, value: [u8]) {
  require @widths.get(component.index) == value.size
  claim if @holds(entity) { @shows(:written(value), old self, entity, component) }
  claim @differs_only_in(old self, entity, component)

  if not @write(entity, component, value) { @toggle(entity, component, value) }
}

pub fn Storage.remove(edit self, entity: Entity, component: Component) {
  claim @cell(entity, component) is none
  claim @differs_only_in(old self, entity, component)

  if @get(entity, component) is not none { @toggle(entity, component, []) }
}

// Moves an entity to the table that differs from its own by one component. If it gains that
// component, `added` is the value.
fn Storage.toggle(edit self, entity: Entity, component: Component, added: [u8]) {
  proved require @cell(entity, component) is not none or @widths.get(component.index) == added.size
  claim if (old self).cell(entity, component) is not none {
    @cell(entity, component) is none
  } else if @holds(entity) {
    @shows(:written(added), old self, entity, component)
  }

  claim @differs_only_in(old self, entity, component)

  from = @locate(entity) else return
  layout = @neighbor(from.layout, component)
  @clock += 1
  @tables.edit_two(from.layout, layout, (edit source, edit target) => {
    target.push_from(source, from.row, added, @clock)
  })

  vacate(edit @tables[from.layout], edit @locations, edit @tally, from)
  occupy(@tables[layout], layout, entity, edit @locations, edit @tally)
}

// Finds the layout that differs by one component, and makes its table if it's new.
inline fn Storage.neighbor(edit self, from: Size, component: Component) -> Size {
  proved require from < @tables.size and component.index < @widths.size
  claim result < @tables.size
    and layouts.differ_by(@tables[from].components, @tables[result].components, component)

  layout = @layouts.toggle(from, component)
  if layout == @tables.size { @tables.push(Table.new(@layouts.all[layout], @widths)) }
  layout
}

// Records that an entity has just been given a table's last row. This and `vacate` take fields, and
// not the storage, since its claims don't hold in the middle of a move.
inline fn occupy(
  target: Table,
  layout: Size,
  entity: Entity,
  edit locations: List<Location?>,
  edit tally: Tally,
) {
  proved require not target.entities.is_empty()

  locations.grow_to(Int(entity.index) + 1, none)
  row = target.entities.size - 1
  if row == 0 { tally.occupied_tables += 1 }
  locations[entity.index] = Location { generation: entity.generation, layout, row }
}

// Removes a row, and records where the table's last entity went.
inline fn vacate(edit source: Table, edit locations: [Location?], edit tally: Tally, at: Location) {
  proved require at.row < source.entities.size
  proved require tally.occupied_tables > 0 and 0 <= tally.excess <= largest_tally
  proved require every entity in source.entities { entity.index < locations.size }

  moved = source.entities[source.entities.size - 1]
  before = source.excess
  source.swap_remove(at.row)
  tally.excess += source.excess - before
  if source.entities.is_empty() { tally.occupied_tables -= 1 }
  locations[moved.index] = Location { ..at, generation: moved.generation }
}
