// A table holds the entities that have exactly the same components, with a row for each entity and
// a column for each component.

import ./column { Column, nth_value }
import ./ids { Entity }
import ./room { CappedBytes, RowPeak, byte_cap, excess_of, stamp_bytes }

// A kind of component, such as health or velocity.
pub data Component { index: u32 }

// The rows from `start` up to `end` in one layout's table.
pub data Run { layout: Size, start: Size, end: Size } where start < end

pub fn Run.size(self) -> Size { @end - @start }

pub spec fn Run.is_inside(self, all: [Table]) -> Bool {
  @layout < all.size and @end <= all[@layout].entities.size
}

// How many of the runs include a row.
pub spec fn times_covered(runs: [Run], layout: Int, row: Int) -> Int {
  runs.count(run => run.layout == layout and run.start <= row < run.end)
}

// `components` names the columns. It's a list of its own so that searching it is quick. `peak` and
// `excess` are only brought up to date when a row is removed, so that adding one costs nothing.
pub type Table {
  pub readonly components: List<Component>,
  pub readonly entities: List<Entity> = [],
  columns: List<Column>,
  row_bytes: CappedBytes,
  peak: RowPeak = RowPeak.new(),
  pub readonly excess: CappedBytes = 0,
}
  claim @columns.size == @components.size
  claim every at, component in @components { @components.find(component) == at }
  claim every column in @columns { column.stamps.size == @entities.size }
  claim every pub method {
    every component: Component { @width(component) == (old self).width(component) }
  }
  claim every pub method { @shape() == (old self).shape() }
  claim every pub method except [swap_remove, trim] { @excess == old @excess }

// The size of a component's values here, or none if the table doesn't have it.
pub spec fn Table.width(self, component: Component) -> Int? {
  opaque

  claim (result is not none) == @components.has(component)

  (try @columns.get(try @components.find(component))).width
}

// A value's bytes and its stamp, for claims.
pub spec data Cell { bytes: List<u8>, stamp: Int }

pub spec fn Table.cell(self, row: Int, component: Component) -> Cell? {
  opaque

  claim (result is not none) == (@components.has(component) and 0 <= row < @entities.size)

  column = try @columns.get(try @components.find(component))
  Cell { bytes: column.cell(row), stamp: try column.stamps.get(row) }
}

spec fn Table.holds_the_same(self, before: Table) -> Bool {
  @components == before.components and @entities == before.entities and every row: Int {
    every component: Component { @cell(row, component) == before.cell(row, component) }
  }
}

// A packed row is one entity's values, end to end. Its table's shape says where each of them is.
pub spec data Shape { components: List<Component>, widths: List<Int> }

pub spec fn Table.shape(self) -> Shape {
  Shape { components: @components, widths: @columns.map(column => Int(column.width)) }
}

pub spec fn Shape.packed_size(self) -> Int { @widths.sum() }

// One component's bytes in a packed row, or none if the shape doesn't have it.
pub spec fn Shape.unpack(self, values: [u8], component: Component) -> [u8]? {
  opaque

  claim (result is not none) == @components.has(component)

  at = try @components.find(component)
  values.slice(@offset(at), @offset(at + 1)) else []
}

spec fn Shape.offset(self, at: Int) -> Int { (@widths.slice(0, at) else []).sum() }

// `widths` has the size in bytes of each kind of component, by its index.
pub fn Table.new(components: [Component], widths: [Size]) -> Table {
  proved require every at, component in components { components.find(component) == at }
  proved require every component in components { component.index < widths.size }
  claim result.components == components and result.entities.is_empty()
  claim every component in components { result.width(component) == widths.get(component.index) }

  columns = components.map(component => Column.new(widths[component.index]))
  row_bytes = columns.sum(column => i128(column.width) + stamp_bytes)
  Table { components, columns, row_bytes: Int(min(row_bytes, byte_cap)) }
}

pub fn Table.has(self, component: Component) -> Bool { @components.has(component) }

pub fn Table.value(self, row: Size, component: Component) -> [u8]? {
  proved require row < @entities.size
  claim result == @cell(row, component)?.bytes

  @columns[try @components.find(component)].value(row)
}

pub fn Table.values(self, run: Run, component: Component) -> [u8]? {
  proved require run.end <= @entities.size
  claim (result is not none) == @components.has(component)
  claim if result is some(values) and @width(component) is some(width) {
    values.size == run.size() * width and every row in run.start..run.end {
      @cell(row, component)?.bytes == nth_value(values, row - run.start, width)
    }
  }

  @columns[try @components.find(component)].values(run.start, run.end)
}

// Returns when each row's value was added or last written.
pub fn Table.stamps(self, component: Component) -> [Int]? {
  claim (result is not none) == @components.has(component)
  claim if result is some(stamps) {
    stamps.size == @entities.size
      and every row, stamp in stamps { @cell(row, component)?.stamp == stamp }
  }

  @columns[try @components.find(component)].stamps
}

// Overwrites some rows. Returns false if the table doesn't have the component.
pub fn Table.write(edit self, run: Run, component: Component, values: [u8], now: Int) -> Bool {
  require if @components.find(component) is some(at) {
    values.size == run.size() * @columns[at].width
  }

  proved require run.end <= @entities.size
  claim @components == old @components and @entities == old @entities
  claim result == @components.has(component)
  claim if not result { identical(self, old self) }
  claim if result and run.end == run.start + 1 {
    @cell(run.start, component) == Cell { bytes: values, stamp: now }
  }

  claim if @width(component) is some(width) {
    every row in run.start..run.end {
      @cell(row, component) == Cell { bytes: nth_value(values, row - run.start, width), stamp: now }
    }
  }

  claim every row in 0..@entities.size {
    every other: Component {
      (other == component and run.start <= row < run.end)
        or @cell(row, other) == (old self).cell(row, other)
    }
  }

  at = @components.find(component) else return false
  @columns[at].write(run.start, run.end, values, now)
  true
}

// Whether these are as many bytes as a packed row has.
pub fn Table.fits_row(self, values: [u8]) -> Bool {
  claim result == (values.size == @shape().packed_size())

  values.size == @columns.sum(column => i128(column.width))
}

// Appends a row's values to `values`, end to end.
pub inline fn Table.pack(self, row: Size, edit values: List<u8>) {
  spec start = old values.size

  proved require row < @entities.size
  claim values.size == start + @shape().packed_size() and values[..start] == old values
  claim every component: Component {
    @shape().unpack(values[start..], component) == @cell(row, component)?.bytes
  }

  for at, column in @columns {
    invariant values.size == start + @shape().offset(at) and values[..start] == old values
    invariant every done in 0..at {
      values[start..].slice(@shape().offset(done), @shape().offset(done + 1))
        == @columns[done].cell(row)
    }

    values.extend(column.value(row))
  }
}

// Adds a row with the same values as one that's here. They all count as added now.
pub inline fn Table.push_copy(edit self, entity: Entity, original: Size, now: Int) {
  require original < @entities.size
  claim @components == old @components and @entities == old @entities + [entity]
  claim every component in @components {
    @cell(old @entities.size, component) is some(cell)
      and cell.bytes == (old self).cell(original, component)?.bytes
      and cell.stamp == now
  }

  claim every kept in 0..old @entities.size {
    every component: Component { @cell(kept, component) == (old self).cell(kept, component) }
  }

  for edit column in @columns { column.push_copy(original, now) }
  @entities.push(entity)
}

// Adds a row from values that are packed end to end.
pub inline fn Table.push_packed(edit self, entity: Entity, values: [u8], now: Int) {
  proved require values.size == @shape().packed_size()
  claim @components == old @components and @entities == old @entities + [entity]
  claim every component in @components {
    @cell(old @entities.size, component) is some(cell)
      and cell.bytes == @shape().unpack(values, component)
      and cell.stamp == now
  }

  claim every kept in 0..old @entities.size {
    every component: Component { @cell(kept, component) == (old self).cell(kept, component) }
  }

  spec shape = @shape()
  var start: Size = 0
  for at, edit column in @columns {
    invariant start == shape.offset(at)
    invariant every later in at..@columns.size { identical(@columns[later], (old @columns)[later]) }
    invariant every done in 0..at {
      @columns[done].stamps == (old @columns)[done].stamps + [now]
        and @columns[done].cell(@entities.size)
          == values.slice(shape.offset(done), shape.offset(done + 1))
    }

    end = start + column.width
    prove end == shape.offset(at + 1) and end + shape.widths[at + 1..].sum() == values.size
    column.push(values[start..end], now)
    start = end
  }

  @entities.push(entity)
}

// Adds a copy of another table's row, with its stamps, since moving isn't a change. A column that
// the other table lacks gets `added`. It's inline since every move between tables comes here.
pub inline fn Table.push_from(edit self, source: Table, row: Size, added: [u8], now: Int) {
  require row < source.entities.size
  proved require every at, component in @components {
    @columns.get(at)?.width == added.size or source.has(component)
  }

  proved require every component in @components {
    @width(component) == (source.width(component) else added.size)
  }

  claim @components == old @components and @entities == old @entities + [source.entities[row]]
  claim every component in @components {
    @cell(old @entities.size, component)
      == (source.cell(row, component) else Cell { bytes: added, stamp: now })
  }

  claim every kept in 0..old @entities.size {
    every component: Component { @cell(kept, component) == (old self).cell(kept, component) }
  }

  for at, component in @components {
    // The columns that are done have gained the row, and the rest are as they were.
    invariant every later in at..@columns.size { identical(@columns[later], (old @columns)[later]) }

    // A fresh search doesn't find this one by itself.
    invariant every done in 0..at {
      @columns[done].stamps.size == @entities.size + 1
        and Cell {
          bytes: @columns[done].cell(@entities.size),
          stamp: @columns[done].stamps[@entities.size],
        } == (source.cell(row, @components[done]) else Cell { bytes: added, stamp: now })
    }

    invariant every done in 0..at {
      every kept in 0..@entities.size {
        @columns[done].cell(kept) == (old @columns)[done].cell(kept)
          and @columns[done].stamps[kept] == (old @columns)[done].stamps[kept]
      }
    }

    if source.components.find(component) is some(from) {
      @columns[at].push(source.columns[from].value(row), source.columns[from].stamps[row])
    } else {
      @columns[at].push(added, now)
    }
  }

  @entities.push(source.entities[row])
}

// Removes a row, and moves the last row into the gap.
pub fn Table.swap_remove(edit self, row: Size) {
  require row < @entities.size
  claim @components == old @components and @entities.size == old @entities.size - 1
  claim every kept in 0..@entities.size {
    was = if kept == row { @entities.size } else { kept }
    @entities[kept] == (old @entities)[was]
      and every component: Component { @cell(kept, component) == (old self).cell(was, component) }
  }

  @peak.record(@entities.size)
  for edit column in @columns { column.swap_remove(row) }
  @entities.swap_remove(row)

  if @peak.is_worth_shrinking(@entities.size) { @shrink_to_fit() }
  @excess = excess_of(@peak, @entities.size, @row_bytes, @columns.size)
}

// Gives back the room for rows, if there's too much of it. Any excess that's left is that of an
// empty table's own columns.
pub fn Table.trim(edit self) {
  claim @holds_the_same(old self)

  if @excess == 0 { return }
  if @peak.is_sparse(@entities.size) { @shrink_to_fit() }
  @excess = excess_of(@peak, @entities.size, @row_bytes, @columns.size)
}

// Gives back the room that a crowd has left behind.
fn Table.shrink_to_fit(edit self) {
  claim @holds_the_same(old self) and @shape() == (old self).shape()
  claim @peak.most == @entities.size and @excess == old @excess

  for edit column in @columns { column.shrink_to_fit() }
  @entities.shrink_to_fit()
  @peak.reset(@entities.size)
}
