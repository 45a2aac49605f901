// Trims the tables that have too much room, and drops those that are empty. store/room.stet says
// how this fits in, and what spare, excess and clutter are.

part of storage

// Totals over all the tables, so that a call can tell at once whether there's tidying to do. The
// excess is an i128 because the prover allows for 2^56 tables, whose sum wouldn't fit an Int.
type Tally { occupied_tables: Size = 0, excess: i128 = 0 }

// The excess that so many tables could have. It's only for showing that a sum can't overflow.
const largest_tally: i128 = i128(byte_cap) << 56

// Trims and drops just enough tables, so that no one call has a backlog to clear. This renumbers
// others, so no walk may be open.
pub inline fn Storage.tidy(edit self, edit queries: Queries) {
  proved require every _, standing in queries.items { standing.agrees_with(@tables) }
  claim not @is_untidy()
  claim @clock == old @clock and @widths == old @widths
  claim every entity: Entity { @keeps(old self, entity) }
  claim finds_alike(self, old self)
  claim every _, standing in queries.items { standing.agrees_with(@tables) }
  claim every query: Query {
    queries.get(query)?.filter == (old queries).get(query)?.filter
  }

  while @is_untidy() { @tidy_next(edit queries) }
}

pub fn Storage.is_untidy(self) -> Bool { @has_too_many_tables() or @has_too_much_excess() }

fn Storage.has_too_many_tables(self) -> Bool {
  @empty_tables() > @tally.occupied_tables + spare_tables
}

fn Storage.has_too_much_excess(self) -> Bool { @tally.excess > max_excess }

fn Storage.empty_tables(self) -> Int { @tables.size - @tally.occupied_tables }

// Trims or drops the next table, if that would help. It goes round them in turn, so that a new one
// isn't the first to go.
fn Storage.tidy_next(edit self, edit queries: Queries) {
  proved require every _, standing in queries.items { standing.agrees_with(@tables) }
  claim every _, standing in queries.items { standing.agrees_with(@tables) }
  claim every query: Query {
    queries.get(query)?.filter == (old queries).get(query)?.filter
  }

  claim @clock == old @clock and @widths == old @widths
  claim every entity: Entity { @keeps(old self, entity) }

  layout = if @last_tidied + 1 < @tables.size { @last_tidied + 1 } else { layouts.bare }
  @last_tidied = layout
  if @has_too_much_excess() { @trim_table(layout) }
  if layout == layouts.bare or not @tables[layout].entities.is_empty() { return }

  is_too_wide = @has_too_much_excess() and @tables[layout].excess > 0
  if not is_too_wide and not @has_too_many_tables() { return }
  @drop_table(layout)
  for _, edit standing in queries.items { standing.follow_drop(@tables, layout) }
}

pub fn Storage.clutter(self) -> i128 { @tally.excess + i128(@empty_tables()) * spare_bytes }

// Call this after each change in a queue. `left` starts as the clutter, and is kept at what the
// last sweep left.
pub inline fn Storage.sweep_if_due(edit self, pinned: Size, edit left: i128) {
  proved require layouts.bare < pinned <= @tables.size
  claim @tables.size >= pinned
    and every layout in 0..pinned { @shape(layout) == (old self).shape(layout) }
  claim @clock == old @clock and @widths == old @widths
  claim every entity: Entity { @keeps(old self, entity) }
  claim finds_alike(self, old self)

  if not @is_due_for_sweep(left) { return }
  @sweep(pinned)
  left = @clutter()
}

// Whether the clutter has grown by more than an allowance, from what the last sweep `left`. The
// allowance is what tables may keep anyway: `max_excess` among them, and `spare_bytes` for each one
// that's in use. A sweep visits every table, so the second part also makes sweeps rarer as they get
// slower.
fn Storage.is_due_for_sweep(self, left: i128) -> Bool {
  allowance = max_excess + i128(@tally.occupied_tables) * spare_bytes
  @clutter() - allowance > left
}

// Tidies all that it can without renumbering the first `pinned` tables. So it only trims those, and
// drops any later one that's empty.
fn Storage.sweep(edit self, pinned: Size) {
  proved require layouts.bare < pinned <= @tables.size
  claim every layout in 0..pinned { @shape(layout) == (old self).shape(layout) }
  claim @clock == old @clock and @widths == old @widths
  claim every entity: Entity { @keeps(old self, entity) }

  for layout in reverse 0..@tables.size {
    if layout >= pinned and @tables[layout].entities.is_empty() {
      @drop_table(layout)
    } else {
      @trim_table(layout)
    }
  }
}

fn Storage.trim_table(edit self, layout: Size) {
  proved require layout < @tables.size
  claim @tables.size == old @tables.size and @keeps_shapes(old self)
  claim every entity: Entity { @keeps(old self, entity) }

  @tally.excess -= @tables[layout].excess
  @tables[layout].trim()
  @tally.excess += @tables[layout].excess
}

// Drops an empty table, and moves the last table into its place.
fn Storage.drop_table(edit self, layout: Size) {
  proved require layouts.bare < layout < @tables.size and @tables[layout].entities.is_empty()
  claim @tables.size == old @tables.size - 1
  claim every kept in 0..@tables.size { kept == layout or @shape(kept) == (old self).shape(kept) }
  claim every entity: Entity { @keeps(old self, entity) }

  @tally.excess -= @tables[layout].excess
  @layouts.swap_remove(layout)
  @tables.swap_remove(layout)
  if layout < @tables.size { relocate(@tables[layout].entities, layout, edit @locations) }
  if @peak.should_shrink(@tables.size) { @tables.shrink_to_fit() }
}

// Records that a table's entities are in the same rows, under its new number.
fn relocate(entities: [Entity], layout: Size, edit locations: [Location?]) {
  proved require every row, entity in entities {
    locations.get(entity.index) is some(some(at))
      and at.row == row
      and at.generation == entity.generation
  }

  claim every row, entity in entities {
    locations[entity.index] == Location { generation: entity.generation, layout, row }
  }

  claim every index, location in locations {
    location == (old locations)[index] or any entity in entities { entity.index == index }
  }

  for row, entity in entities {
    locations[entity.index] = Location { generation: entity.generation, layout, row }
  }
}
