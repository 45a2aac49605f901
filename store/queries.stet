// A standing query remembers which tables match its filter, so it tests each table only once.

import bitset { BitSet }
import ./ids { Entity }
import ./room { ListPeak, ShrinkingMap }
import ./storage { Storage }
import ./tables { Component, Run, Table, times_covered }

// A standing query, from `create_query`.
pub data Query { serial: Int }

// An entity matches if it has every component in `has`, and none of those in `lacks`. Unless
// `changed` is empty, it must also have one of those that was added or written since a given tick.
pub data Filter {
  has: List<Component> = [],
  lacks: List<Component> = [],
  changed: List<Component> = [],
}

pub spec fn Filter.matches_row(self, source: Table, row: Int, since: Int) -> Bool {
  0 <= row < source.entities.size
    and @admits(source.components)
    and (@changed.is_empty() or has_changed(source, row, @changed, since))
}

// Whether an entity is stored and matches, if the filter has no `changed`.
pub spec fn Filter.finds(self, storage: Storage, entity: Entity) -> Bool {
  opaque

  storage.holds(entity)
    and (every component in @has { storage.cell(entity, component) is not none })
    and every component in @lacks { storage.cell(entity, component) is none }
}

pub spec fn finds_alike(storage: Storage, before: Storage) -> Bool {
  every filter: Filter {
    every entity: Entity {
      filter.finds(storage, entity) == filter.finds(before, entity)
    }
  }
}

spec fn has_changed(source: Table, row: Int, watched: [Component], since: Int) -> Bool {
  any component in watched {
    source.cell(row, component) is some(cell) and cell.stamp > since
  }
}

// `layouts` has the matches among the first `tested` tables. A table keeps its components, so those
// answers stay true until one is dropped.
pub type Standing {
  pub readonly filter: Filter,
  layouts: BitSet = BitSet.new(),
  tested: Size = 0,
  peak: ListPeak = ListPeak.new(),
}
  claim every layout: Int {
    if @layouts.has(layout) { layout < @tested }
  }

pub type Queries = ShrinkingMap<Query, Standing>

// Whether what a query remembers is true of these tables.
pub spec fn Standing.agrees_with(self, all: [Table]) -> Bool {
  @tested <= all.size and every layout in 0..@tested {
    @layouts.has(layout) == @filter.admits(all[layout].components)
  }
}

pub fn Standing.new(take filter: Filter) -> Standing { Standing { filter } }

// Call this once a table has been dropped, and the last one has taken its place.
pub fn Standing.follow_drop(edit self, all: [Table], dropped: Size) {
  proved require @tested <= all.size + 1 and every layout in 0..min(@tested, all.size) {
    layout == dropped or @layouts.has(layout) == @filter.admits(all[layout].components)
  }

  claim @agrees_with(all) and @filter == old @filter

  if @tested > all.size {
    @tested = all.size
    @layouts.remove(all.size)
  }

  if dropped < @tested {
    if @filter.admits(all[dropped].components) {
      @layouts.add(dropped)
    } else {
      @layouts.remove(dropped)
    }
  }

  // A BitSet can't shrink, so the query starts again, and tests what's left when it's next used.
  if @peak.should_shrink(all.size) {
    @layouts = BitSet.new()
    @tested = 0
  }
}

// Returns the rows that match now.
pub fn Standing.runs(edit self, all: [Table], since: Int) -> List<Run> {
  proved require @agrees_with(all)
  claim @agrees_with(all) and @filter == old @filter
  claim every run in result { run.is_inside(all) }
  claim every layout, source in all {
    every row in 0..source.entities.size {
      times_covered(result, layout, row) == Int(@filter.matches_row(source, row, since))
    }
  }

  @catch_up(all)

  var runs = List<Run>()
  var next = 0
  while @layouts.first_from(next) is some(layout) {
    invariant every other, source in all {
      every row in 0..source.entities.size {
        times_covered(runs, other, row)
          == Int(@filter.matches_row(source, row, since) and other < next)
      }
    }

    next = layout + 1
    end = all[layout].entities.size
    if end == 0 { continue }

    if @filter.changed.is_empty() {
      runs.push(Run { layout, start: 0, end })
    } else {
      push_runs(edit runs, layout, changed_rows(all[layout], @filter.changed, since))
    }
  }

  runs
}

fn Standing.catch_up(edit self, all: [Table]) {
  proved require @agrees_with(all)
  claim @agrees_with(all) and @tested == all.size and @filter == old @filter

  while @tested < all.size {
    if @filter.admits(all[@tested].components) { @layouts.add(@tested) }
    @tested += 1
  }
}

pub fn Filter.admits(self, candidate: [Component]) -> Bool {
  @has.all(wanted => candidate.has(wanted))
    and not @lacks.any(banned => candidate.has(banned))
    and (@changed.is_empty() or @changed.any(watched => candidate.has(watched)))
}

// Says for each row whether one of the watched components has changed.
fn changed_rows(source: Table, watched: [Component], since: Int) -> List<Bool> {
  claim result.size == source.entities.size
  claim every row, is_changed in result { is_changed == has_changed(source, row, watched, since) }

  var is_changed = List.filled(source.entities.size, false)
  for component in watched {
    stamps = source.stamps(component) else continue
    for row, stamp in stamps { is_changed[row] |= stamp > since }
  }

  is_changed
}

// Adds a run for each stretch of chosen rows.
fn push_runs(edit runs: List<Run>, layout: Size, is_chosen: [Bool]) {
  claim every run in runs {
    (old runs).has(run) or (run.layout == layout and run.end <= is_chosen.size)
  }

  claim every other: Int {
    every row: Int {
      times_covered(runs, other, row)
        == times_covered(old runs, other, row) + Int(other == layout and is_chosen.get(row) == true)
    }
  }

  var start: Size = 0
  for row, chosen in is_chosen {
    invariant start <= row and every pending in start..row { is_chosen[pending] }
    invariant every other: Int {
      every at: Int {
        times_covered(runs, other, at)
          == times_covered(old runs, other, at)
            + Int(other == layout and 0 <= at < start and is_chosen[at])
      }
    }

    if chosen { continue }
    if start < row { runs.push(Run { layout, start, end: row }) }
    start = row + 1
  }

  if start < is_chosen.size { runs.push(Run { layout, start, end: is_chosen.size }) }
}
