// A standing query remembers which tables match its filter, so it tests each table only once.

import ./tables { Component, Run, Table }

// An entity matches if it has every component in `has`, and none of those in `lacks`. Unless
// `changed` is empty, it must also have one of those that was added or written since a given tick.
pub data Filter {
  has: List<Component> = [],
  lacks: List<Component> = [],
  changed: List<Component> = [],
}

// `layouts` has the matches among the first `tested` tables. Tables are only ever added, and keep
// their components, so those answers stay true.
pub type Standing { pub readonly filter: Filter, layouts: List<Size> = [], tested: Size = 0 }

pub fn Standing.new(take filter: Filter) -> Standing { Standing { filter } }

// Returns the rows that match now.
pub fn Standing.runs(edit self, all: [Table], since: Int) -> List<Run> {
  @catch_up(all)

  var runs = List<Run>()
  for layout in @layouts {
    end = all[layout].entities.size
    if end == 0 { continue }

    if @filter.changed.is_empty() {
      runs.push(Run { layout, start: 0, end })
    } else {
      push_runs(edit runs, layout, changed_rows(all[layout], @filter.changed, since))
    }
  }

  runs
}

fn Standing.catch_up(edit self, all: [Table]) {
  while @tested < all.size {
    if @filter.admits(all[@tested]) { @layouts.push(@tested) }
    @tested += 1
  }
}

fn Filter.admits(self, candidate: Table) -> Bool {
  @has.all(wanted => candidate.has(wanted))
    and not @lacks.any(banned => candidate.has(banned))
    and (@changed.is_empty() or @changed.any(watched => candidate.has(watched)))
}

// Says for each row whether one of the watched components has changed.
fn changed_rows(source: Table, watched: [Component], since: Int) -> List<Bool> {
  var is_changed = List.filled(source.entities.size, false)
  for component in watched {
    stamps = source.stamps(component) else continue
    for row, stamp in stamps { is_changed[row] |= stamp > since }
  }

  is_changed
}

// Adds a run for each stretch of chosen rows.
fn push_runs(edit runs: List<Run>, layout: Size, is_chosen: [Bool]) {
  var start: Size = 0
  for row, chosen in is_chosen {
    if chosen { continue }
    if start < row { runs.push(Run { layout, start, end: row }) }
    start = row + 1
  }

  if start < is_chosen.size { runs.push(Run { layout, start, end: is_chosen.size }) }
}
