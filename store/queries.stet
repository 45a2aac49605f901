// A standing query remembers which tables match its filter, so it tests each table only once.

import ./tables { Component, Table }

// An entity matches if it has every component in `has`, and none of those in `lacks`.
pub data Filter { has: List<Component> = [], lacks: List<Component> = [] }

// The rows from `start` up to `end` in one layout's table.
pub data Run { layout: Size, start: Size, end: Size } where start < end

// `layouts` has the matches among the first `tested` tables. Tables are only ever added, and keep
// their components, so those answers stay true.
pub type Standing { pub readonly filter: Filter, layouts: List<Size> = [], tested: Size = 0 }

pub fn Standing.new(take filter: Filter) -> Standing { Standing { filter } }

// Returns the rows that match now.
pub fn Standing.runs(edit self, all: [Table]) -> List<Run> {
  @catch_up(all)

  var runs = List<Run>()
  for layout in @layouts {
    end = all[layout].entities.size
    if end > 0 { runs.push(Run { layout, start: 0, end }) }
  }

  runs
}

fn Standing.catch_up(edit self, all: [Table]) {
  while @tested < all.size {
    if @filter.admits(all[@tested]) { @layouts.push(@tested) }
    @tested += 1
  }
}

fn Filter.admits(self, candidate: Table) -> Bool {
  @has.all(wanted => candidate.has(wanted)) and not @lacks.any(banned => candidate.has(banned))
}
