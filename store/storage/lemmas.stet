// Lemmas that relate the rows of the tables to the entities that are stored, for proofs about
// walks, counts and watches. None of this is built.

part of storage

// Two entities share a table exactly if they have the same components.
pub proof fn Storage.packs_alike_together(self, a: Entity, b: Entity) {
  spec are_alike = every component: Component {
    (@cell(a, component) is none) == (@cell(b, component) is none)
  }

  require @holds(a), @holds(b)

  claim are_alike == any stored in @tables { stored.entities.has(a) and stored.entities.has(b) }

  if are_alike and @locate(a) is some(first) and @locate(b) is some(second) {
    @layouts.are_distinct(first.layout, second.layout)
  }
}

// The entities that are stored are those in the tables, and each has its table's components.
pub proof fn Storage.is_its_tables(self) {
  claim every entity: Entity {
    @holds(entity) == any stored in @tables { stored.entities.has(entity) }
  }

  claim every stored in @tables {
    every entity in stored.entities {
      every component: Component {
        stored.components.has(component) == (@cell(entity, component) is not none)
      }
    }
  }
}

// An entity appears once for each run that includes its own row, since it's in no other.
pub proof fn Storage.listed_as_covered(self, runs: [Run]) {
  require every run in runs { run.is_inside(@tables) }
  claim every entity: Entity {
    @times_listed(runs, entity)
      == if @locate(entity) is some(at) { times_covered(runs, at.layout, at.row) } else { 0 }
  }

  if runs.last() is some(run) {
    @listed_as_covered(runs[..runs.size - 1])
    @counted_in_rows(run.layout, run.start, run.end)
  }
}

proof fn Storage.counted_in_rows(self, layout: Int, start: Int, end: Int) {
  require 0 <= layout < @tables.size, 0 <= start <= end <= @tables[layout].entities.size
  claim every entity: Entity {
    @tables[layout].entities[start..end].count_of(entity)
      == Int(@locate(entity) is some(at) and at.layout == layout and start <= at.row < end)
  }

  if start < end { @counted_in_rows(layout, start, end - 1) }
}

// If the runs list the same entities as a list does, their sizes add up to its size.
pub proof fn Storage.sizes_add_up(self, runs: [Run], entities: [Entity]) {
  require every run in runs { run.is_inside(@tables) }
  require every entity: Entity { @times_listed(runs, entity) == entities.count_of(entity) }
  claim runs.sum(run => run.size()) == entities.size

  @listed_end_to_end(runs)
  permutation_size(runs.flat_map(run => @entities_in(run)), entities)
}

proof fn Storage.listed_end_to_end(self, runs: [Run]) {
  spec listed = runs.flat_map(run => @entities_in(run))

  require every run in runs { run.is_inside(@tables) }

  claim listed.size == runs.sum(run => run.size())
  claim every entity: Entity { listed.count_of(entity) == @times_listed(runs, entity) }

  if not runs.is_empty() { @listed_end_to_end(runs[..runs.size - 1]) }
}
