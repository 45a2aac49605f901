// A store of entities and their components, for a game in C++. include/ecs.hpp wraps these exports
// in C++ types.
//
// `spawn`, `copy`, `destroy`, `add` and `remove` are the structural changes. While a walk is open
// they're checked at once and then queued, so no row moves under it.

// A panic would end the game's process, so every index, size and sum has to be proved, here and in
// store/.
must only panic explicitly

part terms

import ./store/changes { Change }
import ./store/column { nth_value }
import ./store/ids { Entity, Ids }
import ./store/layouts
import ./store/room { ShrinkingMap }
import ./store/queries { Filter, Queries, Query, Standing, finds_alike }
import ./store/queue { Queue }
import ./store/seal { Seal }
import ./store/storage { Storage }
import ./store/tables { Component, Run, Table }
import ./store/watches { Watch, Watcher, Watchers, all_agree }

// Why a call was refused. A call that's refused changes nothing.
pub table Problem   | message: Str {
  dead_entity       | "the entity isn't alive"
  unknown_component | "the component isn't defined in this world"
  wrong_size        | "the bytes don't fit the component's size"
  missing_component | "the entity doesn't have the component"
  unknown_query     | "the query was dropped, or never made"
  unknown_walk      | "the walk has ended, or never began"
  unknown_batch     | "the walk has no such batch"
  out_of_ids        | "all 2^32 ids are taken"
  unknown_watch     | "the watch was dropped, or never made"
  changed_in_watch  | "a watch can't ask for changed components"
  unknown_departure | "the report has no such departure"
  not_required      | "the watch's filter doesn't require the component"
  other_copy        | "another copy of the store made the world: link both sides with one libecs.so"
}

export fn describe(problem: Problem) -> Str { problem.message }

// A moment in a world's history, from `now`. Everything has changed since tick 0.
pub data Tick { count: Int }

// An open walk. Its entities come in batches, which are numbered from 0, and are never empty.
pub data Walk { serial: Int, batch_count: Int }

// Who entered and left a watch's filter between two reads. It shares nothing with its world.
pub type Report { arrived: List<Entity>, departed: Table }

// How many entities a report has in each list.
pub data ReportSize { arrivals: Int, departures: Int }

// Each query, walk and watch gets the next serial number, so one that's over is never mistaken for
// another. A walk keeps the rows that matched at its start, with a run for each batch.
//
// The claims below are grouped by subject, and hold across all calls. Each export adds its own, and
// terms.stet defines the words that they use.
//
// `stet prove` proves all of this type's claims, and a release isn't built unless it does. The
// generated ecs.h still lists those that begin with `every pub method` as "not proved", which is a
// fault in how Stet writes headers. `stet prove ecs.stet --list-claims` gives the real verdicts.
pub type World {
  seal: Seal,  // This comes first, so that another version of the library finds it too.
  ids: Ids,
  storage: Storage,
  queries: Queries = Queries.new(),
  walks: ShrinkingMap<Walk, List<Run>> = ShrinkingMap.new(),
  watchers: Watchers = Watchers.new(),
  queue: Queue,
  last_serial: Int = 0,
}
  // --- Refusals
  // A call that's refused changes nothing.
  claim every pub method {
    if fails { identical(self, old self) }
  }
  // Another linked store is refused. The calls that are let off don't allocate or change a Map or a
  // Set, so they're right in any store, unless a batch's walk can't be found (`run_of`).
  claim every pub method except [is_alive, get, set, now, batch_entities, get_batch, set_batch] {
    if not (old self).is_from_this_store() { fails :other_copy }
  }
  claim every pub method { identical(@seal, old @seal) }

  // --- Entities and components
  // A destroyed entity's id never comes back to life.
  claim every pub method {
    every entity: Entity {
      if (old self).ids.has_expired(entity)
          or ((old self).is_alive(entity) and not @is_alive(entity)) {
        @ids.has_expired(entity)
      }
    }
  }
  // Only the living are stored.
  claim every entity: Entity {
    if @storage.holds(entity) { @ids.is_alive(entity) }
  }
  // And all of them are, but for those whose spawning is queued. So with no walk open, all are.
  claim every entity: Entity {
    if @ids.is_alive(entity) { @storage.holds(entity) != @queue.spawns(entity) }
  }
  // Only the calls that are meant to can change an entity, or define a component.
  claim every pub method except [spawn, copy, destroy, add, remove, set, set_batch, end_walk] {
    every entity: Entity { @keeps(old self, entity) }
  }
  claim every pub method except [spawn, copy, destroy, end_walk] { identical(@ids, old @ids) }
  claim every pub method except [define_component] { @storage.widths == old @storage.widths }

  // --- Times of change
  // Every component has changed since tick 0, and none has changed since the present moment.
  claim @now().count >= 0
  claim every entity: Entity {
    every component: Component {
      @has_changed(entity, component, Tick { count: 0 })
          == (@storage.cell(entity, component) is not none)
        and not @has_changed(entity, component, @now())
    }
  }
  // Time never runs backward, and no component gets new bytes without counting as changed.
  claim every pub method {
    @now().count >= (old self).now().count and every entity: Entity {
      every component: Component {
        @storage.cell(entity, component) is none
          or @storage.cell(entity, component) == (old @storage).cell(entity, component)
          or @has_changed(entity, component, (old self).now())
      }
    }
  }

  // --- Serial numbers
  // No serial number is given twice.
  claim every pub method { @last_serial >= old @last_serial }
  claim every query, _ in @queries.items { query.serial <= @last_serial }
  claim every walk, _ in @walks.items { walk.serial <= @last_serial }
  claim every watch, _ in @watchers.items { watch.serial <= @last_serial }

  // --- Queries
  // What a standing query remembers is never stale.
  claim every _, standing in @queries.items { standing.agrees_with(@storage.tables) }
  // A query keeps the filter that it was made with, and lasts until it's dropped.
  claim every pub method {
    every query, standing in old @queries.items {
      if @queries.get(query) is some(kept) { kept.filter == standing.filter }
    }
  }
  claim every pub method except [create_query, drop_query] {
    every query: Query { @queries.has(query) == (old @queries).has(query) }
  }

  // --- Walks
  // Nothing gains or loses a component while a walk is open.
  claim every pub method {
    @walks.is_empty() or every entity: Entity {
      every component: Component {
        (@storage.cell(entity, component) is none)
          == ((old @storage).cell(entity, component) is none)
      }
    }
  }
  // An open walk's batches never change, and it lasts until it's ended.
  claim every _, runs in @walks.items {
    every run in runs { run.is_inside(@storage.tables) }
  }
  claim every pub method {
    every walk, runs in old @walks.items {
      if @walks.has(walk) {
        @walks.get(walk) == runs
          and every run in runs { @storage.entities_in(run) == (old @storage).entities_in(run) }
      }
    }
  }
  claim every pub method except [begin_walk, end_walk] { identical(@walks, old @walks) }

  // --- The queue
  // Changes only wait while a walk is open, and never for an id that's yet to be given out.
  claim @queue.entries.is_empty() or not @walks.is_empty()
  claim every entry in @queue.entries { @ids.is_alive(entry.change.entity) }
  claim @queue.fits(@storage)
  // What a queued copy will start with is settled, whatever is done to its original meanwhile.
  claim every pub method {
    @walks.is_empty() or every entity: Entity {
      if (old @queue).spawns(entity) {
        every component: Component {
          @own_bytes(entity, component) == (old self).own_bytes(entity, component)
        }
      }
    }
  }
  // Only the calls that are meant to can change the queue.
  claim every pub method except [spawn, copy, destroy, add, remove, end_walk] {
    identical(@queue, old @queue)
  }

  // --- Watches
  // A watch is never stale. It keeps its filter, and only a read changes whom it has reported.
  claim all_agree(@watchers, @storage)
  claim every pub method except [read_watch] { @watches_follow(old self) }
  // An entity stays for as long as it matches. `end_walk` says the same of each queued change.
  claim every pub method except [read_watch, end_walk] { @keeps_stayers_that_match(old self) }
  // A departure has the values that its entity had before the call in which it left, and keeps
  // them. Again, `end_walk` says that of each queued change.
  claim every pub method except [read_watch, end_walk] { @records_partings(old self) }
  // A watch lasts until it's dropped.
  claim every pub method except [create_watch, drop_watch] {
    every watch: Watch { @watchers.has(watch) == (old @watchers).has(watch) }
  }

  // --- Memory
  // Empty tables don't pile up, so neither memory nor a walk's time grows with a game's length.
  claim @storage.tables.count(stored => stored.entities.is_empty())
    <= @storage.tables.count(stored => not stored.entities.is_empty()) + 1024
  // Nor does the room that tables keep and have no use for, by their own measure of it.
  claim @storage.tables.sum(stored => stored.excess) <= 4 << 20

export fn World.new() -> World {
  claim result.is_from_this_store()
  claim result.walks.is_empty() and result.queries.is_empty() and result.watchers.is_empty()
  claim every entity: Entity { not result.is_alive(entity) }

  World { seal: Seal.new(), ids: Ids.new(), storage: Storage.new(), queue: Queue.new() }
}

// Defines a kind of component, whose values are `size` bytes long. A marker has a size of 0.
export fn World.define_component(edit self, size: u32) -> Component fails Problem {
  claim succeeds == (@is_from_this_store() and old @storage.widths.size < 1 << 32)
  claim if succeeds {
    result.index == old @storage.widths.size and @storage.widths == old @storage.widths + [size]
  }

  @check_from_this_store()
  @storage.define(size) else fail :out_of_ids
}

// Makes an entity that has no components. During a walk it's alive at once, so that it can be given
// components, but no query finds it until the queue is applied.
export fn World.spawn(edit self) -> Entity fails Problem {
  claim succeeds == (@is_from_this_store() and not (old @ids).is_exhausted())

  // The id is a new one.
  claim if succeeds {
    @is_alive(result) and not (old self).is_alive(result) and not (old self).ids.has_expired(result)
  }

  claim if succeeds {
    @queued_if_walking(old self, Change { entity: result, action: :spawn(layouts.bare) }, [])
  }

  claim if succeeds {
    (every component: Component { @storage.cell(result, component) is none })
      and (every component: Component { @own_bytes(result, component) is none })
      and every other: Entity { other == result or @keeps(old self, other) }
  }

  @check_from_this_store()
  @create(original: none)
}

// Makes an entity with the components and bytes that another has now. During a walk it's alive at
// once, as a spawned one is, and gets those components when the queue is applied.
export fn World.copy(edit self, original: Entity) -> Entity fails Problem {
  claim succeeds
    == (@is_from_this_store() and (old self).is_alive(original) and not (old @ids).is_exhausted())

  // The id is a new one.
  claim if succeeds {
    @is_alive(result) and not (old self).is_alive(result) and not (old self).ids.has_expired(result)
  }

  // The original is as it was, and so is every other entity.
  claim if succeeds {
    every other: Entity { other == result or @keeps(old self, other) }
  }

  claim if succeeds {
    every component: Component {
      @own_bytes(result, component) == (old self).own_bytes(original, component)
    }
  }

  claim if succeeds and @walks.is_empty() {
    every component: Component {
      @get(result, component) == (old self).get(original, component)
    }
  }

  claim if succeeds and not @walks.is_empty() {
    identical(@storage, old @storage)
      and @queue.entries.last() is some(entry)
      and entry.change.spawns(result)
      and @queue.extends(old @queue, entry.change, @queue.given(old @queue.entries.size))
  }

  @check_from_this_store()
  @check_alive(original)
  @create(original)
}

// Destroys an entity. During a walk it stays alive until the queue is applied.
export fn World.destroy(edit self, entity: Entity) fails Problem {
  claim succeeds == (@is_from_this_store() and (old self).is_alive(entity))
  claim if succeeds { @is_alive(entity) == not @walks.is_empty() }
  claim if succeeds {
    @queued_if_walking(old self, Change { entity, action: :destroy }, [])
  }

  claim every other: Entity { other == entity or @keeps(old self, other) }

  @check_from_this_store()
  @check_alive(entity)
  @request(Change { entity, action: :destroy }, [])
}

export fn World.is_alive(self, entity: Entity) -> Bool { @ids.is_alive(entity) }

// Gives an entity a component, or overwrites the one that it has.
export fn World.add(edit self, entity: Entity, component: Component, value: [u8]) fails Problem {
  claim succeeds
    == (@is_from_this_store()
      and @is_alive(entity)
      and @storage.widths.get(component.index) == value.size)
  claim if succeeds and @walks.is_empty() {
    @storage.shows(:written(value), old @storage, entity, component)
  }

  claim if succeeds {
    @queued_if_walking(old self, Change { entity, action: :add(component) }, value)
  }

  // No other component's bytes are altered, on this entity or any other.
  claim @storage.differs_only_in(old @storage, entity, component)

  @check_from_this_store()
  @check_alive(entity)
  if value.size != @size_of(component) { fail :wrong_size }
  @request(Change { entity, action: :add(component) }, value)
}

// Takes a component away from an entity, if it has it.
export fn World.remove(edit self, entity: Entity, component: Component) fails Problem {
  claim succeeds
    == (@is_from_this_store() and @is_alive(entity) and component.index < @storage.widths.size)
  claim if succeeds and @walks.is_empty() { @get(entity, component) is none }
  claim if succeeds {
    @queued_if_walking(old self, Change { entity, action: :remove(component) }, [])
  }

  // No other component's bytes are altered, on this entity or any other.
  claim @storage.differs_only_in(old @storage, entity, component)

  @check_from_this_store()
  @check_alive(entity)
  @check_defined(component)
  @request(Change { entity, action: :remove(component) }, [])
}

// Returns a component's bytes, or none if the entity doesn't have it or isn't alive. The bytes may
// not be aligned, and last only until the next call that edits the world, so copy them out.
export fn World.get(self, entity: Entity, component: Component) -> [u8]? {
  claim result == @storage.cell(entity, component)?.bytes

  @storage.get(entity, component)
}

// Overwrites a component that an entity has. This takes effect at once, even during a walk.
export fn World.set(edit self, entity: Entity, component: Component, value: [u8]) fails Problem {
  claim succeeds
    == ((old @storage).cell(entity, component) is not none
      and @storage.widths.get(component.index) == value.size)
  claim if succeeds {
    @storage.shows(:written(value), old @storage, entity, component)
  }

  claim @storage.differs_only_in(old @storage, entity, component)

  @check_alive(entity)
  if value.size != @size_of(component) { fail :wrong_size }
  if not @storage.write(entity, component, value) { fail :missing_component }
  prove finds_alike(@storage, old @storage)
}

// Returns the present moment. Whatever is added or written from here on has changed since it, and
// nothing before has. A queued addition counts from when it's applied.
export fn World.now(self) -> Tick { Tick { count: @storage.clock } }

// Makes a query that stays current until it's dropped.
export fn World.create_query(edit self, filter: Filter) -> Query fails Problem {
  claim succeeds
    == (@is_from_this_store() and every component in filter.has + filter.lacks + filter.changed {
      component.index < @storage.widths.size
    })

  claim if succeeds {
    @queries.get(result)?.filter == filter
      and old @last_serial < result.serial
      and every other: Query {
        other == result or @queries.has(other) == (old @queries).has(other)
      }
  }

  @check_from_this_store()
  for component in filter.has + filter.lacks + filter.changed { @check_defined(component) }
  query = Query { serial: @next_serial() }
  @queries.items[query] = Standing.new(filter)
  query
}

// Frees a query.
export fn World.drop_query(edit self, query: Query) fails Problem {
  claim succeeds == (@is_from_this_store() and (old @queries).has(query))
  claim every other: Query {
    @queries.has(other) == ((fails or other != query) and (old @queries).has(other))
  }

  @check_from_this_store()
  if not @queries.remove(query) { fail :unknown_query }
}

// Returns how many entities match a query. `since` only matters if its filter has `changed`.
export fn World.count(edit self, query: Query, since: Tick) -> Int fails Problem {
  claim succeeds == (@is_from_this_store() and (old @queries).has(query))
  claim if succeeds {
    result
      == @ids.living().count(entity => @matches(entity, (old @queries).items[query].filter, since))
  }

  @check_from_this_store()
  runs = @matching_runs(query, since)
  spec matching =
    @ids.living().filter(entity => @matches(entity, (old @queries).items[query].filter, since))
  proof @storage.sizes_add_up(runs, matching)
  runs.sum(run => run.size())
}

// Opens a walk over the entities that match a query now. Walks may overlap, and end in any order.
export fn World.begin_walk(edit self, query: Query, since: Tick) -> Walk fails Problem {
  claim succeeds == (@is_from_this_store() and (old @queries).has(query))
  claim if succeeds {
    old @last_serial < result.serial and every other: Walk {
      other == result or @walks.has(other) == (old @walks).has(other)
    }
  }

  // The batches have each entity that matches exactly once, and no other.
  claim if succeeds {
    @walks.get(result) is some(runs) and runs.size == result.batch_count and every entity: Entity {
      @storage.times_listed(runs, entity)
        == Int((old self).matches(entity, (old @queries).items[query].filter, since))
    }
  }

  @check_from_this_store()
  runs = @matching_runs(query, since)
  walk = Walk { serial: @next_serial(), batch_count: runs.size }
  @walks.items[walk] = runs
  walk
}

// Returns a batch's entities, which all have the same components. The result lasts only until the
// next call that edits the world, so copy it out.
export fn World.batch_entities(self, walk: Walk, batch: Int) -> [Entity] fails Problem {
  claim if @members(walk, batch) is some(entities) {
    succeeds and result == entities and not result.is_empty()
  } else {
    fails
  }

  run = @run_of(walk, batch)
  @storage.tables[run.layout].entities[run.start..run.end]
}

// Returns one component's bytes for all of a batch's entities, end to end. Like `get`'s, they may
// not be aligned, and have to be copied out.
export fn World.get_batch(self, walk: Walk, batch: Int, component: Component) -> [u8]
    fails Problem {
  spec entities = @members(walk, batch) else []
  spec width = @storage.widths.get(component.index) else 0

  claim succeeds == any entity in entities { @storage.cell(entity, component) is not none }
  claim if succeeds {
    result.size == entities.size * width and every n, entity in entities {
      @storage.cell(entity, component)?.bytes == nth_value(result, n, width)
    }
  }

  run = @run_of(walk, batch)
  @check_defined(component)
  @storage.read_run(run, component) else fail :missing_component
}

// Overwrites one component for all of a batch's entities, as `set` would for each.
export fn World.set_batch(edit self, walk: Walk, batch: Int, component: Component, values: [u8])
    fails Problem {
  spec entities = (old self).members(walk, batch) else []
  spec width = (old @storage).widths.get(component.index) else 0

  claim succeeds
    == (values.size == entities.size * width
      and any entity in entities { (old @storage).cell(entity, component) is not none })
  claim if succeeds {
    every n, entity in entities {
      @storage.shows(:written(nth_value(values, n, width)), old @storage, entity, component)
    }
  }

  // No other component is written, and no other entity.
  claim every entity: Entity {
    every other: Component {
      (other == component and entities.has(entity))
        or @storage.shows(:kept, old @storage, entity, other)
    }
  }

  run = @run_of(walk, batch)
  if run.size().checked_mul(@size_of(component)) != values.size { fail :wrong_size }
  if not @storage.write_run(run, component, values) { fail :missing_component }
  prove finds_alike(@storage, old @storage)
}

// Ends a walk. If no other is open, this applies the queued changes in order.
export fn World.end_walk(edit self, walk: Walk) fails Problem {
  claim succeeds == (@is_from_this_store() and (old @walks).has(walk))
  claim every other: Walk {
    @walks.has(other) == ((fails or other != walk) and (old @walks).has(other))
  }

  // The queue goes on waiting while another walk is open.
  claim @walks.is_empty()
    or (identical(@queue, old @queue) and every entity: Entity { @keeps(old self, entity) })

  // When the last walk ends, all that was asked for happens, and the latest request wins.
  claim if succeeds and @walks.is_empty() {
    every entity: Entity {
      @is_alive(entity) == ((old self).is_alive(entity) and not (old @queue).destroys(entity))
    }
  }

  claim if succeeds and @walks.is_empty() {
    every entity: Entity {
      every component: Component {
        fate = (old @queue).fate(old @storage, entity, component)
        not @is_alive(entity) or @storage.shows(fate, old @storage, entity, component)
      }
    }
  }

  // The queue reaches only the entities that it names, by their whole ids.
  claim every entity: Entity {
    (old @queue).changes().any(change => change.entity == entity) or @keeps(old self, entity)
  }

  // And a queued addition or removal alters no other component.
  claim every entity: Entity {
    every component: Component {
      (old @queue).changes().any(change => change.concerns(entity, component))
        or @storage.cell(entity, component) == (old @storage).cell(entity, component)
    }
  }

  // Each queued change counts for a watch, even if a later one undoes it.
  claim every watch, watcher in @watchers.items {
    (old @watchers).get(watch) is some(before) and every entity: Entity {
      is_ejected =
        @walks.is_empty() and (old @queue).ejects(old @queue.entries.size, entity, before.filter)
      watcher.has_stayed(@storage, entity)
        == (before.has_stayed(old @storage, entity) and not is_ejected)
    }
  }

  claim every watch, watcher in @watchers.items {
    (old @watchers).get(watch) is some(before)
      and watcher.keeps_partings(before)
      and (not @walks.is_empty()
        or (old @queue).gave_partings(old @queue.entries.size, watcher, before, old @storage))
  }

  @check_from_this_store()
  if not @walks.remove(walk) { fail :unknown_walk }
  if not @walks.is_empty() { return }

  replace(edit @queue, Queue.new()).apply(edit @ids, edit @storage, edit @watchers)
  @storage.tidy(edit @queries)
}

// Makes a watch, which keeps track of who enters and leaves a filter until it's dropped.
export fn World.create_watch(edit self, filter: Filter) -> Watch fails Problem {
  claim succeeds
    == (@is_from_this_store()
      and filter.changed.is_empty()
      and every component in filter.has + filter.lacks { component.index < @storage.widths.size })

  claim if succeeds {
    old @last_serial < result.serial and @keeps_watches_but(old self, result)
  }

  // A game's set starts empty.
  claim if succeeds {
    @watchers.get(result) is some(watcher)
      and watcher.filter == filter
      and every entity: Entity { not watcher.has_reported(@storage, entity) }
  }

  @check_from_this_store()
  if not filter.changed.is_empty() { fail :changed_in_watch }
  for component in filter.has + filter.lacks { @check_defined(component) }
  watch = Watch { serial: @next_serial() }
  @watchers.items[watch] = Watcher.new(filter, @storage)
  watch
}

// Frees a watch. Its reports are still good.
export fn World.drop_watch(edit self, watch: Watch) fails Problem {
  claim succeeds == (@is_from_this_store() and (old @watchers).has(watch))
  claim (fails or not @watchers.has(watch)) and @keeps_watches_but(old self, watch)

  @check_from_this_store()
  if not @watchers.remove(watch) { fail :unknown_watch }
}

// Returns the size of the report that a read would give now. A game can then allocate what it needs
// first, so that it can't run out of memory once the watch has been emptied.
export fn World.report_size(self, watch: Watch) -> ReportSize fails Problem {
  claim succeeds == (@is_from_this_store() and @watchers.has(watch))

  @check_from_this_store()
  watcher = @watchers.get(watch) else fail :unknown_watch
  ReportSize { arrivals: watcher.arrived.size, departures: watcher.departed.entities.size }
}

// Reports what has happened since the watch's previous read. Queued changes haven't happened yet.
export fn World.read_watch(edit self, watch: Watch) -> Report fails Problem {
  claim succeeds == (@is_from_this_store() and (old @watchers).has(watch))
  claim identical(@storage, old @storage) and @keeps_watches_but(old self, watch)

  // `report_size` foretold the lists' sizes.
  claim if succeeds {
    (old self).report_size(watch)
      == ReportSize { arrivals: result.arrivals().size, departures: result.departures().size }
  }

  // Each list has just the entities that it should, once each.
  claim if succeeds {
    (old @watchers).get(watch) is some(before) and every entity: Entity {
      has_stayed = before.has_stayed(@storage, entity)
      result.arrivals().count_of(entity)
          == Int(@matches(entity, before.filter, @now()) and not has_stayed)
        and result.departures().count_of(entity)
          == Int(before.has_reported(@storage, entity) and not has_stayed)
    }
  }

  // A game that removes the departures from its set, and then adds the arrivals, never removes one
  // that's absent or adds one that's present. It then has exactly those that match.
  claim if succeeds {
    (old @watchers).get(watch) is some(before)
      and @watchers.get(watch) is some(after)
      and after.filter == before.filter
      and every entity: Entity {
        remaining =
          Int(before.has_reported(@storage, entity)) - result.departures().count_of(entity)
        is_match = @matches(entity, before.filter, @now())
        remaining >= 0
          and remaining + result.arrivals().count_of(entity) == Int(is_match)
          and after.has_reported(@storage, entity) == is_match
          and after.has_stayed(@storage, entity) == is_match
      }
  }

  // A departure has its own entity's values, for just the components that are required.
  claim if succeeds {
    (old @watchers).get(watch) is some(before) and every n, entity in result.departures() {
      every component: Component {
        result.bytes(n, component) == before.parting(entity, component)
          and (result.bytes(n, component) is not none) == before.filter.has.has(component)
      }
    }
  }

  @check_from_this_store()
  edit watcher = @watchers.get(watch) else fail :unknown_watch
  (arrived, departed) = watcher.drain(@storage.widths)
  Report { arrived, departed }
}

// The entities that matched at this read, and hadn't without a break since the previous one.
export fn Report.arrivals(self) -> [Entity] { @arrived }

// The entities that matched at the previous read, and stopped at some time since. One that came
// back is an arrival too, so handle these first.
export fn Report.departures(self) -> [Entity] { @departed.entities }

// Returns the bytes that one of `departures`, counting from 0, had for a required component just
// before it first stopped matching. They may not be aligned, and last as long as the report.
export fn Report.get(self, departure: Int, component: Component) -> [u8] fails Problem {
  claim if @bytes(departure, component) is some(bytes) {
    succeeds and result == bytes
  } else {
    fails
  }

  if not 0 <= departure < @departed.entities.size { fail :unknown_departure }
  @departed.value(departure, component) else fail :not_required
}

// Gives out an id, and makes its entity at once or queues that. It's a copy if it has an original.
inline fn World.create(edit self, original: Entity?) -> Entity fails Problem {
  proved require if original is some(copied) { @is_alive(copied) }

  entity = @ids.issue() else fail :out_of_ids
  if @walks.is_empty() {
    layout = if original is some(copied) { @storage.layout_of(copied) } else { layouts.bare }
    change = Change { entity, action: :spawn(layout) }
    change.apply([], edit @ids, edit @storage, edit @watchers, original)
  } else if original is some(copied) {
    @queue.push_copy(entity, copied, @storage)
  } else {
    @queue.push(Change { entity, action: :spawn(layouts.bare) }, [])
  }

  entity
}

// Makes a change to an entity that's alive already, at once, or queues it.
inline fn World.request(edit self, change: Change, value: [u8]) {
  proved require @is_alive(change.entity) and change.action is not :spawn(_)
  proved require change.fits(value, @storage)
  claim @watches_follow(old self) and @keeps_stayers_that_match(old self)
  claim @records_partings(old self)
  claim match change.action {
    :add(component) => @storage.differs_only_in(old @storage, change.entity, component)
      and (not @walks.is_empty()
        or @storage.shows(:written(value), old @storage, change.entity, component))
    :remove(component) => @storage.differs_only_in(old @storage, change.entity, component)
      and (not @walks.is_empty() or @storage.cell(change.entity, component) is none)
    else => true
  }

  if @walks.is_empty() {
    change.apply(value, edit @ids, edit @storage, edit @watchers)
    @storage.tidy(edit @queries)
  } else {
    @queue.push(change, value)
  }
}

fn World.run_of(self, walk: Walk, batch: Int) -> Run fails Problem {
  // A walk that's found is the right one in any linked store, so only a miss has to pay for the
  // check.
  runs = @walks.get(walk) else {
    @check_from_this_store()
    fail :unknown_walk
  }

  runs.get(batch) else fail :unknown_batch
}

fn World.matching_runs(edit self, query: Query, since: Tick) -> List<Run> fails Problem {
  claim if succeeds {
    every run in result { run.is_inside(@storage.tables) }
  }

  claim if succeeds {
    every entity: Entity {
      @storage.times_listed(result, entity)
        == Int((old self).matches(entity, (old @queries).items[query].filter, since))
    }
  } by {
    @storage.listed_as_covered(result)
  }

  edit standing = @queries.get(query) else fail :unknown_query
  standing.runs(@storage.tables, since.count)
}

fn World.next_serial(edit self) -> Int {
  @last_serial += 1
  @last_serial
}

fn World.check_from_this_store(self) fails Problem {
  if not @seal.is_from_this_store() { fail :other_copy }
}

fn World.check_alive(self, entity: Entity) fails Problem {
  if not @is_alive(entity) { fail :dead_entity }
}

fn World.check_defined(self, component: Component) fails Problem {
  if component.index >= @storage.widths.size { fail :unknown_component }
}

fn World.size_of(self, component: Component) -> Size fails Problem {
  @storage.widths.get(component.index) else fail :unknown_component
}
