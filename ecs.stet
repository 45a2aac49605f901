// A store of entities and their components, for a game in C++. include/ecs.hpp wraps these exports
// in C++ types.

import ./store/ids { Entity, Ids }
import ./store/queries { Filter, Run, Standing }
import ./store/storage { Storage }
import ./store/tables { Component }

// Why a call was refused. A call that's refused changes nothing.
pub table Problem   | message: Str {
  dead_entity       | "the entity isn't alive"
  unknown_component | "the component isn't defined in this world"
  wrong_size        | "the bytes don't fit the component's size"
  missing_component | "the entity doesn't have the component"
  unknown_query     | "the query was dropped, or never made"
  out_of_ids        | "all 2^32 ids are taken"
}

export fn describe(problem: Problem) -> Str { problem.message }

// A standing query, from `create_query`.
pub data Query { serial: Int }

// Each query gets the next serial number, so one that was dropped is never mistaken for another.
pub type World {
  ids: Ids,
  storage: Storage,
  queries: Map<Query, Standing> = Map(),
  last_serial: Int = 0,
}

export fn World.new() -> World { World { ids: Ids.new(), storage: Storage.new() } }

// Defines a kind of component, whose values are `size` bytes long. A marker has a size of 0.
export fn World.define_component(edit self, size: u32) -> Component fails Problem {
  @storage.define(size) else fail :out_of_ids
}

// Makes an entity that has no components.
export fn World.spawn(edit self) -> Entity fails Problem {
  entity = @ids.issue() else fail :out_of_ids
  @storage.insert(entity)
  entity
}

export fn World.destroy(edit self, entity: Entity) fails Problem {
  @check_alive(entity)
  @storage.erase(entity)
  @ids.retire(entity)
}

export fn World.is_alive(self, entity: Entity) -> Bool { @ids.is_alive(entity) }

// Gives an entity a component, or overwrites the one that it has.
export fn World.add(edit self, entity: Entity, component: Component, value: [u8]) fails Problem {
  @check_alive(entity)
  if value.size != @size_of(component) { fail :wrong_size }
  @storage.add(entity, component, value)
}

// Takes a component away from an entity, if it has it.
export fn World.remove(edit self, entity: Entity, component: Component) fails Problem {
  @check_alive(entity)
  @check_defined(component)
  @storage.remove(entity, component)
}

// Returns a component's bytes, or none if the entity doesn't have it or isn't alive. The bytes may
// not be aligned, and last only until the next call that edits the world, so copy them out.
export fn World.get(self, entity: Entity, component: Component) -> [u8]? {
  @storage.get(entity, component)
}

// Overwrites a component that an entity has.
export fn World.set(edit self, entity: Entity, component: Component, value: [u8]) fails Problem {
  @check_alive(entity)
  if value.size != @size_of(component) { fail :wrong_size }
  if not @storage.write(entity, component, value) { fail :missing_component }
}

// Makes a query that stays current until it's dropped.
export fn World.create_query(edit self, filter: Filter) -> Query fails Problem {
  for component in filter.has + filter.lacks { @check_defined(component) }
  query = Query { serial: @next_serial() }
  @queries[query] = Standing.new(filter)
  query
}

// Frees a query.
export fn World.drop_query(edit self, query: Query) fails Problem {
  if @queries.swap_remove(query) is none { fail :unknown_query }
}

// Returns how many entities match a query.
export fn World.count(edit self, query: Query) -> Int fails Problem {
  @matching_runs(query).sum(run => run.end - run.start)
}

fn World.matching_runs(edit self, query: Query) -> List<Run> fails Problem {
  edit standing = @queries.get(query) else fail :unknown_query
  standing.runs(@storage.tables)
}

fn World.next_serial(edit self) -> Int {
  @last_serial += 1
  @last_serial
}

fn World.check_alive(self, entity: Entity) fails Problem {
  if not @is_alive(entity) { fail :dead_entity }
}

fn World.check_defined(self, component: Component) fails Problem {
  if component.index >= @storage.widths.size { fail :unknown_component }
}

fn World.size_of(self, component: Component) -> Size fails Problem {
  @storage.widths.get(component.index) else fail :unknown_component
}
