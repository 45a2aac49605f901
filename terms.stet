// The terms that ecs.stet's claims use. A claim means only what these say, so read them with it.
// None of this is built.

part of ecs

spec fn World.is_from_this_store(self) -> Bool { @seal.is_from_this_store() }

// What it means to match, with no mention of tables.
spec fn World.matches(self, entity: Entity, filter: Filter, since: Tick) -> Bool {
  @is_alive(entity)
    and not @queue.spawns(entity)
    and (every component in filter.has { @storage.cell(entity, component) is not none })
    and (every component in filter.lacks { @storage.cell(entity, component) is none })
    and (filter.changed.is_empty()
      or any component in filter.changed { @has_changed(entity, component, since) })
}

spec fn World.has_changed(self, entity: Entity, component: Component, since: Tick) -> Bool {
  @storage.cell(entity, component) is some(cell) and cell.stamp > since.count
}

// The bytes that an entity has for a component. If its spawning is queued, they're the ones that it
// will start with.
spec fn World.own_bytes(self, entity: Entity, component: Component) -> [u8]? {
  if @storage.holds(entity) {
    @storage.cell(entity, component)?.bytes
  } else {
    @queue.first_bytes(@storage, entity, component)
  }
}

// A batch's entities, or none if there's no such batch.
spec fn World.members(self, walk: Walk, batch: Int) -> [Entity]? {
  @storage.entities_in(try (try @walks.get(walk)).get(batch))
}

spec fn Report.bytes(self, departure: Int, component: Component) -> [u8]? {
  @departed.cell(departure, component)?.bytes
}

// Whether an entity is as it was before.
spec fn World.keeps(self, before: World, entity: Entity) -> Bool {
  @is_alive(entity) == before.is_alive(entity) and @storage.keeps(before.storage, entity)
}

// Whether each watch has its filter still, and has reported the same entities.
spec fn World.watches_follow(self, before: World) -> Bool {
  every watch, was in before.watchers.items {
    if @watchers.get(watch) is some(kept) { kept.follows(@storage, was, before.storage) }
  }
}

// Whether those that have stayed in each watch are just those that had before, and still match.
spec fn World.keeps_stayers_that_match(self, before: World) -> Bool {
  every watch, was in before.watchers.items {
    if @watchers.get(watch) is some(kept) {
      every entity: Entity {
        kept.has_stayed(@storage, entity)
          == (was.has_stayed(before.storage, entity) and kept.filter.finds(@storage, entity))
      }
    }
  }
}

spec fn World.records_partings(self, before: World) -> Bool {
  every watch, was in before.watchers.items {
    if @watchers.get(watch) is some(kept) {
      kept.keeps_partings(was) and kept.took_partings(was, before.storage)
    }
  }
}

spec fn World.keeps_watches_but(self, before: World, watch: Watch) -> Bool {
  every other: Watch {
    other == watch or identical(@watchers.get(other), before.watchers.get(other))
  }
}

// If a walk is open, the queue has gained this change at its end, and nothing else has happened.
spec fn World.queued_if_walking(self, before: World, change: Change, value: [u8]) -> Bool {
  @walks.is_empty()
    or (@queue.extends(before.queue, change, value) and identical(@storage, before.storage))
}
