// Hands out entities' ids. An index is used again, but an id never is.

// An entity's id. Once the entity is destroyed, its id never refers to anything again. An id that's
// all zeros refers to nothing.
pub data Entity { index: u32, generation: u32 }

// A slot that reaches this generation is retired, since starting over would revive its old ids.
const last_generation: u32 = 0xffff_ffff

// The generation is that of the slot's latest entity.
type Slot { generation: u32, is_alive: Bool }

pub type Ids { slots: List<Slot> = [], vacant: List<u32> = [] }
  claim every index in @vacant { index < @slots.size and not @slots[index].is_alive }
  claim every index in @vacant { @slots[index].generation < last_generation }
  claim every j in 0..@vacant.size {
    every i in 0..j { @vacant[i] != @vacant[j] }
  }

pub fn Ids.new() -> Ids { Ids {} }

pub fn Ids.is_alive(self, entity: Entity) -> Bool {
  @slots.get(entity.index) is some(slot) and slot.is_alive and slot.generation == entity.generation
}

// Each living entity, once.
pub spec fn Ids.living(self) -> [Entity] {
  claim result.size <= @slots.size
  claim every entity: Entity { result.count_of(entity) == Int(@is_alive(entity)) }

  @living_below(@slots.size)
}

spec fn Ids.living_below(self, limit: Int) -> [Entity] {
  claim result.size <= max(limit, 0)
  claim every entity: Entity {
    result.count_of(entity) == Int(@is_alive(entity) and entity.index < limit)
  }

  if limit <= 0 { return [] }

  earlier = @living_below(limit - 1)
  index = u32.of(limit - 1) else return earlier
  slot = @slots.get(index) else return earlier
  if slot.is_alive { earlier + [Entity { index, generation: slot.generation }] } else { earlier }
}

// Whether an id's time is over. One that hasn't been issued yet is neither alive nor expired.
pub spec fn Ids.has_expired(self, entity: Entity) -> Bool {
  @slots.get(entity.index) is some(slot)
    and entity.generation <= slot.generation
    and not @is_alive(entity)
}

// Whether every id that had expired before, or has died since, is expired now.
pub spec fn Ids.follows(self, before: Ids) -> Bool {
  every entity: Entity {
    if before.has_expired(entity) or (before.is_alive(entity) and not @is_alive(entity)) {
      @has_expired(entity)
    }
  }
}

pub spec fn Ids.is_exhausted(self) -> Bool { @vacant.is_empty() and @slots.size >= 1 << 32 }

// Returns an id that was never issued before, or none if all 2^32 indexes are taken.
pub fn Ids.issue(edit self) -> Entity? {
  claim (result is none) == (old self).is_exhausted()
  claim if result is none { identical(self, old self) }
  claim every entity: Entity {
    @is_alive(entity) == (result == entity or (old self).is_alive(entity))
  }

  claim every entity: Entity {
    if result is some(issued) and (old self).is_alive(entity) { entity.index != issued.index }
  }

  // An id that has expired never comes back.
  claim every entity: Entity {
    if (old self).has_expired(entity) { @has_expired(entity) }
  }

  if @vacant.pop() is some(index) {
    generation = @slots[index].generation + 1
    @slots[index] = Slot { generation, is_alive: true }
    return Entity { index, generation }
  }

  index = try u32.of(@slots.size)
  @slots.push(Slot { generation: 1, is_alive: true })
  Entity { index, generation: 1 }
}

// Ends an entity's life. This does nothing if it has ended already.
pub fn Ids.retire(edit self, entity: Entity) {
  claim every other: Entity {
    @is_alive(other) == (other != entity and (old self).is_alive(other))
  }

  claim every other: Entity {
    if (old self).has_expired(other) { @has_expired(other) }
  }

  claim if (old self).is_alive(entity) { @has_expired(entity) }

  if not @is_alive(entity) { return }
  @slots[entity.index].is_alive = false
  if entity.generation < last_generation { @vacant.push(entity.index) }
}
