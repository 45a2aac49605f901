// Hands out entities' ids. An index is used again, but an id never is.

// An entity's id. Once the entity is destroyed, its id never refers to anything again. An id that's
// all zeros refers to nothing.
pub data Entity { index: u32, generation: u32 }

// A slot that reaches this generation is retired, since starting over would revive its old ids.
const last_generation: u32 = 0xffff_ffff

// The generation is that of the slot's latest entity.
type Slot { generation: u32, is_alive: Bool }

pub type Ids { slots: List<Slot> = [], vacant: List<u32> = [] }

pub fn Ids.new() -> Ids { Ids {} }

pub fn Ids.is_alive(self, entity: Entity) -> Bool {
  @slots.get(entity.index) is some(slot) and slot.is_alive and slot.generation == entity.generation
}

// Returns an id that was never issued before, or none if all 2^32 indexes are taken.
pub fn Ids.issue(edit self) -> Entity? {
  if @vacant.pop() is some(index) {
    generation = @slots[index].generation + 1
    @slots[index] = Slot { generation, is_alive: true }
    return Entity { index, generation }
  }

  index = try u32.of(@slots.size)
  @slots.push(Slot { generation: 1, is_alive: true })
  Entity { index, generation: 1 }
}

// Ends an entity's life. This does nothing if it has ended already.
pub fn Ids.retire(edit self, entity: Entity) {
  if not @is_alive(entity) { return }
  @slots[entity.index].is_alive = false
  if entity.generation < last_generation { @vacant.push(entity.index) }
}
