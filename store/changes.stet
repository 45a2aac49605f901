// Structural changes, and the queue where they wait while a walk is open.

import ./ids { Entity, Ids }
import ./storage { Storage }
import ./tables { Component }

pub type Action = spawn | destroy | add(Component) | remove(Component)

// A change names its entity by the whole id, so that it can't reach a later one at the same index.
pub data Change { entity: Entity, action: Action }

// Whether a change is about this component of this entity, or about the whole entity.
pub spec fn Change.concerns(self, entity: Entity, component: Component) -> Bool {
  @entity == entity and match @action {
    :add(named) | :remove(named) => named == component
    :spawn | :destroy => true
  }
}

// The value is empty unless the change is an addition.
pub fn Change.apply(self, value: [u8], edit ids: Ids, edit storage: Storage) {
  claim every entity: Entity {
    ids.is_alive(entity)
      == ((old ids).is_alive(entity) and not (entity == @entity and @action is :destroy))
  }

  claim ids.follows(old ids)
  claim if (old ids).is_alive(@entity) {
    storage.holds(@entity)
      == (@action is :spawn or (@action is not :destroy and (old storage).holds(@entity)))
  } else {
    identical(storage, old storage)
  }

  claim every other: Entity { other == @entity or storage.keeps(old storage, other) }
  claim every component: Component {
    @concerns(@entity, component)
      or storage.cell(@entity, component) == (old storage).cell(@entity, component)
  }

  if not ids.is_alive(@entity) { return }  // An earlier change in the queue destroyed it.

  match @action {
    :spawn => storage.insert(@entity)
    :add(component) => storage.add(@entity, component, value)
    :remove(component) => storage.remove(@entity, component)
    :destroy => {
      storage.erase(@entity)
      ids.retire(@entity)
    }
  }
}

pub data Queued { change: Change, start: Size, end: Size }

// The values of the additions share one buffer, so queuing one seldom allocates.
pub type Queue { pub readonly entries: List<Queued> = [], bytes: List<u8> = [] }
  // Nothing is asked of an entity before it's spawned.
  claim every later, entry in @entries {
    if entry.change.action is :spawn {
      every earlier in 0..later { @entries[earlier].change.entity != entry.change.entity }
    }
  }

pub fn Queue.new() -> Queue { Queue {} }

pub spec fn Queue.changes(self) -> [Change] { @entries.map(entry => entry.change) }

pub spec fn Queue.spawns(self, entity: Entity) -> Bool {
  any entry in @entries { entry.change == Change { entity, action: :spawn } }
}

pub fn Queue.push(edit self, change: Change, value: [u8]) {
  proved require if change.action is :spawn {
    every entry in @entries { entry.change.entity != change.entity }
  }

  start = @bytes.size
  @bytes.extend(value)
  @entries.push(Queued { change, start, end: @bytes.size })
}

fn Queue.value(self, entry: Queued) -> [u8] { @bytes[entry.start..entry.end] }

// Makes the changes, in order.
pub fn Queue.apply(self, edit ids: Ids, edit storage: Storage) {
  proved require every entity: Entity {
    storage.holds(entity) == (ids.is_alive(entity) and not @spawns(entity))
  }

  claim every entity: Entity { storage.holds(entity) == ids.is_alive(entity) }

  for done, entry in @entries {
    invariant every entity: Entity {
      storage.holds(entity)
        == (ids.is_alive(entity) and not any at in done..@entries.size {
          @entries[at].change == Change { entity, action: :spawn }
        })
    }

    entry.change.apply(@value(entry), edit ids, edit storage)
  }
}
