// Structural changes, and the queue where they wait while a walk is open.

import ./ids { Entity }
import ./tables { Component }

pub type Action = spawn | destroy | add(Component) | remove(Component)

// A change names its entity by the whole id, so that it can't reach a later one at the same index.
pub data Change { entity: Entity, action: Action }

// Whether a change is about this component of this entity, or about the whole entity.
pub spec fn Change.concerns(self, entity: Entity, component: Component) -> Bool {
  @entity == entity and match @action {
    :add(named) | :remove(named) => named == component
    :spawn | :destroy => true
  }
}

pub data Queued { change: Change, start: Size, end: Size }

// The values of the additions share one buffer, so queuing one seldom allocates.
pub type Queue { pub readonly entries: List<Queued> = [], bytes: List<u8> = [] }

pub fn Queue.new() -> Queue { Queue {} }

pub spec fn Queue.changes(self) -> [Change] { @entries.map(entry => entry.change) }

// The value is empty unless the change is an addition.
pub fn Queue.push(edit self, change: Change, value: [u8]) {
  start = @bytes.size
  @bytes.extend(value)
  @entries.push(Queued { change, start, end: @bytes.size })
}

pub fn Queue.value(self, entry: Queued) -> [u8] { @bytes[entry.start..entry.end] }
