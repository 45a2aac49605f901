# Notes

## Open questions about the spec
None.

## Rules that must always hold
1. A walk visits each entity that matched at its start exactly once, and visits no other.
2. Adding or removing one component never alters the bytes of another, on the same entity or any other.
3. A queued change to an entity that has since been destroyed never reaches a newer entity.
4. Nothing gains or loses a component while a walk is open. What was asked for happens afterward, in the order in which it was asked.
5. A standing query is never out of date, however long ago it was made.
6. A component counts as changed since a moment exactly if it was added or written after that moment.
7. A call that's refused changes nothing.
8. Beyond a small fixed allowance and the room that these notes grant, memory follows what the world holds now, whatever sets of components have passed through it. Neither memory nor a walk's time grows with how long a game has been played, even with a watch that's never read.
9. A game that starts with an empty set, and for each of a watch's reports removes the departures and then adds the arrivals, has exactly the entities that match at that read. It never removes one that's absent or adds one that's present, and a read that fails loses nothing.
10. A departure's values are the ones that this entity had as it left, never later ones or another entity's.
11. A copy starts with exactly its original's components and bytes. Making it leaves every other entity as it was, and nothing that's later done to the copy or the original reaches the other.
12. Sharing a world with a plugin never silently gives a wrong answer or damages the world.

## Other rules
README.md gives the rest.

### Entities and ids
- Adding a component that an entity already has overwrites it. Removing one that it lacks does nothing.
- Changing, copying or destroying an entity that's dead or was never made is refused, and reading one finds nothing.
- An id from another world needn't be detected, so `b.destroy(entity_of_a)` may destroy one of b's.
- An `Entity{}`, a `Query{}`, a `Watch{}` or a `Component<T>{}` refers to nothing. But ecs.h's plain `ecs_Component{}` is the first component that was defined.

### Queries and walks
- An empty filter matches every entity. One that both asks for a component and rules it out matches none.
- Losing a component, moving to another table and starting to match a query don't count as changes. A game uses a watch to learn who has started to match.
- The order of a walk, or of a report's lists, is unspecified.
- An entity that's destroyed during a walk is still visited, and is alive until the queue is applied. A change that's queued behind its destruction is dropped, so two walkers may destroy the same entity.
- An entity that's spawned during a walk is alive at once, but has no components and matches no query until the queue is applied. So `set` can't write a component whose addition is still queued.
- Queued changes wait until no walk is open, even for walks that began after them. So the rules on memory assume that a game regularly has none open.

### Watches
- Making a watch is refused if its filter asks for changed components or names an undefined one. So is reading or dropping a watch that was dropped or never made.
- After the first, a read takes time in proportion to what has happened since the previous one.

### Room that may be kept
- A table gives back its spare room once three quarters of its entities have left. So that it can be used again quickly, each table may keep about 2 KB even then, and a world's tables may share about 4 MB more.
- About 40 bytes for each of the most entities ever alive at once are kept until the world is destroyed.
- A watch keeps room for the most arrivals that it has had at once, until it's read or dropped.
