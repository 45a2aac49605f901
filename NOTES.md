# Notes

## Open questions about the spec
None.

## Rules that must always hold
1. A walk visits each entity that matched at its start exactly once, and visits no other.
2. Adding or removing one component never alters the bytes of another, on the same entity or any other.
3. A queued change to an entity that has since been destroyed never reaches a newer entity.
4. Nothing gains or loses a component while a walk is open. What was asked for happens afterward, in the order in which it was asked.
5. A standing query is never out of date, however long ago it was made.
6. A component counts as changed since a moment exactly if it was added or written after that moment.
7. A call that's refused changes nothing.
8. Memory and a walk's time don't grow with how long a game has been played. That includes a watch's memory, even if it's never read.
9. A game that starts with an empty set, and for each of a watch's reports removes the departures and then adds the arrivals, has exactly the entities that match at that read. It never removes one that's absent or adds one that's present.
10. A departure's values are the ones that this entity had as it left, never later ones or another entity's.
11. A copy starts with exactly its original's components and bytes, and making it leaves the original and every other entity as they were.
12. Nothing that's later done to the original reaches the copy, or the other way round.
13. Sharing a world with a plugin never silently gives a wrong answer or damages the world.
14. Beyond a small fixed allowance and the room that these notes grant, memory follows what the world holds now, whatever sets of components have passed through it.
15. A read that fails loses no arrival and no departure.

## Other rules
- Losing a component isn't a change. "Changed" means added or written, even with the same bytes.
- Starting to match a query isn't a change. A game uses a watch for that.
- If a query asks for changes in several components, a change in one is enough.
- Only spawning, copying, destroying, adding and removing are queued during a walk. A write takes effect at once.
- Queued changes wait until no walk is open, even for walks that began after them. So the rules on memory assume that a game regularly has none open.
- A queued `add` overwrites a write that's made during its walk, even a later one.
- An id from another world needn't be detected, so `b.destroy(entity_of_a)` may destroy one of b's.
- An entity that's destroyed during a walk is still visited, and is alive until the queue is applied.
- Adding a component that an entity already has overwrites it. Removing one that it lacks does nothing.
- Changing or destroying a dead entity is refused, and reading one finds nothing. A change that's queued behind its entity's destruction is dropped, so two walkers may destroy the same entity.
- An entity that's spawned during a walk is alive at once, but has no components and matches no query until the queue is applied. So `set` can't write a component whose addition is still queued.
- Moving to another table doesn't count as a change to the components that an entity keeps.
- Writing a batch counts as a change for every entity in it.
- An empty filter matches every entity. One that both asks for a component and rules it out matches none.
- A walk's order is unspecified.
- A table gives back its spare room once three quarters of its entities have left. So that it can be used again quickly, each table may keep about 2 KB even then, and a world's tables may share about 4 MB more.
- Loading a level of varied entities in one walk takes at most three times the memory that it takes outside one.
- About 40 bytes for each of the most entities ever alive at once are kept until the world is destroyed.
- An `Entity{}`, a `Query{}`, a `Watch{}` or a `Component<T>{}` refers to nothing. But ecs.h's plain `ecs_Component{}` is the first component that was defined.

### Copies
- A copy is a new entity, with an id that no entity has had. It gets markers too, and bytes are copied as they are, even if they hold an entity's id.
- Copying an entity that's dead or was never made is refused. So is a copy when no ids are left.
- A copy that's made during a walk is alive at once, but has no components yet. When the queue is applied, it gets the components and bytes that its original had at the call. Changes to the original that were still queued then aren't copied, even its destruction.
- If the original is itself a copy that's still queued, the new copy gets what that one will start with. If it's a spawned entity that's still queued, the copy gets no components.
- A copy's components count as newly added when it gets them, so a query for changes can find it and not its original. It's an arrival for each watch that it matches.
- Copying is no slower than spawning an entity and adding the same components by hand, with two exceptions. An original with no components may take a few nanoseconds more than spawning, and a million small copies in one walk may take about half as long again as by hand.

### Watches
- A watch's arrivals are the entities that match now, and haven't matched without a break since its previous read. At the first read, that's all that match.
- Its departures are the entities that matched at the previous read and have stopped matching at any time since, by losing a component, gaining one that's ruled out, or being destroyed.
- An entity is in each list at most once, in no set order. One that left and came back is in both. One that came and went between two reads is in neither.
- A departure has the entity's own id, and the value that each of the filter's required components had just before the entity first stopped matching.
- Writing a component, adding over one that's there, or gaining or losing one that the filter doesn't name, is neither an arrival nor a departure.
- Queued changes count when they're applied, one at a time and in order, so a queued removal and then an addition is a break.
- Watches are independent, even with the same filter.
- A report stays the same whatever the game then does, even if it drops the watch or destroys the world. Reading changes no entity and no time of change.
- These are refused: a watch whose filter asks for changed components or names an undefined one, reading or dropping a watch that was dropped or never made, and asking a departure for a component that its filter doesn't require.
- After the first, a read takes time in proportion to what has happened since the previous one. A game with no watches is no slower for them.
- A watch keeps room for the most arrivals that it has had at once, until it's read or dropped.
