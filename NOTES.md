# Notes

## Open questions about the spec
- **Does losing a component count as a change?** For now it doesn't: "changed" means added or written, even with the same bytes. A game that has to react to a loss can add a marker component.
- **If a query watches several components, must all of them have changed?** For now one is enough.
- **Are writes queued during a walk too?** For now only structural changes are: spawning, destroying, adding and removing. Writing a component that an entity already has takes effect at once.
- **Should a queued `add` overwrite a later `set`?** For now it does. On an entity that has health, `add(e, health, 100)` and then `set(e, health, 5)` leave 5 outside a walk, but 100 inside one, so the write is lost with no error. The alternative is for `set` to replace the queued bytes too.
- **Should an id from another world be refused?** For now it isn't if this world has one with the same numbers, so `b.destroy(entity_of_a)` destroys one of b's. Refusing it would need a world's number in every id.
- **Is an entity still visited if it's destroyed earlier in the same walk?** For now it is, since it matched at the start. It's alive until the walk ends.

## Rules that must always hold
1. A walk visits each entity that matched at its start exactly once, and visits no other.
2. Adding or removing one component never alters the bytes of another, on the same entity or any other.
3. A queued change to an entity that has since been destroyed never reaches a newer entity.
4. Nothing gains or loses a component while a walk is open. What was asked for happens afterward, in the order in which it was asked.
5. A standing query is never out of date, however long ago it was made.
6. A component counts as changed since a moment exactly if it was added or written after that moment.
7. A call that's refused changes nothing.
8. Memory and a walk's time don't grow with how long a game has been played.

## Other rules
- Adding a component that an entity already has overwrites it. Removing one that it lacks does nothing.
- Changing or destroying a dead entity is refused, and reading one finds nothing. A change that's queued behind its entity's destruction is dropped, so two walkers may destroy the same entity.
- An entity that's spawned during a walk is alive at once, but has no components and matches no query until the queue is applied. So `set` can't write a component whose addition is still queued.
- Moving to another table doesn't count as a change to the components that an entity keeps.
- Writing a batch counts as a change for every entity in it.
- An empty filter matches every entity. One that both asks for a component and rules it out matches none.
- A walk's order is unspecified.
- A table gives back its spare room once three quarters of its entities have left. About 40 bytes for each of the most entities ever alive at once are kept until the world is destroyed.
- An `Entity{}`, a `Query{}` or a `Component<T>{}` refers to nothing. But ecs.h's plain `ecs_Component{}` is the first component that was defined.
