# Notes

## Open questions about the spec
- **Does losing a component count as a change?** For now it doesn't: "changed" means added or written, even with the same bytes. A game that has to react to a loss can add a marker component.
- **If a query watches several components, must all of them have changed?** For now one is enough.
- **Are writes queued during a walk too?** For now only structural changes are: spawning, destroying, adding and removing. Writing a component that an entity already has takes effect at once.
- **Is an entity still visited if it's destroyed earlier in the same walk?** For now it is, since it matched at the start. It's alive until the walk ends.

## Rules that must always hold
1. A walk visits each entity that matched at its start exactly once, and visits no other.
2. Adding or removing one component never alters the bytes of another, on the same entity or any other.
3. A queued change to an entity that has since been destroyed never reaches a newer entity.
4. Nothing gains or loses a component while a walk is open. What was asked for happens afterward, in the order in which it was asked.
5. A standing query is never out of date, however long ago it was made.
6. A component counts as changed since a moment exactly if it was added or written after that moment.
7. A call that's refused changes nothing.
