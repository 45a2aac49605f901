# Reviews

## 2027-01-06, of f96f73c
I found two bugs, one in memory and one in speed. Both need large components or very many copies to matter. I found no wrong answer, no panic, and no break of SPEC.md's three rules.

### What I tried
All of this was from C++, against a release build.
- README's example, as written.
- 300 random games of 100,000 steps through ecs.h, against a model of my own, and ten of them under sanitizers. They had overlapping walks that end in any order, copies of queued, doomed and dead entities, batches, `changed`, watches, filters that repeat or contradict themselves, and up to 30 components of 0 to 700 bytes.
- Ids that were never made, one slot through all of its 2^32 generations, an exception in a walk, and four worlds on four threads.
- Ten million chained copies, an entity with 3,000 components, 80,000 entities with random sets of components under 200 queries, and five million copies and destructions with an unread watch, in which memory stayed level.
- Copying against building by hand, with 0 to 5 components of up to 1 MB.

### Bugs
**1. Tables that are empty keep their room, so 1 MB of components grows to 1 GB as a game is played.**
- Input: define a component of 64 KB, such as a chunk of terrain, and ten markers. Spawn 16 entities with the large component. In each frame, pick a marker at random, and in one walk add it to all 16, or remove it if they have it.
- Right answer: memory stays at a few megabytes. NOTES.md's rule 8 says that memory doesn't grow with how long a game has been played, and another of its rules says that a table gives back its spare room once three quarters of its entities have left. Here all of them leave.
- What it did: it held the megabytes below, by `mallinfo2`, and the resident size agreed. It levels off at about a thousand times the live data, and keeps that after every entity is destroyed.

| Entities | At the start | Frame 100 | Frame 1,000 | Frame 10,000 | All destroyed |
|-|-|-|-|-|-|
| 16 of 64 KB | 1 | 89 | 612 | 1,076 | 1,075 |
| 64 of 64 KB | 4 | 92 | 616 | 1,079 | 1,075 |
| 1 of 64 KB | 0.1 | 6 | 39 | 69 | 69 |
| 16 of 4 KB | 0.1 | 6 | 39 | 70 | 70 |

**2. Copying can take up to twice as long as building by hand.** This one is minor.
- Input: make an entity with the components below. Time `copy` against `spawn` and an `add` of each value, which the game has ready. Destroy the new entities after each frame, outside the timing.
- Right answer: copying is no slower, as TICKET.md says. NOTES.md only excuses an original with no components, and README.md says that with one component, or values of several kilobytes, the two are about level.
- What it did: these are the lowest and highest of four runs, each the best of nine turns. In three of the runs malloc was told to keep its pages.

| Components | Copies | Time, against by hand |
|-|-|-|
| One of 64 KB | 10 a frame | 1.9 to 2.0 times, such as 4.3 against 2.2 microseconds |
| One of 64 KB | 10 a frame, in a walk | 1.2 to 1.6 times |
| Two of 64 KB | 10 a frame | 1.3 to 1.4 times |
| One of 16 KB | 10 a frame | 1.2 to 1.3 times |
| One of 4 bytes | A million in one walk | 1.3 to 1.5 times, such as 127 against 92 ns |

### For the owner to decide
README.md or NOTES.md describes each of these, but each could hurt a game. Here a has Health 50 and Sprite 7.
1. **Should a copy include its original's queued changes?** In a walk, spawn b, add Health 5 to it, and copy it. Afterward b has Health 5 and its copy has nothing. Or copy a to get b, add Health 25 to b, remove its Sprite, and copy b. That copy has Health 50 and Sprite 7. Nothing is refused, and outside a walk the same code makes two entities that are alike.
2. **Should a copy be usable at once in a walk?** The ticket says that a game can go straight on to use it (NOTES.md's first question). A slime that splits by `b = copy(a); set(a, health, {25}); set(b, health, {25})` throws at the last call, and leaves slimes of 25 and 50. If a is Frozen, `if (has(b, frozen)) remove(b, frozen)` silently leaves b frozen.
3. **Should a query for changes find a copy of an unchanged entity?** It counted the copy and not a, though the ticket says that the same queries find both (NOTES.md's second question).
4. **Should ecs.h be safer for games that use it directly?** Passing `get`'s bytes for a straight to `add` for a new entity silently stored wrong bytes 9 times in 5,000. Adding with an `ecs_Component{}` that was never assigned overwrote the first component. ecs.hpp guards against both.

Two rules that you've already settled still act as written. In a walk, `add` of 100 and then `set` of 5 leave 100. Another world's id isn't detected, which now reaches `copy` too: given one, it copied an unrelated entity of its own world.
