# Reviews

## 2027-01-06, of f96f73c
I found two bugs, one in memory and one in speed. Both need large components or very many copies to matter. I found no wrong answer, no panic, and no break of SPEC.md's three rules.

### What I tried
All of this was from C++, against a release build.
- README's example, as written.
- 300 random games of 100,000 steps through ecs.h, against a model of my own, and ten of them under sanitizers. They had overlapping walks that end in any order, copies of queued, doomed and dead entities, batches, `changed`, watches, filters that repeat or contradict themselves, and up to 30 components of 0 to 700 bytes.
- Ids that were never made, one slot through all of its 2^32 generations, an exception in a walk, and four worlds on four threads.
- Ten million chained copies, an entity with 3,000 components, 80,000 entities with random sets of components under 200 queries, and five million copies and destructions with an unread watch, in which memory stayed level.
- Copying against building by hand, with 0 to 5 components of up to 1 MB.

### Bugs
**1. Tables that are empty keep their room, so 1 MB of components grows to 1 GB as a game is played.**
- Input: define a component of 64 KB, such as a chunk of terrain, and ten markers. Spawn 16 entities with the large component. In each frame, pick a marker at random, and in one walk add it to all 16, or remove it if they have it.
- Right answer: memory stays at a few megabytes. NOTES.md's rule 8 says that memory doesn't grow with how long a game has been played, and another of its rules says that a table gives back its spare room once three quarters of its entities have left. Here all of them leave.
- What it did: it held the megabytes below, by `mallinfo2`, and the resident size agreed. It levels off at about a thousand times the live data, and keeps that after every entity is destroyed.

| Entities | At the start | Frame 100 | Frame 1,000 | Frame 10,000 | All destroyed |
|-|-|-|-|-|-|
| 16 of 64 KB | 1 | 89 | 612 | 1,076 | 1,075 |
| 64 of 64 KB | 4 | 92 | 616 | 1,079 | 1,075 |
| 1 of 64 KB | 0.1 | 6 | 39 | 69 | 69 |
| 16 of 4 KB | 0.1 | 6 | 39 | 70 | 70 |

**2. Copying can take up to twice as long as building by hand.** This one is minor.
- Input: make an entity with the components below. Time `copy` against `spawn` and an `add` of each value, which the game has ready. Destroy the new entities after each frame, outside the timing.
- Right answer: copying is no slower, as TICKET.md says. NOTES.md only excuses an original with no components, and README.md says that with one component, or values of several kilobytes, the two are about level.
- What it did: these are the lowest and highest of four runs, each the best of nine turns. In three of the runs malloc was told to keep its pages.

| Components | Copies | Time, against by hand |
|-|-|-|
| One of 64 KB | 10 a frame | 1.9 to 2.0 times, such as 4.3 against 2.2 microseconds |
| One of 64 KB | 10 a frame, in a walk | 1.2 to 1.6 times |
| Two of 64 KB | 10 a frame | 1.3 to 1.4 times |
| One of 16 KB | 10 a frame | 1.2 to 1.3 times |
| One of 4 bytes | A million in one walk | 1.3 to 1.5 times, such as 127 against 92 ns |

### For the owner to decide
README.md or NOTES.md describes each of these, but each could hurt a game. Here a has Health 50 and Sprite 7.
1. **Should a copy include its original's queued changes?** In a walk, spawn b, add Health 5 to it, and copy it. Afterward b has Health 5 and its copy has nothing. Or copy a to get b, add Health 25 to b, remove its Sprite, and copy b. That copy has Health 50 and Sprite 7. Nothing is refused, and outside a walk the same code makes two entities that are alike.
2. **Should a copy be usable at once in a walk?** The ticket says that a game can go straight on to use it (NOTES.md's first question). A slime that splits by `b = copy(a); set(a, health, {25}); set(b, health, {25})` throws at the last call, and leaves slimes of 25 and 50. If a is Frozen, `if (has(b, frozen)) remove(b, frozen)` silently leaves b frozen.
3. **Should a query for changes find a copy of an unchanged entity?** It counted the copy and not a, though the ticket says that the same queries find both (NOTES.md's second question).
4. **Should ecs.h be safer for games that use it directly?** Passing `get`'s bytes for a straight to `add` for a new entity silently stored wrong bytes 9 times in 5,000. Adding with an `ecs_Component{}` that was never assigned overwrote the first component. ecs.hpp guards against both.

Two rules that you've already settled still act as written. In a walk, `add` of 100 and then `set` of 5 leave 100. Another world's id isn't detected, which now reaches `copy` too: given one, it copied an unrelated entity of its own world.

## 2027-01-06, a second review, of 7072bc1
I found four more bugs. The first silently corrupts components, but only in a game that's split into a program and a shared library. The second keeps memory, and the last two are minor. The code is the same as in the review above, so its two bugs are still open.

### What I tried
All of this was from C++, against a release build, and where the review above didn't look.
- One world that's shared by a program and its plugin, with the library linked in several ways.
- A world that's made before `main`, handed from thread to thread, and used after a fork, on a fiber with 16 KB of stack, and with flush-to-zero on.
- Components that are over-aligned, packed, unions, enums, bit-fields or SIMD values, or have no `operator&`, through batches and departures, also under sanitizers.
- The reasons given for refusals, a batch kept past its walk, a query dropped in its own walk, the least and greatest ticks and batch numbers, and an `operator new` that throws.
- A walk of 500,000 batches, a report of a million departures, and a million walks that each overlap the next.
- Loading and clearing levels of up to 50,000 varied entities, and the time and memory that their tables take.

### Bugs
**1. A world that's shared with a plugin gets wrong components, refuses valid calls, or ends the process.**
- Input: put the engine in a program and the game's logic in a shared library, as games do for mods or reloading. Link each with out/libecs.a, which is the only way that README.md shows. The engine makes a world, and passes it to the logic as an `ecs::World&`, on one thread. Both build with no warning.
  ```sh
  c++ -std=c++17 -O2 -Iinclude -Iout -fPIC -shared logic.cpp out/libecs.a -pthread -o liblogic.so
  c++ -std=c++17 -O2 -Iinclude -Iout engine.cpp out/libecs.a ./liblogic.so -pthread -o game
  ```
- Right answer: the same as in one program. The game keeps every condition that README.md sets, in "Using it" and in "Where the proofs stop", and SPEC.md says that adding one component never alters another.
- What it did is below. With both files in one program, or both linked with the libecs.so of `stet release --shared`, the first and last cases were right, the last in all 20 games of 200,000 steps.

| What the game does | What happened |
|-|-|
| The engine makes nine queries with empty filters, and spawns an entity. The logic counts the first query. | It threw "the query was dropped, or never made", while the engine counted 1. With eight queries it was right. In a plugin from `dlopen`, nine queries and nine watches were all refused too. |
| The engine, and then a plugin from `dlopen`, each make an entity for every set of five markers. | A walk had 63 batches for the 32 sets, so entities with the same components didn't share a table. |
| There are 200 entities, and 16 kinds of component that each hold an int. Each step picks an entity and a kind at random, and adds the step's number, or removes the component if it's there. The engine and the logic take turns. | All 20 games went wrong. 14 aborted with `ecs: Requires at store/storage.stet:342`. Six silently had wrong data within 2,500 steps. In one, adding kind 10 with the value 2435 gave the entity kind 3 with that value, left it without kind 10, and lost its kinds 1 and 6. |

**2. A level of varied entities leaves 500 to 11,000 bytes behind for each one, where NOTES.md says 40.**
- Input: define 24 or 64 kinds of component, of 4 bytes each. Spawn the entities, and add each kind to each with a chance of one in two. Count each query once, where each asks for one kind. Then destroy every entity in a walk.
- Right answer: NOTES.md says that about 40 bytes are kept for each of the most entities ever alive. That's 0.2 MB for 5,000 and 2 MB for 50,000, beside a few megabytes of spare tables.
- What it did: it held the megabytes below, by `mallinfo2`, and most of that was still held after 80,000 more changes to just 200 entities. Unlike the first review's bug, this needs no large component, and grows with the level and the number of queries. Loading during a walk also took the resident size to about 430 MB for 5,000 entities, against 48 outside one, and to 4.2 GB for 50,000, whose components come to 6.4 MB.

| Entities | Kinds | Queries | Spawned | Once loaded | All destroyed |
|-|-|-|-|-|-|
| 5,000 | 24 | 0 | Outside a walk | 21 | 5 |
| 5,000 | 24 | 50 | Outside a walk | 32 | 17 |
| 50,000 | 24 | 0 | Outside a walk | 197 | 27 |
| 50,000 | 24 | 50 | Outside a walk | 271 | 102 |
| 5,000 | 64 | 0 | In one walk | 94 | 55 |
| 50,000 | 64 | 0 | In one walk | 813 | 412 |

**3. A `read_watch` that throws `std::bad_alloc` can lose its report for good.** This one is minor, and only matters to a game that recovers from that, such as one with a memory budget.
- Input: a has Sprite 7, and a watch for Sprite has been read. Destroy a, and spawn b with Sprite 8. Have the game's `operator new` throw at its second or third call in `read_watch`. Catch that, and read again.
- Right answer: the departure a and the arrival b, by NOTES.md's rule 9, as happens if the first call throws. Or the process ends, as README.md says it does when the library runs out of memory.
- What it did: the next report was empty, so the game never releases a's sprite or shows b's.

**4. Passing through many sets of components is 8 times as slow or more, where README.md says about three.** This one is minor too.
- Input: 10,000 entities each have four or five components of 16 bytes. In each frame, one walk removes a random component from each, or adds one back. Time that with 8 kinds of component, and with 24.
- Right answer: README.md's Speed section says that when tables have to be made again, adding or removing takes about three times as long.
- What it did: in three runs, a change took 340 to 570 ns with 8 kinds, and 4,600 to 6,600 ns with 24. That's 46 to 66 ms for a frame.

### For the owner to decide
Both follow from NOTES.md's rules, but could hurt a game.
1. **Should a query for changes find an entity that has just started to match?** Take a query for changed Health that lacks Hidden, which is asked in each frame for the changes since the last. Write a's Health while it's hidden, and remove Hidden in a later frame. The query never finds a, so its health bar would stay out of date.
2. **Should a queued change wait for walks that began after it?** With ecs.h, a game may begin each walk before it ends the last, as two jobs that are spread over frames would. Then nothing is ever applied, and nothing is refused. After a million such walks, each with one spawning and one destruction, the first entity was still alive and memory had grown by 89 MB. Rule 4 asks for that, and rule 8 rules it out.
