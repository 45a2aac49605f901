# ecs

This library keeps track of the things in a C++ game, such as its creatures and props, and of what each of them has. The game keeps its own logic and rendering, and asks the store which things to work on. The store is written in Stet, and its main rules are proved.

- An **entity** is one of those things. It's only an id, and it lives in a **world**.
- A **component** is a small record that an entity can gain or lose, such as its health or its velocity. One with no data, such as "shielded", is a **marker**.
- A **query** finds the entities that pass a **filter**, which says what components they must have, must lack, or must have changed since a given moment. It stays up to date for as long as the game keeps it.
- A **walk** visits each entity that a query finds, exactly once. If the game makes or destroys entities during a walk, or adds or removes components, those changes wait in a **queue** until the walk ends.
- A **watch** reports which entities have started or stopped passing a filter since it was last read.

Entities that have the same components are packed into one **table**, so a walk can also take them in **batches**.

## Using it
You need `stet` and a compiler for C++17 or later. In this game, a blast takes 5 points from each creature that isn't shielded, and destroys any that it kills. Put it in game.cpp, at the top of this folder.
```cpp
#include <cstdio>
#include "ecs.hpp"

struct Health { int points; };
struct Shielded {};

int main() {
  ecs::World world;
  auto health = world.define<Health>();
  auto shielded = world.define<Shielded>();
  ecs::Query exposed = world.create_query(ecs::Filter().has(health).lacks(shielded));
  ecs::Query hurt = world.create_query(ecs::Filter().changed(health));
  for (int points : {3, 8, 20}) world.add(world.spawn(), health, {points});
  ecs::Entity knight = world.spawn();
  world.add(knight, health, {4});
  world.add(knight, shielded);

  ecs::Tick before_blast = world.now();
  world.each(exposed, [&](ecs::Entity entity) {
    int left = world.get(entity, health)->points - 5;
    world.set(entity, health, {left});
    if (left <= 0) world.destroy(entity);  // This waits for the end of the walk.
  });

  std::printf("%zu wounded\n", world.count(hurt, before_blast));
  std::printf("the knight has %d points\n", world.get(knight, health)->points);
}
```
Then build the library and the game, and run it. The first command also proves and tests the library, which takes a few minutes the first time.
```sh
stet release ecs.stet --lib c -o out
c++ -std=c++17 -O2 -Iinclude -Iout game.cpp out/libecs.a -pthread -o out/game
out/game
```
The weakest creature dies and the knight is untouched, so the game prints this.
```text
2 wounded
the knight has 4 points
```
hosts/cpp/demo.cpp is a longer example. These are all of a world's calls.

| Call | What it does | During a walk |
|-|-|-|
| `define<T>()` | Defines a component. T is a trivially copyable struct with a default constructor, and an empty one is a marker. | At once |
| `spawn()`, `destroy(e)` | Makes or destroys an entity. An id is never used again. | Queued, but `spawn` returns the id at once |
| `copy(e)` | Makes an entity with the components and bytes that `e` has now, and returns its id. | Queued, but it reads `e` and returns the id at once |
| `add(e, c, value)`, `remove(e, c)` | Gives an entity a component, or takes it away. | Queued |
| `get(e, c)`, `has(e, c)`, `is_alive(e)` | Reads an entity. `get` returns an optional copy. | Doesn't see what's queued |
| `set(e, c, value)` | Overwrites a component that the entity has. | At once |
| `create_query(filter)`, `drop_query(q)` | Makes or frees a query for entities that have all of `has`, none of `lacks`, and a change in any of `changed`. | At once |
| `now()` | Returns a moment, to pass later as `since`. | At once |
| `count(q, [since])` | Counts the matches. | Doesn't see what's queued |
| `each(q, [since,] visit)` | Walks over the matches. `visit` may return false to stop. | Walks can nest |
| `each_batch(q, [since,] visit)` | The same, in batches whose `get` and `set` copy a component for many entities at once. | Walks can nest |
| `create_watch(filter)`, `drop_watch(w)` | Makes or frees a watch for entities that have all of `has` and none of `lacks`. | At once |
| `read_watch(w)` | Returns a report of who has left and entered since the previous read. | Doesn't see what's queued |

The queue is applied in order when the last open walk ends, even if it ends by an exception. So a queued `add` overwrites whatever `set` wrote during the walk, even after it. A call that's refused, such as a change to a dead entity, throws `ecs::Error`. A game without exceptions can call the generated out/ecs.h directly. There, copy what `get` returns before you pass it to `add` or `set`, or the wrong bytes may be stored.

Use a world from one thread at a time, and only with the ids that it gave out. Running out of memory in the library itself ends the process, even with an allocator from `ecs_use_allocator`. NOTES.md has the finer rules.

### Copies
A copy is a new entity. It gets all of its original's components, markers included, and the two then go their own ways.
```cpp
ecs::Entity half = world.copy(slime);
world.add(half, health, {25});  // Unlike `set`, this also works during a walk.
```
- Bytes are copied as they are, so an id in a component still refers to the same entity, even if that's the original.
- A copy's components count as newly added. So a query with `changed` can find the copy and not its original.
- During a walk, a copy is like a spawned entity: it's alive at once, but has no components until the queue is applied. It then gets those that its original had at the call, without any changes to it that were still queued.
- A copy that's still queued can be copied in turn, and both start with the same components. A copy of a spawned entity that's still queued starts with none.

### Watches
A watch keeps what a game has outside the world, such as sprites or physics bodies, in step with its entities.
```cpp
ecs::Watch visible = world.create_watch(ecs::Filter().has(sprite).lacks(hidden));

// In each frame:
ecs::Report report = world.read_watch(visible);
for (const ecs::Departure& departure : report.departures) {
  renderer.release(departure.entity(), departure.get(sprite));  // Even if it was destroyed.
}
for (ecs::Entity entity : report.arrivals) renderer.show(entity, *world.get(entity, sprite));
```
- The arrivals are the entities that have started to match since the previous read, and still do. At the first read, that's all that match.
- The departures matched at the previous read, and have since lost a required component, gained one that's ruled out, or been destroyed. Queued changes count one at a time, as they're applied.
- An entity that left and came back is in both lists, so handle the departures first. One that came and went between two reads is in neither.
- A departure's `get` returns the value that the entity had just before it first stopped matching. It's refused for a component that isn't in the filter's `has`.
- If the game's `operator new` throws during a read, that counts as no read, and the next one has all that's happened. With ecs.h alone, get the same by allocating first, for the sizes that `ecs_World_report_size` gives.
- A report is the game's to keep. It stays the same while the game changes entities, drops the watch or destroys the world. With ecs.h alone, free it by `ecs_drop_Report`.

### Plugins
If a world is shared between a program and its plugins, link all of them with one shared build of the store, in place of libecs.a. That goes for a plugin that's loaded by `dlopen` too.
```sh
stet release ecs.stet --lib c --shared -o out
c++ -std=c++17 -O2 -Iinclude -Iout -fPIC -shared logic.cpp -Lout -lecs -Wl,-rpath,'$ORIGIN' -pthread -o out/liblogic.so
c++ -std=c++17 -O2 -Iinclude -Iout engine.cpp -Lout -llogic -lecs -Wl,-rpath,'$ORIGIN' -pthread -o out/game
```
Ship libecs.so beside them, and compile each against the headers of that build. They then get the answers of a single program.

Each file that's linked with libecs.a has its own copy of the store, and can only use the worlds that this copy made. A call on any other world is refused with `ecs_Problem_other_copy`, and changes nothing. These limits remain:
- With ecs.h alone, `is_alive`, `get`, `set` and `now` aren't refused, and the calls on batches may not be. They give the right answers. So does reading a report, with either header.
- Destroying a world or a report can't be refused. If another copy does it, both have to use the same allocator.
- Whatever isn't refused needs both copies to be the same version of the store.
- With ecs.h alone, another copy is only recognized by its random hash seed. That could miss, roughly once in millions of loads.
- A plugin that made a world, and is then reloaded at its old address, has a new copy that ecs.hpp can't tell from the old. It's treated as it would be with ecs.h alone.
- However a plugin is linked, destroy the reports that it read through ecs.hpp before it's unloaded.

## Speed
These are the best of 60 runs of hosts/cpp/load.cpp on one machine, with 10,000 entities in 256 tables, and about five components of 16 bytes on each.

| For each entity | Time |
|-|-|
| Reading and writing a component, by batch | 4 ns |
| The same, one entity at a time | 30 ns |
| Testing whether it changed | 5 ns |
| Adding or removing a component during a walk | 190 to 290 ns |

A frame that replaces ten sprites and reads a watch takes about 2 microseconds, whether there are 100 sprites or a million (hosts/cpp/watch_load.cpp). Each spawning, copy, destruction, addition and removal is tested against every watch's filter, so drop a watch that's no longer needed.

Copying an entity with five components takes about 110 ns, and spawning one and adding them by hand takes 310 (hosts/cpp/small_copy_load.cpp). With one component of 64 KB and ten copies in each frame, the two are level, at about 2 microseconds, or 4 in a walk (hosts/cpp/large_copy_load.cpp). Copying is no slower than building by hand, within these limits:
- A large copy is slower if its table has to grow. A hundred copies of 64 KB in each frame took 5 to 25 percent longer than by hand.
- A million small copies in one walk may take about half as long again as by hand.
- Copying an entity that has no components may take a few nanoseconds more than `spawn`.

Empty tables are kept for reuse, up to the limits below. If a game keeps passing through more sets of components than that, its tables have to be made again, and adding or removing takes six times as long or more.

## Memory
Memory follows what the world holds now, apart from a few megabytes of spare tables, and the room that NOTES.md grants. These are from `mallinfo2`, for games like those in hosts/cpp/memory_load.cpp.

| Game | While it's played | Once it's cleared |
|-|-|-|
| Sixteen components of 64 KB that gain and lose ten markers | 7 MB | 6 MB |
| 50,000 entities with random sets of 24 kinds, under 50 queries | 198 MB | 5 MB |
| 5,000 with random sets of 64 kinds, loaded in one walk | 43 MB | 3 MB |

## What's proved, and what's only tested
In short, the store's answers are proved, and the C++ around them is tested.

It's proved that a walk visits each match exactly once, that changing one component never alters another, and that a queued change never reaches a newer entity. So are the rules for queries, times of change, copies and watches, and that a refused call changes nothing. The proofs are about the Stet source behind ecs.h, for every call that returns.

The wrapper ecs.hpp is only tested. So are speed, real memory use, sharing a world with a plugin, and that every call finishes.

To check all of this, run `stet prove --thorough` and then `stet test --thorough --scripts`. The three lists below give the details.

### What's proved

**Walks and queries**
- A walk's batches have each entity that matched at its start exactly once, and no other, however old the query is. They stay the same until the walk ends.
- `count` is the number of entities that match.
- A query considers every living entity, apart from those whose spawning or copying is still queued.
- A walk or a query lasts until it's ended or dropped, and its id is never used again.

**Entities and components**
- Adding or removing one component never alters the bytes of another, on any entity, whether it's done at once or from the queue.
- `set`, and an `add` outside a walk, store the bytes that they're given, and `get` returns them until that component is written again, removed or destroyed.
- A batch's `get` and `set` do what `get` and `set` would for each of its entities, in their order.
- A spawned entity has no components. A new entity never gets the id of an earlier one, and a destroyed one never comes back.
- Two entities share a table exactly if they have the same components.
- Empty tables never outnumber the others by more than 1,024. Each table also estimates the spare room that it has beyond 2 KB, and between calls those estimates never add up to more than 4 MB. That they reflect real memory is only tested.

**Copies**
- A copy starts with exactly the components and bytes that its original had at the call. During a walk, it gets them when the queue is applied.
- Additions and removals that are still queued for the original aren't copied. So if the original is a spawned entity that's still queued, the copy starts with nothing. If it's a queued copy, the new one starts with what that one copied.
- Making a copy leaves the original and every other entity as they were, including their times of change.
- A change to one of the two never reaches the other, even while the copy is queued.

**The queue**
- Nothing gains or loses a component while a walk is open, and nothing is left in the queue when none is.
- When the last walk ends, each queued spawning, copy and destruction happens. On an entity that's still alive, the last `add` or `remove` that was queued for a component wins, and an `add` stores the bytes that it was given. Its other components are left as they were, or as they were copied.
- A queued change reaches no entity but the one that it was asked for.

**Changes**
- Nothing has changed since `now()`, and time never runs backward.
- A component that's added or written, even with the same bytes, has changed since every earlier moment. A copy's components count as added, and a queued `add` or copy counts from when it's applied. Nothing else alters a component's time of change.

**Watches**
- A game that starts with an empty set, and for each report removes the departures and then adds the arrivals, has exactly the entities that match at that read. It never removes one that's absent or adds one that's present.
- The departures are exactly those that matched at the previous read and have stopped since, even if only between two queued changes. The arrivals are exactly those that match now, apart from any that matched at the previous read and ever since. Neither list has an entity twice.
- A departure has the bytes that its own entity had just before it first stopped matching, even in the middle of the queue. It has them for the filter's required components, and no other.
- A watch only remembers entities that match now, or that matched at its previous read, however long ago that was.
- Making, reading or dropping a watch alters no other watch, no entity and no time of change.
- `report_size` gives the sizes of the lists that a read would, and changes nothing.
- A watch lasts until it's dropped, and its id is never used again.

**Refusals and ranges**
- A valid call is accepted, unless the world takes it to come from another copy of the store, or has used up its 2^32 places for entities, or for kinds of component. That a destroyed entity frees its place is only tested.
- A call that's refused changes nothing.
- Every call that's taken to come from another copy is refused for that reason, apart from `is_alive`, `get`, `set`, `now` and the calls on batches. The copy that made a world is never taken for another. That any other is recognized is only tested.
- No index, size or sum goes out of range, whatever ids and bytes a game passes, apart from the counters below.

The generated ecs.h lists `World`'s `every pub method` claims under "not proved". They are proved, for each method, as `stet prove ecs.stet --list-claims` shows. Stet's headers put any claim of that form there. A header from `stet build`, which proves nothing, puts every claim there.

### Where the proofs stop
- They're about the Stet source, and not the machine code or the C that wraps it.
- They assume that the game passes true pointers and sizes, uses a world from one thread at a time and through one copy of the store, and copies bytes out of the library before it passes them back.
- The counters of changes and of serial numbers are checked at run time, and would end the process at 2^63. So would running out of memory. The tallies of tables and their spare room are checked too, but memory would run out long before they could overflow.
- The library checks its own records at run time in two places: when it copies an entity outside a walk, and when it saves a departure's values. No claim says that those checks pass, and one that failed would end the process.

### What's only tested
- All of ecs.hpp, including the loop that takes `each` through a walk's batches, and the end of a walk that's left early. It's tested with g++, under sanitizers.
- Which reason is given for a refusal, apart from `other_copy`.
- That every call finishes.
- That a plugin gets a single program's answers or is refused, whether it's linked with the engine or loaded later. That's tested on Linux.
- That a read in which the game's allocator fails loses nothing.
- That memory follows what the world holds, whatever the size and number of its components, and that loading a level in a walk takes at most three times as much as outside one.
- That a watch's memory doesn't grow in a long game.
- That a read after the first takes about as long in a large world as in a small one.
- That copying an entity is no slower than making it by hand, within the noise of timing and the limits under Speed.
- That a report in C++ stays the same while the game plays on, and outlives its watch and its world.

## Where things are
| Path | What it has |
|-|-|
| include/ecs.hpp | The C++ interface |
| ecs.stet | The exports, and the claims behind the list above |
| terms.stet | The terms that those claims use |
| store/storage.stet | Which table and row each entity is in. Its parts in store/storage/ move entities, tidy the tables, and hold lemmas. |
| store/tables.stet, column.stet, layouts.stet | A table, one of its columns, and the numbering of sets of components |
| store/changes.stet, queue.stet | One structural change, and the queue where changes wait |
| store/ids.stet, queries.stet, watches.stet | Entities' ids, standing queries and watches |
| store/room.stet | How memory is given back, and the limits on what's kept |
| store/seal.stet | How a world recognizes another linked copy of the store |
| hosts/cpp/ | A small game (demo.cpp), the C++ tests, random games against a plain model, and tests of memory and load. The headers there are their shared helpers. |
| hosts/cpp/plugins/ | An engine and a plugin that share worlds. |
| test/ | Scripts that build and run the C++. Each runs the program that it's named for, and sanitized.sh runs all the others under sanitizers. |
| ecs.tests, store/*.tests | Examples of entities, queries and walks, and tests of the store's pieces |
| tests/model.tests | Generated games, played against a plain model |
| tests/copies.tests | Examples of copying an entity |
| tests/watches.tests | Examples of what a watch reports |
| proofs/found/ | Proofs that took a long search, which `stet prove` saves and reuses |
