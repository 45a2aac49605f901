// Tests memory in games that are too large to play under sanitizers, as memory.cpp's are.
#include <cstring>
#include <functional>
#include <random>

#include "counting.hpp"
#include "expect.hpp"

namespace {

constexpr std::size_t allowance = 16'000'000;

struct Marker {};
struct Chunk { unsigned char bytes[64 << 10]; };

void chunks_gain_and_lose_markers() {
  ecs::World world;
  auto terrain = world.define<Chunk>();
  std::vector<ecs::Component<Marker>> markers;
  while (markers.size() < 10) markers.push_back(world.define<Marker>());
  ecs::Query all = world.create_query({});

  std::mt19937 rng;
  std::vector<Chunk> chunks(16);
  for (Chunk& chunk : chunks) {
    for (unsigned char& byte : chunk.bytes) byte = rng();
    world.add(world.spawn(), terrain, chunk);
  }

  for (int frame = 0; frame < 10'000; ++frame) {
    ecs::Component<Marker> marker = markers[rng() % 10];
    world.each(all, [&](ecs::Entity one) {
      Chunk chunk = world.get(one, terrain).value();
      EXPECT(std::memcmp(&chunk, &chunks.at(one.index), sizeof chunk) == 0);
      world.has(one, marker) ? world.remove(one, marker) : world.add(one, marker);
    });
    expect_under(allowance, "a game of sixteen chunks");
  }

  world.each(all, [&](ecs::Entity one) { world.destroy(one); });
  expect_under(allowance, "a game whose chunks are gone");
}

// Each of a level's entities has each kind with a chance of one in two. Each query asks for a kind.
struct Level { std::size_t entities, kinds, queries; bool starts_as_copies = false; };

// Returns the most that was held while the level was loaded.
std::size_t load_and_clear(Level level, bool is_in_walk) {
  ecs::World world;
  std::vector<ecs::Component<int>> kinds;
  while (kinds.size() < level.kinds) kinds.push_back(world.define<int>());
  std::vector<ecs::Query> queries;
  for (std::size_t n = 0; n < level.queries; ++n) {
    queries.push_back(world.create_query(ecs::Filter().has(kinds[n % level.kinds])));
  }
  ecs::Query all = world.create_query({});

  std::mt19937 rng;
  std::vector<std::size_t> owners(level.kinds);
  auto load = [&](ecs::Entity original) {
    for (std::size_t n = 0; n < level.entities; ++n) {
      ecs::Entity entity = level.starts_as_copies ? world.copy(original) : world.spawn();
      for (std::size_t kind = 0; kind < level.kinds; ++kind) {
        if (rng() % 2) continue;
        world.add(entity, kinds[kind], int(n));
        ++owners[kind];
      }
    }
  };
  ecs::Entity loader = world.spawn();
  world.add(loader, world.define<Marker>());
  most_held = 0;
  is_in_walk ? world.each(all, load) : load(loader);
  std::size_t peak = most_held;

  for (std::size_t n = 0; n < level.queries; ++n) {
    EXPECT(world.count(queries[n]) == owners[n % level.kinds]);
  }
  world.each(all, [&](ecs::Entity one) { world.destroy(one); });
  expect_under(allowance, "a cleared level of " + std::to_string(level.entities));
  for (ecs::Query query : queries) EXPECT(world.count(query) == 0);
  return peak;
}

void load_both_ways(Level level) {
  std::size_t outside = load_and_clear(level, false), inside = load_and_clear(level, true);
  std::printf("%zu entities of %zu kinds: %.1f MB to load, and %.1f MB in a walk\n", level.entities,
              level.kinds, outside / 1e6, inside / 1e6);
  EXPECT(inside <= 3 * outside);
}

// A level has about 100,000 components, on many small entities or a few wide ones.
Level some_level(unsigned seed) {
  std::mt19937 rng(seed);
  std::size_t kinds = 16 + rng() % (8 << seed);
  return {200'000 / kinds, kinds, rng() % 100, seed % 2 == 1};
}

// None of these leaves any room behind, however many there were at once.
void queries_watches_and_walks_come_and_go() {
  ecs::World world;
  ecs::Query all = world.create_query({});
  world.spawn();
  std::size_t before = bytes_held;
  auto come_and_go = [&](auto make, auto drop) {
    std::vector<decltype(make())> made;
    while (made.size() < 20'000) made.push_back(make());
    for (auto& one : made) drop(one);
    expect_under(before + 100'000, "a world whose queries or watches are gone");
  };
  come_and_go([&] { return world.create_query({}); }, [&](auto one) { world.drop_query(one); });
  come_and_go([&] { return world.create_watch({}); }, [&](auto one) { world.drop_watch(one); });

  std::function<void(int)> nest = [&](int depth) {
    world.each(all, [&](ecs::Entity) { depth > 0 ? nest(depth - 1) : void(); });
  };
  nest(5000);
  expect_under(before + 100'000, "a world whose walks are gone");
}

// A crowd of some size, whose entities have some number of components of some size.
struct Crowd { std::size_t entities, kinds, width; };

// The crowd passes through many sets of markers, and may leave a straggler behind in each. Whatever
// its shape, the world holds no more than the allowance and the room that NOTES.md grants.
void a_crowd_wanders(Crowd crowd, unsigned seed) {
  ecs_World world;
  ecs_World_new(&world);
  auto define = [&](std::size_t width) { return ecs_World_define_component(&world, width).ok; };
  std::vector<ecs_Component> markers;
  while (markers.size() < 12) markers.push_back(define(0));
  ecs_Filter anything{};
  ecs::Query all = ecs_World_create_query(&world, &anything).ok;

  std::vector<std::uint8_t> value(crowd.width);
  std::vector<ecs::Entity> movers{ecs_World_spawn(&world).ok};
  for (std::size_t n = 0; n < crowd.kinds; ++n) {
    ecs_Component kind = define(crowd.width);
    ecs::detail::checked(ecs_World_add(&world, &movers[0], &kind, {value.data(), value.size()}));
  }
  while (movers.size() < crowd.entities) movers.push_back(ecs_World_copy(&world, &movers[0]).ok);

  // A table may have room for four times its rows, and a list for twice what it has held.
  std::size_t entity_room = 8 * (crowd.kinds * (crowd.width + 8) + 8) + 256 * (crowd.kinds + 12);
  std::size_t alive = movers.size();
  std::string game = "the crowd with seed " + std::to_string(seed);
  std::mt19937 rng(seed);
  for (int frame = 0; frame < 1000; ++frame) {
    if (seed % 2 && frame % 10 == 0) {
      ecs::detail::checked(ecs_World_copy(&world, &movers[0]));
      ++alive;
    }

    ecs::Tick start{};
    std::optional<ecs_Walk> walk;
    if (rng() % 2) walk = ecs_World_begin_walk(&world, &all, &start).ok;
    ecs_Component marker = markers[rng() % markers.size()];
    for (const ecs::Entity& one : movers) {
      bool has_it = ecs_World_get(&world, &one, &marker).is_some;
      ecs::detail::checked(has_it ? ecs_World_remove(&world, &one, &marker)
                                  : ecs_World_add(&world, &one, &marker, {}));
    }
    if (walk) ecs::detail::checked(ecs_World_end_walk(&world, &*walk));
    expect_under(allowance + alive * entity_room, game);
  }
  ecs_drop_World(&world);
}

// Each entity has up to 256 KB, as one large component or as many small ones.
Crowd some_crowd(unsigned seed) {
  std::mt19937 rng(seed);
  std::size_t kinds = std::size_t(1) << rng() % 9;
  return {1 + rng() % 20, kinds, (std::size_t(256) << 10 >> rng() % 12) / kinds};
}

}  // namespace

int main() {
  ecs_use_allocator(&counting_allocator);
  chunks_gain_and_lose_markers();
  load_and_clear({50'000, 24, 50}, false);
  load_both_ways({5000, 64, 0});
  load_and_clear({3000, 16, 2000}, false);  // Each query remembers the empty tables that are kept.
  for (unsigned seed = 0; seed < 6; ++seed) load_both_ways(some_level(seed));
  queries_watches_and_walks_come_and_go();
  for (unsigned seed = 0; seed < 16; ++seed) a_crowd_wanders(some_crowd(seed), seed);
  a_crowd_wanders({16, 1, 256 << 10}, 17);  // Each straggler is left with the room of sixteen.
  a_crowd_wanders({1, 1000, 0}, 18);        // The tables are large even with no room for rows.
}
