// Tests memory in games that are too large to play under sanitizers, as memory.cpp's are.
#include <cstring>
#include <random>

#include "counting.hpp"

namespace {

constexpr std::size_t allowance = 16'000'000;

struct Marker {};
struct Chunk { unsigned char bytes[64 << 10]; };

void chunks_gain_and_lose_markers() {
  ecs::World world;
  auto terrain = world.define<Chunk>();
  std::vector<ecs::Component<Marker>> markers;
  while (markers.size() < 10) markers.push_back(world.define<Marker>());
  ecs::Query all = world.create_query({});

  std::mt19937 rng;
  std::vector<Chunk> chunks(16);
  for (Chunk& chunk : chunks) {
    for (unsigned char& byte : chunk.bytes) byte = rng();
    world.add(world.spawn(), terrain, chunk);
  }

  for (int frame = 0; frame < 10'000; ++frame) {
    ecs::Component<Marker> marker = markers[rng() % 10];
    world.each(all, [&](ecs::Entity one) {
      Chunk chunk = world.get(one, terrain).value();
      expect(std::memcmp(&chunk, &chunks.at(one.index), sizeof chunk) == 0, "bytes in a chunk");
      world.has(one, marker) ? world.remove(one, marker) : world.add(one, marker);
    });
    expect_under(allowance, "a game of sixteen chunks");
  }

  world.each(all, [&](ecs::Entity one) { world.destroy(one); });
  expect_under(allowance, "a game whose chunks are gone");
}

}  // namespace

int main() {
  ecs_use_allocator(&counting_allocator);
  chunks_gain_and_lose_markers();
}
