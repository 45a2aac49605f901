// Times copying an entity that has large components, and checks that it's no slower than spawning
// one and adding the same values by hand.
#include <cstdio>
#include <cstdlib>

#include "ecs.hpp"
#include "expect.hpp"
#include "timing.hpp"

namespace {

template <std::size_t size>
struct Blob { unsigned char bytes[size]; };

constexpr double noise = 1.2;

// Each frame makes some entities, and then destroys them outside the timing.
template <std::size_t size>
bool copying_keeps_up(int kinds, int each_frame, bool is_in_walk) {
  ecs::World world;
  ecs::Query all = world.create_query({});
  std::vector<ecs::Component<Blob<size>>> components;
  std::vector<Blob<size>> values(kinds);
  for (Blob<size>& value : values) {
    components.push_back(world.define<Blob<size>>());
    for (unsigned char& byte : value.bytes) byte = std::rand();
  }
  auto build = [&] {
    ecs::Entity entity = world.spawn();
    for (int kind = 0; kind < kinds; ++kind) world.add(entity, components[kind], values[kind]);
    return entity;
  };
  ecs::Entity original = build();

  std::vector<ecs::Entity> made(each_frame);
  auto [copied, by_hand] = run_race(3000 / each_frame, [&](bool is_by_hand) {
    double time = time_to_make(world, all, is_in_walk, each_frame, [&](std::size_t n) {
      made[n] = is_by_hand ? build() : world.copy(original);
    });
    for (ecs::Entity one : made) world.destroy(one);
    return time;
  });

  // Checking this in each frame would leave the values in the cache, and not the original.
  Blob<size> last = world.get(world.copy(original), components.back()).value();
  EXPECT(std::memcmp(&last, &values.back(), size) == 0);

  std::printf("%d of %zu KB, %d a frame%s: %.0f ns to copy, %.0f by hand\n", kinds, size >> 10,
              each_frame, is_in_walk ? ", in a walk" : "", copied, by_hand);
  return copied <= noise * by_hand;
}

// Where the bytes happen to lie can favor either side, so a race that's lost is run twice more.
template <std::size_t size>
void race(int kinds, int each_frame, bool is_in_walk) {
  auto run = [&] { return copying_keeps_up<size>(kinds, each_frame, is_in_walk); };
  EXPECT(run() || run() || run());
}

}  // namespace

int main() {
  for (bool is_in_walk : {false, true}) {
    // A table that has held 40 gives back its room after each frame, and one of 10 doesn't.
    for (int each_frame : {1, 10, 40}) {
      for (int kinds : {1, 2}) {
        race<4 << 10>(kinds, each_frame, is_in_walk);
        race<16 << 10>(kinds, each_frame, is_in_walk);
        race<64 << 10>(kinds, each_frame, is_in_walk);
      }
    }
  }
}
