// Times a frame in which ten sprites are replaced and a watch is read, and checks that it takes
// about as long in a large world as in a small one. Usage: watch_load SPRITES
#include <algorithm>
#include <cmath>
#include <cstdio>
#include <cstdlib>
#include <deque>

#include "ecs.hpp"
#include "expect.hpp"
#include "timing.hpp"

namespace {

struct Sprite { ecs::Entity owner; };

constexpr std::size_t replaced = 10, small_world = 100;

// Returns microseconds. It's the quickest of many frames, so a busy machine makes no difference.
double frame_time(std::size_t sprites) {
  ecs::World world;
  auto sprite = world.define<Sprite>();
  std::deque<ecs::Entity> alive;
  auto spawn = [&] {
    alive.push_back(world.spawn());
    world.add(alive.back(), sprite, {alive.back()});
  };
  while (alive.size() < sprites) spawn();
  ecs::Watch drawn = world.create_watch(ecs::Filter().has(sprite));
  EXPECT(world.read_watch(drawn).arrivals.size() == sprites);

  auto play_frame = [&] {
    for (std::size_t n = 0; n < replaced; ++n) {
      world.destroy(alive.front());
      alive.pop_front();
      spawn();
    }

    ecs::Report report = world.read_watch(drawn);
    EXPECT(report.departures.size() == replaced && report.arrivals.size() == replaced);
    for (const ecs::Departure& departure : report.departures) {
      EXPECT(departure.get(sprite).owner == departure.entity());
    }
  };

  double quickest = INFINITY;
  for (int frame = 0; frame < 2000; ++frame) {
    quickest = std::min(quickest, nanoseconds_for(play_frame) / 1000);
  }

  std::printf("replace %zu of %zu sprites, read a watch: %.1f us\n", replaced, sprites, quickest);
  return quickest;
}

}  // namespace

int main(int argc, char** argv) {
  long requested = argc == 2 ? std::atol(argv[1]) : 0;
  if (requested < long(small_world)) {
    std::fprintf(stderr, "usage: watch_load SPRITES, with at least %zu\n", small_world);
    return 2;
  }

  double small = frame_time(small_world);
  EXPECT(frame_time(requested) < 5 * small);
}
