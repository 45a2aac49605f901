// Times copying an entity, and checks that it's no slower than spawning one and adding the same
// components by hand. Usage: copy_load COPIES
#include <algorithm>
#include <chrono>
#include <cmath>
#include <cstdio>
#include <cstdlib>

#include "ecs.hpp"
#include "expect.hpp"

namespace {

struct Label { int kind, padding[3]; };

// Makes each entity like the one before, and returns the nanoseconds that one took. In a walk, that
// includes applying the queue.
double time_to_make(std::size_t copies, int kinds, bool is_in_walk, bool is_by_hand) {
  ecs::World world;
  std::vector<ecs::Component<Label>> labels;
  for (int kind = 0; kind < kinds; ++kind) labels.push_back(world.define<Label>());
  auto build = [&] {
    ecs::Entity entity = world.spawn();
    for (int kind = 0; kind < kinds; ++kind) world.add(entity, labels[kind], {kind, {}});
    return entity;
  };
  ecs::Entity latest = build();
  ecs::Query all = world.create_query({});
  auto make_all = [&](ecs::Entity) {
    for (std::size_t n = 0; n < copies; ++n) latest = is_by_hand ? build() : world.copy(latest);
  };

  auto start = std::chrono::steady_clock::now();
  is_in_walk ? world.each(all, make_all) : make_all(latest);
  std::chrono::duration<double, std::nano> spent = std::chrono::steady_clock::now() - start;

  EXPECT(world.count(all) == copies + 1);
  for (int kind = 0; kind < kinds; ++kind) {
    EXPECT(world.get(latest, labels[kind]).value().kind == kind);
  }
  return spent.count() / copies;
}

}  // namespace

int main(int argc, char** argv) {
  long copies = argc == 2 ? std::atol(argv[1]) : 0;
  if (copies <= 0) {
    std::fprintf(stderr, "usage: copy_load COPIES\n");
    return 2;
  }

  for (bool is_in_walk : {false, true}) {
    for (int kinds : {0, 1, 5, 20}) {
      // These are the quickest of several turns each, so a busy machine makes no difference.
      double copied = INFINITY, by_hand = INFINITY;
      for (int turn = 0; turn < 15; ++turn) {
        copied = std::min(copied, time_to_make(copies, kinds, is_in_walk, false));
        by_hand = std::min(by_hand, time_to_make(copies, kinds, is_in_walk, true));
      }

      std::printf("%d components%s: %.0f ns to copy, %.0f by hand\n", kinds,
                  is_in_walk ? ", in a walk" : "", copied, by_hand);

      // With one component or none the two do about the same work, so that allows for noise.
      EXPECT(copied < (kinds <= 1 ? 2 : 1) * by_hand);
    }
  }
}
