// Times copying an entity that has small components, and checks that it's no slower than spawning
// one and adding the same components by hand. Usage: small_copy_load COPIES
#include <cstdio>
#include <cstdlib>

#include "ecs.hpp"
#include "expect.hpp"
#include "timing.hpp"

namespace {

struct Label { int kind, padding[3]; };

// Each turn has a new world, and makes each entity like the one before.
double time_turn(std::size_t copies, int kinds, bool is_in_walk, bool is_by_hand) {
  ecs::World world;
  std::vector<ecs::Component<Label>> labels;
  for (int kind = 0; kind < kinds; ++kind) labels.push_back(world.define<Label>());
  auto build = [&] {
    ecs::Entity entity = world.spawn();
    for (int kind = 0; kind < kinds; ++kind) world.add(entity, labels[kind], {kind, {}});
    return entity;
  };
  ecs::Entity latest = build();
  ecs::Query all = world.create_query({});
  double time = time_to_make(world, all, is_in_walk, copies, [&](std::size_t) {
    latest = is_by_hand ? build() : world.copy(latest);
  });

  EXPECT(world.count(all) == copies + 1);
  for (int kind = 0; kind < kinds; ++kind) {
    EXPECT(world.get(latest, labels[kind]).value().kind == kind);
  }
  return time;
}

}  // namespace

int main(int argc, char** argv) {
  long copies = argc == 2 ? std::atol(argv[1]) : 0;
  if (copies <= 0) {
    std::fprintf(stderr, "usage: small_copy_load COPIES\n");
    return 2;
  }

  for (bool is_in_walk : {false, true}) {
    for (int kinds : {0, 1, 5, 20}) {
      auto [copied, by_hand] = run_race(15, [&](bool is_by_hand) {
        return time_turn(copies, kinds, is_in_walk, is_by_hand);
      });
      std::printf("%d components%s: %.0f ns to copy, %.0f by hand\n", kinds,
                  is_in_walk ? ", in a walk" : "", copied, by_hand);

      // With one component or none the two do about the same work, so that allows for noise.
      EXPECT(copied < (kinds <= 1 ? 2 : 1) * by_hand);
    }
  }
}
