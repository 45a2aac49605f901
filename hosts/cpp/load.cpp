// Times each kind of call on a large world, and checks the answers. Usage: load ENTITIES
#include <cstdio>
#include <cstdlib>

#include "ecs.hpp"
#include "expect.hpp"
#include "timing.hpp"

namespace {

// Each value says whose it is, so one that lands in the wrong row or column is noticed.
struct Label { ecs::Entity owner; int kind, writes; };

// Entity n has the kinds that are set in its low bits, which spreads them over 256 tables.
constexpr int kinds = 8;

template <class Work>
void timed(const char* name, std::size_t entities, Work work) {
  std::printf("%-32s %7.1f ns an entity\n", name, nanoseconds_for(work) / entities);
}

}  // namespace

int main(int argc, char** argv) {
  long requested = argc == 2 ? std::atol(argv[1]) : 0;
  if (requested <= 0) {
    std::fprintf(stderr, "usage: load ENTITIES\n");
    return 2;
  }

  std::size_t size = requested;
  ecs::World world;
  std::vector<ecs::Component<Label>> labels;
  for (int kind = 0; kind < kinds; ++kind) labels.push_back(world.define<Label>());
  ecs::Component<Label> common = world.define<Label>(), extra = world.define<Label>();
  ecs::Query all = world.create_query(ecs::Filter().has(common));
  ecs::Query changed = world.create_query(ecs::Filter().changed(common));
  std::vector<ecs::Entity> entities(size);

  timed("spawn with about 5 components", size, [&] {
    for (std::size_t n = 0; n < size; ++n) {
      ecs::Entity entity = entities[n] = world.spawn();
      world.add(entity, common, {entity, kinds, 0});
      for (int kind = 0; kind < kinds; ++kind) {
        if (n >> kind & 1) world.add(entity, labels[kind], {entity, kind, 0});
      }
    }
  });

  timed("get and set, one at a time", size, [&] {
    world.each(all, [&](ecs::Entity entity) {
      Label label = *world.get(entity, common);
      ++label.writes;
      world.set(entity, common, label);
    });
  });

  timed("get and set, by batch", size, [&] {
    world.each_batch(all, [&](ecs::Batch batch) {
      std::vector<Label> values = batch.get(common);
      for (Label& label : values) ++label.writes;
      batch.set(common, values);
    });
  });

  ecs::Tick moment = world.now();
  for (std::size_t n = 0; n < size; n += 101) {
    world.set(entities[n], common, *world.get(entities[n], common));
  }

  timed("queued add", size, [&] {
    world.each(all, [&](ecs::Entity entity) { world.add(entity, extra); });
  });
  timed("queued remove", size, [&] {
    world.each(all, [&](ecs::Entity entity) { world.remove(entity, extra); });
  });
  timed("find the 1% that changed", size, [&] {
    EXPECT(world.count(changed, moment) == (size + 100) / 101);
  });

  for (std::size_t n = 0; n < size; ++n) {
    EXPECT(world.get(entities[n], common)->writes == 2);
    for (int kind = 0; kind < kinds; ++kind) {
      std::optional<Label> label = world.get(entities[n], labels[kind]);
      EXPECT(label.has_value() == bool(n >> kind & 1));
      EXPECT(!label || (label->owner == entities[n] && label->kind == kind));
    }
  }

  timed("queued destroy", size, [&] {
    world.each(all, [&](ecs::Entity entity) { world.destroy(entity); });
  });
  EXPECT(world.count(all) == 0);
}
