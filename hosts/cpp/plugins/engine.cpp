// Shares worlds with a plugin, whose calls have to get a single program's answers. If it has its own
// copy of the store, they may be refused for that reason instead.
// Usage: engine PLUGIN one-copy|own-copy
#include <dlfcn.h>

#include <cstdio>
#include <cstdlib>
#include <random>
#include <string_view>

#include "calls.hpp"

#define EXPECT(...) expect((__VA_ARGS__), #__VA_ARGS__, __LINE__)

namespace {

const Side* plugin;
bool has_own_copy;

void expect(bool holds, const char* condition, int line) {
  if (holds) return;
  std::fprintf(stderr, "engine.cpp:%d: expected %s\n", line, condition);
  std::exit(1);
}

bool is_turned_away(const Side& side, const Answer& answer) {
  if (&side != plugin || !has_own_copy || !answer.refusal) return false;
  ecs_Str reason = ecs_describe(*answer.refusal);
  return std::string_view(reason.data, reason.size).find("another copy") != std::string_view::npos;
}

void both_count_the_first_of_nine_queries() {
  ecs::World world;
  Call call{Verb::count};
  call.query = world.create_query({});
  for (int n = 0; n < 8; ++n) world.create_query({});
  world.spawn();

  Answer answer = plugin->through_hpp(world, call);
  EXPECT(is_turned_away(*plugin, answer) || answer.numbers == std::vector<std::int64_t>{1});
  EXPECT(world.count(call.query) == 1);
}

void they_take_turns_to_add_and_remove() {
  ecs::World world;
  std::vector<ecs::Entity> entities;
  std::vector<ecs::Component<int>> kinds;
  while (entities.size() < 200) entities.push_back(world.spawn());
  while (kinds.size() < 16) kinds.push_back(world.define<int>());

  std::mt19937 rng;
  std::optional<int> given[200][16];
  for (int step = 0; step < 200'000; ++step) {
    std::size_t who = rng() % 200, which = rng() % 16;
    std::optional<int>& value = given[who][which];
    const Side& side = step % 2 ? *plugin : this_side;
    Call call{value ? Verb::remove : Verb::add, entities[who], kinds[which], step};
    Answer answer = side.through_hpp(world, call);
    if (is_turned_away(side, answer)) continue;
    EXPECT(!answer.refusal);
    value = value ? std::nullopt : std::optional(step);
  }

  for (std::size_t who = 0; who < 200; ++who) {
    for (std::size_t which = 0; which < 16; ++which) {
      EXPECT(world.get(entities[who], kinds[which]) == given[who][which]);
    }
  }
}

}  // namespace

int main(int argc, char** argv) {
  EXPECT(argc == 3);
  has_own_copy = argv[2] == std::string_view("own-copy");

  // If the engine was linked with the plugin, this finds the one that's loaded already.
  void* loaded = dlopen(argv[1], RTLD_NOW);
  EXPECT(loaded != nullptr);
  plugin = static_cast<const Side*>(dlsym(loaded, "logic"));

  both_count_the_first_of_nine_queries();
  they_take_turns_to_add_and_remove();
}
