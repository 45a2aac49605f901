// Shares worlds with a plugin, whose calls have to get a single program's answers. If it has its
// own linked store, they may be refused for that reason instead.
// Usage: engine PLUGIN one-store|own-store
#include <dlfcn.h>

#include <random>
#include <string_view>

#include "../expect.hpp"
#include "calls.hpp"

namespace {

const Side* plugin;
bool has_own_store;

// Whether a call was refused because it came through the wrong linked store, as it did.
bool is_turned_away(const Side& caller, const Answer& answer, const Side& maker = this_side) {
  return has_own_store && &caller != &maker && answer.refusal == ecs_Problem_other_copy;
}

void both_count_the_first_of_nine_queries() {
  ecs::World world;
  Call call{Verb::count};
  call.query = world.create_query({});
  for (int n = 0; n < 8; ++n) world.create_query({});
  world.spawn();

  Answer answer = plugin->through_hpp(world, call);
  EXPECT(is_turned_away(*plugin, answer) || answer.numbers == Numbers{1});
  EXPECT(world.count(call.query) == 1);
}

void they_take_turns_to_add_and_remove() {
  ecs::World world;
  std::vector<ecs::Entity> entities;
  std::vector<ecs::Component<int>> kinds;
  while (entities.size() < 200) entities.push_back(world.spawn());
  while (kinds.size() < 16) kinds.push_back(world.define<int>());

  std::mt19937 rng;
  std::optional<int> given[200][16];
  for (int step = 0; step < 200'000; ++step) {
    std::size_t who = rng() % 200, which = rng() % 16;
    std::optional<int>& value = given[who][which];
    const Side& side = step % 2 ? *plugin : this_side;
    Call call{value ? Verb::remove : Verb::add, entities[who], kinds[which], step};
    Answer answer = side.through_hpp(world, call);
    if (is_turned_away(side, answer)) continue;
    EXPECT(!answer.refusal);
    value = value ? std::nullopt : std::optional(step);
  }

  for (std::size_t who = 0; who < 200; ++who) {
    for (std::size_t which = 0; which < 16; ++which) {
      EXPECT(world.get(entities[who], kinds[which]) == given[who][which]);
    }
  }
}

// Draws any call, on ids that earlier calls gave out. Those that are dropped are drawn too.
class Dealer {
 public:
  explicit Dealer(unsigned seed) : rng_(seed) {}

  std::size_t below(std::size_t limit) { return rng_() % limit; }

  Call draw() {
    Call call{below(3) ? Verb(below(std::size_t(Verb::how_many))) : Verb::add};
    call.entity = recent(entities_);
    call.kind = ecs::Component<int>({std::uint32_t(below(6))});
    call.value = below(1000);
    call.query = recent(queries_);
    call.watch = recent(watches_);
    call.walk = recent(walks_);
    return call;
  }

  void learn(const Call& call, const Answer& answer, bool has_open_walks) {
    if (answer.refusal) return;
    const Numbers& id = answer.numbers;
    if (call.verb == Verb::spawn || call.verb == Verb::copy) {
      entities_.push_back({std::uint32_t(id[0]), std::uint32_t(id[1])});
    }
    if (call.verb == Verb::create_query) queries_.push_back({id[0]});
    if (call.verb == Verb::create_watch) watches_.push_back({id[0]});
    if (call.verb == Verb::begin_walk && has_open_walks) walks_.push_back({id[0], id[1]});
  }

  std::vector<ecs_Walk> take_walks() { return std::exchange(walks_, {}); }

 private:
  template <class Id>
  Id recent(const std::vector<Id>& ids) {
    return ids.empty() ? Id{} : ids[ids.size() - 1 - below(std::min<std::size_t>(ids.size(), 30))];
  }

  std::mt19937 rng_;
  std::vector<ecs::Entity> entities_;
  std::vector<ecs::Query> queries_;
  std::vector<ecs::Watch> watches_;
  std::vector<ecs_Walk> walks_;
};

bool operator==(const Answer& a, const Answer& b) {
  return a.refusal == b.refusal && a.numbers == b.numbers;
}

// In this game and the next, the twin is a single program's world. It gets each call that the
// shared one wasn't turned away from.
void any_call_through_hpp(unsigned seed, const Side& maker) {
  std::unique_ptr<ecs::World> shared(maker.make_world());
  ecs::World twin;
  Dealer dealer(seed);
  auto step = [&](ecs::Batch* batch, ecs::Batch* twins_batch) {
    Call call = dealer.draw();
    bool needs_batch = Verb::batch_entities <= call.verb && call.verb <= Verb::set_batch;
    if (needs_batch && !batch) return;

    const Side& caller = dealer.below(2) ? *plugin : this_side;
    call.batch = batch;
    Answer answer = caller.through_hpp(*shared, call);

    // Here the wrong store is always refused, even if it only reads.
    bool is_refused = is_turned_away(caller, answer, maker);
    EXPECT(is_refused == (has_own_store && &caller != &maker));
    if (is_refused) return;
    call.batch = twins_batch;
    EXPECT(answer == through_hpp(twin, call));
    dealer.learn(call, answer, false);
  };

  for (int round = 0; round < 100; ++round) {
    for (int n = 0; n < 50; ++n) step(nullptr, nullptr);
    if (&maker != &this_side) continue;

    ecs::Query all = shared->create_query({});
    twin.create_query({});
    if (shared->count(all) == 0) continue;
    shared->each_batch(all, [&](ecs::Batch batch) {
      twin.each_batch(all, [&](ecs::Batch twins_batch) {
        for (int n = 0; n < 50; ++n) step(&batch, &twins_batch);
        return false;
      });
      return false;
    });
  }
}

void any_call_through_h(unsigned seed) {
  ecs_World shared, twin;
  ecs_World_new(&shared);
  ecs_World_new(&twin);
  Dealer dealer(seed);
  for (int round = 0; round < 20; ++round) {
    for (int n = 0; n < 500; ++n) {
      Call call = dealer.draw();
      const Side& caller = dealer.below(2) ? *plugin : this_side;
      Answer answer = caller.through_h(&shared, call);
      if (is_turned_away(caller, answer)) continue;
      EXPECT(answer == through_h(&twin, call));
      dealer.learn(call, answer, true);
    }

    for (ecs_Walk walk : dealer.take_walks()) {
      Call call{Verb::end_walk};
      call.walk = walk;
      EXPECT(through_h(&shared, call) == through_h(&twin, call));
    }
  }
  ecs_drop_World(&shared);
  ecs_drop_World(&twin);
}

}  // namespace

int main(int argc, char** argv) {
  EXPECT(argc == 3);
  has_own_store = argv[2] == std::string_view("own-store");

  // If the engine was linked with the plugin, this finds the one that's loaded already.
  void* loaded = dlopen(argv[1], RTLD_NOW);
  EXPECT(loaded != nullptr);
  plugin = static_cast<const Side*>(dlsym(loaded, "logic"));

  both_count_the_first_of_nine_queries();
  they_take_turns_to_add_and_remove();
  for (unsigned seed = 0; seed < 10; ++seed) {
    any_call_through_h(seed);
    any_call_through_hpp(seed, this_side);
    any_call_through_hpp(seed, *plugin);
  }
}
