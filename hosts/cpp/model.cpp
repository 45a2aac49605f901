// Plays random games through ecs.hpp, beside a plain model. tests/model.tests does that for the
// exports, so this is about what the header adds: typed values, and visitors that change the world,
// start other walks, stop early or throw, and a game's allocator that fails.
#include <algorithm>
#include <climits>
#include <map>
#include <random>
#include <set>
#include <tuple>
#include <variant>

#include "ecs.hpp"
#include "expect.hpp"
#include "failing.hpp"

namespace {

using Bytes = std::vector<unsigned char>;
using Entities = std::set<ecs::Entity>;

// The model knows a component by the order in which it was defined.
using Kind = std::size_t;

struct Wants { std::vector<Kind> has, lacks, changed; };

// The model has no tables and keeps no queries. Its time goes up by one at each step.
struct Model {
  struct Part { Bytes bytes; int changed_at; };
  // A copy gets its `inherited` parts when it appears.
  struct Creature { bool is_findable = false; std::map<Kind, Part> parts, inherited; };
  enum Verb { appear, die, gain, lose };
  struct Wish { Verb verb; ecs::Entity entity; Kind kind = 0; Bytes bytes = {}; };

  // `unbroken` has those that have matched ever since the last read. `left` has the others that
  // matched then, as they were just before they first stopped.
  struct Lookout {
    ecs::Watch watch;
    Wants wants;
    Entities unbroken = {};
    std::map<ecs::Entity, Creature> left = {};
  };

  std::map<ecs::Entity, Creature> creatures;
  std::vector<Wish> wishes;
  std::vector<Lookout> lookouts;
  int time = 0;

  void grant_wishes() {
    for (const Wish& wish : wishes) {
      if (!creatures.count(wish.entity)) continue;
      Creature before = creatures.at(wish.entity);
      switch (wish.verb) {
        case appear:
          creatures.at(wish.entity).is_findable = true;
          for (const auto& [kind, part] : before.inherited) write(wish.entity, kind, part.bytes);
          break;
        case die: creatures.erase(wish.entity); break;
        case gain: write(wish.entity, wish.kind, wish.bytes); break;
        case lose: creatures.at(wish.entity).parts.erase(wish.kind); break;
      }
      for (Lookout& lookout : lookouts) {
        if (matches(lookout.wants, 0).count(wish.entity)) continue;
        if (lookout.unbroken.erase(wish.entity)) lookout.left[wish.entity] = before;
      }
    }
    wishes.clear();
  }

  void write(ecs::Entity entity, Kind kind, const Bytes& bytes) {
    creatures.at(entity).parts[kind] = {bytes, time};
  }

  std::optional<Bytes> bytes(ecs::Entity entity, Kind kind) const {
    if (!creatures.count(entity) || !creatures.at(entity).parts.count(kind)) return std::nullopt;
    return creatures.at(entity).parts.at(kind).bytes;
  }

  Entities matches(const Wants& wants, int since) const {
    Entities found;
    for (const auto& [entity, creature] : creatures) {
      const auto& parts = creature.parts;
      auto has = [&](Kind kind) { return parts.count(kind) > 0; };
      auto changed = [&](Kind kind) { return has(kind) && parts.at(kind).changed_at > since; };
      if (creature.is_findable && std::all_of(wants.has.begin(), wants.has.end(), has) &&
          std::none_of(wants.lacks.begin(), wants.lacks.end(), has) &&
          (wants.changed.empty() ||
           std::any_of(wants.changed.begin(), wants.changed.end(), changed))) {
        found.insert(entity);
      }
    }
    return found;
  }
};

// These have no padding, so all of their bytes can be compared.
struct Marker {};
template <std::size_t size, std::size_t alignment = 1>
struct alignas(alignment) Blob { unsigned char bytes[size]; };

using AnyComponent = std::variant<ecs::Component<Marker>, ecs::Component<Blob<1>>,
    ecs::Component<Blob<7>>, ecs::Component<Blob<64, 32>>, ecs::Component<Blob<300, 4>>>;

Bytes bytes_in(Marker) { return {}; }

template <std::size_t size, std::size_t alignment>
Bytes bytes_in(const Blob<size, alignment>& blob) { return {blob.bytes, blob.bytes + size}; }

// A visitor throws this to leave its walk.
struct Escape {};

class Game {
 public:
  explicit Game(unsigned seed) : rng_(seed) {}

  void play(int steps) {
    define();
    spawn();
    model_.grant_wishes();
    create_query();
    for (steps_left_ = steps; steps_left_ > 0;) step();
  }

 private:
  std::size_t below(std::size_t limit) { return rng_() % limit; }

  // Recent entities are the likeliest to be alive.
  ecs::Entity some_entity() {
    return entities_[entities_.size() - 1 - below(std::min<std::size_t>(entities_.size(), 24))];
  }

  template <class T>
  T some_value(ecs::Component<T>) {
    T value{};
    if constexpr (!std::is_empty_v<T>) {
      for (unsigned char& byte : value.bytes) byte = below(256);
    }
    return value;
  }

  // Calls use(kind, component), with the component's own type.
  template <class Use>
  void with_some_component(Use use) {
    Kind kind = below(components_.size());
    std::visit([&](auto component) { use(kind, component); }, components_[kind]);
  }

  void step() {
    --steps_left_;
    moments_.push_back({world_.now(), model_.time++});
    std::size_t roll = below(130);
    if (roll < 1) define();
    else if (roll < 15) spawn();
    else if (roll < 22) destroy();
    else if (roll < 55) add();
    else if (roll < 65) remove();
    else if (roll < 80) set();
    else if (roll < 85) create_query();
    else if (roll < 88) drop_query();
    else if (roll < 100) walk();
    else if (roll < 102) create_watch();
    else if (roll < 103) drop_watch();
    else if (roll < 112) read_watch();
    else if (roll < 120) copy();
    else run_short_of_memory();
    if (open_walks_ == 0) model_.grant_wishes();
    compare();
  }

  void define() {
    switch (below(5)) {
      case 0: return components_.push_back(world_.define<Marker>());
      case 1: return components_.push_back(world_.define<Blob<1>>());
      case 2: return components_.push_back(world_.define<Blob<7>>());
      case 3: return components_.push_back(world_.define<Blob<64, 32>>());
      default: return components_.push_back(world_.define<Blob<300, 4>>());
    }
  }

  void spawn() { welcome(world_.spawn(), {}); }

  void copy() {
    ecs::Entity entity = some_entity();
    if (!model_.creatures.count(entity)) {
      return EXPECT(refusal_of([&] { world_.copy(entity); }) == ecs_Problem_dead_entity);
    }
    const Model::Creature& original = model_.creatures.at(entity);
    auto inherited = original.is_findable ? original.parts : original.inherited;
    welcome(world_.copy(entity), {false, {}, inherited});
  }

  void welcome(ecs::Entity entity, const Model::Creature& creature) {
    EXPECT(std::count(entities_.begin(), entities_.end(), entity) == 0);
    entities_.push_back(entity);
    model_.creatures[entity] = creature;
    model_.wishes.push_back({Model::appear, entity});
  }

  template <class Call>
  void ask(Model::Wish wish, Call call) {
    if (!model_.creatures.count(wish.entity)) {
      return EXPECT(refusal_of(call) == ecs_Problem_dead_entity);
    }
    call();
    model_.wishes.push_back(wish);
  }

  void destroy() {
    ecs::Entity entity = some_entity();
    ask({Model::die, entity}, [&] { world_.destroy(entity); });
  }

  void add() {
    ecs::Entity entity = some_entity();
    with_some_component([&](Kind kind, auto component) {
      auto value = some_value(component);
      auto call = [&] { world_.add(entity, component, value); };
      ask({Model::gain, entity, kind, bytes_in(value)}, call);
    });
  }

  void remove() {
    ecs::Entity entity = some_entity();
    with_some_component([&](Kind kind, auto component) {
      ask({Model::lose, entity, kind}, [&] { world_.remove(entity, component); });
    });
  }

  void set() {
    ecs::Entity entity = some_entity();
    with_some_component([&](Kind kind, auto component) {
      auto value = some_value(component);
      auto refusal = refusal_of([&] { world_.set(entity, component, value); });
      if (!model_.creatures.count(entity)) return EXPECT(refusal == ecs_Problem_dead_entity);
      if (!model_.bytes(entity, kind)) return EXPECT(refusal == ecs_Problem_missing_component);
      EXPECT(!refusal);
      model_.write(entity, kind, bytes_in(value));
    });
  }

  std::pair<ecs::Filter, Wants> some_filter(bool may_ask_for_changes) {
    ecs::Filter filter;
    Wants wants;
    while (below(2)) {
      with_some_component([&](Kind kind, auto component) {
        switch (below(may_ask_for_changes ? 3 : 2)) {
          case 0: filter.has(component); return wants.has.push_back(kind);
          case 1: filter.lacks(component); return wants.lacks.push_back(kind);
          default: filter.changed(component); return wants.changed.push_back(kind);
        }
      });
    }
    return {filter, wants};
  }

  void create_query() {
    auto [filter, wants] = some_filter(true);
    queries_.push_back({world_.create_query(filter), wants});
  }

  // This may drop a query that's being walked over.
  void drop_query() {
    if (queries_.size() == 1) return;
    auto chosen = queries_.begin() + below(queries_.size());
    ecs::Query query = chosen->first;
    queries_.erase(chosen);
    world_.drop_query(query);
    EXPECT(refusal_of([&] { world_.each(query, [](ecs::Entity) {}); }) ==
           ecs_Problem_unknown_query);
  }

  void create_watch() {
    auto [filter, wants] = some_filter(false);
    model_.lookouts.push_back({world_.create_watch(filter), wants});
  }

  void drop_watch() {
    if (model_.lookouts.empty()) return;
    auto chosen = model_.lookouts.begin() + below(model_.lookouts.size());
    world_.drop_watch(chosen->watch);
    EXPECT(refusal_of([&] { world_.read_watch(chosen->watch); }) == ecs_Problem_unknown_watch);
    model_.lookouts.erase(chosen);
  }

  // The game plays on while it goes through the report, and may read or drop the same watch.
  void read_watch(int allocations = INT_MAX) {
    if (model_.lookouts.empty()) return;
    Model::Lookout& chosen = model_.lookouts[below(model_.lookouts.size())];
    ecs::Report report;
    if (runs_out(allocations, [&] { report = world_.read_watch(chosen.watch); })) return;

    Entities matching = model_.matches(chosen.wants, 0);
    Model::Lookout expected = std::exchange(chosen, {chosen.watch, chosen.wants, matching});
    const std::vector<Kind>& required = expected.wants.has;
    for (const ecs::Departure& departure : report.departures) {
      if (steps_left_ > 0) step();
      auto left = expected.left.extract(departure.entity());
      EXPECT(!left.empty());
      with_some_component([&](Kind kind, auto component) {
        if (std::count(required.begin(), required.end(), kind) == 0) {
          return EXPECT(refusal_of([&] { departure.get(component); }) == ecs_Problem_not_required);
        }
        EXPECT(bytes_in(departure.get(component)) == left.mapped().parts.at(kind).bytes);
      });
    }
    for (ecs::Entity arrival : report.arrivals) EXPECT(expected.unbroken.insert(arrival).second);
    EXPECT(expected.left.empty() && expected.unbroken == matching);
  }

  // The model hears nothing of a call that runs out of the game's memory, so it disagrees later if
  // that changed anything.
  void run_short_of_memory() {
    int allocations = below(4);
    ecs::Filter filter;
    Wants wants;
    std::tie(filter, wants) = some_filter(false);
    switch (below(4)) {
      case 0:
        return read_watch(allocations);
      case 1: {
        ecs::Query query;
        if (runs_out(allocations, [&] { query = world_.create_query(filter); })) return;
        return queries_.push_back({query, wants});
      }
      case 2: {
        ecs::Watch watch;
        if (runs_out(allocations, [&] { watch = world_.create_watch(filter); })) return;
        return model_.lookouts.push_back({watch, wants});
      }
      default:
        runs_out(allocations, [&] { world_.each(queries_[0].first, [](ecs::Entity) {}); });
    }
  }

  void walk() {
    if (open_walks_ == 3) return;
    auto [query, wants] = queries_[below(queries_.size())];
    auto [tick, time] = moments_[below(moments_.size())];
    Entities unvisited = model_.matches(wants, time);
    EXPECT(world_.count(query, tick) == unvisited.size());

    bool has_stopped = false;
    auto visit = [&](ecs::Entity entity) {
      EXPECT(!has_stopped && unvisited.erase(entity) == 1);
      if (steps_left_ > 0 && below(4) == 0) step();
      has_stopped = below(60) == 0;
      if (has_stopped && below(2)) throw Escape{};
      return !has_stopped;
    };

    ++open_walks_;
    try {
      if (below(2)) {
        world_.each(query, tick, visit);
      } else {
        world_.each_batch(query, tick, [&](ecs::Batch batch) {
          rewrite(batch);
          std::vector<ecs::Entity> entities = batch.entities();
          return std::all_of(entities.begin(), entities.end(), visit);
        });
      }
    } catch (Escape) {
    }
    --open_walks_;
    EXPECT(has_stopped || unvisited.empty());
  }

  void rewrite(ecs::Batch batch) {
    std::vector<ecs::Entity> entities = batch.entities();
    EXPECT(!entities.empty() && batch.size() == entities.size());
    with_some_component([&](Kind kind, auto component) {
      if (!model_.bytes(entities[0], kind)) {
        return EXPECT(refusal_of([&] { batch.get(component); }) == ecs_Problem_missing_component);
      }

      auto values = batch.get(component);
      EXPECT(values.size() == entities.size());
      for (std::size_t n = 0; n < values.size(); ++n) {
        EXPECT(bytes_in(values[n]) == model_.bytes(entities[n], kind));
        values[n] = some_value(component);
        model_.write(entities[n], kind, bytes_in(values[n]));
      }
      batch.set(component, values);
    });
  }

  void compare() {
    for (ecs::Entity entity : entities_) {
      EXPECT(world_.is_alive(entity) == (model_.creatures.count(entity) > 0));
      for (Kind kind = 0; kind < components_.size(); ++kind) {
        std::visit([&](auto component) {
          auto value = world_.get(entity, component);
          std::optional<Bytes> expected = model_.bytes(entity, kind);
          EXPECT(world_.has(entity, component) == expected.has_value());
          EXPECT(value ? bytes_in(*value) == expected : !expected);
        }, components_[kind]);
      }
    }
  }

  std::mt19937 rng_;
  ecs::World world_;
  Model model_;
  std::vector<AnyComponent> components_;
  std::vector<ecs::Entity> entities_;  // This includes the dead.
  std::vector<std::pair<ecs::Query, Wants>> queries_;
  std::vector<std::pair<ecs::Tick, int>> moments_;  // The world's and the model's, at each step.
  int open_walks_ = 0, steps_left_ = 0;
};

}  // namespace

int main() {
  for (unsigned seed = 0; seed < 40; ++seed) {
    failure_note = "The game's seed is " + std::to_string(seed) + ".";
    Game(seed).play(740);
  }
}
