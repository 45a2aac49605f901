// Tests the library as a game sees it, through ecs.hpp.
#include <set>

#include "ecs.hpp"
#include "expect.hpp"
#include "failing.hpp"

namespace {

struct Health { int points; };
struct alignas(32) Velocity { double x, y, z; };
struct Frozen {};

struct Game : ecs::World {
  ecs::Component<Health> health = define<Health>();
  ecs::Component<Velocity> velocity = define<Velocity>();
  ecs::Component<Frozen> frozen = define<Frozen>();

  ecs::Entity spawn_with_health(int points) {
    ecs::Entity entity = spawn();
    add(entity, health, {points});
    return entity;
  }
};

void values_survive_a_move_between_tables() {
  Game game;
  ecs::Entity wolf = game.spawn_with_health(9);
  game.add(wolf, game.velocity, {1.5, -2, 3});
  game.add(wolf, game.frozen);
  game.set(wolf, game.health, {8});
  EXPECT(game.get(wolf, game.health)->points == 8 && game.get(wolf, game.frozen));

  game.remove(wolf, game.health);
  EXPECT(!game.has(wolf, game.health) && game.has(wolf, game.frozen));
  Velocity velocity = *game.get(wolf, game.velocity);
  EXPECT(velocity.x == 1.5 && velocity.y == -2 && velocity.z == 3);
}

// Some math libraries do this, so that a vector can be passed as an array of floats.
struct Direction {
  float x, y, z;
  float* operator&() { return &x; }
  const float* operator&() const { return &x; }
};

void a_component_may_overload_its_address() {
  Game game;
  auto facing = game.define<Direction>();
  ecs::Entity wolf = game.spawn();
  game.add(wolf, facing, {1, 2, 3});
  EXPECT(game.get(wolf, facing)->z == 3);
  game.set(wolf, facing, {4, 5, 6});
  EXPECT(game.get(wolf, facing)->z == 6);
}

void a_refusal_is_an_exception() {
  Game game;
  ecs::Entity wolf = game.spawn();
  EXPECT(refusal_of([&] { game.set(wolf, game.health, {1}); }) == ecs_Problem_missing_component);

  game.destroy(wolf);
  EXPECT(!game.is_alive(wolf) && !game.is_alive(ecs::Entity{}));
  EXPECT(refusal_of([&] { game.add(wolf, game.frozen); }) == ecs_Problem_dead_entity);
  EXPECT(ecs::Error(ecs_Problem_dead_entity).what() == std::string("the entity isn't alive"));
}

void another_worlds_component_cannot_overrun_a_value() {
  Game game;
  ecs::Entity wolf = game.spawn_with_health(9);
  ecs::Component<Velocity> foreign = ecs::World().define<Velocity>();
  EXPECT(refusal_of([&] { game.get(wolf, foreign); }) == ecs_Problem_wrong_size);
  EXPECT(refusal_of([&] { game.set(wolf, foreign, {}); }) == ecs_Problem_wrong_size);
}

// The world has a first entity, component, query and watch, for an unset id to be mistaken for.
void no_call_takes_an_unset_id_for_a_real_one() {
  Game game;
  ecs::Entity wolf = game.spawn_with_health(9);
  ecs::Query all = game.create_query({});
  game.create_watch({});
  ecs::Tick start = game.now();

  ecs::Component<Health> unset{};
  EXPECT(!game.has(wolf, unset) && !game.get(wolf, unset));
  auto is_unknown = [](auto call) { return refusal_of(call) == ecs_Problem_unknown_component; };
  EXPECT(is_unknown([&] { game.add(wolf, unset); }));
  EXPECT(is_unknown([&] { game.set(wolf, unset, {}); }));
  EXPECT(is_unknown([&] { game.remove(wolf, unset); }));
  EXPECT(is_unknown([&] { game.create_query(ecs::Filter().has(unset)); }));
  EXPECT(is_unknown([&] { game.create_query(ecs::Filter().lacks(unset)); }));
  EXPECT(is_unknown([&] { game.create_query(ecs::Filter().changed(unset)); }));
  EXPECT(is_unknown([&] { game.create_watch(ecs::Filter().has(unset)); }));
  EXPECT(is_unknown([&] { game.create_watch(ecs::Filter().lacks(unset)); }));
  game.each_batch(all, [&](ecs::Batch batch) {
    EXPECT(is_unknown([&] { batch.get(unset); }));
    EXPECT(is_unknown([&] { batch.set(unset, {Health{1}}); }));
  });

  ecs::Entity nobody{};
  EXPECT(!game.is_alive(nobody) && !game.has(nobody, game.health));
  EXPECT(!game.get(nobody, game.health));
  EXPECT(refusal_of([&] { game.add(nobody, game.health); }) == ecs_Problem_dead_entity);
  EXPECT(refusal_of([&] { game.set(nobody, game.health, {}); }) == ecs_Problem_dead_entity);
  EXPECT(refusal_of([&] { game.remove(nobody, game.health); }) == ecs_Problem_dead_entity);
  EXPECT(refusal_of([&] { game.destroy(nobody); }) == ecs_Problem_dead_entity);
  EXPECT(refusal_of([&] { game.copy(nobody); }) == ecs_Problem_dead_entity);

  ecs::Query unmade{};
  EXPECT(refusal_of([&] { game.count(unmade); }) == ecs_Problem_unknown_query);
  EXPECT(refusal_of([&] { game.each(unmade, [](ecs::Entity) {}); }) == ecs_Problem_unknown_query);
  EXPECT(refusal_of([&] { game.drop_query(unmade); }) == ecs_Problem_unknown_query);

  EXPECT(refusal_of([&] { game.read_watch(ecs::Watch{}); }) == ecs_Problem_unknown_watch);
  EXPECT(refusal_of([&] { game.drop_watch(ecs::Watch{}); }) == ecs_Problem_unknown_watch);

  EXPECT(game.now().count == start.count && game.get(wolf, game.health)->points == 9);
}

void a_copy_has_its_own_values() {
  Game game;
  ecs::Entity wolf = game.spawn_with_health(9);
  game.add(wolf, game.velocity, {1.5, -2, 3});
  game.add(wolf, game.frozen);
  ecs::Entity twin = game.copy(wolf);
  game.set(wolf, game.health, {8});
  game.destroy(wolf);
  EXPECT(game.get(twin, game.health)->points == 9 && game.get(twin, game.velocity)->z == 3);
  EXPECT(game.has(twin, game.frozen));
  EXPECT(refusal_of([&] { game.copy(wolf); }) == ecs_Problem_dead_entity);
}

void a_query_stays_current() {
  Game game;
  ecs::Query active = game.create_query(ecs::Filter().has(game.health).lacks(game.frozen));
  ecs::Entity wolf = game.spawn_with_health(9);
  EXPECT(game.count(active) == 1);

  game.add(wolf, game.frozen);
  EXPECT(game.count(active) == 0 && game.count(game.create_query({})) == 1);

  game.drop_query(active);
  EXPECT(refusal_of([&] { game.count(active); }) == ecs_Problem_unknown_query);
}

void a_visitor_can_change_the_world() {
  Game game;
  std::multiset<ecs::Entity> parents, visited;
  for (int n = 0; n < 100; ++n) parents.insert(game.spawn_with_health(n));

  ecs::Query living = game.create_query(ecs::Filter().has(game.health));
  game.each(living, [&](ecs::Entity parent) {
    visited.insert(parent);
    game.destroy(parent);
    for (int n = 0; n < 2; ++n) game.spawn_with_health(1);

    int neighbors = 0;
    game.each(living, [&](ecs::Entity) { ++neighbors; });
    EXPECT(neighbors == 100);
  });
  EXPECT(visited == parents && game.count(living) == 200);
}

void a_walk_that_is_left_early_still_ends() {
  Game game;
  for (int n = 0; n < 3; ++n) game.spawn();
  game.spawn_with_health(1);
  ecs::Query all = game.create_query({});

  game.each(all, [&](ecs::Entity entity) {
    game.destroy(entity);
    return false;
  });
  EXPECT(game.count(all) == 3);

  auto refusal = refusal_of([&] {
    game.each(all, [&](ecs::Entity entity) {
      game.destroy(entity);
      game.destroy(ecs::Entity{});
    });
  });
  EXPECT(refusal == ecs_Problem_dead_entity && game.count(all) == 2);
}

void a_walk_finds_what_changed_since_a_tick() {
  Game game;
  ecs::Query hurt = game.create_query(ecs::Filter().changed(game.health));
  game.spawn_with_health(9);
  ecs::Entity lamb = game.spawn_with_health(3);
  ecs::Tick drawn = game.now();
  game.set(lamb, game.health, {2});

  std::vector<ecs::Entity> visited;
  game.each(hurt, drawn, [&](ecs::Entity entity) { visited.push_back(entity); });
  EXPECT(visited == std::vector{lamb});
  EXPECT(game.count(hurt) == 2 && game.count(hurt, game.now()) == 0);
}

void batches_are_read_and_written_whole() {
  Game game;
  std::vector<ecs::Entity> pack;
  for (int n = 0; n < 10; ++n) {
    pack.push_back(game.spawn_with_health(n));
    game.add(pack[n], game.velocity, {n * 10.0, 0, 0});
    if (n % 2) game.add(pack[n], game.frozen);
  }

  std::optional<ecs::Batch> kept;
  game.each_batch(game.create_query({}), [&](ecs::Batch batch) {
    std::vector<Health> healths = batch.get(game.health);
    std::vector<Velocity> velocities = batch.get(game.velocity);
    for (std::size_t i = 0; i < healths.size(); ++i) healths[i].points += int(velocities[i].x);
    batch.set(game.health, healths);
    EXPECT(refusal_of([&] { batch.set(game.health, {}); }) == ecs_Problem_wrong_size);
    kept = batch;
  });

  for (int n = 0; n < 10; ++n) EXPECT(game.get(pack[n], game.health)->points == n * 11);
  EXPECT(refusal_of([&] { kept->get(game.health); }) == ecs_Problem_unknown_walk);
}

void a_watch_reports_who_left_and_entered() {
  Game game;
  ecs::Entity wolf = game.spawn_with_health(9);
  ecs::Watch active = game.create_watch(ecs::Filter().has(game.health).lacks(game.frozen));
  ecs::Report first = game.read_watch(active);
  EXPECT(first.departures.empty() && first.arrivals == std::vector{wolf});

  game.add(wolf, game.frozen);
  ecs::Entity lamb = game.spawn_with_health(3);
  ecs::Report second = game.read_watch(active);
  EXPECT(second.departures.size() == 1 && second.departures[0].entity() == wolf);
  EXPECT(second.arrivals == std::vector{lamb});

  game.drop_watch(active);
  EXPECT(refusal_of([&] { game.read_watch(active); }) == ecs_Problem_unknown_watch);
  EXPECT(refusal_of([&] { game.create_watch(ecs::Filter().changed(game.health)); }) ==
         ecs_Problem_changed_in_watch);
}

void a_departure_outlives_its_report_and_its_world() {
  auto game = std::make_unique<Game>();
  auto health = game->health;
  auto velocity = game->velocity;
  auto frozen = game->frozen;
  ecs::Entity wolf = game->spawn_with_health(9);
  game->add(wolf, velocity, {1.5, -2, 3});
  game->add(wolf, frozen);
  ecs::Watch statues = game->create_watch(ecs::Filter().has(frozen, velocity));
  game->read_watch(statues);
  game->destroy(wolf);

  ecs::Departure departure = game->read_watch(statues).departures.at(0);
  game.reset();
  EXPECT(departure.entity() == wolf && departure.get(velocity).z == 3);
  departure.get(frozen);
  EXPECT(refusal_of([&] { departure.get(health); }) == ecs_Problem_not_required);
  EXPECT(refusal_of([&] { departure.get(ecs::Component<Health>{}); }) == ecs_Problem_not_required);
}

void a_game_can_change_the_world_while_it_goes_through_a_report() {
  Game game;
  std::vector<ecs::Entity> pack;
  for (int n = 0; n < 100; ++n) pack.push_back(game.spawn_with_health(n));
  ecs::Watch living = game.create_watch(ecs::Filter().has(game.health));
  for (ecs::Entity wolf : game.read_watch(living).arrivals) game.destroy(wolf);

  for (const ecs::Departure& departure : game.read_watch(living).departures) {
    game.spawn_with_health(-1);
    EXPECT(pack.at(departure.get(game.health).points) == departure.entity());
  }

  ecs::Report next = game.read_watch(living);
  EXPECT(next.departures.empty() && next.arrivals.size() == 100);
}

void a_read_that_runs_out_of_memory_is_no_read(bool plays_on) {
  for (int allocations = 0;; ++allocations) {
    Game game;
    ecs::Entity a = game.spawn_with_health(7);
    ecs::Watch living = game.create_watch(ecs::Filter().has(game.health));
    game.read_watch(living);
    game.destroy(a);
    ecs::Entity newest = game.spawn_with_health(8);
    if (!runs_out(allocations, [&] { game.read_watch(living); })) return EXPECT(allocations > 0);

    if (plays_on) {
      game.destroy(newest);
      newest = game.spawn_with_health(9);
    }
    ecs::Report report = game.read_watch(living);
    EXPECT(report.departures.size() == 1 && report.departures[0].entity() == a);
    EXPECT(report.departures[0].get(game.health).points == 7);
    EXPECT(report.arrivals == std::vector{newest});
  }
}

}  // namespace

int main() {
  values_survive_a_move_between_tables();
  a_component_may_overload_its_address();
  a_refusal_is_an_exception();
  another_worlds_component_cannot_overrun_a_value();
  no_call_takes_an_unset_id_for_a_real_one();
  a_copy_has_its_own_values();
  a_query_stays_current();
  a_visitor_can_change_the_world();
  a_walk_that_is_left_early_still_ends();
  a_walk_finds_what_changed_since_a_tick();
  batches_are_read_and_written_whole();
  a_watch_reports_who_left_and_entered();
  a_departure_outlives_its_report_and_its_world();
  a_game_can_change_the_world_while_it_goes_through_a_report();
  for (bool plays_on : {false, true}) a_read_that_runs_out_of_memory_is_no_read(plays_on);
}
