// Tests that a world's memory depends on what's in it, and not on how long it has been played.
#include <deque>
#include <map>
#include <random>
#include <set>
#include <string>

#include "counting.hpp"
#include "expect.hpp"

namespace {

struct Body { char bytes[100]; };
struct Status {};
struct Sprite { int number; };

struct Game : ecs::World {
  ecs::Component<Body> body = define<Body>();
  ecs::Query everyone = create_query(ecs::Filter().has(body));
  std::vector<ecs::Component<Status>> statuses;
  std::mt19937 rng;

  Game(int creatures, int status_count) {
    for (int n = 0; n < creatures; ++n) add(spawn(), body);
    for (int n = 0; n < status_count; ++n) statuses.push_back(define<Status>());
  }

  ecs::Component<Status> some_status() { return statuses[rng() % statuses.size()]; }

  void toggle(ecs::Entity creature, ecs::Component<Status> status) {
    has(creature, status) ? remove(creature, status) : add(creature, status);
  }
};

// Nearly every change here makes a set of components that no creature has had before.
void statuses_come_and_go() {
  Game game(200, 32);
  for (int frame = 0; frame < 100; ++frame) {
    game.each(game.everyone, [&](ecs::Entity one) { game.toggle(one, game.some_status()); });
    expect_under(8 << 20, "a game whose statuses come and go");
  }
}

// The crowd is only ever in one table, and there are too few tables for any to be dropped.
void a_crowd_moves_together() {
  Game game(2000, 8);
  for (int frame = 0; frame < 100; ++frame) {
    ecs::Component<Status> status = game.some_status();
    game.each(game.everyone, [&](ecs::Entity one) { game.toggle(one, status); });
    expect_under(2 << 20, "a crowd that moves together");
  }
}

// Does something to all of the creatures, to all but a few stragglers, or to some. Half the time
// that's in a walk, and so is queued.
template <class Act>
void do_to_some(Game& game, Act act) {
  const unsigned percents[] = {100, 100, 99, 99, 99, 99, 99, 10};
  unsigned percent = percents[game.rng() % 8];
  auto visit = [&](ecs::Entity one) {
    if (game.rng() % 100 < percent) act(one);
  };
  if (game.rng() % 2) return game.each(game.everyone, visit);

  std::vector<ecs::Entity> crowd;
  game.each(game.everyone, [&](ecs::Entity one) { crowd.push_back(one); });
  for (ecs::Entity one : crowd) visit(one);
}

// Whatever has happened, the world holds no more than its creatures and their tables account for.
void memory_follows_what_is_alive(unsigned seed) {
  Game game(0, seed % 2 ? 8 : 24);
  game.rng.seed(seed);
  for (int turn = 0; turn < 120; ++turn) {
    unsigned roll = game.rng() % 40;
    if (roll == 0) {
      do_to_some(game, [&](ecs::Entity one) { game.destroy(one); });
    } else if (roll == 1) {
      do_to_some(game, [&](ecs::Entity one) { game.toggle(one, game.some_status()); });
    } else if (game.count(game.everyone) < 1000) {
      for (int n = 1000 + game.rng() % 1000; n > 0; --n) game.add(game.spawn(), game.body);
    } else {
      ecs::Component<Status> status = game.some_status();
      do_to_some(game, [&](ecs::Entity one) { game.toggle(one, status); });
    }

    std::size_t tables = 0;
    game.each_batch(game.everyone, [&](ecs::Batch) { ++tables; });
    std::size_t limit = (4 << 20) + 4096 * tables + 8 * sizeof(Body) * game.count(game.everyone);
    expect_under(limit, "the game with seed " + std::to_string(seed));
  }
}

// One watch is read only at the start and the end, and the other never is.
void sprites_are_replaced_a_million_times() {
  ecs::World world;
  auto sprite = world.define<Sprite>();
  ecs::Filter visible = ecs::Filter().has(sprite).lacks(world.define<Status>());
  std::deque<ecs::Entity> alive;
  int number = 0;
  auto spawn = [&] {
    alive.push_back(world.spawn());
    world.add(alive.back(), sprite, {++number});
  };

  std::multimap<ecs::Entity, int> originals;
  while (alive.size() < 5000) {
    spawn();
    originals.emplace(alive.back(), number);
  }
  ecs::Watch watch = world.create_watch(visible);
  world.read_watch(watch);
  world.create_watch(visible);

  std::size_t early = 0;
  for (int round = 1; round <= 1'000'000; ++round) {
    world.destroy(alive.front());
    alive.pop_front();
    spawn();
    if (round == 100'000) early = bytes_held;
  }
  expect_under(early + early / 100, "a game whose sprites are replaced");

  ecs::Report report = world.read_watch(watch);
  std::multimap<ecs::Entity, int> departed;
  for (const auto& one : report.departures) departed.emplace(one.entity(), one.get(sprite).number);
  EXPECT(departed == originals);
  std::multiset<ecs::Entity> arrived(report.arrivals.begin(), report.arrivals.end());
  EXPECT(arrived == std::multiset<ecs::Entity>(alive.begin(), alive.end()));
}

// The same creatures keep leaving and coming back. One watch is read once, one in each frame, and
// one is made and dropped in each.
void a_watched_crowd_blinks() {
  Game game(200, 1);
  ecs::Filter visible = ecs::Filter().has(game.body).lacks(game.statuses[0]);
  game.read_watch(game.create_watch(visible));
  ecs::Watch followed = game.create_watch(visible);

  std::size_t early = 0;
  for (int frame = 1; frame <= 1000; ++frame) {
    ecs::Watch brief = game.create_watch(visible);
    game.each(game.everyone, [&](ecs::Entity one) { game.toggle(one, game.statuses[0]); });
    game.read_watch(followed);
    game.drop_watch(brief);
    if (frame == 100) early = bytes_held;
  }
  expect_under(early + early / 100, "a watched crowd that blinks");
}

}  // namespace

int main() {
  ecs_use_allocator(&counting_allocator);
  for (unsigned seed = 0; seed < 6; ++seed) memory_follows_what_is_alive(seed);
  statuses_come_and_go();
  a_crowd_moves_together();
  sprites_are_replaced_a_million_times();
  a_watched_crowd_blinks();
}
