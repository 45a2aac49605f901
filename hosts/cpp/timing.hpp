// How the C++ tests time their work.
#pragma once

#include <algorithm>
#include <chrono>
#include <cmath>
#include <cstddef>

#include "ecs.hpp"

template <class Work>
double nanoseconds_for(Work&& work) {
  auto start = std::chrono::steady_clock::now();
  work();
  return std::chrono::duration<double, std::nano>(std::chrono::steady_clock::now() - start).count();
}

// Calls make(n) for each n below `count`, and returns the nanoseconds that one call took. In a
// walk, that includes applying the queue. `loner` has to find just one entity.
template <class Make>
double time_to_make(ecs::World& world, ecs::Query loner, bool is_in_walk, std::size_t count,
                    Make make) {
  auto make_all = [&](ecs::Entity) {
    for (std::size_t n = 0; n < count; ++n) make(n);
  };
  return nanoseconds_for([&] { is_in_walk ? world.each(loner, make_all) : make_all({}); }) / count;
}

// The nanoseconds that it takes to make an entity in each way.
struct Race { double copied = INFINITY, by_hand = INFINITY; };

// Copying and building by hand take turns, which time_turn(is_by_hand) times. Each side keeps its
// quickest, so a busy machine makes no difference.
template <class TimeTurn>
Race run_race(int turns, TimeTurn time_turn) {
  Race race;
  for (int turn = 0; turn < turns; ++turn) {
    race.copied = std::min(race.copied, time_turn(false));
    race.by_hand = std::min(race.by_hand, time_turn(true));
  }
  return race;
}
