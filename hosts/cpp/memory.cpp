// Tests that a world's memory depends on what's in it, and not on how long it has been played.
#include <cstdio>
#include <cstdlib>
#include <random>
#include <unordered_map>

#include "ecs.hpp"

namespace {

// The library's blocks, and the sum of their sizes.
std::unordered_map<void*, std::size_t> blocks;
std::size_t bytes_held = 0;

void* record(void* block, std::size_t size) {
  bytes_held += blocks[block] = size;
  return block;
}

void* forget(void* block) {
  bytes_held -= blocks[block];
  blocks.erase(block);
  return block;
}

const ecs_Allocator counting_allocator = {
    [](std::size_t size) { return record(std::malloc(size), size); },
    [](std::size_t size) { return record(std::calloc(size, 1), size); },
    [](void* block, std::size_t size) { return record(std::realloc(forget(block), size), size); },
    [](void* block) { std::free(forget(block)); },
};

void expect_under(std::size_t limit, const char* game) {
  if (0 < bytes_held && bytes_held < limit) return;
  std::fprintf(stderr, "memory.cpp: %s holds %zu bytes, not under %zu\n", game, bytes_held, limit);
  std::exit(1);
}

struct Body { char bytes[100]; };
struct Status {};

struct Game : ecs::World {
  ecs::Component<Body> body = define<Body>();
  ecs::Query everyone = create_query(ecs::Filter().has(body));
  std::vector<ecs::Component<Status>> statuses;
  std::mt19937 rng;

  Game(int creatures, int status_count) {
    for (int n = 0; n < creatures; ++n) add(spawn(), body);
    for (int n = 0; n < status_count; ++n) statuses.push_back(define<Status>());
  }

  ecs::Component<Status> some_status() { return statuses[rng() % statuses.size()]; }

  void toggle(ecs::Entity creature, ecs::Component<Status> status) {
    has(creature, status) ? remove(creature, status) : add(creature, status);
  }
};

// Nearly every change here makes a set of components that no creature has had before.
void statuses_come_and_go() {
  Game game(200, 32);
  for (int frame = 0; frame < 100; ++frame) {
    game.each(game.everyone, [&](ecs::Entity one) { game.toggle(one, game.some_status()); });
    expect_under(8 << 20, "a game whose statuses come and go");
  }
}

// The crowd is only ever in one table, and there are too few tables for any to be dropped.
void a_crowd_moves_together() {
  Game game(2000, 8);
  for (int frame = 0; frame < 100; ++frame) {
    ecs::Component<Status> status = game.some_status();
    game.each(game.everyone, [&](ecs::Entity one) { game.toggle(one, status); });
    expect_under(2 << 20, "a crowd that moves together");
  }
}

}  // namespace

int main() {
  ecs_use_allocator(&counting_allocator);
  statuses_come_and_go();
  a_crowd_moves_together();
}
