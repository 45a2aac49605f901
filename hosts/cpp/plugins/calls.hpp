// Calls on a world, as data. The engine and the plugin each compile this, so either can make one.
#pragma once

#include <algorithm>
#include <cstdint>
#include <vector>

#include "ecs.hpp"

enum class Verb { add, remove, count };

struct Call {
  Verb verb;
  ecs::Entity entity = {};
  ecs::Component<int> kind = {};
  int value = 0;
  ecs::Query query = {};
};

struct Answer {
  std::optional<ecs_Problem> refusal = {};
  std::vector<std::int64_t> numbers = {};
};

static Answer through_hpp(ecs::World& world, const Call& call) try {
  switch (call.verb) {
    case Verb::add: world.add(call.entity, call.kind, call.value); break;
    case Verb::remove: world.remove(call.entity, call.kind); break;
    case Verb::count: return {{}, {std::int64_t(world.count(call.query))}};
  }
  return {};
} catch (const ecs::Error& error) {
  return {error.problem()};
}

// What one side of the game can do. The plugin exports its own as `logic`.
struct Side {
  Answer (*through_hpp)(ecs::World&, const Call&);
};

static constexpr Side this_side = {through_hpp};
