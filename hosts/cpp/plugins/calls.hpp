// Calls on a world, as data. The engine and the plugin each compile this, so either can make one.
#pragma once

#include <cstdint>
#include <memory>
#include <vector>

#include "ecs.hpp"

enum class Verb {
  define, spawn, copy, destroy, add, remove, set, get, has, is_alive, now,
  create_query, drop_query, count, begin_walk, end_walk, batch_entities, get_batch, set_batch,
  create_watch, drop_watch, read_watch,
  how_many,
};

// A verb uses just the fields that it needs. ecs.hpp takes a `batch`, and ecs.h a `walk`.
struct Call {
  Verb verb;
  ecs::Entity entity = {};
  ecs::Component<int> kind = {};
  int value = 0;
  ecs::Query query = {};
  ecs::Watch watch = {};
  ecs_Walk walk = {};
  ecs::Batch* batch = nullptr;
};

using Numbers = std::vector<std::int64_t>;

struct Answer {
  std::optional<ecs_Problem> refusal = {};
  Numbers numbers = {};
};

template <class... Ts>
static Answer say(Ts... numbers) { return {{}, {std::int64_t(numbers)...}}; }

static Answer say(ecs::Entity entity) { return say(entity.index, entity.generation); }

// ecs.hpp has no calls to begin and end a walk, so each of those verbs is a whole one.
static Answer through_hpp(ecs::World& world, const Call& call) try {
  Answer found;
  auto note = [&](ecs::Entity entity) { found.numbers.push_back(entity.index); };
  switch (call.verb) {
    case Verb::define: return say(world.define<int>().index);
    case Verb::spawn: return say(world.spawn());
    case Verb::copy: return say(world.copy(call.entity));
    case Verb::destroy: world.destroy(call.entity); break;
    case Verb::add: world.add(call.entity, call.kind, call.value); break;
    case Verb::remove: world.remove(call.entity, call.kind); break;
    case Verb::set: world.set(call.entity, call.kind, call.value); break;
    case Verb::get: return say(world.get(call.entity, call.kind).value_or(-1));
    case Verb::has: return say(world.has(call.entity, call.kind));
    case Verb::is_alive: return say(world.is_alive(call.entity));
    case Verb::now: return say(world.now().count);
    case Verb::create_query: return say(world.create_query(ecs::Filter().has(call.kind)).serial);
    case Verb::drop_query: world.drop_query(call.query); break;
    case Verb::count: return say(world.count(call.query));
    case Verb::begin_walk: world.each(call.query, note); break;
    case Verb::end_walk: world.each_batch(call.query, [](ecs::Batch) { return false; }); break;
    case Verb::batch_entities: for (ecs::Entity one : call.batch->entities()) note(one); break;
    case Verb::get_batch: return say(call.batch->get(call.kind).at(0));
    case Verb::set_batch: call.batch->set(call.kind, {call.value}); break;
    case Verb::create_watch: return say(world.create_watch(ecs::Filter().has(call.kind)).serial);
    case Verb::drop_watch: world.drop_watch(call.watch); break;
    case Verb::read_watch: {
      ecs::Report report = world.read_watch(call.watch);
      for (const ecs::Departure& departure : report.departures) note(departure.entity());
      for (ecs::Entity arrival : report.arrivals) note(arrival);
      break;
    }
    case Verb::how_many: break;
  }
  return found;
} catch (const ecs::Error& error) {
  return {error.problem()};
}

static Answer through_h(ecs_World* world, const Call& call) try {
  using ecs::detail::checked;
  auto number_in = [](ecs_Bytes bytes) {
    int number;
    std::memcpy(&number, bytes.data, sizeof number);
    return number;
  };
  Answer found;
  auto note = [&](ecs_EntitySlice some) {
    for (std::size_t n = 0; n < some.size; ++n) found.numbers.push_back(some.data[n].index);
  };
  const ecs::Entity* entity = &call.entity;
  ecs_Component kind = call.kind;
  ecs_Bytes value = ecs::detail::bytes_of(&call.value);
  ecs_Filter filter = {{&kind, 1, 0}, {}, {}};
  ecs::Tick start = {};
  switch (call.verb) {
    case Verb::define: return say(checked(ecs_World_define_component(world, value.size)).ok.index);
    case Verb::spawn: return say(checked(ecs_World_spawn(world)).ok);
    case Verb::copy: return say(checked(ecs_World_copy(world, entity)).ok);
    case Verb::destroy: checked(ecs_World_destroy(world, entity)); break;
    case Verb::add: checked(ecs_World_add(world, entity, &kind, value)); break;
    case Verb::remove: checked(ecs_World_remove(world, entity, &kind)); break;
    case Verb::set: checked(ecs_World_set(world, entity, &kind, value)); break;
    case Verb::get:
    case Verb::has: {
      ecs_BytesOrNone bytes = ecs_World_get(world, entity, &kind);
      return say(bytes.is_some ? number_in(bytes.value) : -1);
    }
    case Verb::is_alive: return say(ecs_World_is_alive(world, entity));
    case Verb::now: return say(ecs_World_now(world).count);
    case Verb::create_query: return say(checked(ecs_World_create_query(world, &filter)).ok.serial);
    case Verb::drop_query: checked(ecs_World_drop_query(world, &call.query)); break;
    case Verb::count: return say(checked(ecs_World_count(world, &call.query, &start)).ok);
    case Verb::begin_walk: {
      ecs_Walk walk = checked(ecs_World_begin_walk(world, &call.query, &start)).ok;
      return say(walk.serial, walk.batch_count);
    }
    case Verb::end_walk: checked(ecs_World_end_walk(world, &call.walk)); break;
    case Verb::batch_entities:
      note(checked(ecs_World_batch_entities(world, &call.walk, 0)).ok);
      break;
    case Verb::get_batch:
      return say(number_in(checked(ecs_World_get_batch(world, &call.walk, 0, &kind)).ok));
    case Verb::set_batch: checked(ecs_World_set_batch(world, &call.walk, 0, &kind, value)); break;
    case Verb::create_watch: return say(checked(ecs_World_create_watch(world, &filter)).ok.serial);
    case Verb::drop_watch: checked(ecs_World_drop_watch(world, &call.watch)); break;
    case Verb::read_watch: {
      ecs_ReportSize size = checked(ecs_World_report_size(world, &call.watch)).ok;
      found = say(size.departures, size.arrivals);
      ecs_Report report = checked(ecs_World_read_watch(world, &call.watch)).ok;
      note(ecs_Report_departures(&report));
      note(ecs_Report_arrivals(&report));
      ecs_drop_Report(&report);
      break;
    }
    case Verb::how_many: break;
  }
  return found;
} catch (const ecs::Error& error) {
  return {error.problem()};
}

static ecs::World* make_world() { return new ecs::World; }

// What one side of the game can do. The plugin exports its own as `logic`.
struct Side {
  ecs::World* (*make_world)();
  Answer (*through_hpp)(ecs::World&, const Call&);
  Answer (*through_h)(ecs_World*, const Call&);
};

static constexpr Side this_side = {make_world, through_hpp, through_h};
