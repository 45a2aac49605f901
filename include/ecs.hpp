// The C++17 interface of the entity and component store. It adds types, ownership and exceptions to
// the generated ecs.h, and leaves the rules to the library.
//
// Values are copied in and out, so nothing here can point at a row that has moved.
#pragma once

#include <cstddef>
#include <cstdint>
#include <cstring>
#include <memory>
#include <optional>
#include <stdexcept>
#include <string>
#include <type_traits>
#include <utility>
#include <vector>

// ecs.h would otherwise hide its types, and g++ would warn about each struct of a game's that holds
// an Entity or a World.
#pragma push_macro("STET_HIDES_NOTHING")
#undef STET_HIDES_NOTHING
#define STET_HIDES_NOTHING
#include "ecs.h"
#pragma pop_macro("STET_HIDES_NOTHING")

inline bool operator==(ecs_Entity a, ecs_Entity b) {
  return a.index == b.index && a.generation == b.generation;
}

inline bool operator!=(ecs_Entity a, ecs_Entity b) { return !(a == b); }

inline bool operator<(ecs_Entity a, ecs_Entity b) {
  return a.index != b.index ? a.index < b.index : a.generation < b.generation;
}

// A program and its plugin may each link the library, and so each have a store. This marks each
// function that reaches a world. Otherwise the linker could give a plugin the engine's version of
// one, which would call the engine's store while the plugin's other functions call its own.
#define ECS_LOCAL __attribute__((visibility("hidden")))

namespace ecs {

// Entity{} is never alive.
using Entity = ecs_Entity;
using Query = ecs_Query;
using Watch = ecs_Watch;

// A moment, from World::now(). Everything has changed since Tick{}.
using Tick = ecs_Tick;

// Thrown by a call that's refused, which has then changed nothing.
class Error : public std::runtime_error {
 public:
  explicit Error(ecs_Problem problem) : std::runtime_error(message(problem)), problem_(problem) {}

  // One of ecs.h's constants, such as ecs_Problem_dead_entity.
  ecs_Problem problem() const { return problem_; }

 private:
  static std::string message(ecs_Problem problem) {
    ecs_Str text = ecs_describe(problem);
    return {text.data, text.size};
  }

  ecs_Problem problem_;
};

// A kind of component whose values are Ts. An empty struct is a marker, and takes no bytes.
template <class T>
struct Component : ecs_Component {
  static_assert(std::is_trivially_copyable_v<T>, "components are stored as plain bytes");
  static constexpr std::size_t size = std::is_empty_v<T> ? 0 : sizeof(T);

  // Until it's assigned from World::define, it's unknown to the world. An index of 0 would make it
  // the first component that was defined.
  constexpr Component() : ecs_Component{UINT32_MAX} {}
  constexpr explicit Component(ecs_Component defined) : ecs_Component(defined) {}
};

// What a query or a watch asks for, as in Filter().has(position, velocity).lacks(frozen).
class Filter {
 public:
  // The entity has all of these.
  template <class... Ts>
  Filter& has(Component<Ts>... components) {
    (has_.push_back(components), ...);
    return *this;
  }

  // The entity has none of these.
  template <class... Ts>
  Filter& lacks(Component<Ts>... components) {
    (lacks_.push_back(components), ...);
    return *this;
  }

  // The entity has at least one of these that was added or written since the walk's tick.
  template <class... Ts>
  Filter& changed(Component<Ts>... components) {
    (changed_.push_back(components), ...);
    return *this;
  }

 private:
  friend class World;

  // A capacity of 0 tells the library that a list is only lent.
  ecs_Filter lend() {
    ecs_Filter lent{};
    lent.has = {has_.data(), has_.size(), 0};
    lent.lacks = {lacks_.data(), lacks_.size(), 0};
    lent.changed = {changed_.data(), changed_.size(), 0};
    return lent;
  }

  std::vector<ecs_Component> has_, lacks_, changed_;
};

namespace detail {

[[noreturn, gnu::cold]] inline void refuse(ecs_Problem problem) { throw Error(problem); }

// Every result in ecs.h has the same two kinds. Copying a whole one, just after the library has
// written it a field at a time, would stall the processor for longer than some calls take.
template <class Result>
const Result& checked(const Result& result) {
  if (result.kind == ecs_NothingOrProblem_failed) refuse(result.failed);
  return result;
}

template <class T>
ecs_Bytes bytes_of(const T* values, std::size_t count = 1) {
  return {reinterpret_cast<const std::uint8_t*>(values), count * Component<T>::size};
}

template <class T>
void copy_out(ecs_Bytes bytes, T* values, std::size_t count = 1) {
  // The sizes can differ if the component was defined in another world.
  if (bytes.size != count * Component<T>::size) throw Error(ecs_Problem_wrong_size);
  if (bytes.size > 0) std::memcpy(static_cast<void*>(values), bytes.data, bytes.size);
}

// A visitor returns nothing, or else a bool that says whether to go on.
template <class Visit, class Item>
bool goes_on(Visit& visit, Item item) {
  if constexpr (std::is_void_v<decltype(visit(item))>) {
    visit(item);
    return true;
  } else {
    static_assert(std::is_same_v<decltype(visit(item)), bool>, "return void or bool");
    return visit(item);
  }
}

// Each linked store has its own constants, so the address of one tells the stores apart.
ECS_LOCAL inline const void* this_store() {
  static const void* const address = ecs_describe(ecs_Problem_other_copy).data;
  return address;
}

// The library's side of a world. The library refuses another linked store too, but only in calls
// that would go wrong, and only if its layout is the same. This refuses every call.
class OwnedWorld {
 public:
  ECS_LOCAL OwnedWorld() : maker_(this_store()) { ecs_World_new(&handle_); }
  ECS_LOCAL ~OwnedWorld() { ecs_drop_World(&handle_); }
  OwnedWorld(const OwnedWorld&) = delete;
  OwnedWorld& operator=(const OwnedWorld&) = delete;

  ECS_LOCAL ecs_World* handle() {
    check_from_this_store();
    return &handle_;
  }

  ECS_LOCAL const ecs_World* handle() const {
    check_from_this_store();
    return &handle_;
  }

 private:
  ECS_LOCAL void check_from_this_store() const {
    if (maker_ != this_store()) refuse(ecs_Problem_other_copy);
  }

  const void* maker_;  // This comes first, so that another version of this header finds it too.
  ecs_World handle_;
};

// Keeps a walk open until its scope is left, even by an exception.
class OpenWalk {
 public:
  ECS_LOCAL OpenWalk(ecs_World* world, Query query, Tick since)
      : world_(world), walk_(checked(ecs_World_begin_walk(world, &query, &since)).ok) {}
  ECS_LOCAL ~OpenWalk() { checked(ecs_World_end_walk(world_, &walk_)); }
  OpenWalk(const OpenWalk&) = delete;
  OpenWalk& operator=(const OpenWalk&) = delete;

  const ecs_Walk& walk() const { return walk_; }

 private:
  ecs_World* world_;
  ecs_Walk walk_;
};

// The library's side of a report, which its departures share. std::shared_ptr's code can't be
// ECS_LOCAL, so making one calls nothing, and it's dropped by the linked store that filled it.
class OwnedReport {
 public:
  OwnedReport() = default;
  ~OwnedReport() {
    if (drop_) drop_(&handle_);
  }
  OwnedReport(const OwnedReport&) = delete;
  OwnedReport& operator=(const OwnedReport&) = delete;

  ECS_LOCAL void fill(ecs_World* world, Watch watch) {
    handle_ = checked(ecs_World_read_watch(world, &watch)).ok;
    drop_ = ecs_drop_Report;
  }

  const ecs_Report* handle() const { return &handle_; }

 private:
  ecs_Report handle_;
  void (*drop_)(ecs_Report*) = nullptr;
};

}  // namespace detail

// Some of a walk's entities, which all have the same components. Its methods throw once the walk
// has ended. It mustn't outlive its world.
class Batch {
 public:
  ECS_LOCAL std::vector<Entity> entities() const {
    ecs_EntitySlice found = borrow_entities();
    return {found.data, found.data + found.size};
  }

  ECS_LOCAL std::size_t size() const { return borrow_entities().size; }

  // Returns a copy of one component's values, in the order of entities().
  template <class T>
  ECS_LOCAL std::vector<T> get(Component<T> component) const {
    std::vector<T> values(size());
    auto found = ecs_World_get_batch(world_->handle(), &walk_, number_, &component);
    detail::copy_out(detail::checked(found).ok, values.data(), values.size());
    return values;
  }

  // Overwrites one component for every entity in the batch, so they all count as changed.
  template <class T>
  ECS_LOCAL void set(Component<T> component, const std::vector<T>& values) {
    ecs_Bytes bytes = detail::bytes_of(values.data(), values.size());
    detail::checked(ecs_World_set_batch(world_->handle(), &walk_, number_, &component, bytes));
  }

 private:
  friend class World;
  Batch(detail::OwnedWorld* world, ecs_Walk walk, std::int64_t number)
      : world_(world), walk_(walk), number_(number) {}

  ECS_LOCAL ecs_EntitySlice borrow_entities() const {
    return detail::checked(ecs_World_batch_entities(world_->handle(), &walk_, number_)).ok;
  }

  detail::OwnedWorld* world_;
  ecs_Walk walk_;
  std::int64_t number_;
};

// An entity that matched at a watch's previous read, and has stopped at some time since.
class Departure {
 public:
  Entity entity() const { return ecs_Report_departures(report_->handle()).data[number_]; }

  // Returns the value that a component had just before the entity first stopped matching. It has to
  // be one that the watch's filter requires.
  template <class T>
  T get(Component<T> component) const {
    ecs_Bytes found = detail::checked(ecs_Report_get(report_->handle(), number_, &component)).ok;
    T value{};
    detail::copy_out(found, std::addressof(value));
    return value;
  }

 private:
  friend class World;
  Departure(std::shared_ptr<const detail::OwnedReport> report, std::int64_t number)
      : report_(std::move(report)), number_(number) {}

  std::shared_ptr<const detail::OwnedReport> report_;
  std::int64_t number_;
};

// Who left and entered a watch's filter between two reads, in no set order. An entity that left and
// came back is in both lists, so handle the departures first. It may outlive its watch and world.
struct Report {
  std::vector<Departure> departures;
  std::vector<Entity> arrivals;
};

// Use a world from one thread at a time, and only with the ids that it gave out. Every call is
// refused if it comes through another linked store than made the world, as a plugin's may.
class World {
 public:
  // These are only written out so that they can be ECS_LOCAL. The compiler's own wouldn't be, so a
  // plugin's world could be made by the engine's store, and the plugin's calls would be refused.
  ECS_LOCAL World() {}
  ECS_LOCAL ~World() {}
  World(const World&) = delete;
  World& operator=(const World&) = delete;

  // Each call defines a new kind of component, even for the same T.
  template <class T>
  ECS_LOCAL Component<T> define() {
    auto defined = detail::checked(ecs_World_define_component(world_.handle(), Component<T>::size));
    return Component<T>(defined.ok);
  }

  ECS_LOCAL Entity spawn() { return detail::checked(ecs_World_spawn(world_.handle())).ok; }

  // Makes an entity with the components and bytes that the original has now. During a walk it gets
  // them when the queue is applied.
  ECS_LOCAL Entity copy(Entity original) {
    return detail::checked(ecs_World_copy(world_.handle(), &original)).ok;
  }

  ECS_LOCAL void destroy(Entity entity) {
    detail::checked(ecs_World_destroy(world_.handle(), &entity));
  }

  // Overwrites the component if the entity has it already.
  template <class T>
  ECS_LOCAL void add(Entity entity, Component<T> component, const T& value = {}) {
    ecs_Bytes bytes = detail::bytes_of(std::addressof(value));
    detail::checked(ecs_World_add(world_.handle(), &entity, &component, bytes));
  }

  // Does nothing if the entity doesn't have the component.
  ECS_LOCAL void remove(Entity entity, ecs_Component component) {
    detail::checked(ecs_World_remove(world_.handle(), &entity, &component));
  }

  ECS_LOCAL bool is_alive(Entity entity) const {
    return ecs_World_is_alive(world_.handle(), &entity);
  }

  ECS_LOCAL bool has(Entity entity, ecs_Component component) const {
    return ecs_World_get(world_.handle(), &entity, &component).is_some;
  }

  template <class T>
  ECS_LOCAL std::optional<T> get(Entity entity, Component<T> component) const {
    ecs_BytesOrNone found = ecs_World_get(world_.handle(), &entity, &component);
    if (!found.is_some) return std::nullopt;
    T value{};
    detail::copy_out(found.value, std::addressof(value));
    return value;
  }

  // Overwrites a component that the entity has.
  template <class T>
  ECS_LOCAL void set(Entity entity, Component<T> component, const T& value) {
    ecs_Bytes bytes = detail::bytes_of(std::addressof(value));
    detail::checked(ecs_World_set(world_.handle(), &entity, &component, bytes));
  }

  // The query stays current until it's dropped.
  ECS_LOCAL Query create_query(Filter filter) {
    ecs_Filter lent = filter.lend();
    return detail::checked(ecs_World_create_query(world_.handle(), &lent)).ok;
  }

  ECS_LOCAL void drop_query(Query query) {
    detail::checked(ecs_World_drop_query(world_.handle(), &query));
  }

  ECS_LOCAL Tick now() const { return ecs_World_now(world_.handle()); }

  // Here and in a walk, `since` only matters if the query's filter has `changed`.
  ECS_LOCAL std::size_t count(Query query, Tick since = {}) {
    return detail::checked(ecs_World_count(world_.handle(), &query, &since)).ok;
  }

  // Calls visit(Entity) for each entity that matches now, or until it returns false. It may use the
  // world freely: spawn, copy, destroy, add and remove are queued until the outermost walk ends.
  template <class Visit>
  ECS_LOCAL void each(Query query, Visit&& visit) {
    each(query, Tick{}, visit);
  }

  template <class Visit>
  ECS_LOCAL void each(Query query, Tick since, Visit&& visit) {
    each_batch(query, since, [&](Batch batch) {
      for (Entity entity : batch.entities()) {
        if (!detail::goes_on(visit, entity)) return false;
      }
      return true;
    });
  }

  // The same walk, with a call of visit(Batch) for each group of entities.
  template <class Visit>
  ECS_LOCAL void each_batch(Query query, Visit&& visit) {
    each_batch(query, Tick{}, visit);
  }

  template <class Visit>
  ECS_LOCAL void each_batch(Query query, Tick since, Visit&& visit) {
    detail::OpenWalk open(world_.handle(), query, since);
    for (std::int64_t number = 0; number < open.walk().batch_count; ++number) {
      if (!detail::goes_on(visit, Batch(&world_, open.walk(), number))) return;
    }
  }

  // The watch keeps track of who enters and leaves the filter, which can't have `changed`.
  ECS_LOCAL Watch create_watch(Filter filter) {
    ecs_Filter lent = filter.lend();
    return detail::checked(ecs_World_create_watch(world_.handle(), &lent)).ok;
  }

  ECS_LOCAL void drop_watch(Watch watch) {
    detail::checked(ecs_World_drop_watch(world_.handle(), &watch));
  }

  // Reports what has happened since the previous read. At the first, all that match are arrivals.
  // If it throws, even for lack of memory, it counts as no read.
  ECS_LOCAL Report read_watch(Watch watch) {
    ecs_ReportSize size = detail::checked(ecs_World_report_size(world_.handle(), &watch)).ok;
    Report report;
    report.departures.reserve(size.departures);
    report.arrivals.reserve(size.arrivals);
    auto owned = std::make_shared<detail::OwnedReport>();

    // This empties the watch, so nothing after it may allocate.
    owned->fill(world_.handle(), watch);
    ecs_EntitySlice departed = ecs_Report_departures(owned->handle());
    ecs_EntitySlice arrived = ecs_Report_arrivals(owned->handle());
    report.arrivals.assign(arrived.data, arrived.data + arrived.size);
    for (std::size_t n = 0; n < departed.size; ++n) {
      report.departures.push_back(Departure(owned, n));
    }
    return report;
  }

 private:
  detail::OwnedWorld world_;
};

}  // namespace ecs

#undef ECS_LOCAL
