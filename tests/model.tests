// Runs the world beside a plain model, which has no tables, keeps no queries and reuses nothing.

import random
import ../ecs { Tick, Walk, World }
import ../store/ids { Entity }
import ../store/queries { Filter, Query }
import ../store/tables { Component }
import ../store/watches { Watch }

// The model's time is the number of the step.
data Part { bytes: List<u8>, changed_at: Int }

// A copy gets its `inherited` parts when it appears.
data Creature {
  is_findable: Bool = false,
  parts: Map<Component, Part> = Map(),
  inherited: Map<Component, Part> = Map(),
}

type Wish = appear | die | gain(Component, List<u8>) | lose(Component)

// `seen` has those that matched at the last read, and `left` has each of them that has stopped
// since, as it was just before it first did.
data Lookout { filter: Filter, seen: Set<Entity> = Set(), left: Map<Entity, Creature> = Map() }

data Model {
  creatures: Map<Entity, Creature> = Map(),
  wishes: List<(Entity, Wish)> = [],
  lookouts: Map<Watch, Lookout> = Map(),
  time: Int = 0,
}

fn Model.grant_wishes(edit self) {
  for (entity, wish) in @wishes.take() {
    edit creature = @creatures.get(entity) else continue
    before = copy creature
    match wish {
      :appear => {
        creature.is_findable = true
        for component, part in before.inherited {
          creature.parts[component] = Part { bytes: part.bytes, changed_at: @time }
        }
      }
      :gain(component, bytes) => creature.parts[component] = Part { bytes, changed_at: @time }
      :lose(component) => _ = creature.parts.swap_remove(component)
      :die => _ = @creatures.swap_remove(entity)
    }

    for _, edit lookout in @lookouts {
      if @creatures.get(entity) is some(after) and after.matches(lookout.filter, 0) { continue }
      if lookout.seen.has(entity) and not lookout.left.has(entity) { lookout.left[entity] = before }
    }
  }
}

fn Model.bytes(self, entity: Entity, component: Component) -> [u8]? {
  (try (try @creatures.get(entity)).parts.get(component)).bytes
}

fn Model.write(edit self, entity: Entity, component: Component, bytes: [u8]) {
  edit creature = @creatures.get(entity) else panic("only the living are written")
  creature.parts[component] = Part { bytes, changed_at: @time }
}

fn Creature.matches(self, filter: Filter, since: Int) -> Bool {
  @is_findable
    and filter.has.all(component => @parts.has(component))
    and filter.lacks.all(component => not @parts.has(component))
    and (filter.changed.is_empty()
      or @parts.any((component, part) => filter.changed.has(component) and part.changed_at > since))
}

fn Model.matches(self, filter: Filter, since: Int) -> Set<Entity> {
  Set.of(@creatures.filter_map((entity, creature) => {
    if creature.matches(filter, since) { entity } else { none }
  }))
}

// A Pick chooses among the things that earlier steps made, and a Kind among the components.
type Pick = u16
type Kind = u8
type Width = u16 where it <= 300

fn bytes_for(width: Size, seed: Int) -> List<u8> {
  List.filled_by(width, i => u8.wrap(seed * 3 + i + i / 256))
}

type Step =
  | define(Width)
  | spawn
  | duplicate(Pick)
  | destroy(Pick)
  | add(Pick, Kind)
  | remove(Pick, Kind)
  | set(Pick, Kind)
  | set_batches(Pick, Kind)
  | create_query(List<Kind>, List<Kind>, List<Kind>)
  | drop_query(Pick)
  | begin_walk(Pick, Pick)
  | end_walk(Pick)
  | create_watch(List<Kind>, List<Kind>)
  | read_watch(Pick)
  | drop_watch(Pick)

// `widths` is indexed by component. `entities` includes the dead, and `ticks` has the world's
// reading after each step. A watch comes with the set that a game would keep from its reports.
data Trial {
  world: World,
  model: Model = Model {},
  widths: List<Size> = [],
  entities: List<Entity> = [],
  queries: List<(Query, Filter)> = [],
  dropped: List<Query> = [],
  walks: List<(Walk, Set<Entity>)> = [],
  ended: List<Walk> = [],
  watches: List<(Watch, Set<Entity>)> = [],
  dropped_watches: List<Watch> = [],
  ticks: List<Tick> = [],
}

fn Trial.new(widths: [Width]) -> Trial {
  var trial = Trial { world: World.new() }
  for width in widths { trial.run(:define(width)) }
  trial.run(:spawn)
  trial.run(:create_query([], [], []))
  trial.run(:create_watch([1], []))
  trial
}

// Counts back from the newest, since small picks are the commonest.
fn picked<T: Copy>(items: [T], pick: Pick) -> T { items[items.size - 1 - Int(pick) % items.size] }

fn Trial.component_of(self, kind: Kind) -> Component {
  Component { index: u32(Int(kind) % @widths.size) }
}

fn Trial.run(edit self, step: Step) {
  match step {
    :define(width) => {
      expect @world.define_component(width) == Component { index: u32(@widths.size) }
      @widths.push(width)
    }
    :spawn => @welcome(@world.spawn(), Creature {})
    :duplicate(pick) => @duplicate(picked(@entities, pick))
    :destroy(pick) => @ask(picked(@entities, pick), :die)
    :add(pick, kind) => {
      component = @component_of(kind)
      bytes = bytes_for(@widths[component.index], @model.time)
      @ask(picked(@entities, pick), :gain(component, bytes))
    }
    :remove(pick, kind) => @ask(picked(@entities, pick), :lose(@component_of(kind)))
    :set(pick, kind) => @set(picked(@entities, pick), @component_of(kind))
    :set_batches(pick, kind) => if not @walks.is_empty() {
      @set_batches(picked(@walks, pick).0, @component_of(kind))
    }
    :create_query(has, lacks, changed) => {
      filter = Filter {
        has: has.map(kind => @component_of(kind)),
        lacks: lacks.map(kind => @component_of(kind)),
        changed: changed.map(kind => @component_of(kind)),
      }

      @queries.push((@world.create_query(filter), filter))
    }
    :drop_query(pick) => if not @queries.is_empty() {
      (query, _) = @queries.remove(Int(pick) % @queries.size)
      @world.drop_query(query)
      @dropped.push(query)
    }
    :begin_walk(pick, age) => if not @queries.is_empty() {
      (query, filter) = picked(@queries, pick)
      since = @ticks.size - 1 - Int(age) % @ticks.size
      expected = @model.matches(filter, since)
      expect @world.count(query, @ticks[since]) == expected.size
      @walks.push((@world.begin_walk(query, @ticks[since]), expected))
    }
    :end_walk(pick) => if not @walks.is_empty() {
      (walk, _) = @walks.remove(Int(pick) % @walks.size)
      @world.end_walk(walk)
      @ended.push(walk)
    }
    :create_watch(has, lacks) => {
      filter = Filter {
        has: has.map(kind => @component_of(kind)),
        lacks: lacks.map(kind => @component_of(kind)),
      }

      watch = @world.create_watch(filter)
      @watches.push((watch, Set()))
      @model.lookouts[watch] = Lookout { filter }
    }
    :read_watch(pick) => if not @watches.is_empty() { @read_watch(Int(pick) % @watches.size) }
    :drop_watch(pick) => if not @watches.is_empty() {
      (watch, _) = @watches.remove(Int(pick) % @watches.size)
      @world.drop_watch(watch)
      @model.lookouts.swap_remove(watch)
      @dropped_watches.push(watch)
    }
  }

  if @walks.is_empty() { @model.grant_wishes() }
  @ticks.push(@world.now())
  @try_misuses()
  @model.time += 1
  @compare()
}

fn Trial.welcome(edit self, entity: Entity, take creature: Creature) {
  expect not @entities.has(entity)
  @entities.push(entity)
  @model.creatures[entity] = creature
  @model.wishes.push((entity, :appear))
}

fn Trial.duplicate(edit self, entity: Entity) {
  if @model.creatures.get(entity) is some(original) {
    inherited = if original.is_findable { original.parts } else { original.inherited }
    creature = Creature { inherited }
    @welcome(@world.copy(entity), creature)
  } else {
    expect @world.copy(entity) fails :dead_entity
  }
}

fn Trial.ask(edit self, entity: Entity, wish: Wish) {
  if @model.creatures.has(entity) {
    send(edit @world, entity, wish)
    @model.wishes.push((entity, wish))
  } else {
    expect send(edit @world, entity, wish) fails :dead_entity
  }
}

fn send(edit world: World, entity: Entity, wish: Wish) {
  match wish {
    :die => world.destroy(entity)
    :gain(component, bytes) => world.add(entity, component, bytes)
    :lose(component) => world.remove(entity, component)
    :appear => panic("only spawn asks for that")
  }
}

fn Trial.set(edit self, entity: Entity, component: Component) {
  bytes = bytes_for(@widths[component.index], @model.time)
  if not @model.creatures.has(entity) {
    expect @world.set(entity, component, bytes) fails :dead_entity
  } else if @model.bytes(entity, component) is none {
    expect @world.set(entity, component, bytes) fails :missing_component
  } else {
    @world.set(entity, component, bytes)
    @model.write(entity, component, bytes)
  }
}

fn Trial.set_batches(edit self, walk: Walk, component: Component) {
  width = @widths[component.index]
  for batch in 0..walk.batch_count {
    entities = copy @world.batch_entities(walk, batch)
    if @model.bytes(entities[0], component) is none {
      expect @world.get_batch(walk, batch, component) fails :missing_component
      continue
    }

    var before = List<u8>(), after = List<u8>()
    for n, entity in entities {
      before.extend(@model.bytes(entity, component) else panic("a batch's entities differ"))
      after.extend(bytes_for(width, @model.time + n))
      @model.write(entity, component, after.last_items(width))
    }

    expect @world.get_batch(walk, batch, component) == before
    @world.set_batch(walk, batch, component, after)
  }
}

fn Trial.read_watch(edit self, at: Size) {
  watch = @watches[at].0
  lookout = @model.lookouts[watch]
  matching = @model.matches(lookout.filter, 0)
  unbroken = lookout.seen.difference(Set.of(lookout.left.keys()))
  moment = @world.now()
  size = @world.report_size(watch)
  report = @world.read_watch(watch)
  expect size.arrivals == report.arrivals().size and size.departures == report.departures().size
  expect @world.now() == moment
  expect Set.of(report.arrivals()) == matching.difference(unbroken)
  expect Set.of(report.departures()) == Set.of(lookout.left.keys())
  for n, entity in report.departures() {
    for index in 0..=@widths.size {
      component = Component { index: u32(index) }
      if lookout.filter.has.has(component) {
        expect report.get(n, component) == lookout.left[entity].parts[component].bytes
      } else {
        expect report.get(n, component) fails :not_required
      }
    }
  }

  // The game never removes one that's absent or adds one that's present, and ends up with the
  // matches.
  edit mirror = @watches[at].1
  for entity in report.departures() { expect mirror.swap_remove(entity) }
  for entity in report.arrivals() { expect mirror.add(entity) }
  expect mirror == matching
  @model.lookouts[watch] = Lookout { filter: lookout.filter, seen: matching }
}

// The model hears nothing of these calls, so it disagrees afterward if one has changed anything.
fn Trial.try_misuses(edit self) {
  if @dropped.last() is some(query) {
    expect @world.begin_walk(query, @world.now()) fails :unknown_query
    expect @world.drop_query(query) fails :unknown_query
  }

  if @ended.last() is some(walk) { expect @world.end_walk(walk) fails :unknown_walk }

  if @dropped_watches.last() is some(watch) {
    expect @world.report_size(watch) fails :unknown_watch
    expect @world.read_watch(watch) fails :unknown_watch
    expect @world.drop_watch(watch) fails :unknown_watch
  }

  if @entities.last() is some(entity) and @model.creatures.has(entity) {
    undefined = Component { index: u32(@widths.size) }
    expect @world.add(entity, undefined, []) fails :unknown_component

    newest = Component { index: undefined.index - 1 }
    expect @world.add(entity, newest, bytes_for(@widths[newest.index] + 1, 0)) fails :wrong_size
  }
}

fn Trial.compare(self) {
  for entity in @entities {
    expect @world.is_alive(entity) == @model.creatures.has(entity)
    for index in 0..=@widths.size {
      component = Component { index: u32(index) }
      expect @world.get(entity, component) == @model.bytes(entity, component)
    }
  }

  for (walk, expected) in @walks {
    var visited = List<Entity>()
    for batch in 0..walk.batch_count { visited.extend(@world.batch_entities(walk, batch)) }
    expect visited.size == expected.size and Set.of(visited) == expected
  }
}

test "the world agrees with the model" (steps: List<Step>) {
  var trial = Trial.new([0, 1, 2, 3])
  for step in steps { trial.run(step) }
  while not trial.walks.is_empty() { trial.run(:end_walk(0)) }
  for at in 0..trial.watches.size { trial.read_watch(at) }
}

// Generated lists are too short to crowd a table, so this plays longer games.
test "the world agrees with the model through a long game" {
  set_time_limit(120s)
  var trial = Trial.new([0, 1, 2, 3]), rng = random.new(each(0..12))
  for _ in 0..600 { trial.run(random_step(edit rng, kinds: 4)) }
}

test "the world agrees with the model while components are defined and queries are dropped" {
  set_time_limit(120s)
  widths: List<Width> = [0, 1, 4, 7, 16, 33, 64, 300]
  var trial = Trial.new([12]), rng = random.new(each(0..12))
  for _ in 0..600 {
    trial.run(match rng.below(60) {
      0 => :define(widths[rng.below(widths.size)])
      1..=2 => :drop_query(u16(rng.below(24)))
      else => random_step(edit rng, kinds: trial.widths.size)
    })
  }
}

test "the world agrees with the model while watches are made, read and dropped" {
  set_time_limit(120s)
  var trial = Trial.new([0, 1, 7, 33]), rng = random.new(each(0..12))
  for _ in 0..800 {
    trial.run(match rng.below(60) {
      0..=1 => :create_watch(few_of(edit rng, 4), few_of(edit rng, 4))
      2 => :drop_watch(u16(rng.below(24)))
      3..=14 => :read_watch(u16(rng.below(24)))
      else => random_step(edit rng, kinds: 4)
    })
  }
}

// An entity that the model never hears of goes through every set of the components, which leaves
// enough empty tables for the world to drop them.
fn Trial.litter(edit self) {
  stray = @world.spawn()
  for step in 1..1 << @widths.size {
    component = Component { index: u32(step.trailing_zeros()) }
    if ((step ^ (step >> 1)) >> component.index & 1) == 1 {
      @world.add(stray, component, bytes_for(@widths[component.index], 0))
    } else {
      @world.remove(stray, component)
    }
  }

  @world.destroy(stray)
}

test "the world agrees with the model while empty tables are dropped" {
  set_time_limit(120s)
  var trial = Trial.new([0, 1, 2, 3, 0, 4, 0, 7, 0, 16, 0]), rng = random.new(each(0..4))
  for _ in 0..10 {
    for _ in 0..40 { trial.run(random_step(edit rng, kinds: 6)) }
    trial.litter()
    trial.run(:read_watch(0))
  }
}

test "the world agrees with the model while tables are dropped in the middle of the queue" {
  set_time_limit(120s)
  var trial = Trial.new([0, 1, 2, 3, 0, 4, 0, 7, 0, 16, 0, 300]), rng = random.new(each(0..2))
  for _ in 0..4 {
    trial.run(:begin_walk(0, 0))
    for turn in 0..60 {
      if turn == 30 { trial.litter() }
      step = random_step(edit rng, kinds: 6)
      if step is not :end_walk(_) { trial.run(step) }
    }

    while not trial.walks.is_empty() { trial.run(:end_walk(0)) }
    trial.run(:read_watch(0))
  }
}

fn random_step(edit rng: random.Rng, kinds: Size) -> Step {
  (pick, kind) = (u16(rng.below(24)), u8(rng.below(kinds)))
  match rng.below(26) {
    0..=2 => :spawn
    3..=4 => :destroy(pick)
    5..=11 => :add(pick, kind)
    12..=13 => :remove(pick, kind)
    14..=16 => :set(pick, kind)
    17 => :set_batches(pick, kind)
    18 => :create_query(few_of(edit rng, kinds), few_of(edit rng, kinds), few_of(edit rng, kinds))
    19..=20 => :begin_walk(pick, u16(rng.below(100)))
    21..=22 => :duplicate(pick)
    else => :end_walk(pick)
  }
}

fn few_of(edit rng: random.Rng, kinds: Size) -> List<Kind> {
  var chosen = List<Kind>()
  while rng.below(5) < 2 { chosen.push(u8(rng.below(kinds))) }
  chosen
}
