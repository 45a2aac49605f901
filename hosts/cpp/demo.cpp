// A small game. Creatures run across a field that's on fire in the middle, and those that burn to
// death leave ashes.
#include <cstdio>
#include <set>

#include "ecs.hpp"

struct Position { float x; };
struct Velocity { float x; };
struct Health { int points; };
struct Sprite { int handle; };
struct Burning {};

// This stands for what a game keeps outside the world.
struct Renderer {
  std::set<int> on_screen;

  void show(Sprite sprite) { on_screen.insert(sprite.handle); }
  void release(Sprite sprite) { on_screen.erase(sprite.handle); }
};

constexpr float fire_start = 100, fire_end = 120;

struct Game {
  Renderer renderer;
  ecs::World world;
  ecs::Component<Position> position = world.define<Position>();
  ecs::Component<Velocity> velocity = world.define<Velocity>();
  ecs::Component<Health> health = world.define<Health>();
  ecs::Component<Sprite> sprite = world.define<Sprite>();
  ecs::Component<Burning> burning = world.define<Burning>();

  ecs::Query movers = world.create_query(ecs::Filter().has(position, velocity));
  ecs::Query creatures = world.create_query(ecs::Filter().has(position, health));
  ecs::Query props = world.create_query(ecs::Filter().has(position).lacks(health));
  ecs::Query ablaze = world.create_query(ecs::Filter().has(position, health, burning));
  ecs::Query hurt = world.create_query(ecs::Filter().changed(health));
  ecs::Watch drawn = world.create_watch(ecs::Filter().has(sprite));
  ecs::Tick last_report{};

  Game() {
    for (int n = 0; n < 5000; ++n) {
      ecs::Entity creature = world.spawn();
      world.add(creature, position, {float(n % 100)});
      world.add(creature, velocity, {float(2 + n % 7)});
      world.add(creature, health, {3 + n % 9});
      world.add(creature, sprite, {n});
    }
    last_report = world.now();
  }

  // Work that's the same for every entity is quickest a batch at a time.
  void move() {
    world.each_batch(movers, [&](ecs::Batch batch) {
      std::vector<Position> positions = batch.get(position);
      std::vector<Velocity> velocities = batch.get(velocity);
      for (std::size_t i = 0; i < positions.size(); ++i) positions[i].x += velocities[i].x;
      batch.set(position, positions);
    });
  }

  // These additions and removals are applied when the walk ends.
  void ignite() {
    world.each(creatures, [&](ecs::Entity creature) {
      float x = world.get(creature, position)->x;
      if (fire_start <= x && x < fire_end) {
        world.add(creature, burning);
      } else {
        world.remove(creature, burning);
      }
    });
  }

  void burn() {
    world.each(ablaze, [&](ecs::Entity creature) {
      int points = world.get(creature, health)->points - 1;
      world.set(creature, health, {points});
      if (points > 0) return;

      ecs::Entity ashes = world.spawn();
      world.add(ashes, position, *world.get(creature, position));
      world.destroy(creature);
    });
  }

  // A dead creature's sprite is gone from the world, but its departure still has the handle.
  void draw() {
    ecs::Report news = world.read_watch(drawn);
    for (const ecs::Departure& departure : news.departures) renderer.release(departure.get(sprite));
    for (ecs::Entity arrival : news.arrivals) renderer.show(*world.get(arrival, sprite));
  }

  void report(int frame) {
    std::printf("frame %d: %zu alive, %zu burning, %zu newly hurt, %zu ashes, %zu drawn\n", frame,
                world.count(creatures), world.count(ablaze), world.count(hurt, last_report),
                world.count(props), renderer.on_screen.size());
    last_report = world.now();
  }
};

int main() {
  Game game;
  for (int frame = 1; frame <= 60; ++frame) {
    game.move();
    game.ignite();
    game.burn();
    game.draw();
    if (frame % 20 == 0) game.report(frame);
  }
}
