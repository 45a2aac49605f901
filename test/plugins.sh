#!/bin/sh
set -eu

# Links an engine and its plugin in several ways, and has them share worlds. It runs in the
# package's folder.
out=dist/plugins
stet build --lib c ecs.stet -o $out/static
stet build --lib c --shared ecs.stet -o $out/shared

# Usage: play static|shared LIBRARY one-store|own-store FLAG
play() {
  echo "$*"
  build="c++ -std=c++17 $4 -Wall -Wextra -Werror -Iinclude -I$out/$1"
  store="$out/$1/$2 -Wl,-rpath,$PWD/$out/$1 -pthread"
  plugin=$out/liblogic.so
  $build -fPIC -shared hosts/cpp/plugins/logic.cpp $store -o $plugin
  $build -c hosts/cpp/plugins/engine.cpp -o $out/engine.o

  # The first loads its plugin as it runs, and the second is linked with it.
  c++ $out/engine.o $store -ldl -o $out/engine
  $out/engine $plugin "$3"
  c++ $out/engine.o $store -Wl,--no-as-needed $plugin -ldl -o $out/engine
  $out/engine $plugin "$3"
}

play shared libecs.so one-store -O2
play static libecs.a own-store -O2

# Now little is inlined, so the linker may give the plugin the engine's version of a function.
play static libecs.a own-store -O0
