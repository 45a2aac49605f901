#!/bin/sh
set -eu

# Times large copies, without the sanitizers that would distort that. It runs in the package's
# folder.
out=dist/large_copy_load
stet build --lib c ecs.stet -o $out
c++ -std=c++17 -O2 -Wall -Wextra -Werror -Iinclude -I$out hosts/cpp/large_copy_load.cpp \
  $out/libecs.a -pthread -o $out/large_copy_load
$out/large_copy_load
