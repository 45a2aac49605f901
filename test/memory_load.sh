#!/bin/sh
set -eu

# Plays the largest games, and checks their memory. It runs in the package's folder.
out=dist/memory_load
stet build --lib c ecs.stet -o $out
cc -O2 -c $out/ecs_rt.c -o $out/ecs_rt.o
c++ -std=c++17 -O2 -Wall -Wextra -Werror -Iinclude -I$out hosts/cpp/memory_load.cpp \
  $out/ecs_rt.o $out/libecs.a -pthread -o $out/memory_load
$out/memory_load
