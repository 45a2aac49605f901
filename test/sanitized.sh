#!/bin/sh
set -eu

# Builds the library, and runs its callers in C++ under the address and undefined-behavior
# sanitizers. It runs in the package's folder.
stet build --lib c ecs.stet -o dist/c
sanitize="-fsanitize=address,undefined -fno-sanitize-recover=all"
cc $sanitize -c dist/c/ecs_rt.c -o dist/ecs_rt.o

compile() {
  c++ -std=c++17 -O1 -g -Wall -Wextra -Werror $sanitize -Iinclude -Idist/c \
    "hosts/cpp/$1.cpp" dist/ecs_rt.o dist/c/libecs.a -pthread -o "dist/$1"
}

compile tests
dist/tests

compile model
dist/model

compile memory
dist/memory

compile demo
dist/demo > dist/demo.out
diff hosts/cpp/demo.expected dist/demo.out

compile load
dist/load 100000

compile watch_load
dist/watch_load 1000000

compile small_copy_load
dist/small_copy_load 2000
