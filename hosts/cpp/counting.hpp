// An allocator for the library that counts what it holds.
#pragma once

#include <algorithm>
#include <cstdio>
#include <cstdlib>
#include <string>
#include <unordered_map>

#include "ecs.hpp"

// The library's blocks, the sum of their sizes, and the most that it has been.
inline std::unordered_map<void*, std::size_t> blocks;
inline std::size_t bytes_held = 0, most_held = 0;

inline void* record(void* block, std::size_t size) {
  bytes_held += blocks[block] = size;
  most_held = std::max(most_held, bytes_held);
  return block;
}

inline void* forget(void* block) {
  bytes_held -= blocks[block];
  blocks.erase(block);
  return block;
}

inline const ecs_Allocator counting_allocator = {
    [](std::size_t size) { return record(std::malloc(size), size); },
    [](std::size_t size) { return record(std::calloc(size, 1), size); },
    [](void* block, std::size_t size) { return record(std::realloc(forget(block), size), size); },
    [](void* block) { std::free(forget(block)); },
};

inline void expect_under(std::size_t limit, const std::string& game) {
  if (0 < bytes_held && bytes_held < limit) return;
  std::fprintf(stderr, "%s holds %zu bytes, not under %zu\n", game.c_str(), bytes_held, limit);
  std::exit(1);
}

inline void expect(bool holds, const char* what) {
  if (holds) return;
  std::fprintf(stderr, "wrong %s\n", what);
  std::exit(1);
}
