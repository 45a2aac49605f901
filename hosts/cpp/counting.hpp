// An allocator for the library that counts what it holds.
#pragma once

#include <algorithm>
#include <cstddef>
#include <cstdio>
#include <cstdlib>
#include <string>

#include "ecs.hpp"

// The sum of the sizes of the library's blocks, and the most that it has been.
inline std::size_t bytes_held = 0, most_held = 0;

// This comes just before each block.
struct alignas(std::max_align_t) Header { std::size_t size; };

inline void* record(void* start, std::size_t size) {
  bytes_held += size;
  most_held = std::max(most_held, bytes_held);
  return new (start) Header{size} + 1;
}

inline void* forget(void* block) {
  if (!block) return nullptr;
  Header* header = static_cast<Header*>(block) - 1;
  bytes_held -= header->size;
  return header;
}

inline const ecs_Allocator counting_allocator = {
    [](std::size_t size) { return record(std::malloc(sizeof(Header) + size), size); },
    [](std::size_t size) { return record(std::calloc(sizeof(Header) + size, 1), size); },
    [](void* block, std::size_t size) {
      return record(std::realloc(forget(block), sizeof(Header) + size), size);
    },
    [](void* block) { std::free(forget(block)); },
};

inline void expect_under(std::size_t limit, const std::string& game) {
  if (0 < bytes_held && bytes_held < limit) return;
  std::fprintf(stderr, "%s holds %zu bytes, not under %zu\n", game.c_str(), bytes_held, limit);
  std::exit(1);
}
