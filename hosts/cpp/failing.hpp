// Replaces the game's allocator with one that can be made to fail. Include it in only one file.
#pragma once

#include <cstdlib>
#include <new>

// This is negative unless a failure is planned.
inline int allocations_before_failure = -1;

// Inlining these would make g++ warn that `free` doesn't match `new`.
[[gnu::noinline]] void* operator new(std::size_t size) {
  bool is_due = allocations_before_failure >= 0 && allocations_before_failure-- == 0;
  void* block = is_due ? nullptr : std::malloc(size);
  if (!block) throw std::bad_alloc();
  return block;
}

[[gnu::noinline]] void operator delete(void* block) noexcept { std::free(block); }
[[gnu::noinline]] void operator delete(void* block, std::size_t) noexcept { std::free(block); }

// Makes a call in which only so many allocations succeed, and returns whether it ran out.
template <class Call>
bool runs_out(int allocations, Call call) {
  struct Plan {
    ~Plan() { allocations_before_failure = -1; }
  } plan;
  allocations_before_failure = allocations;
  try {
    call();
  } catch (const std::bad_alloc&) {
    return true;
  }
  return false;
}
