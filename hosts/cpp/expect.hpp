// How the C++ tests check their answers.
#pragma once

#include <cstdio>
#include <cstdlib>
#include <optional>
#include <string>

#include "ecs.hpp"

// Ends the test unless a condition holds.
#define EXPECT(...) expect((__VA_ARGS__), #__VA_ARGS__, __FILE__, __LINE__)

// A test can set this to what a failure should mention, such as a random game's seed.
inline std::string failure_note;

inline void expect(bool holds, const char* condition, const char* file, int line) {
  if (holds) return;
  std::fprintf(stderr, "%s:%d: expected %s\n", file, line, condition);
  if (!failure_note.empty()) std::fprintf(stderr, "%s\n", failure_note.c_str());
  std::exit(1);
}

// Makes a call, and returns why it was refused, or nothing if it wasn't.
template <class Call>
std::optional<ecs_Problem> refusal_of(Call call) {
  try {
    call();
  } catch (const ecs::Error& error) {
    return error.problem();
  }
  return std::nullopt;
}
