// The plugin that engine.cpp shares its worlds with.
#include "calls.hpp"

extern "C" const Side logic = this_side;
