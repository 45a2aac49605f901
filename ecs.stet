// A store of entities and their components, for a game in C++.

pub module
