// Reads the starter styles for the C++ tests, which run in the project's top folder.
#pragma once

#include <fstream>
#include <iterator>
#include <string>

#include "expect.hpp"

inline std::string town_text() {
  std::ifstream file("styles/town.rules");
  EXPECT(file);
  return {std::istreambuf_iterator<char>(file), {}};
}
