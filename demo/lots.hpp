// The street's gray boxes, and how the library is asked to dress each one.
#pragma once

#include <cstdint>
#include <vector>

#include <facade.hpp>

#include "materials.hpp"

using facade::Side;

struct Lot {
  const char *style;
  int x;  // of the front's left edge. All the fronts are in line.
  facade::Block block;
  bool is_on_corner = false;  // A cross street runs along its right.
  bool is_twin = false;       // It mirrors the building on its left, which has the same size.

  int end() const { return x + block.width; }
};

const Lot lots[] = {
    {"RowHouse", 0, {6000, 10000, 13400}},
    {"RowHouse", 6000, {6000, 10000, 13400}, false, true},
    {"RowHouse", 12000, {2300, 8000, 10500}},
    {"RowHouse", 14300, {7800, 11000, 16300}},
    {"CornerShop", 22100, {8400, 9000, 10600}, true},
    {"CornerShop", 37000, {6400, 10000, 13500}},
    {"RowHouse", 43400, {4200, 7000, 7600}},
    {"Warehouse", 47600, {17500, 13000, 13000}, true},
    {"RowHouse", 71600, {6000, 9000, 6500}},
    {"Apartments", 77600, {12000, 10000, 16000}, true},
};

// Walls are measured from their left edge as seen from outside. So a right-hand wall begins at the
// street, and a left-hand one ends there.
inline std::vector<facade::Rect> contacts(const Lot &lot, Side side) {
  std::vector<facade::Rect> found;
  for (const Lot &other : lots) {
    const auto [width, depth, height] = other.block;
    if (side == Side::right && other.x == lot.end()) found.push_back({0, 0, depth, height});
    if (side == Side::left && other.end() == lot.x) {
      found.push_back({lot.block.depth - depth, 0, depth, height});
    }
  }
  return found;
}

// A building's seed comes from where it stands, and not from when it's generated. A twin has its
// neighbor's.
inline uint64_t seed_of(const Lot &lot, uint64_t city_seed) {
  const int x = lot.is_twin ? lot.x - lot.block.width : lot.x;
  return scramble(scramble(city_seed) + x);
}

inline std::vector<facade::Piece> dress(const facade::Rules &rules, const Lot &lot, uint64_t seed) {
  const facade::Surroundings surroundings{
      [&](Side side) { return side == Side::front || (side == Side::right && lot.is_on_corner); },
      [&](Side side) { return contacts(lot, side); }};
  return (lot.is_twin ? rules.mirrored() : rules).generate(lot.style, lot.block, seed, surroundings);
}
