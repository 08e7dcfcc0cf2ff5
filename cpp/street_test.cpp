// Tests that the demo's street begins with a mirrored pair of row houses.

#include "../demo/lots.hpp"
#include "expect.hpp"
#include "town.hpp"

using namespace facade;

namespace {

// A front's pieces, measured from the start of the street.
std::vector<Piece> front(const Rules &rules, const Lot &lot, uint64_t city_seed) {
  std::vector<Piece> pieces;
  for (Piece piece : dress(rules, lot, seed_of(lot, city_seed))) {
    piece.rect.x += lot.x;
    if (piece.side == Side::front) pieces.push_back(piece);
  }
  return pieces;
}

}  // namespace

int main() {
  const Rules town(town_text());

  for (uint64_t city_seed = 0; city_seed < 1000; city_seed++) {
    std::vector<Piece> reflected = front(town, lots[0], city_seed);
    for (Piece &piece : reflected) piece.rect.x = 2 * lots[0].end() - piece.rect.x - piece.rect.width;
    EXPECT(reflected.size() > 1 && front(town, lots[1], city_seed) == reflected);
  }
}
