// Tests what README.md says of the steps that a tower takes, with contacts that are really on its walls.

#include "expect.hpp"
#include "town.hpp"

using namespace facade;

namespace {

using Contacts = std::vector<Rect>;

constexpr int32_t height = 800000;

// Squares of 1 x 1 m, 50 to a row, with the rows spread over the whole height.
Contacts squares(int count) {
  Contacts contacts;
  for (int i = 0; i < count; i++) contacts.push_back({i % 50 * 1200, i / 50 * (height / (count / 50)), 1000, 1000});
  return contacts;
}

// These cover the whole wall, so each bay tries every window that it has. That takes the most steps.
Contacts strips(int count, int32_t width) {
  Contacts contacts;
  for (int i = 0; i < count; i++) contacts.push_back({0, i * (height / count), width, height / count});
  return contacts;
}

// Each wall has the same contacts.
Surroundings lot(const Contacts &contacts, bool is_all_street) {
  return {[=](Side side) { return is_all_street || side == Side::front; }, [=](Side) { return contacts; }};
}

// With seed 1, a house or a shop tries a balcony before its other bays, which takes the most steps.
void expect_built(const Rules &town, int32_t width, int count, uint32_t max_steps, bool is_all_street) {
  for (const char *style : {"RowHouse", "CornerShop", "Warehouse", "Apartments"}) {
    for (const Contacts &contacts : {squares(count), strips(count, width)}) {
      EXPECT(!town.generate(style, {width, width, height}, 1, lot(contacts, is_all_street), max_steps).empty());
    }
  }
}

}  // namespace

int main() {
  const Rules town(town_text());

  for (bool is_all_street : {false, true}) expect_built(town, 60000, 500, facade_default_max_steps, is_all_street);

  const uint32_t crowded_max_steps = 10000000;
  expect_built(town, 100000, 5000, crowded_max_steps, false);

  const Block block{60000, 60000, height};
  const Surroundings crowded = lot(squares(5000), false);
  EXPECT(thrown_by([&] { town.generate("Apartments", block, 1, crowded); }).kind == ErrorKind::too_much_work);
  EXPECT(town.generate("Apartments", block, 1, crowded, crowded_max_steps).size() == 182776);
}
