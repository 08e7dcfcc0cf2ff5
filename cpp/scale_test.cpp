// Runs the largest jobs, and the worst rules, on a thread with a small stack. Prints how long each took,
// and fails if one took ten times the 0.2 s that README.md gives a runaway rule.
#include <pthread.h>

#include <ctime>

#include <facade.hpp>

#include "expect.hpp"
#include "town.hpp"

using namespace facade;

namespace {

const Surroundings terrace{[](Side side) { return side == Side::front; },
                           [](Side side) {
                             const bool is_shared = side == Side::left || side == Side::right;
                             return std::vector<Rect>(is_shared, {0, 0, 9000, 10000});
                           }};

// Every wall is on a street. The contacts are below it, so they block nothing, and a search has to look
// at every one.
Surroundings over_cellars(int count) {
  return {[](Side) { return true; },
          [=](Side) { return std::vector<Rect>(count, {0, -10, 5, 5}); }};
}

// This counts the processor's time, which a busy machine doesn't stretch as it does the clock's.
template <class Job>
void timed(const char *what, Job job) {
  const std::clock_t start = std::clock();
  job();
  const double milliseconds = 1000.0 * (std::clock() - start) / CLOCKS_PER_SEC;
  std::printf("%8.1f ms  %s\n", milliseconds, what);
  EXPECT(milliseconds < 2000);
}

int64_t area(const std::vector<Piece> &pieces) {
  int64_t total = 0;
  for (const Piece &piece : pieces) total += int64_t(piece.rect.width) * piece.rect.height;
  return total;
}

void expect_stopped(const std::string &text, const std::string &culprit, const Surroundings &lot = terrace) {
  const Rules rules("solid brick\nwindow pane 0.001+ x 0.001+\nrule Wall\n" + text);
  const Error error = thrown_by([&] { rules.generate("Wall", {INT32_MAX, 1, INT32_MAX}, 1, lot); });
  EXPECT(error.kind == ErrorKind::too_much_work && error.rule == culprit);
}

void build_a_city(const Rules &town) {
  timed("a city of 10,000 buildings", [&] {
    const char *styles[] = {"RowHouse", "CornerShop", "Warehouse"};
    for (int i = 0; i < 10000; i++) {
      const Block block{4000 + i * 37 % 14000, 8000 + i * 53 % 6000, 6000 + i * 71 % 14000};
      const int64_t walls = int64_t(2) * (block.width + block.depth) * block.height;
      EXPECT(area(town.generate(styles[i % 3], block, i, terrace)) == walls);
    }
  });
}

// Each tower is 100 x 100 x 800 m. tower_test.cpp has the ones whose contacts are really on their walls.
void build_towers(const Rules &town) {
  const Block tower{100000, 100000, 800000};
  const int64_t walls = 320000000000;

  timed("a shop tower", [&] {
    EXPECT(area(town.generate("CornerShop", tower, 1, terrace)) == walls);
  });

  timed("a shop tower, with 5,000 contacts below each wall that touch nothing", [&] {
    EXPECT(area(town.generate("CornerShop", tower, 1, over_cellars(5000))) == walls);
  });

  timed("an apartment tower and its floors and bays, with 5,000 contacts below each wall", [&] {
    const Layout layout = town.lay_out("Apartments", tower, 1, over_cellars(5000));
    EXPECT(layout.floors.size() == 4 * 275 && layout.bays.size() == 4 * 275 * 52);
  });

  timed("a mirrored apartment tower, with 5,000 contacts below each wall", [&] {
    const Layout layout = town.mirrored().lay_out("Apartments", tower, 1, over_cellars(5000));
    EXPECT(layout.floors.size() == 4 * 275 && layout.bays.size() == 4 * 275 * 52);
  });

  timed("a tower by a rule whose first line fails after the floors below it", [&] {
    const Rules rules(town_text() + R"(
      rule Tower
        rows 3+ Tower, 3 display
        else: rows 3+ Tower, 3 Floor
        else: brick
    )");
    const std::vector<Piece> pieces = rules.generate("Tower", tower, 1, over_cellars(0));
    EXPECT(area(pieces) == walls && pieces.size() > 100000);
  });
}

// These are far beyond any real building, but they fit within the default max_steps.
void build_extremes() {
  timed("the largest box, mirrored, with contacts at the ends of 32 bits", [] {
    const Rules rules("solid brick\nwindow pane 1+ x 1+\nrule Wall\ncolumns repeat 20+ Bay\nrule Bay\npane\nelse: brick");
    const std::vector<Rect> contacts{{INT32_MIN, 0, INT32_MAX, 1}, {INT32_MAX - 1, 0, INT32_MAX, 1}};
    const Surroundings lot{terrace.faces_street, [&](Side) { return contacts; }};
    for (const Piece &piece : rules.mirrored().generate("Wall", {INT32_MAX, INT32_MAX, INT32_MAX}, 1, lot)) {
      EXPECT((piece.kind == Kind::solid) == (piece.rect.x + piece.rect.width == INT32_MAX));
    }
  });

  timed("a rule that recurses 100,000 deep", [] {
    const Rules rules("solid brick\nrule Wall\nrows 0.001 brick, 0.001+ Wall\nelse: brick");
    EXPECT(rules.generate("Wall", {1, 1, 100000}, 1, terrace).size() == 400000);
  });

  timed("a recursion 50,000 deep that's taken back at every level", [] {
    const Rules rules(R"(
      solid brick
      window huge 9 x 9
      rule Wall
        rows 0.001+ Wall, 0.001 huge
        else: rows 0.001+ Wall, 0.001 brick
        else: brick
    )");
    EXPECT(rules.generate("Wall", {1, 1, 50000}, 1, terrace).size() == 200000);
  });

  timed("400,000 bays, whose names would take 40 GB if each had a copy", [] {
    const std::string name(100000, 'n');
    const Rules rules("solid brick\nrule Wall\ncolumns repeat 0.001 " + name + "\nrule " + name + " is bay\nbrick");
    const Layout layout = rules.lay_out("Wall", {100000, 100000, 1}, 1, terrace);
    EXPECT(layout.bays.size() == 400000 && layout.bays.back().rule == name && layout.bays.back().number == 99999);
  });
}

void stop_runaways() {
  timed("runaway recursion, down", [] {
    expect_stopped("Up\nrule Up\nrows 0.001+ Up, 0.001 brick\nelse: brick", "Up");
  });

  timed("runaway recursion, outward", [] {
    expect_stopped("Dust\nrule Dust\ncolumns 0.001+ Dust, 0.001+ Dust\nelse: brick", "Dust");
  });

  timed("two billion repeats", [] { expect_stopped("columns repeat 0.001 brick", "Wall"); });

  timed("two billion windows, with 5,000 contacts below the wall", [] {
    expect_stopped("columns repeat 0.001 pane", "Wall", over_cellars(5000));
  });
}

// The work in these comes from the size of the text.
void stop_huge_rules() {
  timed("a line that asks 100,000 times about 100,000 contacts", [] {
    std::string line = "if street";
    for (int i = 0; i < 100000; i++) line += " and not neighbor";
    expect_stopped(line + ": brick", "Wall", over_cellars(100000));
  });

  timed("names of 100,000 letters", [] {
    const std::string name(100000, 'n');
    expect_stopped("columns repeat 0.001 " + name + "\nrule " + name + " per building\nbrick", name);

    // These pieces are few, but their labels would take 4 GB.
    const Rules rules("solid " + name + "\nrule Wall\ncolumns repeat 0.001 " + name);
    const Error error = thrown_by([&] { rules.generate("Wall", {10000, 10000, 1}, 1, terrace); });
    EXPECT(error.kind == ErrorKind::too_much_work);
  });

  timed("a rule with 100,000 lines", [] {
    std::string lines = "rows repeat 0.001 Many\nrule Many\n";
    for (int i = 0; i < 100000; i++) lines += "brick\n";
    expect_stopped(lines, "Many");
  });

  timed("a loop of 100,000 rules", [] {
    std::string text;
    for (int i = 0; i < 100000; i++) {
      text += "rule R" + std::to_string(i) + "\nR" + std::to_string((i + 1) % 100000) + "\n";
    }
    const Error error = thrown_by([&] { Rules{text}; });
    EXPECT(error.kind == ErrorKind::endless_rule && error.rule == "R0");
  });
}

void *run_all(void *) {
  const Rules town(town_text());
  build_a_city(town);
  build_towers(town);
  build_extremes();
  stop_runaways();
  stop_huge_rules();
  return nullptr;
}

}  // namespace

int main() {
  pthread_attr_t small_stack;
  pthread_t thread;
  EXPECT(pthread_attr_init(&small_stack) == 0 && pthread_attr_setstacksize(&small_stack, 256 << 10) == 0);
  EXPECT(pthread_create(&thread, &small_stack, run_all, nullptr) == 0 && pthread_join(thread, nullptr) == 0);
}
