// Tests the built library through its C++ interface.
#include <algorithm>
#include <map>
#include <random>
#include <thread>

#include <facade.hpp>

#include "expect.hpp"

using namespace facade;

namespace {

const char shed[] = R"(
  solid brick
  window pane 1 x 2
  door door 1 x 2

  rule Shed
    if street: columns 1 door, 1+ brick
    else: columns repeat 1 Bay

  rule Bay
    pane
    brick
)";

const char house[] = R"(
  solid brick
  solid band
  window plain 0.5+ x 0.5+
  window arched 0.5+ x 0.5+

  rule House
    rows repeat 3+ Story, 0.5 band
  rule Story is floor
    columns 0.5 brick, repeat 2+ Slot
  rule Slot is bay
    Glass
  rule Glass
    3: plain
    1: arched
    else: brick
)";

const Block house_block{6500, 4500, 9500};
const std::vector<Side> sides{Side::front, Side::right, Side::back, Side::left};
const Block block{6000, 4000, 2000};
const Surroundings alone{[](Side side) { return side == Side::front; },
                         [](Side) { return std::vector<Rect>(); }};

// facade.tests expects the same building of a build that isn't optimized.
void a_seed_gives_the_building_that_it_always_has() {
  const std::vector<Piece> pieces = Rules(shed).generate("Shed", block, 2027, alone);
  std::string initials;
  for (const Piece &piece : pieces) initials += piece.label[0];
  EXPECT(initials == "db" "ppbp" "bbpbbb" "ppbb");
  EXPECT((pieces[0] == Piece{"door", Kind::door, Side::front, {0, 0, 1000, 2000}}));
  EXPECT((pieces[5] == Piece{"pane", Kind::window, Side::right, {3000, 0, 1000, 2000}}));
}

void each_wall_is_asked_about_once_and_its_answers_are_used() {
  std::vector<Side> asked;
  const Surroundings terrace{
      [](Side side) { return side != Side::right; },
      [&](Side side) {
        asked.push_back(side);
        return side == Side::front ? std::vector<Rect>() : std::vector<Rect>{{-500, 0, 9000, 1}};
      }};

  int openings = 0;
  for (const Piece &piece : Rules(shed).generate("Shed", block, 1, terrace)) {
    openings += piece.kind != Kind::solid;
    EXPECT(piece.kind == Kind::solid || piece.side == Side::front);
  }
  EXPECT(openings == 1);
  EXPECT(asked == sides);
}

void each_wall_gets_its_own_answer_about_the_street() {
  const Rules rules("solid show\nsolid plain\nrule Wall\nif street: show\nelse: plain");
  for (Side on_street : sides) {
    std::vector<Side> asked;
    Surroundings lot = alone;
    lot.faces_street = [&](Side side) {
      asked.push_back(side);
      return side == on_street;
    };

    const std::vector<Piece> pieces = rules.generate("Wall", block, 1, lot);
    EXPECT(asked == sides && pieces.size() == 4);
    for (const Piece &piece : pieces) EXPECT((piece.label == "show") == (piece.side == on_street));
  }
}

// Every square millimeter is a window unless a neighbor is there, so the pieces are a picture of
// the contacts that the library was given.
void each_contact_arrives_where_it_was_put() {
  const Rules rules(R"(
    solid brick
    window pane 0.001 x 0.001
    rule Wall
      rows repeat 0.001 Row
    rule Row
      columns repeat 0.001 Cell
    rule Cell
      pane
      else: brick
  )");

  std::minstd_rand random(1);
  const auto below = [&](int limit) { return int32_t(random() % limit); };
  for (int round = 0; round < 200; round++) {
    std::map<Side, std::vector<Rect>> contacts;
    for (int i = 0; i < 8; i++) {
      contacts[sides[below(4)]].push_back({below(12) - 3, below(8) - 3, below(6), below(6)});
    }

    const Surroundings lot{alone.faces_street, [&](Side side) { return contacts[side]; }};
    const std::vector<Piece> pieces = rules.generate("Wall", {9, 7, 5}, round, lot);
    EXPECT(pieces.size() == 2 * (9 + 7) * 5);
    for (const Piece &piece : pieces) {
      bool is_covered = false;
      for (const auto &[x, y, width, height] : contacts[piece.side]) {
        const Rect cell = piece.rect;
        is_covered |= x <= cell.x && cell.x < x + width && y <= cell.y && cell.y < y + height;
      }
      EXPECT(piece.kind == (is_covered ? Kind::solid : Kind::window));
    }
  }
}

void every_bit_of_a_seed_counts() {
  const Rules rules(shed);
  const Block terrace{40000, 40000, 2000};
  const std::vector<Piece> first = rules.generate("Shed", terrace, 0, alone);
  for (int bit = 0; bit < 64; bit++) {
    EXPECT(rules.generate("Shed", terrace, uint64_t(1) << bit, alone) != first);
  }
}

void order_and_threads_make_no_difference() {
  const Rules rules(shed);
  const int count = 500;
  std::vector<std::vector<Piece>> city, mirrored_city;
  for (int seed = 0; seed < count; seed++) city.push_back(rules.generate("Shed", block, seed, alone));
  for (int seed = 0; seed < count; seed++) {
    mirrored_city.push_back(rules.mirrored().generate("Shed", block, seed, alone));
  }

  std::vector<std::thread> threads;
  for (int stride : {1, 7, 101, count - 1}) {
    threads.emplace_back([&, stride] {
      for (int i = 0; i < count; i++) {
        const int seed = i * stride % count;
        EXPECT(rules.generate("Shed", block, seed, alone) == city[seed]);
        EXPECT(rules.mirrored().generate("Shed", block, seed, alone) == mirrored_city[seed]);
      }
    });
  }
  for (std::thread &thread : threads) thread.join();
}

void mistakes_are_thrown_with_their_rule_and_line() {
  const Error typo = thrown_by([] { Rules("solid brick\nrule Wall\n  brik"); });
  EXPECT(typo.kind == ErrorKind::bad_rules && typo.rule == "Wall" && typo.line == 3);
  EXPECT(std::string(typo.what()) == "line 3: no piece or rule is named `brik`");

  const Rules rules(shed);
  const auto kind_of = [&](std::string_view style, Block size, uint32_t max_steps) {
    return thrown_by([&] { rules.generate(style, size, 1, alone, max_steps); }).kind;
  };
  EXPECT(kind_of({}, block, 1000) == ErrorKind::unknown_style);
  EXPECT(kind_of("Shed", {6000, INT32_MIN, 2000}, 1000) == ErrorKind::bad_geometry);
  EXPECT(kind_of("Shed", {999, 4000, 2000}, 1000) == ErrorKind::no_fit);
  EXPECT(kind_of("Shed", block, 0) == ErrorKind::too_much_work);
  EXPECT(!rules.generate("Shed", block, 1, alone).empty());
}

void an_endless_rule_is_named() {
  const Error no_way_out = thrown_by([] { Rules("solid a\nrule Floors\n  rows 3 a, 1+ Floors"); });
  EXPECT(no_way_out.kind == ErrorKind::endless_rule && no_way_out.rule == "Floors");

  const Rules rules("solid a\nrule Bays\n  columns repeat 4+ Bays\n  if width < 3: a");
  const Error stuck = thrown_by([&] { rules.generate("Bays", block, 1, alone); });
  EXPECT(stuck.kind == ErrorKind::endless_rule && stuck.rule == "Bays" && stuck.line == 2);
}

void a_callback_may_throw_or_call_the_library() {
  Rules rules(shed);
  const std::vector<Piece> expected = rules.generate("Shed", block, 1, alone);

  Surroundings unloaded = alone;
  unloaded.contacts = [](Side) -> std::vector<Rect> { throw std::out_of_range("no such lot"); };
  thrown_by<std::out_of_range>([&] { rules.generate("Shed", block, 1, unloaded); });
  thrown_by<std::bad_function_call>([&] { rules.generate("Shed", block, 1, {}); });

  Surroundings nosy = alone;
  nosy.faces_street = [&](Side side) {
    rules = Rules(shed);
    EXPECT(rules.generate("Shed", block, 1, alone) == expected);
    return side == Side::front;
  };
  EXPECT(rules.generate("Shed", block, 1, nosy) == expected);
}

void nothing_more_is_asked_once_a_callback_has_thrown() {
  const Rules rules(shed);
  for (int fatal = 1; fatal <= 8; fatal++) {
    int calls = 0;
    const auto call = [&] {
      if (++calls == fatal) throw std::out_of_range("no such lot");
    };
    const Surroundings lot{[&](Side) { return call(), true; },
                           [&](Side) { return call(), std::vector<Rect>(); }};
    thrown_by<std::out_of_range>([&] { rules.generate("Shed", block, 1, lot); });
    EXPECT(calls == fatal);
  }
}

bool is(const Layout::Region &region, Side side, std::string_view rule, Rect rect, int number) {
  return region.side == side && region.rule == rule && region.rect == rect && region.number == number;
}

void a_layout_has_the_floors_and_bays_of_every_wall() {
  // The names are read after the Rules have gone.
  const Layout layout = Rules(house).lay_out("House", house_block, 1, alone);
  EXPECT(layout.floors.size() == 12 && layout.bays.size() == 30);

  size_t floor = 0, bay = 0;
  for (Side side : sides) {
    const int width = side == Side::front || side == Side::back ? 6500 : 4500;
    for (int up = 0; up < 3; up++) {
      EXPECT(is(layout.floors[floor++], side, "Story", {0, 3000 * up, width, 3000}, up));
      for (int along = 0; along < width / 2000; along++) {
        EXPECT(is(layout.bays[bay++], side, "Slot", {500 + 2000 * along, 3000 * up, 2000, 3000}, along));
      }
    }
  }
}

void a_layout_has_the_same_pieces_and_says_where_each_is() {
  const Rules rules(house);
  const std::vector<Piece> pieces = rules.generate("House", house_block, 1, alone);
  const Layout layout = rules.lay_out("House", house_block, 1, alone);
  EXPECT(std::equal(pieces.begin(), pieces.end(), layout.pieces.begin(), layout.pieces.end()));

  for (const Layout::Piece &piece : layout.pieces) {
    EXPECT(piece.floor.has_value() == (piece.label != "band"));
    EXPECT(piece.bay.has_value() == (piece.kind == Kind::window));
    if (piece.floor) {
      const Layout::Region &floor = layout.floors.at(*piece.floor);
      EXPECT(floor.side == piece.side && floor.rect.y == piece.rect.y);
    }
    if (piece.bay) {
      const Layout::Region &bay = layout.bays.at(*piece.bay);
      EXPECT(bay.side == piece.side && bay.rect == piece.rect);
    }
  }

  // A caller may take a plain piece apart, so that has just these four fields.
  const auto &[label, kind, side, rect] = pieces[0];
  EXPECT(label == "brick" && kind == Kind::solid && side == Side::front && rect.width == 500);

  const Error error = thrown_by([&] { rules.lay_out("House", house_block, 1, alone, 10); });
  EXPECT(error.kind == ErrorKind::too_much_work);
}

void a_building_may_be_mirrored_with_or_without_its_floors_and_bays() {
  const Rules rules(R"(
    solid brick
    solid ivy
    door entry 1 x 3
    window pane 1+ x 3
    rule House is floor
      if front: columns 1 Door, repeat 2+ Slot
      if right: columns 1 ivy, 1+ brick
      else: brick
    rule Door is bay
      entry
    rule Slot is bay
      pane
  )");
  const Block box{5000, 4000, 3000};
  const std::vector<Piece> plain = rules.generate("House", box, 1, alone);
  EXPECT((plain[0] == Piece{"entry", Kind::door, Side::front, {0, 0, 1000, 3000}}));

  const std::vector<Piece> mirrored{{"entry", Kind::door, Side::front, {4000, 0, 1000, 3000}},
                                    {"pane", Kind::window, Side::front, {2000, 0, 2000, 3000}},
                                    {"pane", Kind::window, Side::front, {0, 0, 2000, 3000}},
                                    {"brick", Kind::solid, Side::right, {0, 0, 4000, 3000}},
                                    {"brick", Kind::solid, Side::back, {0, 0, 5000, 3000}},
                                    {"ivy", Kind::solid, Side::left, {3000, 0, 1000, 3000}},
                                    {"brick", Kind::solid, Side::left, {0, 0, 3000, 3000}}};
  EXPECT(rules.mirrored().generate("House", box, 1, alone) == mirrored);

  const Layout layout = rules.mirrored().lay_out("House", box, 1, alone);
  EXPECT(std::equal(mirrored.begin(), mirrored.end(), layout.pieces.begin(), layout.pieces.end()));
  for (int i = 0; i < 3; i++) {
    const Layout::Piece &piece = layout.pieces[i];
    EXPECT(is(layout.floors.at(piece.floor.value()), Side::front, "House", {0, 0, 5000, 3000}, 0));
    EXPECT(is(layout.bays.at(piece.bay.value()), Side::front, i ? "Slot" : "Door", piece.rect, 2 - i));
  }

  EXPECT(rules.generate("House", box, 1, alone) == plain);
  EXPECT(rules.mirrored().mirrored().generate("House", box, 1, alone) == plain);
}

void a_mirrored_building_asks_about_its_real_walls() {
  std::vector<Side> asked;
  const Surroundings corner{[](Side side) { return side == Side::right; },
                            [&](Side side) {
                              asked.push_back(side);
                              return std::vector<Rect>(side == Side::left, {0, 0, 2000, 2000});
                            }};

  for (int seed = 0; seed < 20; seed++) {
    asked.clear();
    for (const Piece &piece : Rules(shed).mirrored().generate("Shed", block, seed, corner)) {
      EXPECT((piece.kind == Kind::door) == (piece.side == Side::right && piece.rect.x == 3000));
      EXPECT(piece.kind == Kind::solid || piece.side != Side::left || piece.rect.x >= 2000);
    }
    EXPECT(asked == sides);
  }
}

}  // namespace

int main() {
  a_seed_gives_the_building_that_it_always_has();
  each_wall_is_asked_about_once_and_its_answers_are_used();
  each_wall_gets_its_own_answer_about_the_street();
  each_contact_arrives_where_it_was_put();
  every_bit_of_a_seed_counts();
  order_and_threads_make_no_difference();
  mistakes_are_thrown_with_their_rule_and_line();
  an_endless_rule_is_named();
  a_callback_may_throw_or_call_the_library();
  nothing_more_is_asked_once_a_callback_has_thrown();
  a_layout_has_the_floors_and_bays_of_every_wall();
  a_layout_has_the_same_pieces_and_says_where_each_is();
  a_building_may_be_mirrored_with_or_without_its_floors_and_bays();
  a_mirrored_building_asks_about_its_real_walls();
}
