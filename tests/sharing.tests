// Tries the choices that floors and columns share, on a small house.

import /core/covering { Piece }
import /core/geometry { Contact }
import /core/problem { Problem }
import /facade { Facade, Rules }
import ./helpers/houses { house, house_line, house_lot, tall, tall_lot, upright, upright_lot }
import ./helpers/lots { Lot }
import ./helpers/walls { home_of, windows }

fn with_glass(text: Str, words: Str) -> Rules {
  Rules.parse(text.replace("rule Glass", "rule Glass {words}"))
}

fn column(facade: Facade, x: Int) -> List<Piece> {
  windows(facade).filter(piece => piece.rect.x == x)
}

fn row(facades: [Facade], y: Int) -> List<Piece> {
  facades.flat_map(windows).filter(piece => piece.rect.y == y)
}

// Returns the label that all of these have.
fn shared_label(pieces: [Piece], count: Size) -> Text {
  expect pieces.size == count and pieces.all(piece => piece.label == pieces[0].label)
  pieces[0].label
}

// The labels of the house's ten columns. The front has the first three, and the back's begin at 5.
fn column_labels(facades: [Facade]) -> List<Text> {
  facades.flat_map(facade => List.filled_by(facade.wall.width / 2000, at => {
    shared_label(column(facade, 500 + 2000 * at), 3)
  }))
}

fn floor_labels(facades: [Facade]) -> List<Text> {
  [0, 3000, 6000].map(y => shared_label(row(facades, y), 10))
}

test "each column makes one choice, by the weights, and apart from the others" {
  rules = with_glass(house, "per column")
  buildings =
    List.filled_by(1000, at => column_labels(Lot { ..house_lot, seed: u64(at + 1) }.dress(rules)))
  expect 2200 <= buildings.sum(labels => labels.count(label => label == "arched")) <= 2800
  for first in 0..10 {
    for second in first + 1..10 {
      expect 300 <= buildings.count(labels => labels[first] != labels[second]) <= 450
    }
  }
}

test "each height makes one choice for all four walls, by the weights, and apart from the others" {
  rules = with_glass(house, "per floor")
  buildings =
    List.filled_by(1000, at => floor_labels(Lot { ..house_lot, seed: u64(at + 1) }.dress(rules)))
  expect 660 <= buildings.sum(labels => labels.count(label => label == "arched")) <= 840
  for (first, second) in [(0, 1), (0, 2), (1, 2)] {
    expect 300 <= buildings.count(labels => labels[first] != labels[second]) <= 450
  }
}

test "a spot that a neighbor covers takes another line, and the others keep theirs" (seed: u64) {
  rules = with_glass(house, each("per column", "per floor"))
  shed = Contact { x: 0, y: 0, width: 2500, height: 3000 }
  facades = Lot { ..house_lot, contacts: [(:front, shed)], seed }.dress(rules)
  expect home_of(facades[0], 500, 0) == ["Story 0: 6.5x3 at 0,0", "Slot 0: 2x3 at 0.5,0"]

  var expected = Lot { ..house_lot, seed }.dress(rules)
  edit covered = expected[0].pieces[1]
  covered = Piece { ..covered, label: "brick", kind: :solid }
  expect facades.map(facade => facade.pieces) == expected.map(facade => facade.pieces)
}

test "a line that's barred from the ground is still its column's choice upstairs" (seed: u64) {
  free = with_glass(house, "per column")
  barred = with_glass(house.replace("1: arched", "1 if not ground: arched"), "per column")
  lot = Lot { ..house_lot, seed }
  facades = lot.dress(barred)
  expect shared_label(row(facades, 0), 10) == "plain"
  for y in [3000, 6000] { expect row(facades, y) == row(lot.dress(free), y) }
}

test "floors that are inside bays share a choice by their height" (seed: u64) {
  rules = with_glass(upright, "per floor")
  expect floor_labels(Lot { ..upright_lot, seed }.dress(rules)).size == 3
}

test "a column runs through floors of different kinds" (seed: u64) {
  rules = with_glass(tall, "per column")
  expect column_labels(Lot { ..tall_lot, seed }.dress(rules)).size == 10
}

test "a floor inside a floor shares the outer one's choice" (seed: u64) {
  rules = with_glass(tall, "per floor")
  facades = Lot { ..tall_lot, seed }.dress(rules)
  expect shared_label(row(facades, 6000), 10) == shared_label(row(facades, 9000), 10)
}

test "a choice goes by a floor's height and not its number, which may differ between walls" (
  seed: u64,
) {
  text = house.replace(house_line, "if street: rows 3 band, 6.5 Story\nelse: {house_line}")
  rules = with_glass(text, "per floor")
  expect shared_label(row(Lot { ..house_lot, seed }.dress(rules), 3000), 10) != "brick"
}

test "bays with one left edge and different widths are different columns" {
  text = house.replace(house_line, "rows 3 Story, 3+ Wide\nrule Wide\ncolumns 0.5 brick, 1+ Slot")
  rules = with_glass(text, "per column")
  pairs =
    List.filled_by(1000, seed => column(Lot { ..house_lot, seed: u64(seed) }.dress(rules)[0], 500))
  expect 300 <= pairs.count(pair => pair[0].label != pair[1].label) <= 450
}

test "a marked rule is inside its own floor or bay" (seed: u64) {
  by_column = with_glass(house.replace("Slot is bay", "Slot"), "is bay per column")
  expect column_labels(Lot { ..house_lot, seed }.dress(by_column)).size == 10

  by_floor = with_glass(house.replace("Story is floor", "Story"), "is floor per floor")
  expect floor_labels(Lot { ..house_lot, seed }.dress(by_floor)).size == 3
}

test "a rule further in still chooses spot by spot" {
  rules = Rules.parse(house.replace("is bay", each("is bay per column", "is bay per floor")))
  lot = Lot { ..house_lot, seed: u64(each(0..20)) }
  expect lot.dress(rules) == lot.dress(Rules.parse(house))
}

test "outside any floor or bay, a rule chooses as it would with no `per`" (seed: u64) {
  (mark, words) = each((" is bay", "per column"), (" is floor", "per floor"))
  text = house.replace(mark, "")
  lot = Lot { ..house_lot, seed }
  expect lot.dress(with_glass(text, words)) == lot.dress(Rules.parse(text))
}

test "a mark and then one `per` are all that may follow a rule's name" {
  words = each("is roof", "is floor is bay", "per floor per column", "per column is bay")
  expect with_glass(house, words) fails Problem { kind: :bad_rules, line: 11, .. }
}
