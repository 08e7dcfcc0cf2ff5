import ./core/geometry { Rect }
import ./tests/helpers/lots { Lot, touching }

const shed = """
  solid brick
  window pane 1 x 2
  door door 1 x 2

  rule Shed
    if street: columns 1 door, 1+ brick
    else: columns repeat 1 Bay

  rule Bay
    pane
    brick
  """

const block = Block { width: 6000, depth: 4000, height: 2000 }
const shed_lot = Lot { style: "Shed", block }

fn labels(facade: Facade) -> Text { facade.pieces.map(piece => piece.label).join(" ") }

test "each wall has its own size and surroundings" {
  rules = Rules.parse(shed)
  whole = Contact { x: 0, y: 0, width: 4000, height: 2000 }
  corner = Lot {
    ..shed_lot,
    streets: [:front, :left],
    contacts: [(:right, whole)],
    max_steps: 1000,
  }

  facades = corner.dress(rules)

  expect facades.map(facade => (facade.wall.side, facade.wall.width))
    == [(:front, 6000), (:right, 4000), (:back, 6000), (:left, 4000)]
  expect labels(facades[0]) == "door brick" and labels(facades[3]) == "door brick"
  expect labels(facades[1]) == "brick brick brick brick"
  expect facades[3].pieces[1] == Piece {
    label: "brick",
    kind: :solid,
    rect: Rect { x: 1000, y: 0, width: 3000, height: 2000 },
  }
}

test "a building doesn't depend on those that came before it" (seed: u64, others: List<u64>) {
  (fresh, used) = (Rules.parse(shed), Rules.parse(shed))
  for other in others { _ = Lot { ..shed_lot, seed: other }.dress(used) }
  expect Lot { ..shed_lot, seed }.dress(used) == Lot { ..shed_lot, seed }.dress(fresh)
}

// If this fails, every city that was saved as its seeds has changed.
test "a seed gives the building that it always has" {
  expect Lot { ..shed_lot, seed: 2027 }.dress(Rules.parse(shed)).map(labels) == [
    "door brick",
    "pane pane brick pane",
    "brick brick pane brick brick brick",
    "pane pane brick brick",
  ]
}

test "neighboring seeds, and a block's walls, make different choices" {
  rules = Rules.parse(shed)
  long = Block { ..block, width: 40_000, depth: 40_000 }
  var seen = Set<Text>()
  for seed in 0..20 {
    for facade in Lot { ..shed_lot, block: long, seed: u64(seed) }.dress(rules)[1..] {
      seen.add(labels(facade))
    }
  }

  expect seen.size == 60
}

test "a rule that's per building makes one choice for every wall, and seeds vary it" {
  rules = Rules.parse(shed.replace("rule Bay", "rule Bay per building"))
  var choices = Set<Text>()
  for seed in 0..20 {
    bays = Lot { ..shed_lot, seed: u64(seed) }.dress(rules)[1..].flat_map(facade => facade.pieces)
    expect bays.all(bay => bay.label == bays[0].label)
    choices.add(bays[0].label)
  }

  expect choices.size == 2
}

test "over many seeds, buildings follow the weights of the lines that fit" {
  scope = each("", "per building")
  rules = Rules.parse("solid a\nsolid b\nwindow huge 9 x 9\nrule A {scope}\n1: a\n3: b\n50: huge")
  lot = Lot { style: "A", block }
  fronts = List.filled_by(4000, seed => labels(Lot { ..lot, seed: u64(seed) }.dress(rules)[0]))
  expect (fronts.count(front => front == "a") - 1000).abs() < 100
}

test "a choice doesn't sway one inside it or beside it, so their chances multiply" {
  scope = each("", "per building")
  rules = Rules.parse("""
    solid a
    solid b
    rule Wall {scope}
      1: columns 1+ Left, 1+ Right
      1: a
    rule Left {scope}
      1: a
      3: b
    rule Right {scope}
      1: a
      3: b
    """)
  lot = Lot { style: "Wall", block }
  fronts = List.filled_by(3200, seed => labels(Lot { ..lot, seed: u64(seed) }.dress(rules)[0]))
  for (pieces, wanted) in [("a", 1600), ("a a", 100), ("a b", 300), ("b a", 300), ("b b", 900)] {
    // This is three standard deviations or more.
    expect (fronts.count(front => front == pieces) - wanted).abs() < 3 * wanted.isqrt()
  }
}

test "adding rules that a building doesn't use leaves it as it was" (seed: u64) {
  text = shed.replace("rule Bay", each("rule Bay", "rule Bay per building"))
  (before, after) = (Rules.parse(text), Rules.parse("solid tin\nrule Hut\ntin\n{text}"))
  expect Lot { ..shed_lot, seed }.dress(before) == Lot { ..shed_lot, seed }.dress(after)
}

test "a rule that only goes around forever at some spots is found by the seeds that reach it" {
  rules = Rules.parse("solid b\nrule H\n99: b\n1: Loop\nrule Loop\nLoop\nif width < 1: b")
  cube = Block { width: 6000, depth: 6000, height: 6000 }
  lot = Lot { style: "H", block: cube, seed: u64(each(1..=100)) }
  if lot.seed is 44 | 85 {
    expect lot.dress(rules) fails Problem { kind: :endless_rule, rule: "Loop", line: 5, .. }
  } else {
    expect lot.dress(rules) succeeds
  }
}

test "a style has to be a rule" {
  style = each("", "shed", "brick")
  expect Lot { style, block }.dress(Rules.parse(shed)) fails Problem { kind: :unknown_style, .. }
}

test "an empty text has no styles" {
  expect shed_lot.dress(Rules.parse("")) fails Problem { kind: :unknown_style, .. }
}

test "impossible geometry is refused" {
  rules = Rules.parse(shed)
  flat =
    each(Block { ..block, width: 0 }, Block { ..block, depth: -1 }, Block { ..block, height: 0 })
  expect Lot { ..shed_lot, block: flat }.dress(rules) fails Problem { kind: :bad_geometry, .. }

  mirrored = Contact { x: 4000, y: 0, width: -4000, height: 2000 }
  contacts = touching(Side.all, [mirrored])
  lot = Lot { ..shed_lot, streets: Side.all, contacts, max_steps: 1000 }
  expect lot.dress(rules) fails Problem { kind: :bad_geometry, .. }
}

test "a comment may be in any encoding" {
  expect Rules.parse(concat(["# fa", [u8(0xe7)], "ade\n", shed])) succeeds
  expect Rules.parse(concat(["solid fa", [u8(0xe7)], "ade"])) fails Problem { kind: :bad_rules, .. }
}
