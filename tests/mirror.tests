// Tries buildings that are asked for mirrored.

import /core/covering { Piece }
import /core/geometry { Contact, Rect, meters }
import /core/problem { Problem }
import /facade { Block, Facade, Rules }
import ./helpers/lots { Lot }
import ./helpers/starters { row_house, starter_styles, town }
import ./helpers/walls { doors, home_of, marked }

const cottage = """
  solid brick
  solid ivy
  door entry 1 x 3
  window pane 1+ x 3
  rule House is floor
    if front: columns 1 Door, repeat 2+ Slot
    if right: columns 1 ivy, 1+ brick
    else: brick
  rule Door is bay
    entry
  rule Slot is bay
    pane
  """

const box = Block { width: 5000, depth: 4000, height: 3000 }

// Lists a wall's pieces from the left, with where each begins and ends.
fn spans(facade: Facade) -> Text {
  facade.pieces
    .sorted_by(piece => piece.rect.x)
    .map(piece => "{piece.label} {meters(piece.rect.x)}-{meters(piece.rect.x + piece.rect.width)}")
    .join(", ")
}

test "each wall is flipped, and the side walls trade places" (seed: u64) {
  (rules, lot) = (Rules.parse(cottage), Lot { style: "House", block: box, seed })
  expect lot.dress(rules).map(spans)
    == ["entry 0-1, pane 1-3, pane 3-5", "ivy 0-1, brick 1-4", "brick 0-5", "brick 0-4"]
  expect lot.mirrored().dress(rules).map(spans)
    == ["pane 0-2, pane 2-4, entry 4-5", "brick 0-4", "brick 0-5", "brick 0-3, ivy 3-4"]
}

test "floors and bays move with their pieces" (seed: u64) {
  rules = Rules.parse(cottage)
  front = Lot { style: "House", block: box, seed }.mirrored().dress(rules)[0]
  expect home_of(front, 0, 0) == ["House 0: 5x3 at 0,0", "Slot 0: 2x3 at 0,0"]
  expect home_of(front, 2000, 0) == ["House 0: 5x3 at 0,0", "Slot 1: 2x3 at 2,0"]
  expect home_of(front, 4000, 0) == ["House 0: 5x3 at 0,0", "Door 2: 1x3 at 4,0"]
}

test "a part keeps its leftover millimeter" (seed: u64) {
  rules = Rules.parse(cottage)
  lot = Lot { style: "House", block: Block { ..box, width: 5001 }, seed }
  expect spans(lot.mirrored().dress(rules)[0])
    == "pane 0-2.001, pane 2.001-4.001, entry 4.001-5.001"
}

// Lists a wall's pieces from the left, with their widths.
fn widths(facade: Facade) -> List<Text> {
  facade.pieces
    .sorted_by(piece => piece.rect.x)
    .map(piece => "{piece.label} {meters(piece.rect.width)}")
}

test "the leftover millimeters beside a fine repeat go to the later part, which changes ends" {
  rules = Rules.parse("solid a\nsolid b\nrule H\ncolumns 5+ a, repeat 0.05+ b, 5+ a")
  lot = Lot { style: "H", block: Block { width: 30_049, depth: 30_049, height: 3000 } }
  middle = List<Text>.filled(400, "b 0.05")
  expect widths(lot.dress(rules)[0]) == ["a 5.008"] + middle + ["a 5.041"]
  expect widths(lot.mirrored().dress(rules)[0]) == ["a 5.041"] + middle + ["a 5.008"]
}

test "an unknown style and an impossible box are refused, mirrored or not" (seed: u64) {
  rules = Rules.parse(cottage)
  lot = Lot { style: "House", block: box, seed, is_mirrored: each(false, true) }
  (barn, flat) = (Lot { ..lot, style: "Barn" }, Lot { ..lot, block: Block { ..box, width: 0 } })
  expect barn.dress(rules) fails Problem { kind: :unknown_style, .. }
  expect flat.dress(rules) fails Problem { kind: :bad_geometry, .. }
}

// Lists each bay's left edge and its number, from the bottom row up.
fn bays(facade: Facade) -> List<(Int, Int)> {
  marked(facade, :bay).map(bay => (bay.rect.x, bay.number))
}

test "bays are numbered by their new left edges, and not just backward" (seed: u64) {
  rules = Rules.parse("""
    solid brick
    rule House
      rows 3 Low, 3 High
    rule Low
      columns 1 Slot, 4 Slot
    rule High
      columns 1 Slot, 2 Slot, 2 Slot
    rule Slot is bay
      brick
    """)
  lot = Lot { style: "House", block: Block { width: 5000, depth: 5000, height: 6000 }, seed }
  expect bays(lot.dress(rules)[0]) == [(0, 0), (1000, 1), (0, 0), (1000, 1), (3000, 2)]
  expect bays(lot.mirrored().dress(rules)[0]) == [(0, 0), (4000, 2), (0, 0), (2000, 1), (4000, 2)]
}

test "the streets and the neighbors stay where they are" (seed: u64) {
  rules = Rules.parse("""
    solid brick
    door entry 1 x 3
    window pane 1+ x 3
    rule House
      if street: columns 1 entry, 1+ brick
      else: columns 1+ Slot, 1+ Slot
    rule Slot
      pane
      else: brick
    """)
  shed = Contact { x: -500, y: 0, width: 1500, height: 2000 }
  lot = Lot {
    style: "House",
    block: box,
    streets: [:front, :right],
    contacts: [(:back, shed), (:left, shed)],
    seed,
  }

  expect lot.mirrored().dress(rules).map(spans) == [
    "brick 0-4, entry 4-5",
    "brick 0-3, entry 3-4",
    "brick 0-2.5, pane 2.5-5",
    "brick 0-2, pane 2-4",
  ]
}

fn complaint(lines: Str) -> Text {
  rules = Rules.parse("solid brick\nrule House\nif not right: brick\n{lines}")
  _ = Lot { style: "House", block: box, max_steps: 1000 }.mirrored().dress(rules) catch problem {
    return problem.message
  }

  "nothing is wrong"
}

test "an error gives the wall and the spot as they'd be in the finished building" {
  corner = "else: columns 1 Corner, 1+ brick\nrule Corner\nif width > 1: brick"
  expect complaint(corner)
    == "no line of rule Corner fits the 1 x 3 m spot at (3, 0) on the left wall"
  expect complaint("{corner}\nCorner")
    == "rule Corner recurses forever at the 1 x 3 m spot at (3, 0) on the left wall"
  expect complaint("else: columns repeat 0.001 brick")
    == "rule House was still going on the left wall after max_steps steps"
}

test "a contact with a negative size is refused, and not mirrored into an empty one" {
  backward = Contact { x: 4000, y: 0, width: -4000, height: 3000 }
  lot = Lot { style: "House", block: box, contacts: [(:right, backward)] }
  expect lot.mirrored().dress(Rules.parse(cottage)) fails Problem {
    kind: :bad_geometry,
    message: "a contact on the right wall has a negative size",
    ..,
  }
}

// Lists each door's corner, and the number of its bay.
fn door_places(facade: Facade) -> List<(Int, Int, Int)> {
  doors(facade).map(door => {
    bay = facade.regions[door.within.bay else panic("a door is in a bay")]
    (door.rect.x, door.rect.y, bay.number)
  })
}

test "a row house's doors change ends, and the plain house is the same afterward" {
  rules = Rules.parse(town)
  lot = Lot { style: row_house, block: Block { width: 6200, depth: 10_000, height: 13_400 } }

  plain = lot.dress(rules)
  expect door_places(plain[0]) == [(4641, 500, 2)] and door_places(plain[2]) == [(1050, 300, 0)]

  mirrored = lot.mirrored().dress(rules)
  expect door_places(mirrored[0]) == [(509, 500, 0)]
    and door_places(mirrored[2]) == [(4150, 300, 1)]
  expect lot.dress(rules) == plain
}

test "a row house takes 453 steps, plain or mirrored, and one fewer runs out on opposite walls" {
  rules = Rules.parse(town)
  (is_mirrored, side) = each((false, "left"), (true, "right"))
  block = Block { width: 6200, depth: 10_000, height: 13_400 }
  lot = Lot { style: row_house, block, max_steps: 453, is_mirrored }
  expect lot.dress(rules).sum(facade => facade.pieces.size) == 322

  _ = Lot { ..lot, max_steps: 452 }.dress(rules) catch problem {
    expect problem.kind == :too_much_work and problem.message.contains("on the {side} wall")
    return
  }

  panic("452 steps were enough")
}

type Across = i32 where 1 <= it <= 30_000

test "standing alone, a mirrored starter building is the plain one's exact mirror image" (
  size: (Across, Across, Across),
  seed: u64,
) {
  rules = Rules.parse(town)
  block = Block { width: size.0, depth: size.1, height: size.2 }
  lot = Lot { style: each(starter_styles), block, seed }
  plain = lot.dress(rules)
  for at, facade in lot.mirrored().dress(rules) {
    expect facade.pieces == plain[[0, 3, 2, 1][at]].pieces.map(piece => {
      x = facade.wall.width - (piece.rect.x + piece.rect.width)
      Piece { ..piece, rect: Rect { ..piece.rect, x } }
    })
  }
}
