// Tries the starter styles on boxes of real sizes.

import /core/geometry { Contact, Rect, Side }
import /facade { Block, Facade, Rules }
import ./helpers/lots { Lot, touching }
import ./helpers/starters {
  apartments, corner_shop, corner_streets, row_house, starter_styles, street_plans, town, warehouse,
}
import ./helpers/walls { count, door_floors, doors, floor_of, marked, rects, windows }

type Across = i32 where 1 <= it <= 60_000

test "every style covers every box, and keeps its openings clear of a neighbor" (
  width: Across,
  height: Across,
  shared: (Across, Across),
  is_street: Bool,
  seed: u64,
) {
  rules = Rules.parse(town)
  contact = Contact { x: 0, y: 0, width: shared.0, height: shared.1 }
  lot = Lot {
    style: each(starter_styles),
    block: Block { width, depth: 9000, height },
    streets: if is_street { Side.all } else { [] },
    contacts: touching(Side.all, [contact]),
    seed,
  }

  for facade in lot.dress(rules) {
    expect facade.pieces.sum(piece => piece.rect.width * piece.rect.height)
      == facade.wall.width * height
    for piece in facade.pieces {
      expect piece.kind is :solid or piece.rect.x >= shared.0 or piece.rect.y >= shared.1
    }
  }
}

test "a front of any usual size has a door of its own style, and windows" {
  rules = Rules.parse(town)
  (style, door) = each(
    (row_house, "house_door"),
    (corner_shop, "shop_door"),
    (warehouse, "loading_door"),
    (apartments, "house_door"),
  )
  for width in 4500..30_000 by 370 {
    for height in [5500, 9500, 14_000] {
      block = Block { width: i32(width), depth: 9000, height: i32(height) }
      front = Lot { style, block, seed: u64(width) }.dress(rules)[0]
      expect count(front, door) >= 1
      expect height == 5500 or not windows(front).is_empty()
    }
  }
}

fn display_width(facade: Facade) -> Int { rects(facade, "display").sum(rect => rect.width) }

test "a corner shop has glass on both streets, wherever its door is" {
  rules = Rules.parse(town)
  (width, depth) = each((8400, 9000), (20_000, 9000), (6400, 4000))
  block = Block { width: i32(width), depth: i32(depth), height: 10_600 }

  // Whether there's glass to the left of the door, and to its right.
  var layouts = Set<(Bool, Bool)>()
  for seed in 1..=200 {
    lot = Lot { style: corner_shop, block, streets: corner_streets, seed: u64(seed) }
    [front, right, ..] = lot.dress(rules) else panic("four walls")
    expect display_width(front) >= width / 2
    expect display_width(right) >= depth / 2
    expect count(front, "shop_door") == 1

    (door, glass) = (rects(front, "shop_door")[0], rects(front, "display"))
    layouts.add((glass.any(pane => pane.x < door.x), glass.any(pane => pane.x > door.x)))
  }

  expect layouts == Set.of([(false, true), (true, false), (true, true)])
}

type Frontage = i32 where 4000 <= it <= 30_000
type Height = i32 where 4500 <= it <= 20_000

test "half of every street wall of a shop is display windows" (
  width: Frontage,
  depth: Frontage,
  height: Height,
  seed: u64,
) {
  block = Block { width, depth, height }
  lot = Lot { style: corner_shop, block, streets: Side.all, seed }
  for facade in lot.dress(Rules.parse(town)) {
    expect 2 * display_width(facade) >= facade.wall.width
    expect count(facade, "shop_door") == 1
  }
}

// The windows that make a story, so not the fanlight over a door.
fn story_windows(facade: Facade) -> List<Rect> {
  windows(facade).filter(piece => piece.label != "fanlight").map(piece => piece.rect)
}

fn has_low_window(facade: Facade) -> Bool { story_windows(facade).any(window => window.y <= 1600) }

// Whether some window is wholly above every door, fanlight and sign.
fn has_upstairs(facade: Facade) -> Bool {
  below = facade.pieces.filter(piece => piece.kind is :door or piece.label is "fanlight" | "sign")
  story_windows(facade)
    .any(window => below.all(piece => piece.rect.y + piece.rect.height <= window.y))
}

fn has_slim_trim(facade: Facade) -> Bool {
  (rects(facade, "cornice") + rects(facade, "lintel")).all(rect => rect.height <= 800)
}

test "a row house from 6 to 7.4 m high has a ground floor and an upstairs" {
  rules = Rules.parse(town)
  block = Block { width: 6000, depth: 9000, height: each(6000, 6500, 7000, 7399) }
  var at_back = List<Rect>()
  for seed in 1..=200 {
    lot = Lot { style: row_house, block, seed: u64(seed) }
    [front, _, back, _] = lot.dress(rules) else panic("four walls")
    expect count(front, "house_door") == 1
    expect has_low_window(front) and has_upstairs(front) and has_slim_trim(front)
    at_back += story_windows(back)
  }

  expect at_back.any(window => window.y < 2300) and at_back.any(window => window.y > 3000)
}

test "a row house 5 m high has its windows near the ground" (seed: u64) {
  block = Block { width: 6000, depth: 9000, height: 5000 }
  front = Lot { style: row_house, block, seed }.dress(Rules.parse(town))[0]
  expect count(front, "house_door") == 1 and has_low_window(front)
}

test "a corner shop 7.2 m high has windows above its sign" {
  block = Block { width: 8000, depth: 9000, height: 7200 }
  lot = Lot { style: corner_shop, block, streets: corner_streets, seed: 2 }
  for facade in lot.dress(Rules.parse(town))[..2] {
    expect count(facade, "sign") == 1 and has_upstairs(facade) and has_slim_trim(facade)
  }
}

test "a two-story house keeps both stories clear of its neighbors" (seed: u64) {
  block = Block { width: 6000, depth: 9000, height: 7000 }
  contacts: List<(Side, Contact)> = [
    (:left, Contact { x: 0, y: 0, width: 9000, height: 7000 }),
    (:right, Contact { x: 0, y: 0, width: 9000, height: 3500 }),
  ]

  facades = Lot { style: row_house, block, contacts, seed }.dress(Rules.parse(town))
  expect facades[3].pieces.all(piece => piece.kind is :solid)
  expect facades[1].pieces.all(piece => piece.kind is :solid or piece.rect.y >= 3500)
}

// How many rows the windows are in, one wholly above another.
fn count_rows(openings: [Rect]) -> Int {
  var rows = 0, top = 0
  for window in openings.sorted_by(rect => rect.y) {
    if window.y >= top { rows += 1 }
    top = max(top, window.y + window.height)
  }

  rows
}

fn expect_stories(style: Str, block: Block, streets: [Side], first_seed: u64) {
  rules = Rules.parse(town)
  is_two_story = block.height >= if style == corner_shop { 6500 } else { 6000 }

  // A bay on a back or a side may be blank, so it takes several seeds to see all of their stories.
  var seen = List.filled(4, List<Rect>())
  for offset in 0..16 {
    seed = first_seed +% u64(offset)
    facades = Lot { style, block, streets, seed }.dress(rules)
    for facade in facades {
      if not streets.has(facade.wall.side) { continue }

      expect has_low_window(facade) and has_slim_trim(facade)
      expect has_upstairs(facade) or not is_two_story
    }

    for at, facade in facades { seen[at] += story_windows(facade) }
  }

  for wall in seen {
    expect count_rows(wall) == count_rows(seen[0])
    expect wall.any(window => window.y < 2300)
  }
}

test "a house or a shop has the stories that it's tall enough for, on every wall" (
  width: Frontage,
  depth: Frontage,
  height: Height,
  seed: u64,
) {
  block = Block { width, depth, height }
  expect_stories(each(row_house, corner_shop, apartments), block, each(street_plans), seed)
}

// A style changes its line at a round height, and the millimeter below is the most stretched.
test "no story is lost at any tenth of a meter in height, or just under one" {
  style = each(row_house, corner_shop, apartments)
  streets = each(street_plans)
  for height in 4500..11_000 by 100 {
    for extra in [0, 99] {
      block = Block { width: 6000, depth: 4000, height: i32(height + extra) }
      expect_stories(style, block, streets, 1)
    }
  }
}

// Whether a warehouse has a window in its ground story.
fn has_dock_window(facade: Facade) -> Bool {
  story_windows(facade).any(window => window.y + window.height <= 4600)
}

test "a warehouse 5 m high has a loading door on its street, and windows elsewhere" (seed: u64) {
  block = Block { width: 20_000, depth: 12_000, height: 5000 }
  facades = Lot { style: warehouse, block, seed: each(1, seed) }.dress(Rules.parse(town))
  expect count(facades[0], "loading_door") >= 1
  expect facades[1..].all(has_dock_window)
}

fn expect_dressed_warehouse(facades: [Facade]) {
  for facade in facades {
    if facade.wall.faces_street {
      expect count(facade, "loading_door") >= 1
    } else {
      expect has_dock_window(facade)
    }

    expect rects(facade, "pilaster").count(rect => rect.y == 0) >= 2
    expect rects(facade, "cornice").any(rect => rect.y + rect.height == facade.wall.height)
    expect has_slim_trim(facade)
  }
}

type WarehouseWidth = i32 where 4500 <= it <= 60_000
type WarehouseHeight = i32 where 4000 <= it <= 20_000

test "each wall of a warehouse has a loading door or a window, with pilasters and a cornice" (
  width: WarehouseWidth,
  depth: WarehouseWidth,
  height: WarehouseHeight,
  seed: u64,
) {
  block = Block { width, depth, height }
  lot = Lot { style: warehouse, block, streets: each(street_plans), seed }
  expect_dressed_warehouse(lot.dress(Rules.parse(town)))
}

test "no warehouse is bare at any tenth of a meter in height, or just under one" (seed: u64) {
  rules = Rules.parse(town)
  streets = each(street_plans)
  for height in 4000..10_000 by 100 {
    for extra in [0, 99] {
      for (width, depth) in [(4500, 8499), (8499, 8500), (8500, 4500)] {
        block = Block { width: i32(width), depth: i32(depth), height: i32(height + extra) }
        expect_dressed_warehouse(Lot { style: warehouse, block, streets, seed }.dress(rules))
      }
    }
  }
}

fn has_way_in(facade: Facade) -> Bool { doors(facade).any(door => door.rect.y <= 500) }

test "the smallest warehouse with a loading door has it on a side street" (seed: u64) {
  block = Block { width: 4500, depth: 4500, height: 4000 }
  lot = Lot { style: warehouse, block, streets: [:left], seed }
  expect_dressed_warehouse(lot.dress(Rules.parse(town)))
}

test "a warehouse whose street is at its right has a loading door there" (seed: u64) {
  block = Block { width: 20_000, depth: 12_000, height: 10_000 }
  lot = Lot { style: warehouse, block, streets: [:right], seed: each(1, seed) }
  right = lot.dress(Rules.parse(town))[1]
  expect count(right, "loading_door") >= 1
}

test "a warehouse that's too narrow for a loading bay has a door" (seed: u64) {
  block = Block { width: 4200, depth: 12_000, height: 7000 }
  lot = Lot { style: warehouse, block, seed: each(1, seed) }
  expect has_way_in(lot.dress(Rules.parse(town))[0])
}

test "a shop whose street is at its back has its door and its glass there" (seed: u64) {
  block = Block { width: 10_000, depth: 12_000, height: 9000 }
  lot = Lot { style: corner_shop, block, streets: [:back], seed: each(1, seed) }
  back = lot.dress(Rules.parse(town))[2]
  expect count(back, "shop_door") == 1 and display_width(back) >= 5000
}

test "a shop on a corner has a door and glass on its short side" (seed: u64) {
  block = Block { width: 8000, depth: 4000, height: 9000 }
  right =
    Lot { style: corner_shop, block, streets: corner_streets, seed }.dress(Rules.parse(town))[1]
  expect count(right, "shop_door") == 1 and display_width(right) >= 2000
}

test "a box of 3 x 3 x 3 m has a door on each of four streets" (seed: u64) {
  block = Block { width: 3000, depth: 3000, height: 3000 }
  lot = Lot { style: each(starter_styles), block, streets: Side.all, seed }
  expect lot.dress(Rules.parse(town)).all(has_way_in)
}

fn expect_street_doors(rules: Rules, style: Str, block: Block, seed: u64) {
  for facade in Lot { style, block, streets: Side.all, seed }.dress(rules) {
    expect has_way_in(facade)
    if style == corner_shop and block.height >= 4500 {
      expect doors(facade).size == 1 and count(facade, "shop_door") == 1
    }
  }
}

type RoomForDoor = i32 where 3000 <= it <= 60_000

test "every free street wall from 3 x 3 m has a door, in every style" (
  width: RoomForDoor,
  depth: RoomForDoor,
  height: RoomForDoor,
  seed: u64,
) {
  expect_street_doors(Rules.parse(town), each(starter_styles), Block { width, depth, height }, seed)
}

test "no door is lost at any tenth of a meter in width and height, or just under one" {
  rules = Rules.parse(town)
  style = each(starter_styles)
  var seed: u64 = 0
  for height in 3000..10_000 by 100 {
    for extra in [0, 99] {
      for width in 3000..9000 by 100 {
        seed += 1
        block = Block { width: i32(width), depth: i32(width + 99), height: i32(height + extra) }
        expect_street_doors(rules, style, block, seed)
      }
    }
  }
}

fn expect_marked(facade: Facade) {
  for piece in facade.pieces.filter(each => each.kind is not :solid) {
    expect piece.within.floor is not none and piece.within.bay is not none
    if piece.kind is :door { expect floor_of(facade, piece) == some(0) }
  }

  for region in facade.regions {
    if region.mark is :floor { expect (region.number == 0) == (region.rect.y == 0) }
  }
}

test "every door and window is in a floor and a bay, and the ground story is floor 0" (
  size: (Across, Across, Across),
  streets: List<Side>,
  touched: List<(Across, Across, Across, Across)>,
  seed: u64,
) {
  block = Block { width: size.0, depth: size.1, height: size.2 }
  contacts = touched.map(((x, y, width, height)) => Contact { x, y, width, height })
  rules = Rules.parse(town)
  style = each(starter_styles)
  lot = Lot { style, block, streets, contacts: touching(Side.all, contacts), seed }
  for facade in lot.dress(rules) { expect_marked(facade) }
}

test "that holds at each tenth of a meter in width and height, where the styles change their lines" {
  rules = Rules.parse(town)
  (style, streets) = (each(starter_styles), each(street_plans))
  var seed: u64 = 0
  for height in 2000..10_000 by 100 {
    for width in 1000..5000 by 100 {
      seed += 1
      block = Block { width: i32(width), depth: i32(width + 4000), height: i32(height) }
      for facade in Lot { style, block, streets, seed }.dress(rules) { expect_marked(facade) }
    }
  }
}

test "a row house 13.4 m high has the same four floors on each wall" (seed: u64) {
  block = Block { width: 6200, depth: 10_000, height: 13_400 }
  facades = Lot { style: row_house, block, seed }.dress(Rules.parse(town))
  for facade in facades {
    expect marked(facade, :floor).map(floor => (floor.number, floor.rect.y))
      == [(0, 0), (1, 3900), (2, 6866), (3, 9833)]
  }

  expect door_floors(facades[0]) == [some(0)]
}
