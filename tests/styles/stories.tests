// Tries how many stories a house or a shop gets for its height.

import /core/geometry { Contact, Rect, Side }
import /facade { Block, Facade, Rules }
import ../helpers/lots { Lot }
import ../helpers/starters {
  apartments, corner_shop, corner_streets, has_slim_trim, row_house, story_windows, street_plans,
  town,
}
import ../helpers/walls { count }

fn has_low_window(facade: Facade) -> Bool { story_windows(facade).any(window => window.y <= 1600) }

// Whether some window is wholly above every door, fanlight and sign.
fn has_upstairs(facade: Facade) -> Bool {
  below = facade.pieces.filter(piece => piece.kind is :door or piece.label is "fanlight" | "sign")
  story_windows(facade)
    .any(window => below.all(piece => piece.rect.y + piece.rect.height <= window.y))
}

test "a row house 5 m high has its windows near the ground" (seed: u64) {
  block = Block { width: 6000, depth: 9000, height: 5000 }
  front = Lot { style: row_house, block, seed }.dress(Rules.parse(town))[0]
  expect count(front, "house_door") == 1 and has_low_window(front)
}

test "a row house from 6 to 7.4 m high has a ground floor and an upstairs" {
  rules = Rules.parse(town)
  block = Block { width: 6000, depth: 9000, height: each(6000, 6500, 7000, 7399) }
  var at_back = List<Rect>()
  for seed in 1..=200 {
    lot = Lot { style: row_house, block, seed: u64(seed) }
    [front, _, back, _] = lot.dress(rules) else panic("four walls")
    expect count(front, "house_door") == 1
    expect has_low_window(front) and has_upstairs(front) and has_slim_trim(front)
    at_back += story_windows(back)
  }

  expect at_back.any(window => window.y < 2300) and at_back.any(window => window.y > 3000)
}

test "a corner shop 7.2 m high has windows above its sign" {
  block = Block { width: 8000, depth: 9000, height: 7200 }
  lot = Lot { style: corner_shop, block, streets: corner_streets, seed: 2 }
  for facade in lot.dress(Rules.parse(town))[..2] {
    expect count(facade, "sign") == 1 and has_upstairs(facade) and has_slim_trim(facade)
  }
}

test "a two-story house keeps both stories clear of its neighbors" (seed: u64) {
  block = Block { width: 6000, depth: 9000, height: 7000 }
  contacts: List<(Side, Contact)> = [
    (:left, Contact { x: 0, y: 0, width: 9000, height: 7000 }),
    (:right, Contact { x: 0, y: 0, width: 9000, height: 3500 }),
  ]

  facades = Lot { style: row_house, block, contacts, seed }.dress(Rules.parse(town))
  expect facades[3].pieces.all(piece => piece.kind is :solid)
  expect facades[1].pieces.all(piece => piece.kind is :solid or piece.rect.y >= 3500)
}

// How many rows the windows are in, one wholly above another.
fn count_rows(openings: [Rect]) -> Int {
  var rows = 0, top = 0
  for window in openings.sorted_by(rect => rect.y) {
    if window.y >= top { rows += 1 }
    top = max(top, window.y + window.height)
  }

  rows
}

fn expect_stories(style: Str, block: Block, streets: [Side], first_seed: u64) {
  rules = Rules.parse(town)
  is_two_story = block.height >= if style == corner_shop { 6500 } else { 6000 }

  // A bay on a back or a side may be blank, so it takes several seeds to see all of their stories.
  var seen = List.filled(4, List<Rect>())
  for offset in 0..16 {
    seed = first_seed +% u64(offset)
    facades = Lot { style, block, streets, seed }.dress(rules)
    for facade in facades {
      if not streets.has(facade.wall.side) { continue }

      expect has_low_window(facade) and has_slim_trim(facade)
      expect has_upstairs(facade) or not is_two_story
    }

    for at, facade in facades { seen[at] += story_windows(facade) }
  }

  for wall in seen {
    expect count_rows(wall) == count_rows(seen[0])
    expect wall.any(window => window.y < 2300)
  }
}

type Frontage = i32 where 4000 <= it <= 30_000
type Height = i32 where 4500 <= it <= 20_000

test "a house or a shop has the stories that it's tall enough for, on every wall" (
  width: Frontage,
  depth: Frontage,
  height: Height,
  seed: u64,
) {
  block = Block { width, depth, height }
  expect_stories(each(row_house, corner_shop, apartments), block, each(street_plans), seed)
}

// A style changes its line at a round height, and the millimeter below is the most stretched.
test "no story is lost at any tenth of a meter in height, or just under one" {
  style = each(row_house, corner_shop, apartments)
  streets = each(street_plans)
  for height in 4500..11_000 by 100 {
    for extra in [0, 99] {
      block = Block { width: 6000, depth: 4000, height: i32(height + extra) }
      expect_stories(style, block, streets, 1)
    }
  }
}
