// Tries the starter styles' street doors. Loading doors are in warehouses.tests.

import /core/geometry { Side }
import /facade { Block, Facade, Rules }
import ../helpers/lots { Lot }
import ../helpers/starters { apartments, corner_shop, row_house, starter_styles, town, warehouse }
import ../helpers/walls { count, doors, windows }

fn has_way_in(facade: Facade) -> Bool { doors(facade).any(door => door.rect.y <= 500) }

test "a front of any usual size has a door of its own style, and windows" {
  rules = Rules.parse(town)
  (style, door) = each(
    (row_house, "house_door"),
    (corner_shop, "shop_door"),
    (warehouse, "loading_door"),
    (apartments, "house_door"),
  )
  for width in 4500..30_000 by 370 {
    for height in [5500, 9500, 14_000] {
      block = Block { width: i32(width), depth: 9000, height: i32(height) }
      front = Lot { style, block, seed: u64(width) }.dress(rules)[0]
      expect count(front, door) >= 1
      expect height == 5500 or not windows(front).is_empty()
    }
  }
}

test "a box of 3 x 3 x 3 m has a door on each of four streets" (seed: u64) {
  block = Block { width: 3000, depth: 3000, height: 3000 }
  lot = Lot { style: each(starter_styles), block, streets: Side.all, seed }
  expect lot.dress(Rules.parse(town)).all(has_way_in)
}

test "a warehouse that's too narrow for a loading bay has a door" (seed: u64) {
  block = Block { width: 4200, depth: 12_000, height: 7000 }
  lot = Lot { style: warehouse, block, seed: each(1, seed) }
  expect has_way_in(lot.dress(Rules.parse(town))[0])
}

fn expect_street_doors(rules: Rules, style: Str, block: Block, seed: u64) {
  for facade in Lot { style, block, streets: Side.all, seed }.dress(rules) {
    expect has_way_in(facade)
    if style == corner_shop and block.height >= 4500 {
      expect doors(facade).size == 1 and count(facade, "shop_door") == 1
    }
  }
}

type RoomForDoor = i32 where 3000 <= it <= 60_000

test "every free street wall from 3 x 3 m has a door, in every style" (
  width: RoomForDoor,
  depth: RoomForDoor,
  height: RoomForDoor,
  seed: u64,
) {
  expect_street_doors(Rules.parse(town), each(starter_styles), Block { width, depth, height }, seed)
}

test "no door is lost at any tenth of a meter in width and height, or just under one" {
  rules = Rules.parse(town)
  style = each(starter_styles)
  var seed: u64 = 0
  for height in 3000..10_000 by 100 {
    for extra in [0, 99] {
      for width in 3000..9000 by 100 {
        seed += 1
        block = Block { width: i32(width), depth: i32(width + 99), height: i32(height + extra) }
        expect_street_doors(rules, style, block, seed)
      }
    }
  }
}
