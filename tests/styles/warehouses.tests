// Tries the loading doors, the windows and the trim of a Warehouse.

import /facade { Block, Facade, Rules }
import ../helpers/lots { Lot }
import ../helpers/starters { has_slim_trim, story_windows, street_plans, town, warehouse }
import ../helpers/walls { count, doors, rects, windows }

// Whether a warehouse has a window in its ground story.
fn has_dock_window(facade: Facade) -> Bool {
  story_windows(facade).any(window => window.y + window.height <= 4600)
}

test "a warehouse 5 m high has a loading door on its street, and windows elsewhere" (seed: u64) {
  block = Block { width: 20_000, depth: 12_000, height: 5000 }
  facades = Lot { style: warehouse, block, seed: each(1, seed) }.dress(Rules.parse(town))
  expect count(facades[0], "loading_door") >= 1
  expect facades[1..].all(has_dock_window)
}

test "a warehouse whose street is at its right has a loading door there" (seed: u64) {
  block = Block { width: 20_000, depth: 12_000, height: 10_000 }
  lot = Lot { style: warehouse, block, streets: [:right], seed: each(1, seed) }
  right = lot.dress(Rules.parse(town))[1]
  expect count(right, "loading_door") >= 1
}

fn low_warehouse(height: i32, seed: Size) -> Lot {
  Lot { style: warehouse, block: Block { width: 20_000, depth: 12_000, height }, seed: u64(seed) }
}

test "a warehouse under 3 m high is blank" {
  facades = low_warehouse(2999, each(1..=100)).dress(Rules.parse(town))
  expect facades.all(facade => facade.pieces.size == 1 and facade.pieces[0].kind is :solid)
}

test "a warehouse under 4 m high has only service doors, and has windows from 3.67 m" {
  height: i32 = each(3000, 3669, 3670, 3999)
  facades = low_warehouse(height, each(1..=100)).dress(Rules.parse(town))
  expect count(facades[0], "service_door") >= 1
  expect facades.flat_map(doors).all(door => door.label == "service_door")
  expect facades.flat_map(windows).is_empty() == (height < 3670)
}

test "a warehouse's loading doors are 2.8 m high from 4 m, and 3.2 m high from 4.55 m" {
  (height, door_height) = each((4000, 2800), (4549, 2800), (4550, 3200))
  front = low_warehouse(i32(height), each(1..=100)).dress(Rules.parse(town))[0]
  expect count(front, "loading_door") >= 1
  expect rects(front, "loading_door").all(door => door.height == door_height)
}

fn expect_dressed_warehouse(facades: [Facade]) {
  for facade in facades {
    if facade.wall.faces_street {
      expect count(facade, "loading_door") >= 1
    } else {
      expect has_dock_window(facade)
    }

    expect rects(facade, "pilaster").count(rect => rect.y == 0) >= 2
    expect rects(facade, "cornice").any(rect => rect.y + rect.height == facade.wall.height)
    expect has_slim_trim(facade)
  }
}

test "the smallest warehouse with a loading door has it on a side street" (seed: u64) {
  block = Block { width: 4500, depth: 4500, height: 4000 }
  lot = Lot { style: warehouse, block, streets: [:left], seed }
  expect_dressed_warehouse(lot.dress(Rules.parse(town)))
}

type WarehouseWidth = i32 where 4500 <= it <= 60_000
type WarehouseHeight = i32 where 4000 <= it <= 20_000

test "each wall of a warehouse has a loading door or a window, with pilasters and a cornice" (
  width: WarehouseWidth,
  depth: WarehouseWidth,
  height: WarehouseHeight,
  seed: u64,
) {
  block = Block { width, depth, height }
  lot = Lot { style: warehouse, block, streets: each(street_plans), seed }
  expect_dressed_warehouse(lot.dress(Rules.parse(town)))
}

test "no warehouse is bare at any tenth of a meter in height, or just under one" (seed: u64) {
  rules = Rules.parse(town)
  streets = each(street_plans)
  for height in 4000..10_000 by 100 {
    for extra in [0, 99] {
      for (width, depth) in [(4500, 8499), (8499, 8500), (8500, 4500)] {
        block = Block { width: i32(width), depth: i32(depth), height: i32(height + extra) }
        expect_dressed_warehouse(Lot { style: warehouse, block, streets, seed }.dress(rules))
      }
    }
  }
}
