// Tries the display windows of a CornerShop, and where its door comes among them.

import /core/geometry { Side }
import /facade { Block, Facade, Rules }
import ../helpers/lots { Lot }
import ../helpers/starters { corner_shop, corner_streets, town }
import ../helpers/walls { count, doors, rects }

fn display_width(facade: Facade) -> Int { rects(facade, "display").sum(rect => rect.width) }

// Whether there's a display window to the left of the shop door, and to its right.
fn glass_beside_door(facade: Facade) -> (Bool, Bool) {
  (door, glass) = (rects(facade, "shop_door")[0], rects(facade, "display"))
  (glass.any(pane => pane.x < door.x), glass.any(pane => pane.x > door.x))
}

// Counts the seeds from 1 to 200 that put glass on no side of a front's door, on one and on both.
fn seeds_by_glazed_sides(width: i32) -> List<Int> {
  rules = Rules.parse(town)
  block = Block { width, depth: 9000, height: 9000 }
  var seeds = List.filled(3, 0)
  for seed in 1..=200 {
    front = Lot { style: corner_shop, block, seed: u64(seed) }.dress(rules)[0]
    expect doors(front).size == 1
    (left, right) = glass_beside_door(front)
    seeds[Int(left) + Int(right)] += 1
  }

  seeds
}

test "a shop has glass beside its door from 3.4 m wide, and may have it on both sides from 4.9 m" {
  expect seeds_by_glazed_sides(3399) == [200, 0, 0]
  expect seeds_by_glazed_sides(3400) == [0, 200, 0]
  expect seeds_by_glazed_sides(4899) == [0, 200, 0]
  expect seeds_by_glazed_sides(4900) == [0, 96, 104]
}

test "a corner shop has glass on both streets, wherever its door is" {
  rules = Rules.parse(town)
  (width, depth) = each((8400, 9000), (20_000, 9000), (6400, 4000))
  block = Block { width: i32(width), depth: i32(depth), height: 10_600 }

  var layouts = Set<(Bool, Bool)>()
  for seed in 1..=200 {
    lot = Lot { style: corner_shop, block, streets: corner_streets, seed: u64(seed) }
    [front, right, ..] = lot.dress(rules) else panic("four walls")
    expect display_width(front) >= width / 2
    expect display_width(right) >= depth / 2
    expect count(front, "shop_door") == 1
    layouts.add(glass_beside_door(front))
  }

  expect layouts == Set.of([(false, true), (true, false), (true, true)])
}

test "a shop whose street is at its back has its door and its glass there" (seed: u64) {
  block = Block { width: 10_000, depth: 12_000, height: 9000 }
  lot = Lot { style: corner_shop, block, streets: [:back], seed: each(1, seed) }
  back = lot.dress(Rules.parse(town))[2]
  expect count(back, "shop_door") == 1 and display_width(back) >= 5000
}

test "a shop on a corner has a door and glass on its short side" (seed: u64) {
  block = Block { width: 8000, depth: 4000, height: 9000 }
  lot = Lot { style: corner_shop, block, streets: corner_streets, seed }
  right = lot.dress(Rules.parse(town))[1]
  expect count(right, "shop_door") == 1 and display_width(right) >= 2000
}

type Frontage = i32 where 4000 <= it <= 30_000
type Height = i32 where 4500 <= it <= 20_000

test "half of every street wall of a shop is display windows" (
  width: Frontage,
  depth: Frontage,
  height: Height,
  seed: u64,
) {
  block = Block { width, depth, height }
  lot = Lot { style: corner_shop, block, streets: Side.all, seed }
  for facade in lot.dress(Rules.parse(town)) {
    expect 2 * display_width(facade) >= facade.wall.width
    expect count(facade, "shop_door") == 1
  }
}
