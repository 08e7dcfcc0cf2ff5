// Compares the starter styles with earlier ones, by which cities have been saved as their seeds.

import /core/geometry { Contact, Side }
import /facade { Block, Facade, Rules }
import ./helpers/lots { Lot, touching }
import ./helpers/starters {
  apartments, corner_shop, corner_streets, row_house, starter_styles, street_plans, town, warehouse,
}
import ./helpers/walls { count, doors, pieces_from, rects }
import ./styles { earlier_town, previous_town }

// Whether a neighbor cost this wall the front that it's now meant to have.
fn lost_its_front(style: Str, facade: Facade) -> Bool {
  (style == row_house
      or style == corner_shop
      or (style == apartments and facade.wall.height < 6000))
    and facade.wall.faces_street
    and facade.wall.width >= 3000
    and facade.wall.height >= 4500
    and count(facade, "cornice") == 0
}

fn has_door(facade: Facade) -> Bool { not doors(facade).is_empty() }

// Returns the height from which a wall has to keep the pieces that the earlier styles gave it.
fn kept_from(style: Str, earlier: Facade) -> Int {
  if style == warehouse and earlier.wall.height < 5100 { return earlier.wall.height }
  if lost_its_front(style, earlier) { return earlier.wall.height }
  if not earlier.wall.faces_street or has_door(earlier) { return 0 }

  if style == corner_shop { 3900 } else if style == warehouse { 4600 } else { 0 }
}

data Towns { earlier: Rules, previous: Rules, current: Rules }

fn Towns.new() -> Towns {
  Towns {
    earlier: Rules.parse(earlier_town),
    previous: Rules.parse(previous_town),
    current: Rules.parse(town),
  }
}

fn Towns.expect_kept(self, lot: Lot) {
  current = lot.dress(@current)
  for at, previous in lot.dress(@previous) {
    if lost_its_front(lot.style, previous) {
      expect has_door(current[at]) or not has_door(previous)
    } else {
      expect current[at] == previous
    }
  }

  // The earlier styles have no Apartments.
  if lot.style == apartments { return }

  for at, earlier in lot.dress(@earlier) {
    bottom = kept_from(lot.style, earlier)
    expect pieces_from(current[at], bottom) == pieces_from(earlier, bottom)
  }
}

type Across = i32 where 1 <= it <= 20_000

test "a seed keeps its building, apart from the exceptions that NOTES.md gives" (
  size: (Across, Across, Across),
  streets: List<Side>,
  touched: List<(Across, Across, Across, Across)>,
  seed: u64,
) {
  block = Block { width: size.0, depth: size.1, height: size.2 }
  rects = touched.map(((x, y, width, height)) => Contact { x, y, width, height })
  contacts = touching(Side.all, rects)
  Towns().expect_kept(Lot { style: each(starter_styles), block, streets, contacts, seed })
}

// A neighbor that blocks one kind of door, or one place for it, sends a wall to its later lines.
const neighbors: List<List<Contact>> = [
  [],
  [Contact { x: 0, y: 0, width: 30_000, height: 3000 }],
  [Contact { x: 0, y: 0, width: 30_000, height: 200 }],
  [Contact { x: 0, y: 2450, width: 30_000, height: 100 }],
  [Contact { x: 0, y: 2600, width: 30_000, height: 400 }],
  [Contact { x: 0, y: 3400, width: 30_000, height: 400 }],
  [Contact { x: 0, y: 0, width: 1000, height: 9000 }],
  [Contact { x: 1500, y: 2000, width: 2500, height: 2500 }],
]

test "seeds keep their buildings at the sizes where a style changes its line" {
  towns = Towns()
  style = each(starter_styles)
  streets = each(street_plans)
  var seed: u64 = 0
  for height in [
    2849, 3000, 4000, 4099, 4100, 4499, 4500, 4700, 5100, 5999, 6000, 6500, 7400, 9300,
  ] {
    for width in [
      1399, 1400, 2499, 2500, 2999, 3000, 3399, 3400, 4499, 4500, 4900, 8499, 8500, 17_500,
    ] {
      block = Block { width: i32(width), depth: i32(width), height: i32(height) }
      for neighbor in neighbors {
        seed += 1
        contacts = touching(Side.all, neighbor)
        towns.expect_kept(Lot { style, block, streets, contacts, seed })
      }
    }
  }
}

test "a wall that gains a door keeps its upstairs, and the other walls keep everything" (
  seed: u64,
) {
  towns = Towns()
  wide = Block { width: 20_000, depth: 12_000, height: 10_000 }
  towns.expect_kept(Lot { style: warehouse, block: wide, streets: [:right], seed })

  narrow = Block { width: 4200, depth: 12_000, height: 7000 }
  towns.expect_kept(Lot { style: warehouse, block: narrow, seed })

  shallow = Block { width: 8000, depth: 4000, height: 9000 }
  towns.expect_kept(Lot { style: corner_shop, block: shallow, streets: corner_streets, seed })
}

test "a shop's side street that a neighbor covers up to 3 m has no door, and keeps its upstairs" (
  seed: u64,
) {
  towns = Towns()
  block = Block { width: 10_000, depth: 12_000, height: 9000 }
  contacts = touching(Side.all, [Contact { x: 0, y: 0, width: 12_000, height: 3000 }])
  lot = Lot { style: corner_shop, block, streets: [:right], contacts, seed }
  expect not has_door(lot.dress(towns.current)[1])
  towns.expect_kept(lot)
}

test "seeds keep their buildings behind a garden wall" {
  block = Block { width: 12_000, depth: 10_000, height: 13_400 }
  wall = Contact { x: 0, y: 0, width: 12_000, height: each(200, 400, 600) }
  contacts = touching(Side.all, [wall])
  Towns().expect_kept(Lot { style: each(starter_styles), block, contacts })
}
