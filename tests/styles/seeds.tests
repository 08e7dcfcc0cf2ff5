// Cities have been saved as their seeds, so if one of these tests fails, a city has changed.
//
// old/ has two copies of the starter styles as they once were, numbered from the oldest.
// Fingerprints show that the library still builds from those what it used to, and comparisons show
// that today's styles build the same, apart from the exceptions in NOTES.md's rule on seeds.

import fnv
import /core/geometry { Contact, Side }
import /facade { Block, Facade, Rules }
import ../helpers/lots { Lot, touching }
import ../helpers/starters {
  apartments, corner_shop, corner_streets, row_house, starter_styles, street_plans, town, warehouse,
}
import ../helpers/walls { bare_pieces, count, doors, pieces_from }

const before_street_doors: [u8] = embed "old/1_before_street_doors.rules"
const before_low_neighbors: [u8] = embed "old/2_before_low_neighbors.rules"

// A hash of a style's buildings, on boxes from tiny to large, with and without neighbors.
fn fingerprint(rules: Rules, style: Str, heights: [i32]) -> u64 {
  few_neighbors: List<List<Contact>> = [
    [],
    [Contact { x: 0, y: 0, width: 30_000, height: 3500 }],
    [Contact { x: 1500, y: 2900, width: 2500, height: 2500 }],
  ]

  var text = "", seed: u64 = 0
  for height in heights {
    for width in [1200, 2300, 4000, 6000, 8400, 17_500] {
      for neighbor in few_neighbors {
        seed += 1
        block = Block { width: i32(width), depth: 9000, height }
        contacts = touching(Side.all, neighbor)
        lot = Lot { style, block, streets: corner_streets, contacts, seed }
        for facade in lot.dress(rules) {
          for piece in facade.pieces { text.add("{piece.label} {piece.rect}\n") }
        }
      }
    }
  }

  fnv.hash_64(text)
}

test "the styles from before street doors give the warehouses and tall houses that they always have" {
  rules = Rules.parse(before_street_doors)
  expect fingerprint(rules, warehouse, [3000, 5100, 6500, 7400, 9300, 13_000])
    == 6501674771243806963
  expect fingerprint(rules, row_house, [7400, 7401, 9000, 10_299, 10_300, 16_300])
    == 16234645667544925555
}

// These include the doors and the low warehouses that the older styles don't have.
test "the styles from before low neighbors give the pieces that they always have" {
  rules = Rules.parse(before_low_neighbors)
  heights: List<i32> = [2850, 3000, 3700, 4000, 4500, 5100, 6000, 6500, 7400, 9300, 13_400]
  expect fingerprint(rules, row_house, heights) == 12179951633408884951
  expect fingerprint(rules, corner_shop, heights) == 9319612339285171369
  expect fingerprint(rules, warehouse, heights) == 13105198756392909666
}

// Whether a neighbor cost an old wall the front that today's styles give it. Low Apartments are a
// RowHouse.
fn lost_its_front(style: Str, facade: Facade) -> Bool {
  (style == row_house
      or style == corner_shop
      or (style == apartments and facade.wall.height < 6000))
    and facade.wall.faces_street
    and facade.wall.width >= 3000
    and facade.wall.height >= 4500
    and count(facade, "cornice") == 0
}

fn has_door(facade: Facade) -> Bool { not doors(facade).is_empty() }

// Returns the height from which a wall has to keep the pieces that it had before street doors.
fn kept_from(style: Str, oldest: Facade) -> Int {
  if style == warehouse and oldest.wall.height < 5100 { return oldest.wall.height }
  if lost_its_front(style, oldest) { return oldest.wall.height }
  if not oldest.wall.faces_street or has_door(oldest) { return 0 }

  // A shop's or a warehouse's ground story may have gained a door.
  if style == corner_shop { 3900 } else if style == warehouse { 4600 } else { 0 }
}

data Towns { before_street_doors: Rules, before_low_neighbors: Rules, today: Rules }

fn Towns.new() -> Towns {
  Towns {
    before_street_doors: Rules.parse(before_street_doors),
    before_low_neighbors: Rules.parse(before_low_neighbors),
    today: Rules.parse(town),
  }
}

// Compares today's building with what each set of old styles puts on the lot.
fn Towns.expect_kept(self, lot: Lot) {
  today = lot.dress(@today)
  for at, before in lot.dress(@before_low_neighbors) {
    if lost_its_front(lot.style, before) {
      expect has_door(today[at]) or not has_door(before)
    } else {
      expect today[at] == before
    }
  }

  // The oldest styles have no Apartments, and no floors or bays.
  if lot.style == apartments { return }

  for at, oldest in lot.dress(@before_street_doors) {
    bottom = kept_from(lot.style, oldest)
    expect pieces_from(today[at], bottom) == pieces_from(oldest, bottom)
  }
}

type Across = i32 where 1 <= it <= 20_000

test "a seed keeps its building, apart from the exceptions that NOTES.md gives" (
  size: (Across, Across, Across),
  streets: List<Side>,
  touched: List<(Across, Across, Across, Across)>,
  seed: u64,
) {
  block = Block { width: size.0, depth: size.1, height: size.2 }
  rects = touched.map(((x, y, width, height)) => Contact { x, y, width, height })
  contacts = touching(Side.all, rects)
  Towns().expect_kept(Lot { style: each(starter_styles), block, streets, contacts, seed })
}

// A neighbor that blocks one kind of door, or one place for it, sends a wall to its later lines.
const neighbors: List<List<Contact>> = [
  [],
  [Contact { x: 0, y: 0, width: 30_000, height: 3000 }],
  [Contact { x: 0, y: 0, width: 30_000, height: 200 }],
  [Contact { x: 0, y: 2450, width: 30_000, height: 100 }],
  [Contact { x: 0, y: 2600, width: 30_000, height: 400 }],
  [Contact { x: 0, y: 3400, width: 30_000, height: 400 }],
  [Contact { x: 0, y: 0, width: 1000, height: 9000 }],
  [Contact { x: 1500, y: 2000, width: 2500, height: 2500 }],
]

test "seeds keep their buildings at the sizes where a style changes its line" {
  towns = Towns()
  style = each(starter_styles)
  streets = each(street_plans)
  var seed: u64 = 0
  for height in [
    2849, 3000, 4000, 4099, 4100, 4499, 4500, 4700, 5100, 5999, 6000, 6500, 7400, 9300,
  ] {
    for width in [
      1399, 1400, 2499, 2500, 2999, 3000, 3399, 3400, 4499, 4500, 4900, 8499, 8500, 17_500,
    ] {
      block = Block { width: i32(width), depth: i32(width), height: i32(height) }
      for neighbor in neighbors {
        seed += 1
        contacts = touching(Side.all, neighbor)
        towns.expect_kept(Lot { style, block, streets, contacts, seed })
      }
    }
  }
}

test "a row house 13.4 m high has just the pieces that it had before street doors" (seed: u64) {
  towns = Towns()
  lot = Lot { style: row_house, block: Block { width: 6200, depth: 10_000, height: 13_400 }, seed }
  expect lot.dress(towns.today).map(bare_pieces)
    == lot.dress(towns.before_street_doors).map(bare_pieces)
}

test "a wall that gains a door keeps its upstairs, and the other walls keep everything" (
  seed: u64,
) {
  towns = Towns()
  wide = Block { width: 20_000, depth: 12_000, height: 10_000 }
  towns.expect_kept(Lot { style: warehouse, block: wide, streets: [:right], seed })

  narrow = Block { width: 4200, depth: 12_000, height: 7000 }
  towns.expect_kept(Lot { style: warehouse, block: narrow, seed })

  shallow = Block { width: 8000, depth: 4000, height: 9000 }
  towns.expect_kept(Lot { style: corner_shop, block: shallow, streets: corner_streets, seed })
}

test "a shop's side street that a neighbor covers up to 3 m has no door, and keeps its upstairs" (
  seed: u64,
) {
  towns = Towns()
  block = Block { width: 10_000, depth: 12_000, height: 9000 }
  contacts = touching(Side.all, [Contact { x: 0, y: 0, width: 12_000, height: 3000 }])
  lot = Lot { style: corner_shop, block, streets: [:right], contacts, seed }
  expect not has_door(lot.dress(towns.today)[1])
  towns.expect_kept(lot)
}

test "seeds keep their buildings behind a garden wall" {
  block = Block { width: 12_000, depth: 10_000, height: 13_400 }
  wall = Contact { x: 0, y: 0, width: 12_000, height: each(200, 400, 600) }
  contacts = touching(Side.all, [wall])
  Towns().expect_kept(Lot { style: each(starter_styles), block, contacts })
}
