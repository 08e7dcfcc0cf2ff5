// Tries the columns and the floors of the Apartments style.

import /core/geometry { Contact, Side }
import /facade { Block, Facade, Rules }
import ../helpers/lots { Lot, touching }
import ../helpers/starters { apartments, street_plans, town }
import ../helpers/walls { door_floors, floor_of, marked, windows }

// Lists the columns upstairs from the left, each with its windows from the bottom up. An arched
// sash counts as a sash.
fn columns(facade: Facade) -> List<List<Text>> {
  var labels = Map<(Int, Int), List<Text>>()
  for piece in windows(facade) {
    bay = facade.regions[piece.within.bay else panic("a window is in a bay")].rect
    if bay.y == 0 { continue }
    labels.get_or_insert((bay.x, bay.width), []).push(piece.label.trim_prefix("arched_"))
  }

  labels.entry_list().sorted_by(entry => entry.key).map(entry => entry.value)
}

// The kinds of sash that a wall has on one of its floors.
fn sashes(facade: Facade, floor: Int) -> Set<Text> {
  Set.of(
    facade.pieces
      .filter(piece => floor_of(facade, piece) == some(floor))
      .filter(piece => piece.label.ends_with("sash"))
      .map(piece => Text(piece.label))
  )
}

fn expect_order(facades: [Facade]) {
  for facade in facades {
    floors = marked(facade, :floor)
    expect floors.size >= 2 and floors.all(floor => sashes(facade, floor.number).size <= 1)
    expect columns(facade).size == marked(facade, :bay).count(bay => bay.rect.y == floors[1].rect.y)
    for column in columns(facade) {
      expect column == List.filled(floors.size - 1, column[0])
      expect column[0] is "balcony" | "sash" or not facade.wall.faces_street
    }
  }
}

test "apartments of 12 x 10 x 16 m have columns of balconies and of sashes, and some arched floors" {
  rules = Rules.parse(town)
  block = Block { width: 12_000, depth: 10_000, height: 16_000 }
  var with_both_columns = 0, with_both_sashes = 0
  for seed in 1..=100 {
    facades = Lot { style: apartments, block, seed: u64(seed) }.dress(rules)
    expect_order(facades)

    front = facades[0]
    floors = marked(front, :floor)
    expect door_floors(front) == [some(0)] and floors.size >= 4
    if Set.of(columns(front).map(column => column[0])).size == 2 { with_both_columns += 1 }

    upstairs = floors[1..].flat_map(floor => sashes(front, floor.number).keys())
    if Set.of(upstairs).size == 2 { with_both_sashes += 1 }
  }

  expect with_both_columns >= 50 and with_both_sashes >= 10
}

test "mirrored apartments have their columns in reverse, and their arches on the same floors" {
  rules = Rules.parse(town)
  block = Block { width: 12_000, depth: 10_000, height: 16_000 }
  lot = Lot { style: apartments, block, seed: u64(each(1..=100)) }
  (plain, mirrored) = (lot.dress(rules)[0], lot.mirrored().dress(rules)[0])
  expect columns(mirrored) == columns(plain).reversed()
  for floor in marked(plain, :floor) {
    expect sashes(mirrored, floor.number) == sashes(plain, floor.number)
  }
}

type Frontage = i32 where 1100 <= it <= 40_000
type Height = i32 where 6000 <= it <= 40_000

test "each column of apartments has one kind of bay, and each floor one kind of sash" (
  width: Frontage,
  depth: Frontage,
  height: Height,
  seed: u64,
) {
  block = Block { width, depth, height }
  lot = Lot { style: apartments, block, streets: each(street_plans), seed }
  expect_order(lot.dress(Rules.parse(town)))
}

// Floors may differ by a millimeter, which mustn't decide what fits them.
test "apartments' columns and floors match at each tenth of a meter in height, and 1 mm from it" {
  rules = Rules.parse(town)
  streets = each(street_plans)
  var seed: u64 = 0
  for height in 6100..14_000 by 100 {
    for extra in [-1, 0, 1] {
      for (width, depth) in [(1100, 1299), (1599, 1600), (1699, 1900), (3799, 7600)] {
        seed += 1
        block = Block { width: i32(width), depth: i32(depth), height: i32(height + extra) }
        expect_order(Lot { style: apartments, block, streets, seed }.dress(rules))
      }
    }
  }
}

test "a neighbor never gives a floor upstairs two kinds of sash" (seed: u64) {
  rules = Rules.parse(town)
  block = Block { width: 12_000, depth: 10_000, height: 16_000 }
  for y in 3900..8000 by 50 {
    ledge = Contact { x: 0, y: i32(y), width: 6000, height: 50 }
    contacts = touching(Side.all, [ledge])
    lot = Lot { style: apartments, block, streets: Side.all, contacts, seed }
    for facade in lot.dress(rules) {
      expect marked(facade, :floor)[1..].all(floor => sashes(facade, floor.number).size <= 1)
    }
  }
}
