// Tries the street walls of houses and shops that a neighbor touches.

import random { Rng }
import /core/geometry { Contact, Side }
import /facade { Block, Facade, Rules }
import ../helpers/lots { Lot, touching }
import ../helpers/starters { apartments, corner_shop, row_house, town }
import ../helpers/walls { doors, heights_of, pieces_from }

const box = Block { width: 12_000, depth: 10_000, height: 13_400 }

// A low neighbor along the whole of the box's front.
fn garden_wall(height: i32) -> List<(Side, Contact)> {
  [(:front, Contact { x: 0, y: 0, width: 12_000, height })]
}

fn ground_story_height(facade: Facade) -> Int {
  ground = facade.regions.first_where(region => region.mark is :floor and region.number == 0)
  (ground else panic("the wall has a story")).rect.height
}

test "behind a garden wall, a house has its balconies and a shop its sign, and both a cornice" {
  rules = Rules.parse(town)
  house = Lot { style: row_house, block: box, contacts: garden_wall(600) }.dress(rules)[0]
  expect heights_of(house, "balcony").size == 18 and heights_of(house, "cornice") == [12_800]
  expect ground_story_height(house) == 3700

  shop = Lot { style: corner_shop, block: box, contacts: garden_wall(600) }.dress(rules)[0]
  expect heights_of(shop, "sign") == [3100] and heights_of(shop, "cornice") == [12_800]
  expect ground_story_height(shop) == 3100
}

test "a garden wall costs a house or a shop its door, and nothing upstairs or on another wall" {
  rules = Rules.parse(town)
  lot = Lot {
    style: each(row_house, corner_shop),
    block: Block { ..box, height: each(13_400, 6600, 5000) },
    contacts: garden_wall(600),
    is_mirrored: each(false, true),
  }

  (touched, free) = (lot.dress(rules), Lot { ..lot, contacts: [] }.dress(rules))
  bottom = ground_story_height(free[0])
  expect pieces_from(touched[0], bottom) == pieces_from(free[0], bottom)
  expect doors(touched[0]).is_empty() and touched[1..] == free[1..]
}

fn cornices_behind_garden_wall(style: Str, width: i32, height: i32) -> List<Int> {
  lot = Lot { style, block: Block { ..box, width, height }, contacts: garden_wall(600) }
  heights_of(lot.dress(Rules.parse(town))[0], "cornice")
}

// A front keeps its cornice from 3 m wide and 4.5 m high.
test cornices_behind_garden_wall {
  row_house, 2999, 13_400   => []
  row_house, 3000, 13_400   => [12_800]
  row_house, 3000, 4499     => []
  row_house, 3000, 4500     => [4200]
  corner_shop, 2999, 13_400 => []
  corner_shop, 3000, 13_400 => [12_800]
  corner_shop, 3000, 4499   => []
  corner_shop, 3000, 4500   => [3900]
}

test "a house whose door has no clear place keeps its cornice" {
  lot = Lot {
    style: row_house,
    block: Block { width: 6000, depth: 10_000, height: 13_400 },
    contacts: [(:front, Contact { x: 1500, y: 0, width: 3000, height: 1000 })],
    seed: each(1, 2),
  }

  expect heights_of(lot.dress(Rules.parse(town))[0], "cornice") == [12_800]
}

test "a shop behind a curb has a door, a sign and a cornice" {
  rules = Rules.parse(town)
  shop = Lot { style: corner_shop, block: box, contacts: garden_wall(200) }.dress(rules)[0]
  expect doors(shop).size == 1
  expect heights_of(shop, "sign") == [3100] and heights_of(shop, "cornice") == [12_800]
}

test "a house whose steps reach over the neighbor has its own door" {
  rules = Rules.parse(town)
  house = Lot { style: row_house, block: box, contacts: garden_wall(400) }.dress(rules)[0]
  expect doors(house).map(door => (door.rect.x, door.rect.y)) == [(10_475, 500)]
}

// Returns a house or a shop whose walls are at least 3 m wide and 4.5 m high. Its sizes are often
// round, or a millimeter less, since that's where a style changes its line.
fn random_lot(edit rng: Rng) -> Lot {
  style = [row_house, corner_shop, apartments][rng.below(3)]
  tallest = if style == apartments { 5900 } else { [7500, 20_000][rng.below(2)] }
  width = random_size(edit rng, 3000, [5000, 30_000][rng.below(2)])
  Lot {
    style,
    block: Block { width, depth: width, height: random_size(edit rng, 4500, tallest) },
    streets: [Side.all[rng.below(4)]],
    seed: u64(rng.below(1_000_000)),
    is_mirrored: rng.chance(0.5),
  }
}

fn random_size(edit rng: Rng, least: Int, most: Int) -> i32 {
  i32(100 * rng.between(least / 100, most / 100) + [0, 99, rng.below(100)][rng.below(3)])
}

// Returns a few contacts that reach no higher than `top`. Many are as wide as the wall.
fn random_contacts(edit rng: Rng, wall_width: Int, top: Int) -> List<Contact> {
  List.filled_by(rng.between(1, 3), _ => {
    (x, y) = ([0, rng.below(wall_width)][rng.below(2)], [0, rng.below(top)][rng.below(2)])
    width = [wall_width, rng.between(1, wall_width)][rng.below(2)]
    height = [top - y, rng.between(1, top - y)][rng.below(2)]
    Contact { x: i32(x), y: i32(y), width: i32(width), height: i32(height) }
  })
}

// Returns a lot's one street wall, which alone has the contacts.
fn street_wall(lot: Lot, contacts: [Contact], rules: Rules) -> Facade {
  from rules

  Lot { ..lot, contacts: touching(lot.streets, contacts) }.dress(rules)[Int(lot.streets[0])]
}

// The floors and bays that begin at a height or above it.
fn regions_from(facade: Facade, bottom: Int) -> List<Text> {
  facade.regions
    .filter(region => region.rect.y >= bottom)
    .map(region => "{region.mark} {region.number} {region.rule} {region.rect}")
}

test "a neighbor that only touches the ground story changes nothing above it" {
  rules = Rules.parse(town)
  for seed in 0..4000 {
    var rng = random.new(u64(seed))
    lot = random_lot(edit rng)
    free = street_wall(lot, [], rules)
    bottom = ground_story_height(free)
    contacts = random_contacts(edit rng, free.wall.width, bottom)
    touched = street_wall(lot, contacts, rules)
    expect pieces_from(touched, bottom) == pieces_from(free, bottom)
    expect regions_from(touched, bottom) == regions_from(free, bottom)
  }
}

test "wherever a neighbor is, it only changes the bays upstairs whose openings it's in the way of" {
  rules = Rules.parse(town)
  for seed in 0..4000 {
    var rng = random.new(u64(seed))
    lot = random_lot(edit rng)
    free = street_wall(lot, [], rules)
    contacts = random_contacts(edit rng, free.wall.width, free.wall.height)
    touched = street_wall(lot, contacts, rules)

    blocked_bays = free.pieces
      .filter(piece => piece.kind is not :solid and touched.wall.touches_neighbor(piece.rect))
      .map(piece => piece.within.bay)
    kept = Set.of(touched.pieces.map(piece => (Text(piece.label), piece.rect)))
    bottom = ground_story_height(free)
    for piece in free.pieces {
      if piece.rect.y < bottom or blocked_bays.has(piece.within.bay) { continue }

      expect kept.has((Text(piece.label), piece.rect))
    }
  }
}
