// Tries the street walls of houses and shops that a neighbor touches.

import /core/expand { Piece }
import /core/geometry { Contact }
import /facade { Block, Facade, Rules, default_max_steps }
import ./regions { bare_pieces }
import ./styles { Style, name_of, town }

// Only the front is on the street, and only it has contacts.
data Lot {
  style: Style,
  block: Block = Block { width: 12_000, depth: 10_000, height: 13_400 },
  contacts: List<Contact>,
  seed: u64 = 1,
  is_mirrored: Bool = false,
}

fn Lot.dress(self, rules: Rules) -> List<Facade> {
  from rules

  rules.generate(
    name_of(@style),
    @block,
    @seed,
    default_max_steps,
    side => side is :front,
    side => if side is :front { @contacts } else { [] },
    @is_mirrored,
  )
}

fn Lot.alone(self) -> Lot { Lot { ..self, contacts: [] } }

fn garden_wall(height: i32) -> List<Contact> { [Contact { x: 0, y: 0, width: 12_000, height }] }

// The height at which each piece with this label begins.
fn heights_of(facade: Facade, label: Str) -> List<Int> {
  facade.pieces.filter(piece => piece.label == label).map(piece => Int(piece.rect.y))
}

fn doors(facade: Facade) -> List<Piece> { facade.pieces.filter(piece => piece.kind is :door) }

fn ground_story_height(facade: Facade) -> Int {
  ground = facade.regions.first_where(region => region.mark is :floor and region.number == 0)
  (ground else panic("the wall has a story")).rect.height
}

fn pieces_from(facade: Facade, bottom: Int) -> List<Piece> {
  bare_pieces(facade).filter(piece => piece.rect.y >= bottom)
}

test "behind a garden wall, a house has its balconies and a shop its sign, and both a cornice" {
  rules = Rules.parse(town)
  house = Lot { style: :row_house, contacts: garden_wall(600) }.dress(rules)[0]
  expect heights_of(house, "balcony").size == 18 and heights_of(house, "cornice") == [12_800]
  expect ground_story_height(house) == 3700

  shop = Lot { style: :corner_shop, contacts: garden_wall(600) }.dress(rules)[0]
  expect heights_of(shop, "sign") == [3100] and heights_of(shop, "cornice") == [12_800]
  expect ground_story_height(shop) == 3100
}

test "a garden wall costs them their door, and nothing upstairs or on another wall" {
  rules = Rules.parse(town)
  lot = Lot {
    style: each(:row_house, :corner_shop),
    block: Block { width: 12_000, depth: 10_000, height: each(13_400, 6600, 5000) },
    contacts: garden_wall(600),
    is_mirrored: each(false, true),
  }

  (touched, free) = (lot.dress(rules), lot.alone().dress(rules))
  bottom = ground_story_height(free[0])
  expect pieces_from(touched[0], bottom) == pieces_from(free[0], bottom)
  expect doors(touched[0]).is_empty() and touched[1..] == free[1..]
}

test "a house whose door has no clear place keeps its cornice" {
  lot = Lot {
    style: :row_house,
    block: Block { width: 6000, depth: 10_000, height: 13_400 },
    contacts: [Contact { x: 1500, y: 0, width: 3000, height: 1000 }],
    seed: each(1, 2),
  }

  expect heights_of(lot.dress(Rules.parse(town))[0], "cornice") == [12_800]
}

test "a shop behind a curb has a door, a sign and a cornice" {
  rules = Rules.parse(town)
  shop = Lot { style: :corner_shop, contacts: garden_wall(200) }.dress(rules)[0]
  expect doors(shop).size == 1
  expect heights_of(shop, "sign") == [3100] and heights_of(shop, "cornice") == [12_800]
}

test "a house whose steps reach over the neighbor has its own door" {
  rules = Rules.parse(town)
  house = Lot { style: :row_house, contacts: garden_wall(400) }.dress(rules)[0]
  expect doors(house).map(door => (door.rect.x, door.rect.y)) == [(10_475, 500)]
}
