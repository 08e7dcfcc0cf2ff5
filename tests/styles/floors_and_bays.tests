// Tries the floors and the bays that the starter styles mark.

import /core/geometry { Contact, Side }
import /facade { Block, Facade, Rules }
import ../helpers/lots { Lot, touching }
import ../helpers/starters { row_house, starter_styles, street_plans, town }
import ../helpers/walls { door_floors, floor_of, marked }

test "a row house 13.4 m high has the same four floors on each wall" (seed: u64) {
  block = Block { width: 6200, depth: 10_000, height: 13_400 }
  facades = Lot { style: row_house, block, seed }.dress(Rules.parse(town))
  for facade in facades {
    expect marked(facade, :floor).map(floor => (floor.number, floor.rect.y))
      == [(0, 0), (1, 3900), (2, 6866), (3, 9833)]
  }

  expect door_floors(facades[0]) == [some(0)]
}

fn expect_marked(facade: Facade) {
  for piece in facade.pieces.filter(each => each.kind is not :solid) {
    expect piece.within.floor is not none and piece.within.bay is not none
    if piece.kind is :door { expect floor_of(facade, piece) == some(0) }
  }

  for region in facade.regions {
    if region.mark is :floor { expect (region.number == 0) == (region.rect.y == 0) }
  }
}

type Across = i32 where 1 <= it <= 60_000

test "every door and window is in a floor and a bay, and the ground story is floor 0" (
  size: (Across, Across, Across),
  streets: List<Side>,
  touched: List<(Across, Across, Across, Across)>,
  seed: u64,
) {
  block = Block { width: size.0, depth: size.1, height: size.2 }
  contacts = touched.map(((x, y, width, height)) => Contact { x, y, width, height })
  rules = Rules.parse(town)
  style = each(starter_styles)
  lot = Lot { style, block, streets, contacts: touching(Side.all, contacts), seed }
  for facade in lot.dress(rules) { expect_marked(facade) }
}

// A style changes its line at a round size.
test "no floor or bay is lost at any tenth of a meter in width and height" {
  rules = Rules.parse(town)
  (style, streets) = (each(starter_styles), each(street_plans))
  var seed: u64 = 0
  for height in 2000..10_000 by 100 {
    for width in 1000..5000 by 100 {
      seed += 1
      block = Block { width: i32(width), depth: i32(width + 4000), height: i32(height) }
      for facade in Lot { style, block, streets, seed }.dress(rules) { expect_marked(facade) }
    }
  }
}
