// Tries floors and bays on a small house.

import /core/regions { Region }
import /facade { Block, Facade, Rules }
import ./helpers/houses { house, house_line, house_lot, tall, tall_lot, upright, upright_lot }
import ./helpers/lots { Lot }
import ./helpers/walls { bare_pieces, describe, home_of, marked }

test "a house has its floors and bays, and each piece knows which it's in" (seed: u64) {
  rules = Rules.parse(house)
  facades = Lot { ..house_lot, seed }.dress(rules)
  expect facades.sum(facade => marked(facade, :floor).size) == 12
  expect facades.sum(facade => marked(facade, :bay).size) == 30

  front = facades[0]
  expect marked(front, :floor).map(describe)
    == ["Story 0: 6.5x3 at 0,0", "Story 1: 6.5x3 at 0,3", "Story 2: 6.5x3 at 0,6"]
  expect marked(front, :bay).map(describe) == [0, 3, 6].flat_map(y => {
    List.filled_by(3, bay => "Slot {bay}: 2x3 at {2 * bay}.5,{y}")
  })

  expect home_of(front, 2500, 6000) == ["Story 2: 6.5x3 at 0,6", "Slot 1: 2x3 at 2.5,6"]
  expect home_of(front, 0, 3000) == ["Story 1: 6.5x3 at 0,3", "none"]
  expect home_of(front, 0, 9000) == ["none", "none"]
}

test "without its marks, a house has the same pieces and no floors or bays" (seed: u64) {
  unmarked = Rules.parse(house.replace(" is floor", "").replace(" is bay", ""))
  lot = Lot { ..house_lot, seed }
  facades = lot.dress(unmarked)
  expect facades.map(bare_pieces) == lot.dress(Rules.parse(house)).map(bare_pieces)
  expect facades.all(facade => facade.regions.is_empty())
}

test "floors may be inside bays" (seed: u64) {
  rules = Rules.parse(upright)
  front = Lot { ..upright_lot, seed }.dress(rules)[0]
  expect marked(front, :bay).map(describe)
    == ["Slot 0: 2x9 at 0,0", "Slot 1: 2x9 at 2,0", "Slot 2: 2x9 at 4,0"]
  expect marked(front, :floor).map(describe) == [0, 3, 6].flat_map(y => {
    List.filled_by(3, bay => "Story {y / 3}: 2x3 at {2 * bay},{y}")
  })

  expect home_of(front, 2000, 6000) == ["Story 2: 2x3 at 2,6", "Slot 1: 2x9 at 2,0"]
}

test "a line that didn't fit leaves no floor, and a floor inside a floor doesn't count" (
  seed: u64,
) {
  rules = Rules.parse(tall)
  front = Lot { ..tall_lot, seed }.dress(rules)[0]
  expect marked(front, :floor).map(describe) == ["Story 0: 6.5x3 at 0,3", "Tall 1: 6.5x6 at 0,6"]
  expect marked(front, :bay).size == 9
  expect home_of(front, 4500, 6000) == ["Tall 1: 6.5x6 at 0,6", "Slot 2: 2x3 at 4.5,6"]
  expect home_of(front, 4500, 9000) == ["Tall 1: 6.5x6 at 0,6", "Slot 2: 2x3 at 4.5,9"]
}

test "floors share a number if they begin at one height, and their bays are counted together" (
  seed: u64,
) {
  rules = Rules.parse(house.replace(house_line, """
    columns 2.5 Low, 2.5+ High
    rule Low
      rows repeat 3+ Story
    rule High
      rows repeat 4+ Story
    """))
  block = Block { width: 5000, depth: 5000, height: 12_000 }
  front = Lot { style: "House", block, seed }.dress(rules)[0]
  floors = marked(front, :floor)
  expect floors.filter(floor => floor.rect.x == 0).map(floor => floor.number) == [0, 1, 3, 5]
  expect floors.filter(floor => floor.rect.x > 0).map(floor => floor.number) == [0, 2, 4]
  expect home_of(front, 3000, 0)[1] == "Slot 1: 2x4 at 3,0"
  expect home_of(front, 3000, 4000)[1] == "Slot 0: 2x4 at 3,4"
}

test "a bay that hands its whole spot to a floor is numbered among those in no floor" {
  rules = Rules.parse("""
    solid brick
    rule House
      columns 1 Outer, 1 Story, 1 Outer
    rule Outer is bay
      Story
    rule Story is floor
      Slot
    rule Slot is bay
      brick
    """)
  block = Block { width: 3000, depth: 3000, height: 3000 }
  front = Lot { style: "House", block }.dress(rules)[0]
  expect marked(front, :bay).map(describe)
    == ["Outer 0: 1x3 at 0,0", "Slot 0: 1x3 at 1,0", "Outer 1: 1x3 at 2,0"]
}

test "a rule may be called `floor` or `is`" (seed: u64) {
  (rules, renamed) =
    (Rules.parse(house), Rules.parse(house.replace("Story", "floor").replace("Slot", "is")))
  lot = Lot { ..house_lot, seed }
  expect lot.dress(renamed) == lot.dress(rules).map(facade => Facade {
    ..facade,
    regions: facade.regions.map(region => {
      Region { ..region, rule: if region.rule == "Story" { "floor" } else { "is" } }
    }),
  })
}
