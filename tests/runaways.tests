// Which rule `too_much_work` names. core/blame.stet makes that choice, and all of its tests are
// here.

import /core/problem { Problem }
import /facade { Block, Rules }
import ./helpers/lots { Lot }

// Returns the rule that's named if the front wall's steps run out, or none if no wall's do.
fn blamed(rules: Rules, lot: Lot, max_steps: Int) -> Text? {
  _ = Lot { ..lot, max_steps: u32(max_steps) }.dress(rules) catch problem {
    expect problem.kind == :too_much_work and problem.message.contains("on the front wall")
    return problem.rule
  }

  none
}

// These tests are about one wall, so the block has next to no depth.
fn front_of(width: i32, height: i32, seed: u64 = 1) -> Lot {
  Lot { style: "H", block: Block { width, depth: 1, height }, seed }
}

// One runaway, with little around it.

test "a rule that would split a wall into dust is stopped, and named" {
  rules = Rules.parse("""
    solid brick
    rule H
      Dust
    rule Dust
      columns 0.001+ Dust, 0.001+ Dust
      rows 0.001+ Dust, 0.001+ Dust
      else: Speck
    rule Speck
      brick
    """)
  expect blamed(rules, front_of(30_000, 30_000, seed: 0), each(1000..1010)) == some("Dust")
}

test "a rule that repeats a billion times is stopped, and named" {
  rules = Rules.parse("solid brick\nrule H\nRow\nrule Row\ncolumns repeat 0.001 brick")
  expect blamed(rules, front_of(1_000_000_000, 2000, seed: 0), 100_000) == some("Row")
}

test "a runaway roof is named, and not the forty floors that lead up to it" {
  rules = Rules.parse("""
    solid brick
    rule H
      rows 3 brick, 1+ H
      else: Roof
    rule Roof
      columns 0.001+ Roof, 0.001+ Roof
      rows 0.001+ Roof, 0.001+ Roof
      else: brick
    """)
  expect blamed(rules, front_of(10_000, 123_000, seed: 0), 100_000) == some("Roof")
}

// H's first line builds all of Up, and then doesn't fit.
fn tower(floor_height: Str) -> Rules {
  Rules.parse("""
    solid b
    window w 1..2 x 1..3
    rule H
      rows 1+ Up, 1 w
      else: rows 1+ Up, 1 b
    rule Up
      rows {floor_height} Floor, 0.001+ Up
      else: b
    rule Floor
      columns repeat 2+ Bay
    rule Bay
      w
      else: b
    """)
}

test "a mistyped floor height is blamed on its recursion, though a line that didn't fit came first" {
  set_time_limit(120s)
  block = Block { width: 20_000, depth: 20_000, height: each(30_000, 40_000, 50_000, 55_000) }
  lot = Lot { style: "H", block, seed: u64(each(1..=20)) }
  expect lot.dress(tower("0.003")) fails Problem { kind: :too_much_work, rule: "Up", line: 6, .. }
}

test "the tower with a mistyped floor height is built once that's put right" {
  rules = tower("3")
  block = Block { width: 20_000, depth: 20_000, height: 40_000 }
  expect Lot { style: "H", block }.dress(rules).sum(facade => facade.pieces.size) == 488
}

// Two suspects, one of which has taken most of the steps.

// On a wall of 4 x 12 m, Floors takes about 28,000 steps, Slivers 32,000 and Plinth 800.
fn rivals(style: Str) -> Rules {
  Rules.parse("""
    solid b
    window huge 900 x 900
    rule H
      {style}
      else: b
    rule Row
      columns repeat 0.001 b
    rule Floors
      if height > 5: rows 1 Row, 1+ Floors
      else: Slivers
    rule Slivers
      columns 0.001 b, 0.001+ Slivers
      else: b
    rule Plinth
      rows 0.01 b, 0.01+ Plinth
      else: b
    """)
}

test "a recursion that takes few of the steps isn't blamed for a repeat" {
  rules = rivals("rows 1 Plinth, repeat 0.5 Row")
  expect blamed(rules, front_of(4000, 12_000), 40_000) == some("Row")
}

test "a recursion that took most of the steps in several goes is named, and not a later, deeper one" {
  rules = rivals("rows repeat 1 Plinth, 1 huge\nelse: Slivers")
  expect blamed(rules, front_of(4000, 12_000), 14_000) == some("Plinth")
}

test "a runaway roof is named, though sound floors took most of the steps on their way to it" {
  expect blamed(rivals("Floors"), front_of(4000, 12_000), 40_000) == some("Slivers")
}

test "a runaway that was put off is named, though sound rules took most of the steps before it" {
  rules = rivals("""
    rows repeat 0.5 Row, 1 huge
    else: rows 1+ Slivers, 1 huge
    else: rows 1+ Slivers, 1 b
    """)
  expect blamed(rules, front_of(4000, 12_000), 140_000) == some("Slivers")
}

// Every kind of runaway, among sound rules of every kind.

// These never stop on a wall of a real size: by halving, by slivers, and by sheer number.
const roofs: List<Text> = [
  "columns 0.001+ Roof, 0.001+ Roof\nrows 0.001+ Roof, 0.001+ Roof\nelse: Trim",
  "columns 0.001 Trim, 0.001+ Roof",
  "columns 0.001+ Roof, 0.001 Trim",
  "columns repeat 0.001 brick",
]

test "a runaway is named, whatever sound recursions are outside it and inside it" {
  roof = each(roofs)
  floors = each("rows 3 Bay, 3+ H", "rows 3+ H, 3 Bay", "rows 1.5 Bay, 3+ H, 1.5 Bay")
  rules = Rules.parse("""
    solid brick
    solid stone
    rule H
      {floors}
      else: Roof
    rule Bay
      brick
      stone
    rule Roof
      {roof}
      if width < 0.002: Trim
    rule Trim
      rows 0.1 brick, 0.1+ Trim
      else: brick
    """)

  lot = front_of(30_000, each(3000, 30_000, 300_000))
  expect blamed(rules, lot, 20_000 + 37 * each(0..8)) == some("Roof")
}

// Up and Next are the runaway's. The others are sound, though Trim, Floors and Plinth recurse.
fn rules_around(style: Str, runaway: Str, floor: Str) -> Rules {
  Rules.parse("""
    solid b
    window huge 900 x 900
    rule H
      {style}
      else: Grid
      else: b
    rule Up
      {runaway}
    rule Next
      rows 0.04 Floor, 0.001+ Up
    rule Floor
      {floor}
    rule Bay
      huge
      else: b
    rule Grid
      rows repeat 0.5+ Row
    rule Row
      columns repeat 0.5+ Bay
    rule Trim
      columns 0.5 Bay, 0.5+ Trim
      else: b
    rule Floors
      if height > 9: rows 1 Row, 1+ Floors
      else: rows 1+ Up, 1 huge
      else: rows 1+ Up, 1 Row
    rule Plinth
      if height > 1: rows 0.01 b, 0.01+ Plinth
      else: b
    """)
}

// What comes before the runaway, after it and around it. No line that has `huge` fits.
const styles: List<Text> = [
  "Up",
  "rows 3 Grid, 1+ Up, 3 Grid",
  "rows 2 Plinth, 1+ Up, 2 Plinth",
  "columns repeat 1+ Up",
  "Floors",
  "rows 1+ Up, 1 huge",
  "rows 3 Grid, 1+ huge\nelse: rows 1+ Up, 1 Trim",
  "rows 1+ Up, 1 huge\nelse: rows 1+ Up, 1 Row",
  "rows 1+ Up, 1 huge\nelse: rows 1+ Up, 1.04 Row",
  "rows 1+ Up, 1 huge\nelse: rows 1+ Up, 1 Row, 1 huge\nelse: rows 1.001 Row, 1+ Up, 2 huge",
  "rows 1+ Up, 1 Row, 1 huge\nelse: rows 1+ Up, 1 Row, 1 huge\nelse: rows 1+ Up, 2 Trim",
]

// These recurse last, first, by halves, and by way of another rule.
const recursions: List<Text> = [
  "rows 0.04 Floor, 0.001+ Up",
  "rows 0.001+ Up, 0.04 Floor",
  "if height > 0.05: rows 0.001+ Up, 0.001+ Up\nelse if height > 0.01: Floor",
  "Next",
]

test "a recursion that takes most of the steps is named, wherever they happen to run out" {
  set_time_limit(120s)
  (style, runaway, floor) = (each(styles), each(recursions), each("Row", "Trim"))
  lot = front_of(4000, 12_000)

  // This is enough for all that isn't the runaway, so with twice as many, the runaway takes most.
  var max_steps = 100
  for stand_in in ["b", "huge"] {
    without_it = rules_around(style, stand_in, floor)
    while blamed(without_it, lot, max_steps) is not none { max_steps += max_steps / 10 }
  }

  max_steps *= 2

  // A runaway may come to an end that fits, or to one that doesn't.
  rules = rules_around(style, "{runaway}\nelse: {each("b", "huge")}", floor)
  while blamed(rules, lot, max_steps) is some(rule) {
    expect rule is "Up" | "Next"
    max_steps += max_steps / 16
  }
}
