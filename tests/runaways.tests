// Which rule is named when a recursion uses up a wall's steps.

import /core/problem { Problem }
import /facade { Block, Rules }
import ./helpers/lots { Lot }

// H's first line builds all of Up, and then doesn't fit.
fn tower(floor_height: Str) -> Rules {
  Rules.parse("""
    solid b
    window w 1..2 x 1..3
    rule H
      rows 1+ Up, 1 w
      else: rows 1+ Up, 1 b
    rule Up
      rows {floor_height} Floor, 0.001+ Up
      else: b
    rule Floor
      columns repeat 2+ Bay
    rule Bay
      w
      else: b
    """)
}

test "a mistyped floor height is blamed on its recursion, though a line that didn't fit came first" {
  set_time_limit(120s)
  block = Block { width: 20_000, depth: 20_000, height: each(30_000, 40_000, 50_000, 55_000) }
  lot = Lot { style: "H", block, seed: u64(each(1..=20)) }
  expect lot.dress(tower("0.003")) fails Problem { kind: :too_much_work, rule: "Up", line: 6, .. }
}

test "with the right height, the tower is built" {
  rules = tower("3")
  block = Block { width: 20_000, depth: 20_000, height: 40_000 }
  expect Lot { style: "H", block }.dress(rules).sum(facade => facade.pieces.size) == 488
}

// Up and Next are the runaway's. The others are sound, though Trim, Floors and Plinth recurse.
fn town_with(style: Str, runaway: Str, floor: Str) -> Rules {
  Rules.parse("""
    solid b
    window huge 900 x 900
    rule H
      {style}
      else: Grid
      else: b
    rule Up
      {runaway}
    rule Next
      rows 0.04 Floor, 0.001+ Up
    rule Floor
      {floor}
    rule Bay
      huge
      else: b
    rule Grid
      rows repeat 0.5+ Row
    rule Row
      columns repeat 0.5+ Bay
    rule Trim
      columns 0.5 Bay, 0.5+ Trim
      else: b
    rule Floors
      if height > 9: rows 1 Row, 1+ Floors
      else: rows 1+ Up, 1 huge
      else: rows 1+ Up, 1 Row
    rule Plinth
      if height > 1: rows 0.01 b, 0.01+ Plinth
      else: b
    """)
}

// What comes before the runaway, after it and around it. No line that has `huge` fits.
const styles: List<Text> = [
  "Up",
  "rows 3 Grid, 1+ Up, 3 Grid",
  "rows 2 Plinth, 1+ Up, 2 Plinth",
  "columns repeat 1+ Up",
  "Floors",
  "rows 1+ Up, 1 huge",
  "rows 3 Grid, 1+ huge\nelse: rows 1+ Up, 1 Trim",
  "rows 1+ Up, 1 huge\nelse: rows 1+ Up, 1 Row",
  "rows 1+ Up, 1 huge\nelse: rows 1+ Up, 1.04 Row",
  "rows 1+ Up, 1 huge\nelse: rows 1+ Up, 1 Row, 1 huge\nelse: rows 1.001 Row, 1+ Up, 2 huge",
  "rows 1+ Up, 1 Row, 1 huge\nelse: rows 1+ Up, 1 Row, 1 huge\nelse: rows 1+ Up, 2 Trim",
]

// These recurse last, first, by halves, and by way of another rule.
const runaways: List<Text> = [
  "rows 0.04 Floor, 0.001+ Up",
  "rows 0.001+ Up, 0.04 Floor",
  "if height > 0.05: rows 0.001+ Up, 0.001+ Up\nelse if height > 0.01: Floor",
  "Next",
]

// The rule that's named if the steps run out, or none if they don't.
fn blamed(rules: Rules, max_steps: Int) -> Text? {
  block = Block { width: 4000, depth: 1, height: 12_000 }
  _ = Lot { style: "H", block, max_steps: u32(max_steps) }.dress(rules) catch problem {
    expect problem.kind == :too_much_work
    return problem.rule
  }

  none
}

test "a recursion that takes most of the steps is named, wherever they happen to run out" {
  set_time_limit(120s)
  (style, runaway, floor) = (each(styles), each(runaways), each("Row", "Trim"))

  // This is enough for all that isn't the runaway, so with twice as many, the runaway takes most.
  var max_steps = 100
  for stand_in in ["b", "huge"] {
    without_it = town_with(style, stand_in, floor)
    while blamed(without_it, max_steps) is not none { max_steps += max_steps / 10 }
  }

  max_steps *= 2

  // A runaway may come to an end that fits, or to one that doesn't.
  rules = town_with(style, "{runaway}\nelse: {each("b", "huge")}", floor)
  while blamed(rules, max_steps) is some(rule) {
    expect rule is "Up" | "Next"
    max_steps += max_steps / 16
  }
}

// On the wall that `blamed` builds, Floors takes about 28,000 steps, Slivers 32,000 and Plinth
// 800.
fn blamed_in(style: Str, max_steps: Int) -> Text? {
  rules = Rules.parse("""
    solid b
    window huge 900 x 900
    rule H
      {style}
      else: b
    rule Row
      columns repeat 0.001 b
    rule Floors
      if height > 5: rows 1 Row, 1+ Floors
      else: Slivers
    rule Slivers
      columns 0.001 b, 0.001+ Slivers
      else: b
    rule Plinth
      rows 0.01 b, 0.01+ Plinth
      else: b
    """)

  blamed(rules, max_steps)
}

test blamed_in {
  // Sound floors have taken most of the steps, on their way to a runaway roof.
  "Floors", 40_000                                      => some("Slivers")

  // A runaway has been put off, after sound rules have taken most of the steps.
  "rows repeat 0.5 Row, 1 huge\nelse: rows 1+ Slivers, 1 huge\nelse: rows 1+ Slivers, 1 b", 140_000 => some("Slivers")

  // A recursion has taken most of the steps in several goes, and a deeper one is just going.
  "rows repeat 1 Plinth, 1 huge\nelse: Slivers", 14_000 => some("Plinth")

  // A recursion that takes few of the steps isn't blamed for a repeat.
  "rows 1 Plinth, repeat 0.5 Row", 40_000               => some("Row")
}
