// Which rule is named when a recursion uses up a wall's steps.

import /core/problem { Problem }
import /facade { Block, Facade, Rules, default_max_steps }

fn generate(rules: Rules, block: Block, seed: u64, max_steps: u32) -> List<Facade> {
  from rules

  rules.generate("H", block, seed, max_steps, side => side is :front, _ => [])
}

// H's first line builds all of Up, and then doesn't fit.
fn tower(floor_height: Str) -> Rules {
  Rules.parse("""
    solid b
    window w 1..2 x 1..3
    rule H
      rows 1+ Up, 1 w
      else: rows 1+ Up, 1 b
    rule Up
      rows {floor_height} Floor, 0.001+ Up
      else: b
    rule Floor
      columns repeat 2+ Bay
    rule Bay
      w
      else: b
    """)
}

test "a mistyped floor height is blamed on its recursion, though a line that didn't fit came first" {
  set_time_limit(120s)
  block = Block { width: 20_000, depth: 20_000, height: each(30_000, 40_000, 50_000, 55_000) }
  expect generate(tower("0.003"), block, u64(each(1..=20)), default_max_steps) fails Problem {
    kind: :too_much_work,
    rule: "Up",
    line: 6,
    ..,
  }
}

test "with the right height, the tower is built" {
  rules = tower("3")
  block = Block { width: 20_000, depth: 20_000, height: 40_000 }
  expect generate(rules, block, 1, default_max_steps).sum(facade => facade.pieces.size) == 488
}
