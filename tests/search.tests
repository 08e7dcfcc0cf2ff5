// A search that does the same work over again can take twice as long for each story or rule that's
// added. The model's blocks are too small to show that, so these draw larger ones.

import random { Rng }
import /core/problem { Problem }
import /facade { Block, Facade, Rules }
import ./helpers/lots { Lot }

// No wall is large enough for `huge`.
const preamble = """
  solid brick
  solid stone
  window huge 900 x 900
  rule Bay
    brick
    stone
  rule Never
    rows 0.5 Bay, 0.5+ huge

  """

// A line without its conditions. One that's doomed has a part that never fits.
data Line { head: Text, body: Text, is_doomed: Bool }

// The recursion and the doomed part may each come anywhere in the line.
fn random_line(edit rng: Rng, axis: Str, rule_count: Size) -> Line {
  is_doomed = rng.chance(0.5)
  var parts = List.filled_by(rng.between(1, 2), _ => "{rng.between(1, 2)} Bay")
  parts.push("1+ R{rng.below(rule_count)}")
  if is_doomed { parts.push(["1 huge", "1 Never"][rng.below(2)]) }
  rng.shuffle(edit parts)
  Line { head: ["1", "5", "else"][rng.below(3)], body: "{axis} {parts.join(", ")}", is_doomed }
}

fn written(rules: [List<Line>], doomed_condition: Str) -> Text {
  var text: Text = preamble
  for index, lines in rules {
    text.add("rule R{index}\n")
    for line in lines {
      text.add("{line.head} {if line.is_doomed { doomed_condition } else { "" }}: {line.body}\n")
    }

    text.add("else: Bay\n")
  }

  text
}

test "lines that can't fit neither change a large building nor keep it from being built" {
  set_time_limit(120s)
  seed = u64(each(0..100))
  var rng = random.new(seed)
  (axis, block) = if rng.chance(0.5) {
    ("rows", Block { width: 1000, depth: 1000, height: 80_000 })
  } else {
    ("columns", Block { width: 80_000, depth: 5000, height: 1000 })
  }

  count = rng.between(1, 3)
  rules = List.filled_by(count, _ => {
    List.filled_by(rng.between(2, 4), _ => random_line(edit rng, axis, count))
  })

  // No wall is on a street, so the doomed lines of the second aren't even tried.
  (tried, skipped) = (Rules.parse(written(rules, "")), Rules.parse(written(rules, "if street")))
  lot = Lot { style: "R0", block, streets: [], seed }
  expect lot.dress(tried) == lot.dress(skipped)
}

// Each piece, with its floor and its bay. The order of a wall's regions depends on the search.
fn homes(facades: [Facade]) -> List<Text> {
  facades.flat_map(facade => facade.pieces.map(piece => {
    regions = [piece.within.floor, piece.within.bay].filter_map(at => at).map(at => {
      region = facade.regions[at]
      "{region.mark} {region.number} {region.rule} {region.rect}"
    })

    "{piece.label} {piece.rect} in {regions} of {facade.regions.size}"
  }))
}

// A rule that's known to fit is put off, and has to remember the floor and the bay that it's in.
test "lines that can't fit change no floor or bay, nor a choice that those share" {
  set_time_limit(120s)
  seed = u64(each(0..100))
  var rng = random.new(seed)
  rules = List.filled_by(3, _ => {
    List.filled_by(rng.between(2, 4), _ => {
      axis = ["rows", "columns"][rng.below(2)]
      random_line(edit rng, axis, 3)
    })
  })

  var tried = written(rules, ""), skipped = written(rules, "if street")
  for name in ["R1", "R2", "Bay"] {
    mark = ["is floor", "is bay"][rng.below(2)]
    heading = "rule {name} {mark} {["", "per floor", "per column"][rng.below(3)]}"
    tried = tried.replace("rule {name}", heading)
    skipped = skipped.replace("rule {name}", heading)
  }

  block = Block { width: 20_000, depth: 5000, height: 20_000 }
  lot = Lot { style: "R0", block, streets: [], seed }
  expect homes(lot.dress(Rules.parse(tried))) == homes(lot.dress(Rules.parse(skipped)))
}

// Each rule leads to the next, the last to the first, and all of them to others at random. On a
// wall of 1 x 1 m, each of these lines hands over the whole spot.
fn random_tangle(edit rng: Rng) -> List<List<Text>> {
  count = rng.between(2, 40)
  List.filled_by(count, index => {
    targets = [(index + 1) % count] + List.filled_by(rng.below(8), _ => rng.below(count))
    targets.map(target => {
      split = ["", "rows 0.5+", "columns repeat 0.6+"][rng.below(3)]
      "{["1", "5", "else"][rng.below(3)]}: {split} R{target}"
    }) + ["Never"]
  })
}

test "a tangle of rules at one spot finds its way out, and is endless only if it has none" {
  seed = u64(each(0..200))
  var rng = random.new(seed)
  var rules = random_tangle(edit rng)
  has_way_out = rng.chance(0.5)
  if has_way_out { rules[rng.below(rules.size)].push("else: stone") }

  var text: Text = preamble
  for index, lines in rules { text.add("rule R{index}\n{lines.join("\n")}\n") }

  (tangle, block) = (Rules.parse(text), Block { width: 1000, depth: 1000, height: 1000 })
  lot = Lot { style: "R0", block, streets: [], seed }
  if has_way_out {
    expect lot.dress(tangle).all(facade => facade.pieces[0].label == "stone")
  } else {
    expect lot.dress(tangle) fails Problem { kind: :endless_rule, rule: "R0", .. }
  }
}
