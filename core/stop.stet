// Why a wall wasn't covered, and how that's put to the artist.

import ./geometry { Length, Rect, Side, meters }
import ./grammar { Call, Grammar }
import ./problem { Problem, ProblemKind }

pub type Stop =
  // This was the last dead end.
  | no_fit(Call)
  // This call led only back to itself.
  | endless(Call)
  // This rule is blamed for using up the steps.
  | out_of_steps(Size)

// Returns the same stop, with its spot where it would be once the wall had been flipped.
pub fn Stop.mirrored(self, wall_width: Length) -> Stop {
  match self {
    :no_fit(call) => :no_fit(mirrored_call(call, wall_width))
    :endless(call) => :endless(mirrored_call(call, wall_width))
    :out_of_steps(_) => self
  }
}

fn mirrored_call(call: Call, wall_width: Length) -> Call {
  if call.spot.x + call.spot.width > wall_width { panic("a spot is on its wall") }
  Call { ..call, spot: call.spot.mirrored(wall_width) }
}

pub fn Stop.explain(self, grammar: Grammar, side: Side) -> Problem {
  rule = grammar.rule(@rule())
  (kind, message): (ProblemKind, Text) = match self {
    :no_fit(call) => (:no_fit, "no line of rule {rule.name} fits {describe(call.spot, side)}")
    :endless(call) => {
      (:endless_rule, "rule {rule.name} recurses forever at {describe(call.spot, side)}")
    }
    :out_of_steps(_) => (
      :too_much_work,
      "rule {rule.name} was still going on the {side.name} wall after max_steps steps",
    )
  }

  Problem { kind, message, rule: rule.name, line: rule.line }
}

fn Stop.rule(self) -> Size {
  match self {
    :no_fit(call) | :endless(call) => call.rule
    :out_of_steps(rule) => rule
  }
}

fn describe(spot: Rect, side: Side) -> Text {
  size = "{meters(spot.width)} x {meters(spot.height)} m"
  "the {size} spot at ({meters(spot.x)}, {meters(spot.y)}) on the {side.name} wall"
}
