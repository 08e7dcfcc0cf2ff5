// Why rules were refused, or a building couldn't be made.

pub type ProblemKind =
  // The rules' text has a mistake.
  | bad_rules
  // A rule recurses forever.
  | endless_rule
  // No rule has the name that was given as a style.
  | unknown_style
  // A block or a contact has an impossible size.
  | bad_geometry
  // Nothing that the rules offer can cover a wall.
  | no_fit
  // A wall took more than `max_steps`.
  | too_much_work

// The message is for the artist. `rule` is empty and `line` is 0 where no rule or line is at fault.
pub data Problem { kind: ProblemKind, message: Text, rule: Text = "", line: Size = 0 }

Problem is Shown {
  fn text(self) -> Text {
    if @line == 0 { @message } else { "line {@line}: {@message}" }
  }
}
