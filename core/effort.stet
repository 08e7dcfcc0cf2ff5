// How many steps some work counts for, where its time depends on what the caller has handed in.
// Steps are spent before the work is done, so that no one piece of it can run far past the limit.

import ./geometry { Wall }
import ./grammar { Condition, Rule, Shape }

// Going through this many contacts, or letters of a name, costs about as much as one step does.
const items_per_step = 64

fn to_scan(items: Size) -> Size { items / items_per_step }

// This is besides its lines. A rule that has a `per` chooses by a hash of its name.
pub fn to_enter(rule: Rule) -> Size {
  if rule.scope is not none { to_scan(rule.name.size) } else { 0 }
}

pub fn to_test(condition: Condition, wall: Wall) -> Size {
  1 + if condition.fact is :neighbor { to_scan(wall.contacts.size) } else { 0 }
}

// This is besides the step that cuts the piece's spot. The caller gets a copy of each piece's
// label.
pub fn to_place(shape: Shape, wall: Wall) -> Size {
  to_scan(shape.label.size) + if shape.kind is :solid { 0 } else { to_scan(wall.contacts.size) }
}
