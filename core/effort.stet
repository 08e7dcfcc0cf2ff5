// How many steps some work counts for, where its time depends on what the caller has handed in.
// Steps are spent before the work is done, so that no one piece of it can run far past the limit.

import ./geometry { Wall }
import ./grammar { Condition, Shape }

// Looking through this many contacts takes about as long as one step of an expansion.
const items_per_step = 64

fn to_scan(items: Size) -> Size { items / items_per_step }

pub fn to_test(condition: Condition, wall: Wall) -> Size {
  1 + if condition.fact is :neighbor { to_scan(wall.contacts.size) } else { 0 }
}

// This is besides the step that cuts the piece's spot.
pub fn to_place(shape: Shape, wall: Wall) -> Size {
  if shape.kind is :solid { 0 } else { to_scan(wall.contacts.size) }
}
