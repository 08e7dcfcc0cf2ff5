// Cuts a length into parts, and shares out what's left over.

import ./geometry { Axis, Length, Offset, Rect, max_length }

// What fills a part: a piece or a rule, by its position in the grammar.
pub type Symbol = shape(Size) | rule(Size)

// A part is never smaller than its size, and is only larger if it stretches.
pub data Part { size: Length, stretches: Bool, symbol: Symbol }

// The part at `repeated` is laid as many times as there's room for, and the others once.
pub data Split { axis: Axis, parts: List<Part>, repeated: Size? = none }
  where repeated is not some(index) or index < parts.size

// Whether `spot` is a column or a row of `outer`, of a size that a part with this symbol may have.
pub spec fn Split.may_lay(self, symbol: Symbol, spot: Rect, outer: Rect) -> Bool {
  is_strip = match @axis {
    :columns => spot.y == outer.y
      and spot.height == outer.height
      and outer.x <= spot.x
      and spot.x + spot.width <= outer.x + outer.width
    :rows => spot.x == outer.x
      and spot.width == outer.width
      and outer.y <= spot.y
      and spot.y + spot.height <= outer.y + outer.height
  }

  size = if @axis is :columns { spot.width } else { spot.height }
  is_strip and any part in @parts {
    part.symbol == symbol and (size == part.size or (part.stretches and size > part.size))
  }
}

// Returns the split that gives all of any spot to one symbol.
pub fn whole(symbol: Symbol) -> Split {
  Split { axis: :columns, parts: [Part { size: 1, stretches: true, symbol }] }
}

// Hands out a split's parts one at a time, so that a million repeats take no more memory than one.
pub type Cutter {
  // The parts that are still to come, and the length that they'll fill.
  pub readonly parts: [Part],
  pub readonly left: Offset,
  // The part at `repeated` has this many copies to come besides its first.
  repeated: Size,
  copies: Offset,
  // What's left over, and the total size of the stretching parts that will share it.
  slack: Offset,
  stretchy: Offset,
}
  claim @copies == 0 or @repeated < @parts.size
  claim @left == total(@parts, @repeated, @copies) + @slack
  claim @stretchy == stretchy_total(@parts, @repeated, @copies)
  claim @slack == 0 or @stretchy > 0

spec fn total(parts: [Part], repeated: Int, copies: Int) -> Int {
  parts.sum(part => part.size)
    + if parts.get(repeated) is some(tile) { copies * tile.size } else { 0 }
}

spec fn stretchy_size(part: Part) -> Int {
  if part.stretches { part.size } else { 0 }
}

spec fn stretchy_total(parts: [Part], repeated: Int, copies: Int) -> Int {
  parts.sum(stretchy_size)
    + if parts.get(repeated) is some(tile) { copies * stretchy_size(tile) } else { 0 }
}

// Returns none if the parts need more than `length`, or less and none of them stretches.
pub fn Split.cutter(self, length: Length) -> Cutter? {
  claim if result is some(cutter) { cutter.left == length and cutter.parts == @parts }

  var slack: Offset = length, stretchy: Offset = 0
  for at, part in @parts {
    // The stretching parts so far are among those whose sizes have been taken from the length.
    invariant stretchy == @parts[..at].sum(stretchy_size) and stretchy <= length - slack

    if part.size > slack { return none }
    slack -= part.size
    if part.stretches { stretchy += part.size }
  }

  var copies: Offset = 0
  if @repeated is some(index) {
    tile = @parts[index]
    copies = slack / tile.size
    slack -= copies * tile.size
    if tile.stretches { stretchy += copies * tile.size }
  }

  if slack > 0 and stretchy == 0 { return none }
  Cutter { parts: @parts, left: length, repeated: @repeated else 0, copies, slack, stretchy }
}

// Returns the next part and its final size. Stretching parts share the slack in proportion to their
// sizes. Each share is rounded down, and what that leaves goes on to the later ones.
pub fn Cutter.cut(edit self) -> (Part, Length) {
  require @left > 0

  // No part is squashed, and nothing is lost or gained.
  claim result.0 == old @parts[0]
  claim if result.0.stretches { result.1 >= result.0.size } else { result.1 == result.0.size }
  claim @left == old @left - result.1
  claim @parts == old @parts or @parts == (old @parts)[1..]

  part = @parts[0]
  if @repeated == 0 and @copies > 0 {
    @copies -= 1
  } else {
    @parts = @parts[1..]
    if @repeated > 0 { @repeated -= 1 }
  }

  var size = part.size
  if part.stretches {
    share = @slack * part.size / @stretchy
    @slack -= share
    @stretchy -= part.size
    size += share
  }

  @left -= size
  (part, size)
}
