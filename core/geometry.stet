// Lengths, rectangles and walls. Every length is a whole number of millimeters, so that splits are
// exact and come out the same on every machine.

// The caller gives its dimensions as 32-bit integers.
pub const max_length = 2_147_483_647

pub type Length = Int where 1 <= it <= max_length
pub type Offset = Int where 0 <= it <= max_length

type Meters = Decimal(3)

// Reads a number of meters, such as "1.25".
pub fn read_length(text: Str) -> Length? { Length.of((try Meters.read(text)).units) }

pub fn meters(length: Offset) -> Text { Meters.units(length).text().without_trailing_zeros() }

// A rectangle on a wall, in millimeters from the wall's bottom left corner as seen from outside.
pub data Rect { x: Offset, y: Offset, width: Length, height: Length }
  where x + width <= max_length and y + height <= max_length

// Columns run from left to right, and rows from the bottom up.
pub type Axis = columns | rows

pub fn Rect.extent(self, axis: Axis) -> Length {
  match axis {
    :columns => @width
    :rows => @height
  }
}

// Returns the column or row that begins `start` into the rectangle.
pub fn Rect.strip(self, axis: Axis, start: Offset, size: Length) -> Rect {
  require start + size <= @extent(axis)

  match axis {
    :columns => Rect { ..self, x: @x + start, width: size }
    :rows => Rect { ..self, y: @y + start, height: size }
  }
}

// Returns where the rectangle is once its wall has been flipped from left to right.
pub fn Rect.mirrored(self, wall_width: Length) -> Rect {
  require @x + @width <= wall_width

  claim every x: Int {
    every y: Int { result.has(x, y) == @has(wall_width - 1 - x, y) }
  }

  Rect { ..self, x: wall_width - @x - @width }
}

// Whether the square millimeter at (x, y) is in the rectangle.
pub spec fn Rect.has(self, x: Int, y: Int) -> Bool {
  @x <= x < @x + @width and @y <= y < @y + @height
}

pub spec fn contains(outer: Rect, inner: Rect) -> Bool {
  outer.x <= inner.x
    and inner.x + inner.width <= outer.x + outer.width
    and outer.y <= inner.y
    and inner.y + inner.height <= outer.y + outer.height
}

pub spec fn are_apart(a: Rect, b: Rect) -> Bool {
  a.x + a.width <= b.x or b.x + b.width <= a.x or a.y + a.height <= b.y or b.y + b.height <= a.y
}

// Where a neighbor touches a wall, measured like a Rect. It may reach past the wall's edges.
pub data Contact { x: i32, y: i32, width: i32, height: i32 }

pub spec fn Contact.has(self, x: Int, y: Int) -> Bool {
  @x <= x < Int(@x) + @width and @y <= y < Int(@y) + @height
}

// Whether the two share any area. An edge or a corner isn't enough.
pub fn Contact.overlaps(self, spot: Rect) -> Bool {
  claim result == any x: Int {
    any y: Int { @has(x, y) and spot.has(x, y) }
  }

  (left, bottom) = (max(Int(@x), spot.x), max(Int(@y), spot.y))
  right = min(Int(@x) + @width, spot.x + spot.width)
  top = min(Int(@y) + @height, spot.y + spot.height)
  prove if left < right and bottom < top { @has(left, bottom) and spot.has(left, bottom) }
  left < right and bottom < top
}

// What reaches past the wall's ends is cut off. It touches nothing, and its mirror image could lie
// beyond 32 bits.
fn Contact.mirrored(self, wall_width: Length) -> Contact {
  left = Int(@x).clamp(0, wall_width)
  right = (Int(@x) + @width).clamp(left, wall_width)
  Contact { ..self, x: i32(wall_width - right), width: i32(right - left) }
}

// A block's walls. Right and left are as seen by someone who faces the front from outside.
pub type Side = front | right | back | left

pub fn Side.mirrored(self) -> Side {
  match self {
    :right => :left
    :left => :right
    :front | :back => self
  }
}

// A wall, with what the caller has said about its surroundings.
pub data Wall {
  side: Side,
  width: Length,
  height: Length,
  faces_street: Bool,
  contacts: List<Contact>,
}

pub fn Wall.whole(self) -> Rect {
  claim every x: Int {
    every y: Int { result.has(x, y) == (0 <= x < @width and 0 <= y < @height) }
  }

  Rect { x: 0, y: 0, width: @width, height: @height }
}

// Returns the wall, with its surroundings, as it is in the mirror image of its block.
pub fn Wall.mirrored(self) -> Wall {
  claim (@side, result.side) is (:front, :front)
    | (:right, :left)
    | (:back, :back)
    | (:left, :right)
  claim result.whole() == @whole() and result.faces_street == @faces_street
  claim result.contacts.size == @contacts.size and every at, contact in result.contacts {
    every x in 0..@width {
      every y: Int { contact.has(x, y) == @contacts[at].has(@width - 1 - x, y) }
    }
  }

  Wall {
    ..self,
    side: @side.mirrored(),
    contacts: @contacts.map(contact => contact.mirrored(@width)),
  }
}

pub fn Wall.touches_neighbor(self, spot: Rect) -> Bool {
  @contacts.any(contact => contact.overlaps(spot))
}
