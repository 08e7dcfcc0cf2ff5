test read_length {
  "1.25"        => some(1250)
  "3"           => some(3000)
  ".001"        => some(1)
  "2147483.647" => some(max_length)
  "2147483.648" => none
  "0"           => none
  "-1"          => none
  "0.0005"      => none
  "1,5"         => none
  ""            => none
}

test "a length reads back as it's written" (length: Length) {
  expect read_length(meters(length)) == length
}

expect meters(1200) == "1.2" and meters(30_000) == "30"

const spot = Rect { x: 10, y: 20, width: 30, height: 40 }

test "a strip is measured from the left or the bottom" {
  expect spot.strip(:columns, 5, 25) == Rect { x: 15, y: 20, width: 25, height: 40 }
  expect spot.strip(:rows, 5, 25) == Rect { x: 10, y: 25, width: 30, height: 25 }
}

test "a contact has to share some area with a spot" {
  expect Contact { x: 39, y: 59, width: 5, height: 5 }.overlaps(spot)
  expect Contact { x: -100, y: -100, width: 111, height: 121 }.overlaps(spot)
  expect Contact { x: 1, y: 1, width: i32.max_value(), height: i32.max_value() }.overlaps(spot)
  expect not Contact { x: 40, y: 20, width: 5, height: 40 }.overlaps(spot)
  expect not Contact { x: 10, y: 0, width: 30, height: 20 }.overlaps(spot)
  expect not Contact { x: 20, y: 30, width: 0, height: 5 }.overlaps(spot)
}

test "what began 10 mm from a wall's left edge ends 10 mm from its right edge, once it's mirrored" {
  expect spot.mirrored(100) == Rect { ..spot, x: 60 }
}

fn wall_with(contact: Contact, width: Length) -> Wall {
  Wall { side: :right, width, height: 100, faces_street: true, contacts: [contact] }
}

test "a mirrored wall takes its street and its contacts to the other side" {
  contact = Contact { x: -5, y: 1, width: 25, height: 2 }
  expect wall_with(contact, 100).mirrored()
    == Wall { ..wall_with(Contact { ..contact, x: 80, width: 20 }, 100), side: :left }
  expect Side.all.map(side => side.mirrored()) == [:front, :left, :back, :right]
}

test "a mirrored contact touches the mirrored spots, however far past the wall it reaches" {
  x = each(i32.min_value(), -max_length + 11, -5, 10, 39, 40, max_length)
  contact = Contact { x, y: 0, width: each(0, 15, 16, i32.max_value()), height: 100 }
  wall = wall_with(contact, each(40, 100, max_length))
  expect wall.mirrored().touches_neighbor(spot.mirrored(wall.width)) == wall.touches_neighbor(spot)
}
