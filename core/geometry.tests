test read_length {
  "1.25"        => some(1250)
  "3"           => some(3000)
  ".001"        => some(1)
  "2147483.647" => some(max_length)
  "2147483.648" => none
  "0"           => none
  "-1"          => none
  "0.0005"      => none
  "1,5"         => none
  ""            => none
}

test "a length reads back as it's written" (length: Length) {
  expect read_length(meters(length)) == length
}

expect meters(1200) == "1.2" and meters(30_000) == "30"

const spot = Rect { x: 10, y: 20, width: 30, height: 40 }

test "a strip is measured from the left or the bottom" {
  expect spot.strip(:columns, 5, 25) == Rect { x: 15, y: 20, width: 25, height: 40 }
  expect spot.strip(:rows, 5, 25) == Rect { x: 10, y: 25, width: 30, height: 25 }
}

test "a contact has to share some area with a spot" {
  expect Contact { x: 39, y: 59, width: 5, height: 5 }.overlaps(spot)
  expect Contact { x: -100, y: -100, width: 111, height: 121 }.overlaps(spot)
  expect Contact { x: 1, y: 1, width: i32.max_value(), height: i32.max_value() }.overlaps(spot)
  expect not Contact { x: 40, y: 20, width: 5, height: 40 }.overlaps(spot)
  expect not Contact { x: 10, y: 0, width: 30, height: 20 }.overlaps(spot)
  expect not Contact { x: 20, y: 30, width: 0, height: 5 }.overlaps(spot)
}
