import ./geometry { Contact }

// A low neighbor covers the left half of this wall.
const wall = Wall {
  side: :right,
  width: 80,
  height: 90,
  faces_street: false,
  contacts: [Contact { x: 0, y: 0, width: 40, height: 30 }],
}

fn spot_at(x: u8, y: u8, width: Length = 10) -> Rect { Rect { x, y, width, height: 20 } }

fn shape(kind: Kind) -> Shape {
  Shape {
    label: "a",
    kind,
    width: Span { least: 9, most: 11 },
    height: Span { least: 20, most: 20 },
  }
}

test "a piece fits only at a size that it allows" {
  width = each(8..=12)
  expect shape(each(Kind.all)).fits(spot_at(50, 0, width), wall) == (9 <= width <= 11)
}

test "only a solid piece fits against a neighbor" {
  kind = each(Kind.all)
  expect shape(kind).fits(spot_at(39, 29), wall) == (kind is :solid)
  expect shape(kind).fits(spot_at(40, 0), wall) and shape(kind).fits(spot_at(0, 30), wall)
}

test "each fact is about the spot or its wall" {
  (low, high) = (spot_at(0, 0), spot_at(0, 70))
  expect Fact.ground.holds(low, wall) and not Fact.ground.holds(high, wall)
  expect Fact.top.holds(high, wall) and not Fact.top.holds(low, wall)
  expect Fact.neighbor.holds(low, wall) and not Fact.neighbor.holds(high, wall)
  expect Fact.side(:right).holds(low, wall) and not Fact.side(:left).holds(low, wall)
  expect not Fact.street.holds(low, wall)

  tall = Span { least: 20, most: 99 }
  expect Fact.extent(:rows, tall).holds(low, wall)
  expect not Fact.extent(:columns, tall).holds(low, wall)
}
