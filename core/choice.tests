import ./notation

const wall = Wall { side: :front, width: 10, height: 10, faces_street: false, contacts: [] }

// Returns the names on the rule's lines, in the order in which they'd be tried for each of some
// keys.
fn orders(lines: Str, keys: Size) -> List<Text> {
  grammar = notation.parse("solid a\nsolid b\nsolid c\nsolid d\nrule A\n{lines}")
  List.filled_by(keys, key => {
    var untried = List<Candidate>(), order = ""
    line_up(edit untried, grammar.rules[0], wall.whole(), wall, u64(key))
    for candidate in reverse untried {
      if candidate.option.split.parts[0].symbol is :shape(at) { order.add(grammar.shape(at).label) }
    }

    order
  })
}

test "a line comes first in proportion to its weight, even when others drop out" {
  all = orders("1: a\n3: b\n6: c", 10_000)
  for (name, wanted) in [("a", 1000), ("b", 3000), ("c", 6000)] {
    expect (all.count(order => order.starts_with(name)) - wanted).abs() < 150
  }

  // If c doesn't fit, a still has a third of b's chance.
  expect (all.count(order => order.replace("c", "") == "ab") - 2500).abs() < 150
}

test "else lines come last, from the top, and lines whose conditions fail don't come at all" {
  expect orders("else: c\nelse: b\n0.001: a\nif street: d\nelse: d", 100)
    .all(order => order == "acbd")
}

test "a line that's added at the end doesn't reorder the others" {
  longer = orders("a\n2: b\nc\n5: d", 100)
  expect longer.map(order => order.replace("d", "")) == orders("a\n2: b\nc", 100)
}

expect fraction(0) > 0.0 and fraction(u64.max_value()) == 1.0
