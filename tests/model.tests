// Compares the library with a slow, plain model of README.md, on random rules and tiny walls. The
// model calls none of the library's code, and knows nothing of how a seed chooses.

import random { Rng }
import /core/geometry { Contact }
import /facade { Block, Facade, Rules }

data Area { x: Int, y: Int, width: Int, height: Int }
data Placed { name: Text, area: Area }
data Cut { name: Text, size: Int, stretches: Bool, repeats: Bool }
data Line { head: Text, condition: Text, is_rows: Bool, cuts: List<Cut> }
data World { rules: Map<Text, List<Line>>, width: Int, height: Int, is_street: Bool, bricks: Area }

const pieces = "solid wall\nsolid sill 0.001+ x 0.001\nwindow pane 0.002..0.003 x 0.001+\ndoor door 0.001..0.002 x 0.002..0.004\n"

fn touches(world: World, area: Area) -> Bool {
  for x in area.x..area.x + area.width {
    for y in area.y..area.y + area.height {
      if is_inside(Area { x, y, width: 1, height: 1 }, world.bricks) { return true }
    }
  }

  false
}

fn is_inside(inner: Area, outer: Area) -> Bool {
  outer.x <= inner.x
    and inner.x + inner.width <= outer.x + outer.width
    and outer.y <= inner.y
    and inner.y + inner.height <= outer.y + outer.height
}

fn piece_fits(world: World, name: Str, area: Area) -> Bool {
  match name {
    "wall" => true
    "sill" => area.height == 1
    "pane" => 2 <= area.width <= 3 and not touches(world, area)
    else => area.width <= 2 and 2 <= area.height <= 4 and not touches(world, area)
  }
}

fn holds(world: World, condition: Str, area: Area) -> Bool {
  match condition {
    "if street" => world.is_street
    "if not neighbor" => not touches(world, area)
    "if ground and not top" => area.y == 0 and area.height < world.height
    "if width > 0.002" => area.width > 2
    "if height <= 0.003" => area.height <= 3
    else => true
  }
}

// Returns where a line puts its parts, or none if its condition or its sizes rule it out.
fn parts_of(world: World, line: Line, area: Area) -> List<Placed>? {
  if not holds(world, line.condition, area) { return none }
  if line.cuts.size == 1 and line.cuts[0].size == 0 {
    return [Placed { name: line.cuts[0].name, area }]
  }

  length = if line.is_rows { area.height } else { area.width }
  var cuts = copy line.cuts
  if cuts.find_where(cut => cut.repeats) is some(at) {
    while cuts.sum(cut => cut.size) + cuts[at].size <= length { cuts.insert(at, cuts[at]) }
  }

  var spare = length - cuts.sum(cut => cut.size), start = 0, parts = List<Placed>()
  if spare < 0 { return none }
  for at, cut in cuts {
    sharers = cuts[at..].filter(other => other.stretches).sum(other => other.size)
    size = cut.size + if cut.stretches { spare * cut.size / sharers } else { 0 }
    part = if line.is_rows {
      Area { ..area, y: area.y + start, height: size }
    } else {
      Area { ..area, x: area.x + start, width: size }
    }

    parts.push(Placed { name: cut.name, area: part })
    spare -= size - cut.size
    start += size
  }

  if start == length { parts } else { none }
}

// Whether there's any way to fill an area, without passing through the same rule there twice.
fn can_fill(world: World, goal: Placed, path: [Placed]) -> Bool {
  lines = world.rules.get(goal.name) else return piece_fits(world, goal.name, goal.area)
  not path.has(goal) and lines.any(line => line_fits(world, line, goal, path))
}

fn line_fits(world: World, line: Line, goal: Placed, path: [Placed]) -> Bool {
  parts = parts_of(world, line, goal.area) else return false
  parts.all(part => can_fill(world, part, path + [goal]))
}

// Whether the rules allow exactly these pieces for an area.
fn allows(world: World, goal: Placed, path: [Placed], found: [Placed]) -> Bool {
  lines = world.rules.get(goal.name)
    else return found == [goal] and piece_fits(world, goal.name, goal.area)
  if path.has(goal) { return false }

  fitting = lines.filter(line => line_fits(world, line, goal, path))
  weighted = fitting.filter(line => line.head != "else")
  choices = if weighted.is_empty() { copy fitting.first_items(1) } else { weighted }
  choices.any(line => {
    parts = parts_of(world, line, goal.area) else panic("the line fits")
    groups = parts.map(part => found.filter(piece => is_inside(piece.area, part.area)))
    var is_allowed = groups.flat_map(group => group) == found
    for at, part in parts {
      is_allowed = is_allowed and allows(world, part, path + [goal], groups[at])
    }

    is_allowed
  })
}

fn pick(edit rng: Rng, words: [Str]) -> Text { words[rng.below(words.size)] }

fn random_line(edit rng: Rng) -> Line {
  names = ["wall", "wall", "sill", "pane", "pane", "door", "A", "B", "B", "C", "C"]
  count = rng.below(4)
  repeated = rng.below(4)
  Line {
    head: pick(edit rng, ["", "3", "else"]),
    condition: pick(edit rng, [
      "",
      "",
      "",
      "",
      "",
      "if street",
      "if not neighbor",
      "if ground and not top",
      "if width > 0.002",
      "if height <= 0.003",
    ]),
    is_rows: rng.chance(0.5),
    // A size of 0 stands for a name by itself.
    cuts: List.filled_by(max(count, 1), at => Cut {
      name: pick(edit rng, names),
      size: if count == 0 { 0 } else { rng.between(1, 2) },
      stretches: rng.chance(0.7),
      repeats: at == repeated,
    }),
  }
}

fn written(rules: Map<Text, List<Line>>) -> Text {
  var text: Text = pieces
  for name, lines in rules {
    text.add("rule {name}\n")
    for line in lines {
      cuts = line.cuts.map(cut => {
        "{if cut.repeats { "repeat " } else { "" }}0.00{cut.size}{if cut.stretches { "+" } else { "" }} {cut.name}"
      })

      axis = if line.is_rows { "rows" } else { "columns" }
      body = if line.cuts[0].size == 0 { line.cuts[0].name } else { "{axis} {cuts.join(", ")}" }
      text.add("{line.head} {line.condition}: {body}\n")
    }
  }

  text
}

// Every area that a wall has.
fn areas(world: World) -> List<Area> {
  var all = List<Area>()
  for x in 0..world.width {
    for y in 0..world.height {
      for width in 1..=world.width - x {
        for height in 1..=world.height - y { all.push(Area { x, y, width, height }) }
      }
    }
  }

  all
}

// Whether a rule has no way to fill an area, and can be reached again there from itself.
fn is_endless(world: World, goal: Placed) -> Bool {
  var reached = [goal.name].map(name => name)
  var is_reached_again = false
  for _ in 0..world.rules.size {
    for line in reached.flat_map(name => world.rules.get(name) else []) {
      if parts_of(world, line, goal.area) is some([only]) {
        _ = reached.push_unique(only.name)
        if only.name == goal.name { is_reached_again = true }
      }
    }
  }

  is_reached_again and not can_fill(world, goal, [])
}

// Makes a random world, checks the library's answer for it, and returns what kind of answer it was.
fn compare(seed: u64) -> Text {
  var rng = random.new(seed)
  world = World {
    rules: Map.of(
      ["A", "B", "C"],
      name => (Text(name), List.filled_by(rng.between(2, 4), _ => random_line(edit rng))),
    ),
    width: rng.between(1, 7),
    height: rng.between(1, 5),
    is_street: rng.chance(0.5),
    bricks: Area {
      x: rng.between(-1, 5),
      y: rng.between(-1, 3),
      width: rng.below(4),
      height: rng.below(4),
    },
  }

  whole = Placed { name: "A", area: Area { x: 0, y: 0, width: world.width, height: world.height } }
  rules = Rules.parse(written(world.rules)) catch problem {
    expect problem.kind == :endless_rule
    expect not can_fill(world, Placed { ..whole, name: problem.rule }, [])
    return "refused"
  }

  Area { x, y, width, height } = world.bricks
  contact = Contact { x: i32(x), y: i32(y), width: i32(width), height: i32(height) }
  block = Block { width: i32(world.width), depth: i32(world.width), height: i32(world.height) }
  facades = rules.generate(
    "A",
    block,
    seed,
    1_000_000,
    _ => world.is_street,
    _ => [contact],
  ) catch problem {
    if problem.kind is :endless_rule {
      expect areas(world).any(area => is_endless(world, Placed { name: problem.rule, area }))
    } else {
      expect problem.kind == :no_fit and not can_fill(world, whole, [])
    }

    return problem.kind.name
  }

  for facade in facades { expect allows(world, whole, [], placed(facade)) }
  if facades[0].pieces.size > 2 { "split" } else { "plain" }
}

fn placed(facade: Facade) -> List<Placed> {
  facade.pieces.map(piece => {
    rect = piece.rect
    Placed {
      name: piece.label,
      area: Area { x: rect.x, y: rect.y, width: rect.width, height: rect.height },
    }
  })
}

test "a building is one that the rules allow, and an error is deserved" (seed: u64) {
  expect not compare(seed).is_empty()
}

test "the same holds of 2,000 worlds, which have every kind of answer" {
  set_time_limit(120s)
  answers = List.filled_by(2000, seed => compare(u64(seed)))
  for kind in ["refused", "endless_rule", "no_fit", "plain", "split"] {
    expect answers.count(answer => answer == kind) >= 40
  }
}
