// Compares the library with a slow, plain model of README.md, on random rules and tiny walls. The
// model calls none of the library's code, and knows nothing of how a seed chooses.

import fnv
import random { Rng }
import /core/geometry { Contact, Rect, Side }
import /core/regions { Region }
import /facade { Block, Facade, Rules }
import ./helpers/lots { Lot }

data Area { x: Int, y: Int, width: Int, height: Int }
data Placed { name: Text, area: Area }

// The floor and the bay that a spot is in, with the names of their rules.
data Home { floor: Placed? = none, bay: Placed? = none }
data Found { piece: Placed, home: Home }

data Cut { name: Text, size: Int, stretches: Bool, repeats: Bool }

// A fact such as "street", or else a comparison such as "width", "<" and 3 millimeters.
data Condition { is_negated: Bool, word: Text, sign: Text, limit: Int }
data Line { head: Text, conditions: List<Condition>, is_rows: Bool, cuts: List<Cut> }

// One wall, and the rules that it's covered by.
data World {
  rules: Map<Text, List<Line>>,
  per_building: List<Text>,
  // The word after a rule's `is`, and after the `per` of one that's not per building.
  marks: Map<Text, Text> = Map(),
  sharing: Map<Text, Text> = Map(),
  settled: Settled? = none,
  side: Text,
  width: Int,
  height: Int,
  is_street: Bool,
  bricks: List<Area>,
}

// The lines that one rule goes by in one column, or at one height.
data Settled { name: Text, group: Text, lines: List<Line> }

const sides: List<Text> = ["front", "right", "back", "left"]
const pieces = "solid wall\nsolid sill 0.001+ x 0.001\nwindow pane 0.002..0.003 x 0.001+\ndoor door 0.001..0.002 x 0.002..0.004\n"

fn touches(world: World, area: Area) -> Bool {
  for x in area.x..area.x + area.width {
    for y in area.y..area.y + area.height {
      point = Area { x, y, width: 1, height: 1 }
      if world.bricks.any(bricks => is_inside(point, bricks)) { return true }
    }
  }

  false
}

fn is_inside(inner: Area, outer: Area) -> Bool {
  outer.x <= inner.x
    and inner.x + inner.width <= outer.x + outer.width
    and outer.y <= inner.y
    and inner.y + inner.height <= outer.y + outer.height
}

fn piece_fits(world: World, name: Str, area: Area) -> Bool {
  match name {
    "wall" => true
    "sill" => area.height == 1
    "pane" => 2 <= area.width <= 3 and not touches(world, area)
    else => area.width <= 2 and 2 <= area.height <= 4 and not touches(world, area)
  }
}

fn holds(world: World, condition: Condition, area: Area) -> Bool {
  is_so = match condition.word {
    "street" => world.is_street
    "neighbor" => touches(world, area)
    "ground" => area.y == 0
    "top" => area.y + area.height == world.height
    "width" => compares(area.width, condition.sign, condition.limit)
    "height" => compares(area.height, condition.sign, condition.limit)
    else => world.side == condition.word
  }

  is_so != condition.is_negated
}

fn compares(length: Int, sign: Str, limit: Int) -> Bool {
  match sign {
    "<" => length < limit
    "<=" => length <= limit
    ">" => length > limit
    else => length >= limit
  }
}

// Returns where a line puts its parts, or none if its weight, conditions or sizes rule it out.
fn parts_of(world: World, line: Line, area: Area) -> List<Placed>? {
  if line.head == "0" { return none }
  if not line.conditions.all(condition => holds(world, condition, area)) { return none }
  if line.cuts.size == 1 and line.cuts[0].size == 0 {
    return [Placed { name: line.cuts[0].name, area }]
  }

  length = if line.is_rows { area.height } else { area.width }
  var cuts = copy line.cuts
  if cuts.find_where(cut => cut.repeats) is some(at) {
    while cuts.sum(cut => cut.size) + cuts[at].size <= length { cuts.insert(at, cuts[at]) }
  }

  var spare = length - cuts.sum(cut => cut.size), start = 0, parts = List<Placed>()
  if spare < 0 { return none }
  for at, cut in cuts {
    sharers = cuts[at..].filter(other => other.stretches).sum(other => other.size)
    size = cut.size + if cut.stretches { spare * cut.size / sharers } else { 0 }
    part = if line.is_rows {
      Area { ..area, y: area.y + start, height: size }
    } else {
      Area { ..area, x: area.x + start, width: size }
    }

    parts.push(Placed { name: cut.name, area: part })
    spare -= size - cut.size
    start += size
  }

  if start == length { parts } else { none }
}

// Whether there's any way to fill an area, without passing through the same rule there twice.
fn can_fill(world: World, goal: Placed, path: [Placed]) -> Bool {
  lines = world.rules.get(goal.name) else return piece_fits(world, goal.name, goal.area)
  not path.has(goal) and lines.any(line => line_fits(world, line, goal, path))
}

fn line_fits(world: World, line: Line, goal: Placed, path: [Placed]) -> Bool {
  parts = parts_of(world, line, goal.area) else return false
  parts.all(part => can_fill(world, part, path + [goal]))
}

// A marked rule is inside its own floor or bay, unless it's inside another.
fn home_of(world: World, goal: Placed, outer: Home) -> Home {
  mark = world.marks.get(goal.name) else return outer
  if mark == "floor" and outer.floor is none { return Home { ..outer, floor: goal } }
  if mark == "bay" and outer.bay is none { return Home { ..outer, bay: goal } }
  outer
}

// Names the spots with which a rule shares its choice, or returns none if it has its own.
fn group_of(world: World, name: Text, home: Home) -> Text? {
  if (try world.sharing.get(name)) == "floor" { return "height {(try home.floor).area.y}" }

  bay = (try home.bay).area
  "{world.side} from {bay.x} for {bay.width}"
}

fn lines_of(world: World, name: Text, home: Home) -> List<Line>? {
  if world.settled is some(settled)
      and settled.name == name
      and group_of(world, name, home) == some(settled.group) {
    return settled.lines
  }

  try world.rules.get(name)
}

// Whether the rules allow exactly these pieces for an area, in these floors and bays.
fn allows(world: World, goal: Placed, path: [Placed], outer: Home, found: [Found]) -> Bool {
  home = home_of(world, goal, outer)
  lines = lines_of(world, goal.name, home)
    else return found == [Found { piece: goal, home }] and piece_fits(world, goal.name, goal.area)
  if path.has(goal) { return false }

  fitting = lines.filter(line => line_fits(world, line, goal, path))
  weighted = fitting.filter(line => line.head != "else")
  choices = if weighted.is_empty() { copy fitting.first_items(1) } else { weighted }

  // An `else` line comes after these have been tried, and mustn't hide an endless rule in one.
  if weighted.is_empty() {
    chosen = lines.find_where(line => line_fits(world, line, goal, path)) else return false
    tried = lines[..chosen] + lines[chosen..].filter(line => line.head != "else")
    if tried.any(line => runs_into_endless(world, line, goal, path)) { return false }
  }

  choices.any(line => {
    parts = parts_of(world, line, goal.area) else panic("the line fits")
    groups = parts.map(part => found.filter(each => is_inside(each.piece.area, part.area)))
    var is_allowed = groups.flat_map(group => group) == found
    for at, part in parts {
      is_allowed = is_allowed and allows(world, part, path + [goal], home, groups[at])
    }

    is_allowed
  })
}

// Every order of some lines.
fn orders(lines: [Line]) -> List<List<Line>> {
  if lines.is_empty() { return [[]] }

  var all = List<List<Line>>()
  for at, first in lines {
    for rest in orders(lines[..at] + lines[at + 1..]) { all.push([first] + rest) }
  }

  all
}

// Spots that share a choice have one order of the rule's weighted lines, and each takes the first
// that fits it. So it's as if they were `else` lines in that order. Returns each way to do that.
fn settlements(world: World, name: Text) -> List<List<Line>> {
  lines = world.rules.get(name) else panic("it's a rule")
  orders(lines.filter(line => line.head is not "else" | "0")).map(order => {
    order.map(line => Line { ..line, head: "else" }) + lines.filter(line => line.head == "else")
  })
}

// Whether the rules allow these pieces on all four walls at once. A rule that's `per building` is
// settled for the whole block.
fn allows_block(walls: [World], undecided: [Text], found: [List<Found>]) -> Bool {
  name = undecided.first() else return allows_walls(walls, found) and shares_choices(walls, found)
  settlements(walls[0], name).any(lines => {
    var rules = copy walls[0].rules
    rules[name] = lines
    allows_block(walls.map(wall => World { ..wall, rules }), undecided[1..], found)
  })
}

fn allows_walls(walls: [World], found: [List<Found>]) -> Bool {
  [0, 1, 2, 3].all(at => allows(walls[at], whole(walls[at]), [], Home {}, found[at]))
}

// Whether each rule that's `per floor` or `per column` can be settled for each height or column.
// They're tried one at a time, since together they have too many orders.
fn shares_choices(walls: [World], found: [List<Found>]) -> Bool {
  walls[0].sharing.keys().all(name => {
    groups = [0, 1, 2, 3].flat_map(at => {
      found[at].filter_map(each => group_of(walls[at], name, each.home))
    })

    Set.of(groups).keys().all(group => settlements(walls[0], name).any(lines => {
      settled = Settled { name, group, lines }
      allows_walls(walls.map(wall => World { ..wall, settled }), found)
    }))
  })
}

fn pick(edit rng: Rng, words: [Str]) -> Text { words[rng.below(words.size)] }

fn random_condition(edit rng: Rng) -> Condition {
  (is_negated, is_comparison) = (rng.chance(0.4), rng.chance(0.4))
  if not is_comparison {
    facts = ["street", "neighbor", "ground", "top", "front", "right", "back", "left"]
    return Condition { is_negated, word: pick(edit rng, facts), sign: "", limit: 0 }
  }

  Condition {
    is_negated,
    word: pick(edit rng, ["width", "height"]),
    sign: pick(edit rng, ["<", "<=", ">", ">="]),
    limit: rng.between(1, 4),
  }
}

// A rule needs a line that isn't switched off, so that's its first.
fn random_line(edit rng: Rng, is_first: Bool) -> Line {
  names = ["wall", "wall", "sill", "pane", "pane", "door", "A", "B", "B", "C", "C"]
  count = rng.below(4)
  repeated = rng.below(4)
  Line {
    head: if not is_first and rng.chance(0.05) { "0" } else { pick(edit rng, ["", "3", "else"]) },
    conditions: List.filled_by([0, 0, 0, 1, 1, 2][rng.below(6)], _ => random_condition(edit rng)),
    is_rows: rng.chance(0.5),
    // A size of 0 stands for a name by itself.
    cuts: List.filled_by(max(count, 1), at => Cut {
      name: pick(edit rng, names),
      size: if count == 0 { 0 } else { rng.between(1, 2) },
      stretches: rng.chance(0.7),
      repeats: at == repeated,
    }),
  }
}

// Some rules fall back to a blank wall, or few blocks would have four walls that can be covered.
fn random_lines(edit rng: Rng) -> List<Line> {
  var lines = List.filled_by(rng.between(2, 4), at => random_line(edit rng, at == 0))
  if rng.chance(0.4) {
    blank = Cut { name: "wall", size: 0, stretches: true, repeats: false }
    lines.push(Line { head: "else", conditions: [], is_rows: false, cuts: [blank] })
  }

  lines
}

// Makes a block's four walls, each with surroundings of its own.
fn random_walls(edit rng: Rng) -> List<World> {
  rules = Map.of(["A", "B", "C"], name => (Text(name), random_lines(edit rng)))
  per_building = rules.keys().filter(_ => rng.chance(0.3))
  (width, depth, height) = (rng.between(1, 7), rng.between(1, 7), rng.between(1, 5))
  sides.map(side => World {
    rules,
    per_building,
    side,
    width: if side is "front" | "back" { width } else { depth },
    height,
    is_street: rng.chance(0.5),
    bricks: List.filled_by(rng.below(3), _ => Area {
      x: rng.between(-1, 5),
      y: rng.between(-1, 3),
      width: rng.below(4),
      height: rng.below(4),
    }),
  })
}

// Marks some of the rules, and has some share their choices.
fn with_marks(edit rng: Rng, walls: [World]) -> List<World> {
  var marks = Map<Text, Text>(), sharing = Map<Text, Text>()
  for name in walls[0].rules.keys() {
    if rng.chance(0.7) { marks[name] = pick(edit rng, ["floor", "bay"]) }
    if rng.chance(0.5) and not walls[0].per_building.has(name) {
      sharing[name] = pick(edit rng, ["floor", "column"])
    }
  }

  walls.map(wall => World { ..wall, marks, sharing })
}

fn written_conditions(conditions: [Condition]) -> Text {
  clauses = conditions.map(condition => {
    comparison = if condition.sign == "" { "" } else { " {condition.sign} 0.00{condition.limit}" }
    "{if condition.is_negated { "not " } else { "" }}{condition.word}{comparison}"
  })

  if clauses.is_empty() { "" } else { "if {clauses.join(" and ")}" }
}

fn written(world: World) -> Text {
  var text: Text = pieces
  for name, lines in world.rules {
    text.add("rule {name}")
    if world.marks.get(name) is some(mark) { text.add(" is {mark}") }
    if world.sharing.get(name) is some(scope) { text.add(" per {scope}") }
    text.add(if world.per_building.has(name) { " per building\n" } else { "\n" })
    for line in lines {
      cuts = line.cuts.map(cut => {
        "{if cut.repeats { "repeat " } else { "" }}0.00{cut.size}{if cut.stretches { "+" } else { "" }} {cut.name}"
      })

      axis = if line.is_rows { "rows" } else { "columns" }
      body = if line.cuts[0].size == 0 { line.cuts[0].name } else { "{axis} {cuts.join(", ")}" }
      text.add("{line.head} {written_conditions(line.conditions)}: {body}\n")
    }
  }

  text
}

// Every area that a wall has.
fn areas(world: World) -> List<Area> {
  var all = List<Area>()
  for x in 0..world.width {
    for y in 0..world.height {
      for width in 1..=world.width - x {
        for height in 1..=world.height - y { all.push(Area { x, y, width, height }) }
      }
    }
  }

  all
}

// Whether a rule has no way to fill an area, and can be reached again there from itself.
fn is_endless(world: World, goal: Placed) -> Bool {
  var reached = [goal.name].map(name => name)
  var is_reached_again = false
  for _ in 0..world.rules.size {
    for line in reached.flat_map(name => world.rules.get(name) else []) {
      if parts_of(world, line, goal.area) is some([only]) {
        _ = reached.push_unique(only.name)
        if only.name == goal.name { is_reached_again = true }
      }
    }
  }

  is_reached_again and not can_fill(world, goal, [])
}

// Whether a line that doesn't fit comes to an endless rule, whatever the seed. Its first part that
// can't be filled is always reached, and all of that rule's lines are then tried.
fn runs_into_endless(world: World, line: Line, goal: Placed, path: [Placed]) -> Bool {
  parts = parts_of(world, line, goal.area) else return false
  inner_path = path + [goal]
  stuck = parts.first_where(part => not can_fill(world, part, inner_path)) else return false
  lines = world.rules.get(stuck.name) else return false
  if inner_path.has(stuck) { return false }
  is_endless(world, stuck) or lines.any(inner => runs_into_endless(world, inner, stuck, inner_path))
}

// Whether a name has a way to end, if sizes and conditions are left out.
fn can_end(world: World, name: Text, path: [Text]) -> Bool {
  lines = world.rules.get(name) else return true
  not path.has(name) and lines.any(line => {
    line.head != "0" and line.cuts.all(cut => can_end(world, cut.name, path + [name]))
  })
}

fn whole(world: World) -> Placed {
  Placed { name: "A", area: Area { x: 0, y: 0, width: world.width, height: world.height } }
}

// What the library is told about these walls.
fn lot_of(walls: [World], seed: u64) -> Lot {
  (front, right) = (walls[0], walls[1])
  Lot {
    style: "A",
    block: Block { width: i32(front.width), depth: i32(right.width), height: i32(front.height) },
    streets: Side.all.filter(side => walls[Int(side)].is_street),
    contacts: Side.all.flat_map(side => walls[Int(side)].bricks.map(bricks => {
      Area { x, y, width, height } = bricks
      (side, Contact { x: i32(x), y: i32(y), width: i32(width), height: i32(height) })
    })),
    seed,
    max_steps: 1_000_000,
  }
}

// Makes a random block, checks the library's answer for it, and returns what kind of answer it was.
fn compare(seed: u64, is_marked: Bool) -> Text {
  var rng = random.new(seed)
  var walls = random_walls(edit rng)
  if is_marked { walls = with_marks(edit rng, walls) }

  rules = Rules.parse(written(walls[0])) catch problem {
    expect problem.kind == :endless_rule and not can_end(walls[0], problem.rule, [])
    for wall in walls {
      expect not can_fill(wall, Placed { ..whole(wall), name: problem.rule }, [])
    }

    return "refused"
  }

  expect walls[0].rules.all((name, _) => can_end(walls[0], name, []))

  facades = lot_of(walls, seed).dress(rules) catch problem {
    wall = walls.first_where(each => problem.message.ends_with("the {each.side} wall"))
      else panic("the message names a wall")
    if problem.kind is :endless_rule {
      expect areas(wall).any(area => is_endless(wall, Placed { name: problem.rule, area }))
    } else {
      expect problem.kind == :no_fit and not can_fill(wall, whole(wall), [])
      expect areas(wall).any(area => not can_fill(wall, Placed { name: problem.rule, area }, []))

      // An endless rule has to be named as that, and not passed off as one that doesn't fit.
      lines = wall.rules.get("A") else panic("it's a rule")
      expect not is_endless(wall, whole(wall))
      expect not lines.any(line => runs_into_endless(wall, line, whole(wall), []))
    }

    return problem.kind.name
  }

  expect allows_block(walls, walls[0].per_building, facades.map(found_on))
  for facade in facades { expect_regions(facade) }
  if facades[0].pieces.size > 2 { "split" } else { "plain" }
}

fn placed_at(name: Str, rect: Rect) -> Placed {
  Placed { name, area: Area { x: rect.x, y: rect.y, width: rect.width, height: rect.height } }
}

fn placed(facade: Facade) -> List<Placed> {
  facade.pieces.map(piece => placed_at(piece.label, piece.rect))
}

fn found_on(facade: Facade) -> List<Found> {
  spots = facade.regions.map(region => placed_at(region.rule, region.rect))
  facade.pieces.map(piece => Found {
    piece: placed_at(piece.label, piece.rect),
    home: Home {
      floor: piece.within.floor.map(at => spots[at]),
      bay: piece.within.bay.map(at => spots[at]),
    },
  })
}

// Checks that each floor and bay is filled by its own pieces, and has the number that it should.
fn expect_regions(facade: Facade) {
  for at, region in facade.regions {
    own = facade.pieces.filter(piece => piece.within.get(region.mark) == some(u32(at)))
    expect own.sum(piece => piece.rect.width * piece.rect.height)
      == region.rect.width * region.rect.height
    if region.floor is some(floor) { expect own.all(piece => piece.within.floor == some(floor)) }

    peers = facade.regions.filter(other => {
      other.mark == region.mark and floor_number(facade, other) == floor_number(facade, region)
    })

    expect region.number == Set.of(peers.map(start_of)).count(start => start < start_of(region))
  }
}

fn floor_number(facade: Facade, bay: Region) -> Int? { facade.regions[try bay.floor].number }

fn start_of(region: Region) -> Int {
  if region.mark is :floor { region.rect.y } else { region.rect.x }
}

test "a building is one that the rules allow, and an error is deserved" (seed: u64) {
  expect not compare(seed, each(false, true)).is_empty()
}

test "6,000 random blocks agree with the model, and have every kind of answer" {
  set_time_limit(120s)
  is_marked = each(false, true)
  answers = List.filled_by(6000, seed => compare(u64(seed), is_marked))
  for kind in ["refused", "endless_rule", "no_fit", "plain", "split"] {
    expect answers.count(answer => answer == kind) >= 120
  }
}

// The pieces of each wall, or none if there's an error.
fn outcome(text: Str, walls: [World], seed: u64) -> List<List<Placed>>? {
  rules = Rules.parse(text) catch _ { return none }
  lot_of(walls, seed).dress(rules).map(placed) catch _ { return none }
}

test "moving whole rules changes no building" {
  seed = u64(each(0..2000))
  var rng = random.new(seed)
  walls = random_walls(edit rng)
  backward = walls[0].rules.map((name, lines) => (name, lines)).reversed()
  moved = World { ..walls[0], rules: Map.of_pairs(backward) }
  expect outcome(written(moved), walls, seed) == outcome(written(walls[0]), walls, seed)
}

test "marking rules changes no piece" {
  seed = u64(each(0..2000))
  var rng = random.new(seed)
  walls = random_walls(edit rng)
  marked = World { ..with_marks(edit rng, walls)[0], sharing: Map() }
  expect outcome(written(marked), walls, seed) == outcome(written(walls[0]), walls, seed)
}

// Which wall of a block is at the front, the right, the back and the left of its mirror image.
const twins = [0, 3, 2, 1]

fn Area.flipped(self, wall: World) -> Area { Area { ..self, x: wall.width - (@x + @width) } }

fn Placed.flipped(self, wall: World) -> Placed { Placed { ..self, area: @area.flipped(wall) } }

fn Found.flipped(self, wall: World) -> Found {
  Found {
    piece: @piece.flipped(wall),
    home: Home {
      floor: @home.floor.map(floor => floor.flipped(wall)),
      bay: @home.bay.map(bay => bay.flipped(wall)),
    },
  }
}

// The mirror image of a block's streets and neighbors.
fn opposite_lot(walls: [World]) -> List<World> {
  List.filled_by(4, at => {
    twin = walls[twins[at]]
    World { ..twin, side: sides[at], bricks: twin.bricks.map(bricks => bricks.flipped(twin)) }
  })
}

// Checks a random block that's asked for mirrored, and returns whether it could be built.
fn compare_mirrored(seed: u64) -> Bool {
  var rng = random.new(seed)
  unmarked = random_walls(edit rng)
  walls = with_marks(edit rng, unmarked)
  opposite = opposite_lot(walls)
  rules = Rules.parse(written(walls[0])) catch _ { return false }
  plain = lot_of(opposite, seed).dress(rules) catch _ {
    expect lot_of(walls, seed).mirrored().dress(rules) fails _
    return false
  }

  expect allows_block(opposite, opposite[0].per_building, plain.map(found_on))
  for at, facade in lot_of(walls, seed).mirrored().dress(rules) {
    expect found_on(facade) == found_on(plain[twins[at]]).map(found => found.flipped(walls[at]))
    expect_regions(facade)
  }

  true
}

test "a mirrored building is the mirror image of the plain one on the opposite lot" {
  set_time_limit(120s)
  expect List.filled_by(6000, seed => compare_mirrored(u64(seed))).count(is_built => is_built)
    >= 2000
}

// If this fails, a city that was saved as its seeds has changed.
test "random rules give the buildings that they always have" {
  var text = ""
  for seed in 0..3000 {
    var rng = random.new(u64(seed))
    walls = random_walls(edit rng)
    text.add("{outcome(written(walls[0]), walls, u64(seed)) else []}\n")
  }

  expect fnv.hash_64(text) == 10737613504411372484
}
