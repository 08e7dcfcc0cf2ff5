import ./geometry { Contact, Length, meters }
import ./notation

const shapes = """
  solid brick
  window wide 2..3 x 1+
  window slim 0.5..1 x 1+
  door door 1 x 2

  """

fn wall_of(width: Length, height: Length = 2000, contacts: [Contact] = []) -> Wall {
  Wall { side: :front, width, height, faces_street: true, contacts }
}

// Expands the first rule, and lists each piece with the position of its corner in meters.
fn layout(rules: Str, wall: Wall, seed: u8 = 0, max_steps: Size = 100_000) -> Text {
  grammar = notation.parse(shapes + rules)

  // Damaged text may have no rule left, which Rules.generate refuses before it calls `expand`.
  if grammar.rules.is_empty() {
    fail Problem { kind: :unknown_style, message: "no first rule" }
  }

  expand(grammar, 0, wall, seed, max_steps).0
    .map(piece => "{piece.label}@{meters(piece.rect.x)},{meters(piece.rect.y)}")
    .join(" ")
}

// Every layout that some seed gives.
fn layouts(rules: Str, wall: Wall) -> List<Text> {
  Set.of(List.filled_by(40, seed => layout(rules, wall, u8(seed)))).keys().sorted()
}

test "a wall is split into floors, and floors into bays" {
  rules = """
    rule Wall
      rows repeat 2+ Floor, 0.5 brick
    rule Floor
      if ground: columns 1 door, 1+ brick
      else: columns repeat 2+ wide
    """
  expect layout(rules, wall_of(5000, 4500)) == "door@0,0 brick@1,0 wide@0,2 wide@2.5,2 brick@0,4"
}

test "a narrow wall gets a window that fits, or none" {
  rules = "rule Bay\n100: wide\nslim\nelse: brick"
  expect layouts(rules, wall_of(2000)) == ["wide@0,0"]
  expect layouts(rules, wall_of(1999)) == ["brick@0,0"]
  expect layouts(rules, wall_of(1000)) == ["slim@0,0"]
  expect layouts(rules, wall_of(499)) == ["brick@0,0"]
}

test "a window from 0.3 to 5 m wide fills a wall of 1.5 m" {
  rules = "window p {each("0.3..5", ".3..5")} x 1+\nrule H\np\nelse: brick"
  expect layouts(rules, wall_of(1500, 3000)) == ["p@0,0"]
}

test "a repeat doesn't try fewer copies, so it needs a size that its piece can have" {
  expect layout("rule Wall\ncolumns repeat 2+ wide", wall_of(5000)) == "wide@0,0 wide@2.5,0"
  expect layout("rule Wall\ncolumns repeat 1+ wide", wall_of(5000)) fails Problem {
    kind: :no_fit,
    ..,
  }
}

test "a line is dropped, with its pieces, when something far below it doesn't fit" {
  rules = """
    rule Wall
      100: columns 1 slim, 1+ Rest
      brick
    rule Rest
      columns 1 slim, 0.1+ Last
    rule Last
      wide
    """
  expect layouts(rules, wall_of(3000)) == ["brick@0,0"]
  expect layout(rules, wall_of(4000)) == "slim@0,0 slim@1,0 wide@2,0"
}

test "a door goes to the end of the wall that the neighbor leaves free" {
  rules = "rule Wall\ncolumns 1 door, 1+ brick\ncolumns 1+ brick, 1 door"
  (left, right) = ("door@0,0 brick@1,0", "brick@0,0 door@3,0")
  expect layouts(rules, wall_of(4000)) == [right, left]

  shed = Contact { x: -2000, y: 0, width: 2001, height: 1 }
  expect layouts(rules, wall_of(4000, contacts: [shed])) == [right]
}

test "each bay makes its own choice" {
  expect layouts("rule Wall\ncolumns repeat 1 Bay\nrule Bay\nslim\nbrick", wall_of(2000)).size == 4
}

test "if nothing fits, the error names the rule where the trail ended" {
  expect layout("rule Wall\ncolumns 1 brick, 1+ Bay\nrule Bay\nwide", wall_of(2500)) fails Problem {
    kind: :no_fit,
    message: "no line of rule Bay fits the 1.5 x 2 m spot at (1, 0) on the front wall",
    rule: "Bay",
    line: 7,
  }
}

test "a dead end that's reached again, and remembered, is still the last one" {
  rules = """
    rule Wall
      else: First
      else: Second
      else: First
    rule First
      Bay
    rule Second
      door
    rule Bay
      wide
    """
  expect layout(rules, wall_of(5000)) fails Problem { kind: :no_fit, rule: "Bay", .. }
}

test "a rule may recurse far deeper than a stack would allow" {
  grammar = notation.parse("solid a\nrule Courses\nrows 0.001 a, 0.001+ Courses\nelse: a")
  wall = wall_of(1000, 100_000)
  expect expand(grammar, 0, wall, 0, 10_000_000).0.size == 100_000
}

test "a tower whose roof never fits falls back, without trying every mix of floors" {
  rules = """
    rule Wall
      Floors
      else: brick
    rule Floors
      rows 3 brick, 1+ Floors
      rows 3.5 brick, 1+ Floors
      rows 4 brick, 1+ Floors
      if height < 5: wide
    """
  expect layout(rules, wall_of(9000, 300_000)) == "brick@0,0"
}

test "a tower that's too narrow for balconies doesn't build its lower floors over and over" {
  rules = """
    rule Floors
      rows 1+ Floors, 3 wide
      {each("1", "else")}: rows 1+ Floors, 3 slim
      else: brick
    """
  floors = List.filled_by(40, floor => "slim@0,{1 + 3 * floor}").join(" ")
  expect layout(rules, wall_of(1000, 121_000)) == "brick@0,0 {floors}"
}

test "a rule that only failed because of a loop can still fit that spot later" {
  rules = """
    rule Wall
      columns 1 A, 1 wide
      else: columns 1 B, 1 brick
    rule A
      B
      else: slim
    rule B
      A
    """
  expect layout(rules, wall_of(2000)) == "slim@0,0 brick@1,0"
}

test "two rules that have fit by way of each other don't put each other off forever" {
  rules = """
    rule Wall
      columns 1 B, 1 wide
      else: columns 1 A, 1 brick
    rule A
      B
      else: slim
    rule B
      A
    """
  expect layout(rules, wall_of(2000)) == "slim@0,0 brick@1,0"
}

test "a rule that comes back to its spot with no way out is named, and no fallback hides it" {
  rules = """
    rule Wall
      Bays
      else: brick
    rule Bays
      if width > 3: columns repeat 2+ Bays
      else: wide
    """
  expect layout(rules, wall_of(5000)) == "wide@0,0 wide@2.5,0"
  expect layout(rules, wall_of(3500)) fails Problem {
    kind: :endless_rule,
    message: "rule Bays recurses forever at the 3.5 x 2 m spot at (0, 0) on the front wall",
    rule: "Bays",
    line: 8,
  }
}

test "a loop through several rules is named by the first of them" {
  rules = "rule Wall\nA\nrule A\nB\nrule B\nB\nrows 1+ A\nif not street: brick"
  expect layout(rules, wall_of(1000), u8(each(0..8))) fails Problem {
    kind: :endless_rule,
    rule: "A",
    ..,
  }
}

test "a loop that has a way out always takes it" {
  expect layouts("rule A\n1000: A\nbrick", wall_of(1000)) == ["brick@0,0"]
  expect layouts("rule A\nB\nelse: slim\nrule B\nA\nB\nwide", wall_of(1000)) == ["slim@0,0"]
}

// Ten kinds of bay, each of which may hand its spot to any of the others.
fn bays_that_hand_over(fallback: Str) -> Text {
  names = List.filled_by(10, index => "Bay{index}")
  names
    .map(name => {
      others = names.filter(other => other != name).join("\n")
      "rule {name}\nwide\n{others}\n{if name == "Bay0" { fallback } else { "" }}"
    })
    .join("\n")
}

test "ten rules that lead to each other find their one way out, or are named as endless" {
  expect layout(bays_that_hand_over("else: brick"), wall_of(1000)) == "brick@0,0"
  expect layout(bays_that_hand_over(""), wall_of(1000)) fails Problem {
    kind: :endless_rule,
    rule: "Bay0",
    ..,
  }
}

// Contacts below the wall. They touch nothing, so a search has to look at every one.
fn cellars(count: Size) -> List<Contact> {
  List.filled(count, Contact { x: 0, y: -10, width: 5, height: 5 })
}

// The least `max_steps` that's enough for a wall.
fn steps_taken(rules: Str, wall: Wall) -> Size {
  var least: Size = 0
  loop {
    _ = layout(rules, wall, max_steps: least) catch Problem { kind: :too_much_work, .. } {
      least += 1
      continue
    }

    return least
  }
}

// What some contacts add to the steps that three bays take.
fn steps_for_contacts(bay: Str, count: Size) -> Int {
  rules = "rule Wall\ncolumns repeat 1 Bay\nrule Bay\n{bay}"
  steps_taken(rules, wall_of(3000, contacts: cellars(count))) - steps_taken(rules, wall_of(3000))
}

test steps_for_contacts {
  "slim", 63                                    => 0
  "slim", 64                                    => 3
  "slim", 640                                   => 30
  "door", 640                                   => 30
  "brick", 640                                  => 0
  "if street and ground: brick", 640            => 0
  "if not neighbor: brick", 640                 => 30
  "if not neighbor and not neighbor: slim", 640 => 90
  "if neighbor: brick\nelse: brick", 640        => 30
}

// What it adds to the steps of three bays if NAME is a long one.
fn steps_for_name(bay: Str, letters: Size) -> Int {
  rules = "rule Wall\ncolumns repeat 1 NAME\n{bay}"
  steps_taken(rules.replace("NAME", "n".repeat(letters)), wall_of(3000))
    - steps_taken(rules, wall_of(3000))
}

test steps_for_name {
  "solid NAME", 63                           => 0
  "solid NAME", 640                          => 30
  "window NAME 1 x 2", 640                   => 30
  "rule NAME\nbrick", 640                    => 0
  "rule NAME per building\nbrick", 640       => 30
  "rule NAME is floor per floor\nbrick", 640 => 30
  "rule NAME is bay per column\nbrick", 640  => 30
}

test "a mark takes no steps, so it can't put a wall over its limit" {
  name = "n".repeat(640)
  rules = "rule Wall\ncolumns repeat 1 {name}\nrule {name} MARK\nbrick"
  expect steps_taken(rules.replace("MARK", each("is floor", "is bay")), wall_of(3000))
    == steps_taken(rules.replace("MARK", ""), wall_of(3000))
}
