const sample = """
  # A small house.
  solid brick
  window sash 0.8..1.3 x 1.2+
  door door 1x2.1  # A keyword can be a name.

  rule House
    2.5 if street and not top: rows 3 Ground, repeat 2.8+ sash, 0.5 brick
    0: brick
    else: brick

  rule Ground is floor per building
    door
  """

test "pieces are read with their kinds and sizes" {
  expect parse(sample).shapes == [
    Shape { label: "brick", kind: :solid, width: any_length, height: any_length },
    Shape {
      label: "sash",
      kind: :window,
      width: Span { least: 800, most: 1300 },
      height: Span { least: 1200, most: max_length },
    },
    Shape {
      label: "door",
      kind: :door,
      width: Span { least: 1000, most: 1000 },
      height: Span { least: 2100, most: 2100 },
    },
  ]
}

test "rules are read with their weights, conditions and splits" {
  [house, ground] = parse(sample).rules else panic("there are two rules")
  expect (house.name, house.line) == ("House", 6)
  expect ground.scope == some(:building) and house.scope is none
  expect ground.mark == some(:floor) and house.mark is none
  expect house.options.map(option => option.weight) == [some(2500), none]
  expect house.options[0].conditions
    == [Condition { fact: :street, is_negated: false }, Condition { fact: :top, is_negated: true }]
  expect house.options[0].split == Split {
    axis: :rows,
    parts: [
      Part { size: 3000, stretches: false, symbol: :rule(1) },
      Part { size: 2800, stretches: true, symbol: :shape(1) },
      Part { size: 500, stretches: false, symbol: :shape(0) },
    ],
    repeated: 1,
  }

  expect ground.options == [Option { weight: 1000, conditions: [], split: split.whole(:shape(2)) }]
}

test "a file from Windows reads the same" {
  expect parse("\u{feff}" + sample.replace("\n", "\r\n")) == parse(sample)
}

// Whether a condition holds for spots that are 1.999, 2 and 2.001 meters wide.
fn around_two_meters(condition: Str) -> List<Bool> {
  option = parse("solid a\nrule A\nif {condition}: a").rules[0].options[0]
  [1999, 2000, 2001].map(width => {
    wall = geometry.Wall { side: :back, width, height: 1, faces_street: false, contacts: [] }
    option.applies(wall.whole(), wall)
  })
}

test around_two_meters {
  "width < 2"           => [true, false, false]
  "width<=2"            => [true, true, false]
  "width > 2"           => [false, false, true]
  "width >= 2"          => [false, true, true]
  "not width > 2"       => [true, true, false]
  "height < 2 and back" => [true, true, true]
  "back and street"     => [false, false, false]
}

// The start of the message about a mistake, up to any list of what would have been right.
fn complaint(lines: Str) -> Text {
  _ = parse("solid a\n{lines}") catch problem { return "{problem}".cut(',').0 }
  "accepted"
}

test complaint {
  "a"                                      => "line 2: expected `rule`"
  "rule A\na\nsolid b\nb"                  => "line 5: expected `rule`"
  "rule a"                                 => "line 2: `a` is declared twice"
  "rule A per wall"                        => "line 2: expected `per building`"
  "rule A is"                              => "line 2: expected `is floor` or `is bay`"
  "rule A is roof"                         => "line 2: expected `is floor` or `is bay`"
  "rule A isfloor"                         => "line 2: expected the end of the line"
  "rule A floor"                           => "line 2: expected the end of the line"
  "rule A is floor is bay"                 => "line 2: expected the end of the line"
  "rule A per building is bay"             => "line 2: expected the end of the line"
  "solid b is floor"                       => "line 2: expected a length in meters"
  "rule A per"                             => "line 2: expected `per building`"
  "rule A is bay per column\na"            => "accepted"
  "rule per per floor\na"                  => "accepted"
  "rule A B"                               => "line 2: expected the end of the line"
  "rule A"                                 => "line 2: rule A has no line that can be chosen"
  "rule A\n0: a"                           => "line 2: rule A has no line that can be chosen"
  "window 1 x 2"                           => "line 2: expected a name after `window`"
  "window w"                               => "line 2: a window needs a width and a height"
  "door d 1 2"                             => "line 2: expected `x` and a height"
  "door d 2..1 x 2"                        => "line 2: `2..1` has its larger end first"
  "door d 1.. x 2"                         => "line 2: expected a length in meters"
  "rule A\nb"                              => "line 3: no piece or rule is named `b`"
  "rule A\n3:"                             => "line 3: expected the name of a piece or a rule"
  "rule A\n3 a"                            => "line 3: expected `rows`"
  "rule A\n-1: a"                          => "line 3: expected a weight"
  "rule A\n9999999: a"                     => "line 3: expected a weight from 0 to 2147483"
  "rule A\nif sunny: a"                    => "line 3: expected street"
  "rule A\nif top or ground: a"            => "line 3: expected `and` or a colon"
  "rule A\nif width = 2: a"                => "line 3: expected <"
  "rule A\nrows"                           => "line 3: expected a length in meters"
  "rule A\nrows 0 a"                       => "line 3: expected a length in meters"
  "rule A\nrows 1 a 2 a"                   => "line 3: expected a comma or the end of the line"
  "rule A\nrows repeat 1 a, repeat 1 a"    => "line 3: only one part of a line can repeat"
  "solid rows\nrule A\nrows\nrows 1+ rows" => "accepted"
}

test "a mistake in a rule names the rule, and quotes what was found" {
  expect parse("solid a\nrule Bay\n  rows 1 a; 2 a") fails Problem {
    kind: :bad_rules,
    message: "expected a comma or the end of the line, but found `;`",
    rule: "Bay",
    line: 3,
  }
}

fn with_pane(size: Str) -> Text { "solid b\nwindow p {size}\nrule H\np\nelse: b" }

test "three dots in a size are a mistake" {
  size = each("0.3...5 x 1+", ".3...5 x 1+", "1...2 x 1+", "1+ x 0.3...5")
  expect parse(with_pane(size)) fails Problem { kind: :bad_rules, line: 2, .. }
  expect refusal(with_pane(size)).contains("a range has two dots")
}

// The whole message about a mistake.
fn refusal(text: Str) -> Text {
  _ = parse(text) catch problem { return "{problem}" }
  "accepted"
}

test "two dots are a range, and three in a comment are no mistake" {
  text = with_pane("{each("0.3..5", ".3..5")} x 1+  # or 0.3...5")
  expect parse(text).shapes[1].width == Span { least: 300, most: 5000 }
}

// Every text of up to seven of these characters.
fn spellings() -> List<Text> {
  var all = List<Text>(), longest: List<Text> = [""]
  for _ in 0..7 {
    longest = longest.flat_map(start => ["1", "5", ".", "+"].map(last => "{start}{last}"))
    all += longest
  }

  all
}

fn number(text: Str) -> Length? {
  if text.has('+') { none } else { read_length(text) }
}

// Each way that a person could take a size: as `1`, as `1+`, or as two numbers with dots between.
fn readings(size: Str) -> List<Span> {
  var found = List<Span>()
  if number(size) is some(exact) { found.push(Span { least: exact, most: exact }) }
  if size.strip_suffix("+") is some(start) and number(start) is some(least) {
    found.push(Span { least, most: max_length })
  }

  for at in 0..size.size {
    for dots in ["..", "..."] {
      if size[at..].strip_prefix(dots) is some(end)
          and number(size[..at]) is some(least)
          and number(end) is some(most) {
        found.push(Span { least, most })
      }
    }
  }

  found
}

test "a size is read only if it can mean just one thing, and then as that" {
  for size in spellings() {
    grammar = parse("solid a {size} x {size}") catch _ {
      expect size.contains("...") or readings(size).all(span => span.most < span.least)
      continue
    }

    expect readings(size) == [grammar.shapes[0].width]
    expect readings(size) == [grammar.shapes[0].height]
  }
}

test "wherever a size has three dots in a row, the message says that a range has two" {
  line = each("door d SIZE x 1", "solid b 1 x SIZE", "rows 1 a, SIZE a", "if width < SIZE: a")
  for size in spellings().filter(each => each.contains("...") and not each.has('+')) {
    message = refusal("solid a\nrule A\n{line.replace("SIZE", size)}")
    expect message.starts_with("line 3: ") and message.contains("a range has two dots")
  }
}

test "no word of the notation is reserved, as a piece's name or a rule's" {
  words = "solid window door rule per building rows columns repeat else if and not street width x"
  name = each("{words} is floor bay column".words().list())
  lines = "rule A\n{name}\nelse: {name}\nrows 1 {name}, repeat 1+ {name}"
  for (declaration, symbol) in [("solid {name}", Symbol.shape(1)), ("rule {name}\na", :rule(1))] {
    options = parse("solid a\n{lines}\n{declaration}").rules[0].options
    expect options.flat_map(option => option.split.parts.map(part => part.symbol))
      == List.filled(4, symbol)
  }
}

expect complaint("solid A\nrule a_1\nA") == "accepted"

test "a weight goes up to 2,147,483.647" {
  expect parse("solid a\nrule A\n2147483.647: a").rules[0].options[0].weight == some(2_147_483_647)
  expect complaint("rule A\n2147483.648: a") == "line 3: expected a weight from 0 to 2147483"
}

test "the first mistake is reported, and one in a declaration comes before one in a rule's line" {
  expect complaint("rule A\nb\nc") == "line 3: no piece or rule is named `b`"
  expect complaint("rule A\nb\nsolid a\nwindow w") == "line 4: `a` is declared twice"
}
