import ./notation

// Takes rules with semicolons for line breaks.
fn blamed(rules: Str) -> Text {
  grammar = notation.parse("solid a;{rules}".replace(";", "\n"))
  check(grammar) catch problem { return problem.rule }
  "nobody"
}

test blamed {
  "rule A; a"                                         => "nobody"
  "rule A; A"                                         => "A"
  "rule A; rows 3 a, 1+ A"                            => "A"
  "rule A; rows 3 a, 1+ A; else: a"                   => "nobody"
  "rule A; rows 3 a, 1+ A; 0: a"                      => "A"
  "rule A; B; rule B; C; rule C; B"                   => "B"
  "rule A; a; B; rule B; B"                           => "B"
  "rule A; rows 1 B, 1 B; rule B; A; C; rule C; a; a" => "nobody"
  "rule A; rows 1 B, 1 A; rule B; a; a"               => "A"
  "rule A; rows 1 B, 1+ A; B; rule B; rows 1 a, 1+ B" => "B"
  "rule B; rows 1 C, 1+ B; rule C; a; A; rule A; A; B" => "B"
}

test "the error says what's wrong, and where" {
  expect check(notation.parse("solid a\nrule Floors\n  rows 3 a, 1+ Floors")) fails Problem {
    kind: :endless_rule,
    message: "rule Floors recurses forever, since each of its lines leads back to it",
    rule: "Floors",
    line: 2,
  }
}

test "a long chain of rules is checked quickly" {
  chain = List.filled_by(20_000, index => "rule R{index}; R{index + 1}").join(";")
  expect blamed("{chain}; rule R20000; a") == "nobody"
  expect blamed("{chain}; rule R20000; R19999") == "R19999"
}
