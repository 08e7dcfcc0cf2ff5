// Reads the rule notation, which README.md describes.

import scan { Scanner }
import ./geometry { Axis, Length, Side, max_length, read_length }
import ./grammar { Condition, Fact, Grammar, Kind, Mark, Option, Rule, Scope, Shape, Span, Weight }
import ./problem { Problem }
import ./split { Part, Split, Symbol }

const name_chars = ascii_set_where(c => c is 'a'..='z' | 'A'..='Z' | '0'..='9' | '_')
const number_chars = ascii_set("0123456789.")
const any_length = Span { least: 1, most: max_length }

// A mistake in one line. The caller knows which.
type Mistake { message: Text }

pub fn parse(text: Str) -> Grammar fails Problem {
  var grammar = Grammar { shapes: [], rules: [], names: Map() }

  // Every name is declared first, so that a line can use one from further down.
  var options = List<(Size, Size, Str)>(), open_rule: Size? = none
  for index, whole_line in text.lines() {
    (line, _) = whole_line.cut('#')
    if line.is_blank() { continue }

    declared = declare(edit grammar, line, index + 1) catch mistake {
      fail Problem { kind: :bad_rules, message: mistake.message, line: index + 1 }
    }

    match declared {
      some(:rule(rule)) => open_rule = rule
      some(:shape(_)) => open_rule = none
      none => {
        message = "expected `rule`, `solid`, `window` or `door`, and then a name"
        rule = open_rule else fail Problem { kind: :bad_rules, message, line: index + 1 }
        options.push((rule, index + 1, line))
      }
    }
  }

  for (index, number, line) in options {
    option = parse_option(line, grammar.names) catch mistake {
      rule = grammar.rule(index).name
      fail Problem { kind: :bad_rules, message: mistake.message, rule, line: number }
    }

    edit rule = grammar.rules.get(index) else panic("the rule has been declared")
    if option is some(kept) { rule.options.push(kept) }
  }

  if grammar.rules.first_where(rule => rule.options.is_empty()) is some(empty) {
    message = "rule {empty.name} has no line that can be chosen"
    fail Problem { kind: :bad_rules, message, rule: empty.name, line: empty.line }
  }

  grammar
}

// Adds the piece or the rule that a line declares. Returns none for any other line. A keyword only
// counts if a name follows it, so a piece can be called `door`.
fn declare(edit grammar: Grammar, line: Str, number: Size) -> Symbol? fails Mistake {
  var input = scan.new(line)
  keyword = input.eat_word(name_chars)
  name = input.eat_word(name_chars)
  kind = Kind.from_name(keyword)
  if name.is_empty() or (kind is none and keyword != "rule") { return none }
  if name[0].is_digit() {
    fail Mistake { message: "expected a name after `{keyword}`" }
  }

  if grammar.names.has(name) { fail Mistake { message: "`{name}` is declared twice" } }

  var symbol = Symbol.rule(grammar.rules.size)
  if kind is some(shape_kind) {
    symbol = :shape(grammar.shapes.size)
    grammar.shapes.push(parse_shape(edit input, name, shape_kind))
  } else {
    mark = parse_mark(edit input)
    scope = parse_scope(edit input)
    grammar.rules.push(Rule { name, line: number, mark, scope, options: [] })
  }

  expect_end(edit input, "the end of the line")
  grammar.names[name] = symbol
  symbol
}

fn parse_mark(edit input: Scanner) -> Mark? fails Mistake {
  if not input.eat_keyword("is", name_chars) { return none }

  before = input
  Mark.from_name(input.eat_word(name_chars)) else fail expected(before, "`is floor` or `is bay`")
}

fn parse_scope(edit input: Scanner) -> Scope? fails Mistake {
  if not input.eat_keyword("per", name_chars) { return none }

  before = input
  Scope.from_name(input.eat_word(name_chars))
    else fail expected(before, "`per building`, `per floor` or `per column`")
}

// An opening has to give its size, since nothing else could keep it from being squashed.
fn parse_shape(edit input: Scanner, label: Str, kind: Kind) -> Shape fails Mistake {
  if input.skip_to_token() is none {
    if kind is :solid {
      return Shape { label, kind, width: any_length, height: any_length }
    }

    fail Mistake { message: "a {kind.name} needs a width and a height, such as `0.8..1.2 x 2`" }
  }

  width = parse_span(edit input)
  if not input.eat_token("x") { fail expected(input, "`x` and a height") }
  Shape { label, kind, width, height: parse_span(edit input) }
}

// Reads "1.2", "0.8..1.2" or "0.8+".
fn parse_span(edit input: Scanner) -> Span fails Mistake {
  before = input
  (first, second) = eat_size(edit input).cut_text("..")
  least = read_length(first) else fail expected(before, a_length)
  last = second else return Span { least, most: if input.eat("+") { max_length } else { least } }
  most = read_length(last) else fail expected(before, a_length)
  if most < least {
    fail Mistake { message: "`{first}..{last}` has its larger end first" }
  }

  Span { least, most }
}

// Reads a line such as "3 if street: rows 1 sill, 2+ Bay". Returns none if its weight is 0.
fn parse_option(line: Str, names: Map<Text, Symbol>) -> Option? fails Mistake {
  (head, body) = match line.cut(':') {
    (before, some(after)) => (before, after)
    (all, none) => ("", all)
  }

  var input = scan.new(head)
  thousandths = if input.eat_keyword("else", name_chars) {
    none
  } else {
    some(parse_weight(edit input))
  }

  var conditions = List<Condition>()
  if input.eat_keyword("if", name_chars) {
    conditions.push(parse_condition(edit input))
    while input.eat_keyword("and", name_chars) { conditions.push(parse_condition(edit input)) }
    expect_end(edit input, "`and` or a colon")
  }

  expect_end(edit input, "a weight, `else`, `if` or a colon")
  split = parse_split(body, names)
  weight = thousandths else return Option { weight: none, conditions, split }
  Option { weight: try Weight.of(weight), conditions, split }
}

type Thousandths = Decimal(3)

fn parse_weight(edit input: Scanner) -> Int fails Mistake {
  before = input
  digits = input.eat_word(number_chars)
  if digits.is_empty() { return 1000 }
  if Thousandths.read(digits) is some(weight)
      and (weight.units == 0 or Weight.of(weight.units) is not none) {
    return weight.units
  }

  fail expected(before, "a weight from 0 to 2147483, with three decimals at most")
}

fn parse_condition(edit input: Scanner) -> Condition fails Mistake {
  is_negated = input.eat_keyword("not", name_chars)
  before = input
  word = input.eat_word(name_chars)
  fact: Fact = match word {
    "street" => :street
    "neighbor" => :neighbor
    "ground" => :ground
    "top" => :top
    "width" => return parse_comparison(edit input, :columns, is_negated)
    "height" => return parse_comparison(edit input, :rows, is_negated)
    else => :side(Side.from_name(word) else fail expected(before, a_condition))
  }

  Condition { fact, is_negated }
}

// "< 2" is kept as "not >= 2", and "> 2" as "not <= 2".
fn parse_comparison(edit input: Scanner, axis: Axis, is_negated: Bool) -> Condition fails Mistake {
  is_less = input.eat_token("<")
  if not is_less and not input.eat_token(">") { fail expected(input, "<, <=, > or >=") }
  is_strict = not input.eat("=")
  limit = parse_length(edit input)
  span = if is_less == is_strict {
    Span { ..any_length, least: limit }
  } else {
    Span { ..any_length, most: limit }
  }

  Condition { fact: :extent(axis, span), is_negated: is_negated != is_strict }
}

fn parse_split(text: Str, names: Map<Text, Symbol>) -> Split fails Mistake {
  var input = scan.new(text)
  word = input.eat_word(name_chars)
  axis = Axis.from_name(word) else return parse_whole(text, names)
  if input.skip_to_token() is none and names.has(word) { return parse_whole(text, names) }

  var parts = List<Part>(), repeated: Size? = none
  loop {
    if input.eat_keyword("repeat", name_chars) {
      if repeated is not none {
        fail Mistake { message: "only one part of a line can repeat" }
      }

      repeated = parts.size
    }

    size = parse_length(edit input)
    stretches = input.eat_token("+")
    parts.push(Part { size, stretches, symbol: parse_symbol(edit input, names) })
    if not input.eat_token(",") { break }
  }

  expect_end(edit input, "a comma or the end of the line")
  Split { axis, parts, repeated }
}

// Reads a name that gets the whole spot.
fn parse_whole(text: Str, names: Map<Text, Symbol>) -> Split fails Mistake {
  var input = scan.new(text)
  if text.words().count() > 1 {
    fail expected(
      input,
      "`rows`, `columns` or a single name (weights and conditions end in a colon)",
    )
  }

  symbol = parse_symbol(edit input, names)
  expect_end(edit input, "the end of the line")
  split.whole(symbol)
}

fn parse_symbol(edit input: Scanner, names: Map<Text, Symbol>) -> Symbol fails Mistake {
  name = input.eat_word(name_chars)
  if name.is_empty() { fail expected(input, "the name of a piece or a rule") }
  names.get(name) else fail Mistake { message: "no piece or rule is named `{name}`" }
}

fn parse_length(edit input: Scanner) -> Length fails Mistake {
  before = input
  read_length(eat_size(edit input)) else fail expected(before, a_length)
}

// A length may begin with its point, so "0.3...5" could end at 0.5 or at 5.
fn eat_size(edit input: Scanner) -> Str fails Mistake {
  size = input.eat_word(number_chars)
  if size.contains("...") {
    hint = "a range has two dots, and is only for a piece's width or height"
    fail Mistake { message: "`{size}` has three dots in a row, but {hint}" }
  }

  size
}

const a_length = "a length in meters, from 0.001 to 2147483 with three decimals at most"
const a_condition = "street, neighbor, ground, top, front, right, back, left, width or height"

fn expect_end(edit input: Scanner, what: Str) fails Mistake {
  if input.skip_to_token() is not none { fail expected(input, what) }
}

fn expected(input: Scanner, what: Str) -> Mistake {
  found = input.rest.words().first() else return Mistake { message: "expected {what}" }
  Mistake { message: "expected {what}, but found `{found}`" }
}
