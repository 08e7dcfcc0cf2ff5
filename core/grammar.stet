// An artist's rules once they've been read, and what each of them asks of a spot.

import ./geometry { Axis, Length, Rect, Side, Wall }
import ./split { Split, Symbol }

pub data Grammar { shapes: List<Shape>, rules: List<Rule>, names: Map<Text, Symbol> }

pub fn Grammar.shape(self, index: Size) -> read Shape {
  @shapes.get(index) else panic("a Symbol comes from its grammar")
}

pub fn Grammar.rule(self, index: Size) -> read Rule {
  @rules.get(index) else panic("a Symbol comes from its grammar")
}

// Doors and windows are openings, so they're never placed against a neighbor.
pub type Kind = solid | window | door

// A range of lengths, which includes both ends.
pub data Span { least: Length, most: Length }

pub fn Span.has(self, length: Length) -> Bool { @least <= length <= @most }

// A piece as the artist declared it.
pub data Shape { label: Text, kind: Kind, width: Span, height: Span }

pub fn Shape.fits(self, spot: Rect, wall: Wall) -> Bool {
  @width.has(spot.width)
    and @height.has(spot.height)
    and (@kind is :solid or not wall.touches_neighbor(spot))
}

// What each spot is that a marked rule fills.
pub type Mark = floor | bay

// A rule that's `per` one of these prefers the same lines all over it, so that its windows match.
pub type Scope = building | floor | column

pub data Rule { name: Text, line: Size, mark: Mark?, scope: Scope?, options: List<Option> }

// In thousandths.
pub type Weight = Int where 1 <= it <= 2_147_483_647

// One line of a rule. An `else` line has no weight. A line that only names a piece or a rule is a
// split into one stretching part.
pub data Option { weight: Weight?, conditions: List<Condition>, split: Split }

pub spec fn Option.is_allowed(self, spot: Rect, wall: Wall) -> Bool {
  every condition in @conditions { condition.is_met(spot, wall) }
}

pub fn Option.applies(self, spot: Rect, wall: Wall) -> Bool {
  claim result == @is_allowed(spot, wall)

  @conditions.all(condition => condition.fact.holds(spot, wall) != condition.is_negated)
}

pub data Condition { fact: Fact, is_negated: Bool }

// What README.md says that a condition means. It calls none of the code that it's a check on.
pub spec fn Condition.is_met(self, spot: Rect, wall: Wall) -> Bool {
  is_so = match @fact {
    :street => wall.faces_street
    :neighbor => any contact in wall.contacts {
      any x: Int {
        any y: Int { contact.has(x, y) and spot.has(x, y) }
      }
    }
    :ground => spot.has(spot.x, 0)
    :top => spot.y + spot.height == wall.height
    :side(side) => wall.side == side
    :extent(:columns, span) => span.least <= spot.width <= span.most
    :extent(:rows, span) => span.least <= spot.height <= span.most
  }

  if @is_negated { not is_so } else { is_so }
}

pub type Fact = street | neighbor | ground | top | side(Side) | extent(Axis, Span)

fn Fact.holds(self, spot: Rect, wall: Wall) -> Bool {
  match self {
    :street => wall.faces_street
    :neighbor => wall.touches_neighbor(spot)
    :ground => spot.y == 0
    :top => spot.y + spot.height == wall.height
    :side(side) => wall.side == side
    :extent(axis, span) => span.has(spot.extent(axis))
  }
}

// A rule at a spot.
pub data Call { rule: Size, spot: Rect }

// Whether the line is one that a rule may choose at a spot.
pub spec fn Call.allows(self, option: Option, grammar: Grammar, wall: Wall) -> Bool {
  grammar.rules.get(@rule) is some(rule)
    and rule.options.has(option)
    and option.is_allowed(@spot, wall)
}
