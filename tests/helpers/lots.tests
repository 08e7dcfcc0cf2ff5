// The one way in which a test asks for a building:
//
//     Lot { style: "House", block, seed }.dress(rules)

import /core/geometry { Contact, Side }
import /facade { Block, Facade, Rules, default_max_steps }

// All that a caller says about a building. By default it stands alone, and its front is on the
// street.
pub data Lot {
  style: Text,
  block: Block,
  streets: List<Side> = [:front],
  contacts: List<(Side, Contact)> = [],
  seed: u64 = 1,
  max_steps: u32 = default_max_steps,
  is_mirrored: Bool = false,
}

// Returns the front, the right, the back and the left, in that order.
pub fn Lot.dress(self, rules: Rules) -> List<Facade> {
  from rules

  rules.generate(
    @style,
    @block,
    @seed,
    @max_steps,
    side => @streets.has(side),
    side => @contacts.filter(each => each.0 == side).map(each => each.1),
    @is_mirrored,
  )
}

// Returns the same lot, with its building asked for the other way round.
pub fn Lot.mirrored(self) -> Lot { Lot { ..self, is_mirrored: not @is_mirrored } }

// Returns a lot's `contacts`, with the same ones on each of some walls.
pub fn touching(sides: [Side], contacts: [Contact]) -> List<(Side, Contact)> {
  sides.flat_map(side => contacts.map(contact => (side, contact)))
}
