// Tries every starter style on boxes of any size.

import /core/geometry { Contact, Side }
import /facade { Block, Rules }
import ../helpers/lots { Lot, touching }
import ../helpers/starters { starter_styles, town }

type Across = i32 where 1 <= it <= 60_000

test "every style covers every box, and keeps its openings clear of a neighbor" (
  width: Across,
  height: Across,
  shared: (Across, Across),
  is_street: Bool,
  seed: u64,
) {
  rules = Rules.parse(town)
  contact = Contact { x: 0, y: 0, width: shared.0, height: shared.1 }
  lot = Lot {
    style: each(starter_styles),
    block: Block { width, depth: 9000, height },
    streets: if is_street { Side.all } else { [] },
    contacts: touching(Side.all, [contact]),
    seed,
  }

  for facade in lot.dress(rules) {
    expect facade.pieces.sum(piece => piece.rect.width * piece.rect.height)
      == facade.wall.width * height
    for piece in facade.pieces {
      expect piece.kind is :solid or piece.rect.x >= shared.0 or piece.rect.y >= shared.1
    }
  }
}
