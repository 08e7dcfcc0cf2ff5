// Splits the walls of plain building blocks into floors, bays, doors and windows, by an artist's
// weighted rules and a seed.

// A panic would reach the artist's editor, so every index and every sum has to be proved.
must only panic explicitly

import ./core/covering { Piece, tiles, tiles_each }
import ./core/endless
import ./core/expand
import ./core/geometry { Contact, Length, Side, Wall }
import ./core/grammar { Grammar }
import ./core/notation
import ./core/problem { Problem }
import ./core/regions { Region }

// An artist's rules. They never change, so any number of threads may generate from them at once.
pub type Rules { grammar: Grammar }

// Reads rules. Bytes that aren't UTF-8 are harmless in a comment, and a mistake anywhere else.
export fn Rules.parse(text: [u8]) -> Rules fails Problem uses nothing {
  // No text hangs the editor.
  claim terminates

  grammar = notation.parse(text.utf8_lossy())
  endless.check(grammar)
  Rules { grammar }
}

// A plain box, in millimeters. The front and the back are `width` wide, and the others `depth`.
pub data Block { width: i32, depth: i32, height: i32 }

// A wall, the pieces that cover it, and its floors and bays. Labels and the names of rules last as
// long as the Rules do.
pub data Facade { wall: Wall, pieces: List<Piece>, regions: List<Region> }

// Enough for a wall with tens of thousands of windows.
export const default_max_steps: u32 = 2_000_000

// Covers a block's four walls, starting each from the rule that `style` names. Returns the front,
// the right, the back and the left, in that order. Each callback is asked about a wall once at
// most. `max_steps` limits the time and the memory that one wall can take.
//
// A mirrored building is the same design with left and right exchanged. The callbacks and the
// result are still about the walls as they stand in the city.
export fn Rules.generate(
  self,
  style: [u8],
  block: Block,
  seed: u64,
  max_steps: u32,
  faces_street: fn(Side) -> Bool,
  contacts: fn(Side) -> List<Contact>,
  is_mirrored: Bool = false,
) -> List<Facade> fails Problem uses nothing {
  from self

  // These are the block's own walls.
  claim if succeeds {
    result.size == 4 and every at, facade in result { is_wall_of(facade.wall, block, Side.all[at]) }
  }

  // Each wall has the surroundings that the callbacks give for it.
  claim if succeeds {
    every facade in result {
      facade.wall.faces_street == faces_street(facade.wall.side)
        and facade.wall.contacts == contacts(facade.wall.side)
    }
  }

  // No contact is let through that was measured from the wrong end, and so would cover nothing.
  claim if succeeds {
    every facade in result {
      every contact in facade.wall.contacts { contact.width >= 0 and contact.height >= 0 }
    }
  }

  // **Covered exactly.**
  claim if succeeds {
    every facade in result { tiles(facade.pieces, facade.wall.whole()) }
  }

  // **Never squashed.**
  claim if succeeds {
    every facade in result {
      every piece in facade.pieces { piece.is_declared(@grammar) }
    }
  }

  // **Never into the neighbor.**
  claim if succeeds {
    every facade in result {
      every piece in facade.pieces { not piece.is_blocked(contacts(facade.wall.side)) }
    }
  }

  // **Only lines whose conditions hold.**
  claim if succeeds {
    @grammar.names.get(style.utf8_lossy()) is some(:rule(first)) and every facade in result {
      every piece in facade.pieces {
        if is_mirrored {
          piece.follows_in_mirror(@grammar, first, facade.wall)
        } else {
          piece.follows_from(@grammar, first, facade.wall)
        }
      }
    }
  }

  // **Inside its own floor and bay.**
  claim if succeeds {
    every facade in result {
      every piece in facade.pieces { piece.is_inside_its(facade.regions) }
    }
  }

  // **Each floor and bay is covered exactly by its own pieces.**
  claim if succeeds {
    every facade in result { tiles_each(facade.pieces, facade.regions) }
  }

  // Each wall is just what `expand` makes of it, so the law in proved.stet holds of all four.
  claim if succeeds {
    @grammar.names.get(style.utf8_lossy()) is some(:rule(first)) and every facade in result {
      (facade.pieces, facade.regions)
        == expand.expand(@grammar, first, facade.wall, seed, max_steps, is_mirrored)
    }
  }

  // Each wall gets the caller's limit.
  claim before expand.expand(_, _, _, _, limit, _) { limit == max_steps }

  rule = @find_style(style.utf8_lossy())
  (width, depth, height) = (dimension(block.width), dimension(block.depth), dimension(block.height))

  var facades = List<Facade>()
  for side in Side.all {
    wall = Wall {
      side,
      width: if side is :front | :back { width } else { depth },
      height,
      faces_street: faces_street(side),
      contacts: contacts(side),
    }

    check_contacts(wall)
    (pieces, regions) = expand.expand(@grammar, rule, wall, seed, max_steps, is_mirrored)
    facades.push(Facade { wall, pieces, regions })
  }

  facades
}

spec fn is_wall_of(wall: Wall, block: Block, side: Side) -> Bool {
  wall.side == side
    and wall.height == block.height
    and wall.width == if side is :left | :right { block.depth } else { block.width }
}

fn Rules.find_style(self, name: Str) -> Size fails Problem {
  if @grammar.names.get(name) is some(:rule(rule)) { return rule }
  fail Problem { kind: :unknown_style, message: "no rule is named `{name}`", rule: name }
}

fn dimension(millimeters: i32) -> Length fails Problem {
  message = "a block can't be {millimeters} mm across"
  Length.of(millimeters) else fail Problem { kind: :bad_geometry, message }
}

// A contact with a negative size would cover nothing, and so let a door through. It's what a caller
// gets by measuring from the wrong end of the wall.
fn check_contacts(wall: Wall) fails Problem {
  if wall.contacts.any(contact => contact.width < 0 or contact.height < 0) {
    message = "a contact on the {wall.side.name} wall has a negative size"
    fail Problem { kind: :bad_geometry, message }
  }
}
