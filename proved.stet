// A law that compares two calls. It's here to be proved, and nothing calls it.

import ./core/covering { mirrors_pieces, mirrors_regions }
import ./core/expand { expand }
import ./core/geometry { Wall }
import ./core/grammar { Grammar }

// **An exact mirror image.** A mirrored wall has the pieces, the floors and the bays that its
// mirror image has in the plain building, with left and right exchanged. It never fails where that
// one succeeds.
pub fn mirrored_is_exact(
  grammar: Grammar,
  style: Size,
  wall: Wall,
  seed: u64,
  steps: Size,
) -> ProofOnly<Bool> {
  claim if succeeds { result }

  plain = expand(grammar, style, wall.mirrored(), seed, steps, is_mirrored: false)
  image = expand(grammar, style, wall, seed, steps, is_mirrored: true) catch _ {
    return proof_only(false)
  }

  proof_only(
    mirrors_pieces(image.0, plain.0, wall.width) and mirrors_regions(image.1, plain.1, wall.width)
  )
}
