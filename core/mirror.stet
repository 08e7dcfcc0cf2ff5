// Flips a covered wall from left to right, and says why it's still covered exactly.

import ./covering { Piece, mirrors_pieces, mirrors_regions, tiles }
import ./geometry { Wall, contains }
import ./regions { Region, sits }

// Exchanges left and right on a wall that has been covered.
pub fn flip(edit pieces: [Piece], edit marked: [Region], wall: Wall) {
  proved require is_covered(wall, pieces, marked)

  claim is_covered(wall, pieces, marked)
  claim mirrors_pieces(pieces, old pieces, wall.width)
  claim mirrors_regions(marked, old marked, wall.width)

  for edit piece in pieces { piece.rect = piece.rect.mirrored(wall.width) }
  for edit region in marked { region.rect = region.rect.mirrored(wall.width) }
  proof image_tiles(pieces, old pieces, wall)
}

// What's known of a wall's pieces, floors and bays once it has been expanded.
pub spec fn is_covered(wall: Wall, pieces: [Piece], regions: [Region]) -> Bool {
  tiles(pieces, wall.whole())
    and (every piece in pieces { contains(wall.whole(), piece.rect) })
    and (every region in regions { contains(wall.whole(), region.rect) })
    and every piece in pieces { sits(piece.rect, piece.within, regions, regions.size) }
}

pub proof fn tiles_are_inside(pieces: [Piece], wall: Wall) {
  require tiles(pieces, wall.whole())

  claim every piece in pieces { contains(wall.whole(), piece.rect) } by {
    spec x = piece.rect.x + piece.rect.width - 1
    spec y = piece.rect.y + piece.rect.height - 1
    prove pieces.count(each => each.rect.has(x, y)) > 0
  }
}

// A point is in as many images as its own image is in pieces.
proof fn image_has_point(images: [Piece], plain: [Piece], width: Int, x: Int, across: Int, y: Int) {
  require mirrors_pieces(images, plain, width) and across == width - 1 - x
  decreases images.size

  claim images.count(piece => piece.rect.has(x, y))
    == plain.count(piece => piece.rect.has(across, y))

  if images.size > 0 {
    image_has_point(images[..images.size - 1], plain[..plain.size - 1], width, x, across, y)
  }
}

proof fn image_tiles(images: [Piece], plain: [Piece], wall: Wall) {
  require mirrors_pieces(images, plain, wall.width) and tiles(plain, wall.whole())

  claim tiles(images, wall.whole())

  prove every x: Int {
    every y: Int {
      images.count(piece => piece.rect.has(x, y)) == Int(wall.whole().has(x, y))
    }
  } by {
    spec across = wall.width - 1 - x
    image_has_point(images, plain, wall.width, x, across, y)
  }
}
