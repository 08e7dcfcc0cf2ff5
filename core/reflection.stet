// Says why a wall that has been flipped is still covered exactly. None of this runs.
part of expand

// What's known of a wall's pieces, floors and bays once it has been expanded.
spec fn is_covered(wall: Wall, pieces: [Piece], regions: [Region]) -> Bool {
  tiles(pieces, wall.whole())
    and (every piece in pieces { contains(wall.whole(), piece.rect) })
    and (every region in regions { contains(wall.whole(), region.rect) })
    and every piece in pieces { sits(piece.rect, piece.within, regions, regions.size) }
}

proof fn tiles_are_inside(pieces: [Piece], wall: Wall) {
  require tiles(pieces, wall.whole())

  claim every piece in pieces { contains(wall.whole(), piece.rect) } by {
    spec x = piece.rect.x + piece.rect.width - 1
    spec y = piece.rect.y + piece.rect.height - 1
    prove pieces.count(each => each.rect.has(x, y)) > 0
  }
}

// A point is in as many images as its own image is in pieces.
proof fn image_has_point(images: [Piece], plain: [Piece], width: Int, x: Int, across: Int, y: Int) {
  require mirrors_pieces(images, plain, width) and across == width - 1 - x
  decreases images.size

  claim images.count(piece => piece.rect.has(x, y))
    == plain.count(piece => piece.rect.has(across, y))

  if images.size > 0 {
    image_has_point(images[..images.size - 1], plain[..plain.size - 1], width, x, across, y)
  }
}

proof fn image_tiles(images: [Piece], plain: [Piece], wall: Wall) {
  require mirrors_pieces(images, plain, wall.width) and tiles(plain, wall.whole())

  claim tiles(images, wall.whole())

  prove every x: Int {
    every y: Int {
      images.count(piece => piece.rect.has(x, y)) == Int(wall.whole().has(x, y))
    }
  } by {
    spec across = wall.width - 1 - x
    image_has_point(images, plain, wall.width, x, across, y)
  }
}
