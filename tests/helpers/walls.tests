// What tests read from a finished wall.

import /core/covering { Piece }
import /core/geometry { Rect, meters }
import /core/grammar { Mark }
import /core/regions { Region, Within }
import /facade { Facade }

pub fn doors(facade: Facade) -> List<Piece> { facade.pieces.filter(piece => piece.kind is :door) }

pub fn windows(facade: Facade) -> List<Piece> {
  facade.pieces.filter(piece => piece.kind is :window)
}

// Returns where the pieces with this label are.
pub fn rects(facade: Facade, label: Str) -> List<Rect> {
  facade.pieces.filter(piece => piece.label == label).map(piece => piece.rect)
}

pub fn count(facade: Facade, label: Str) -> Int { rects(facade, label).size }

// Returns the height at which each piece with this label begins.
pub fn heights_of(facade: Facade, label: Str) -> List<Int> {
  rects(facade, label).map(rect => Int(rect.y))
}

// Returns a wall's pieces, without their floors and bays.
pub fn bare_pieces(facade: Facade) -> List<Piece> {
  facade.pieces.map(piece => Piece { ..piece, within: Within {} })
}

// Returns the bare pieces that begin at a height or above it.
pub fn pieces_from(facade: Facade, bottom: Int) -> List<Piece> {
  bare_pieces(facade).filter(piece => piece.rect.y >= bottom)
}

// Returns a wall's floors, or its bays, from the bottom up and then from the left.
pub fn marked(facade: Facade, mark: Mark) -> List<Region> {
  facade.regions
    .filter(region => region.mark == mark)
    .sorted_by(region => (region.rect.y, region.rect.x))
}

// Returns the number of the floor that a piece is in.
pub fn floor_of(facade: Facade, piece: Piece) -> Int? {
  facade.regions[try piece.within.floor].number
}

pub fn door_floors(facade: Facade) -> List<Int?> {
  doors(facade).map(door => floor_of(facade, door))
}

// Gives a floor or a bay in meters, as in "Story 1: 6.5x3 at 0,3".
pub fn describe(region: Region) -> Text {
  Rect { x, y, width, height } = region.rect
  "{region.rule} {region.number}: {meters(width)}x{meters(height)} at {meters(x)},{meters(y)}"
}

// Describes the floor and the bay of the piece whose corner is at (x, y).
pub fn home_of(facade: Facade, x: Int, y: Int) -> List<Text> {
  piece = facade.pieces.first_where(each => each.rect.x == x and each.rect.y == y)
    else panic("a piece begins there")
  Mark.all.map(mark => piece.within.get(mark).map(at => describe(facade.regions[at])) else "none")
}
