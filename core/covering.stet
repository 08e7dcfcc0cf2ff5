// A wall's pieces, and what it means for them to cover it correctly.
//
// The claims in facade.stet, proved.stet and expand.stet are written in these terms. They're a
// check on the search, so they call none of it, and none of them runs.

import ./geometry { Contact, Rect, Wall }
import ./grammar { Call, Grammar, Kind, Mark }
import ./regions { Region, Within }
import ./split { Symbol }

// A labeled piece of a wall. The label is borrowed from the rules.
pub data Piece { label: Str, kind: Kind, rect: Rect, within: Within = Within {} }

// Whether the rules declare this piece, and allow it the size that it has.
pub spec fn Piece.is_declared(self, grammar: Grammar) -> Bool {
  any shape in grammar.shapes {
    shape.label == @label
      and shape.kind == @kind
      and shape.width.least <= @rect.width <= shape.width.most
      and shape.height.least <= @rect.height <= shape.height.most
  }
}

// Whether a neighbor stands behind any square millimeter of a door or a window.
pub spec fn Piece.is_blocked(self, contacts: [Contact]) -> Bool {
  @kind is :door | :window and any contact in contacts {
    any x: Int {
      any y: Int { contact.has(x, y) and @rect.has(x, y) }
    }
  }
}

// Whether each square millimeter of the area is in exactly one piece, and no other is in any.
pub spec fn tiles(pieces: [Piece], area: Rect) -> Bool {
  every x: Int {
    every y: Int {
      pieces.count(piece => piece.rect.has(x, y)) == Int(area.has(x, y))
    }
  }
}

// Whether its floor is a floor and its bay is a bay, and each has every square millimeter of it.
pub spec fn Piece.is_inside_its(self, regions: [Region]) -> Bool {
  (@within.floor is not some(floor) or @is_inside(regions, floor, :floor))
    and (@within.bay is not some(bay) or @is_inside(regions, bay, :bay))
}

spec fn Piece.is_inside(self, regions: [Region], at: Int, mark: Mark) -> Bool {
  regions.get(at) is some(region) and region.mark == mark and every x: Int {
    every y: Int { not @rect.has(x, y) or region.rect.has(x, y) }
  }
}

// Whether each floor and bay is covered exactly by the pieces that are said to be in it.
pub spec fn tiles_each(pieces: [Piece], regions: [Region]) -> Bool {
  every at, region in regions {
    every x: Int {
      every y: Int {
        pieces.count(piece => piece.within.is_in(region.mark, at) and piece.rect.has(x, y))
          == Int(region.rect.has(x, y))
      }
    }
  }
}

// Whether the style leads to this piece, only through lines whose conditions hold at their spots.
pub spec fn Piece.follows_from(self, grammar: Grammar, style: Size, wall: Wall) -> Bool {
  any index, shape in grammar.shapes {
    shape.label == @label and any depth: Depth {
      is_reached(:shape(index), @rect, depth.lines, grammar, style, wall)
    }
  }
}

// Whether the style leads to this piece's mirror image, on the mirror image of its wall.
pub spec fn Piece.follows_in_mirror(self, grammar: Grammar, style: Size, wall: Wall) -> Bool {
  @rect.x + @rect.width <= wall.width
    and Piece { ..self, rect: @rect.mirrored(wall.width) }.follows_from(
      grammar,
      style,
      wall.mirrored(),
    )
}

// Whether what began some way from the wall's left edge ends as far from its right edge.
spec fn mirrors(image: Rect, plain: Rect, wall_width: Int) -> Bool {
  image.x + image.width == wall_width - plain.x
    and (image.y, image.width, image.height) == (plain.y, plain.width, plain.height)
}

// Whether these are the same pieces, in the same floors and bays, with left and right exchanged.
pub spec fn mirrors_pieces(images: [Piece], plain: [Piece], wall_width: Int) -> Bool {
  images.size == plain.size and every at, image in images {
    mirrors(image.rect, plain[at].rect, wall_width)
      and image.label == plain[at].label
      and image.kind == plain[at].kind
      and image.within == plain[at].within
  }
}

// Whether these are the same floors and bays, with left and right exchanged. Numbers may differ.
pub spec fn mirrors_regions(images: [Region], plain: [Region], wall_width: Int) -> Bool {
  images.size == plain.size and every at, image in images {
    mirrors(image.rect, plain[at].rect, wall_width) and image.mark == plain[at].mark
  }
}

// A number of lines that has no limit, as an Int in an `any` would.
pub spec data Depth { lines: Int }

// Whether `depth` lines lead from the style, on the whole wall, to a symbol at a spot.
pub spec fn is_reached(
  symbol: Symbol,
  spot: Rect,
  depth: Int,
  grammar: Grammar,
  style: Size,
  wall: Wall,
) -> Bool {
  decreases depth

  if depth <= 0 { return symbol == :rule(style) and spot == wall.whole() }
  any outer: grammar.Call {
    is_reached(:rule(outer.rule), outer.spot, depth - 1, grammar, style, wall)
      and grammar.rules.get(outer.rule) is some(rule)
      and any option in rule.options {
        option.is_allowed(outer.spot, wall) and option.split.may_lay(symbol, spot, outer.spot)
      }
  }
}
