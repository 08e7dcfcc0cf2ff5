// Says why each floor and bay has just the pieces that lie in it. None of this runs.
part of expand

// Whether all of a rectangle is in the parts that the rule's current line has cut so far.
spec fn Frame.has_cut_all(self, rect: Rect) -> Bool {
  line = @attempt else return false
  spot = @call.spot
  contains(spot, rect) and match line.option.split.axis {
    :columns => rect.x + rect.width <= spot.x + spot.width - line.cutter.left
    :rows => rect.y + rect.height <= spot.y + spot.height - line.cutter.left
  }
}

// Whether each rule in progress sits among the regions that came before its lines, and has cut the
// spots of the regions and the rules that came after.
spec fn Expansion.has_nested_frames(self) -> Bool {
  (every frame in @frames {
    sits(frame.call.spot, frame.within, @regions, frame.first_region)
  })
    and (every frame in @frames {
      every at in frame.first_region..@regions.size { frame.has_cut_all(@regions[at].rect) }
    })
    and every i in 0..@frames.size {
      every j in i + 1..@frames.size {
        @frames[i].first_region <= @frames[j].first_region
          and @frames[i].has_cut_all(@frames[j].call.spot)
      }
    }
}

// Whether any line can be taken back without taking a region from a slot or a piece that stays.
spec fn Expansion.keeps_its_regions(self) -> Bool {
  every frame in @frames {
    (every at, slot in @draft {
      at >= frame.first_slot or is_among(slot.within, frame.first_region)
    }) and every piece in @pieces { is_among(piece.within, frame.first_region) }
  }
}

spec fn Expansion.is_nested(self) -> Bool {
  @has_nested_frames()
    and @keeps_its_regions()
    and (every region in @regions { contains(@wall.whole(), region.rect) })
    and (every slot in @draft { sits(slot.spot, slot.within, @regions, @regions.size) })
    and every piece in @pieces { sits(piece.rect, piece.within, @regions, @regions.size) }
}

// Holds within a step, of the part that has just been cut.
spec fn Expansion.awaits(self, spot: Rect, within: Within) -> Bool {
  @is_tiling(spot)
    and @is_nested()
    and sits(spot, within, @regions, @regions.size)
    and every frame in @frames { frame.has_cut_all(spot) }
}

// Nothing that came before a rule in progress is in its spot, and that's on the wall.
proof fn frame_is_vacant(expansion: Expansion, depth: Int, x: Int, y: Int) {
  require expansion.has_sound_ancestors() and 0 <= depth < expansion.frames.size
  decreases depth

  claim expansion.pieces.count(piece => piece.rect.has(x, y))
      + layers(expansion.draft[..expansion.frames[depth].first_slot], x, y)
      + Int(expansion.frames[depth].call.spot.has(x, y))
    <= Int(expansion.wall.whole().has(x, y))

  if depth > 0 { frame_is_vacant(expansion, depth - 1, x, y) }
}

proof fn point_is_vacant(expansion: Expansion, spot: Rect, x: Int, y: Int) {
  require expansion.is_tiling(spot) and spot.has(x, y)

  claim expansion.wall.whole().has(x, y)
  claim every piece in expansion.pieces { not piece.rect.has(x, y) }
  claim every slot in expansion.draft { not slot.spot.has(x, y) }

  if expansion.frames.size > 0 { frame_is_vacant(expansion, expansion.frames.size - 1, x, y) }
}

// So a new floor or bay in the open spot takes in nothing that's there already.
proof fn spot_is_vacant(expansion: Expansion, spot: Rect) {
  require expansion.is_tiling(spot)

  claim contains(expansion.wall.whole(), spot)
  claim every piece in expansion.pieces { are_apart(spot, piece.rect) }
  claim every slot in expansion.draft { are_apart(spot, slot.spot) }

  point_is_vacant(expansion, spot, spot.x + spot.width - 1, spot.y + spot.height - 1)
  prove every piece in expansion.pieces { are_apart(spot, piece.rect) } by {
    spec x = max(spot.x, piece.rect.x)
    spec y = max(spot.y, piece.rect.y)
    if spot.has(x, y) { point_is_vacant(expansion, spot, x, y) }
  }

  prove every slot in expansion.draft { are_apart(spot, slot.spot) } by {
    spec x = max(spot.x, slot.spot.x)
    spec y = max(spot.y, slot.spot.y)
    if spot.has(x, y) { point_is_vacant(expansion, spot, x, y) }
  }
}

// On a wall that's covered exactly, so is a region that no other piece reaches into.
proof fn regions_are_tiled(pieces: [Piece], regions: [Region], whole: Rect) {
  require tiles(pieces, whole)
  require every region in regions { contains(whole, region.rect) }
  require every piece in pieces { sits(piece.rect, piece.within, regions, regions.size) }

  claim every piece in pieces { piece.is_inside_its(regions) }
  claim tiles_each(pieces, regions)
}
