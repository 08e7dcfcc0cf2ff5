// Says why an expansion leaves no gap and no overlap. None of this runs.
part of expand

spec fn layers(slots: [Slot], x: Int, y: Int) -> Int { slots.count(slot => slot.spot.has(x, y)) }

// Whether a point is in the parts that the rule's current line has cut so far.
spec fn Frame.has_cut(self, x: Int, y: Int) -> Bool {
  line = @attempt else return false
  spot = @call.spot
  spot.has(x, y) and match line.option.split.axis {
    :columns => x < spot.x + spot.width - line.cutter.left
    :rows => y < spot.y + spot.height - line.cutter.left
  }
}

// Whether the slots, with the part that's still open, cover exactly what the frame has cut.
spec fn Frame.is_filled_by(self, slots: [Slot], open: Rect?) -> Bool {
  @first_slot <= slots.size and every x: Int {
    every y: Int {
      layers(slots, x, y) + Int(open is some(spot) and spot.has(x, y))
        == layers(slots[..@first_slot], x, y) + Int(@has_cut(x, y))
    }
  }
}

// Whether the final pieces, these slots and the spot that's still open cover the wall exactly.
spec fn Expansion.is_filled_by(self, slots: [Slot], open: Rect?) -> Bool {
  every x: Int {
    every y: Int {
      @pieces.count(piece => piece.rect.has(x, y))
          + layers(slots, x, y)
          + Int(open is some(spot) and spot.has(x, y))
        == Int(@wall.whole().has(x, y))
    }
  }
}

// Whether the wall, and each frame but the innermost, is filled up to the spot of the next frame.
spec fn Expansion.has_sound_ancestors(self) -> Bool {
  (every frame in @frames { frame.first_slot <= @draft.size })
    and (every i in 0..@frames.size {
      every j in i..@frames.size { @frames[i].first_slot <= @frames[j].first_slot }
    })
    and (@frames.size == 0 or @is_filled_by(@draft[..@frames[0].first_slot], @frames[0].call.spot))
    and every i in 1..@frames.size {
      @frames[i - 1].is_filled_by(@draft[..@frames[i].first_slot], @frames[i].call.spot)
    }
}

// Holds between steps with no part open, and within a step of the part that has just been cut.
spec fn Expansion.is_tiling(self, open: Rect?) -> Bool {
  @has_sound_ancestors() and match @frames.last() {
    some(frame) => frame.is_filled_by(@draft, open)
    none => @is_filled_by(@draft, open)
  }
}
