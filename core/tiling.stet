// Says why an expansion leaves no gap and no overlap. None of this runs.
part of expand

spec fn layers(pieces: [Piece], x: Int, y: Int) -> Int {
  pieces.count(piece => piece.rect.has(x, y))
}

// Whether a point is in the parts that the rule's current line has cut so far.
spec fn Frame.has_cut(self, x: Int, y: Int) -> Bool {
  line = @attempt else return false
  spot = @call.spot
  spot.has(x, y) and match line.option.split.axis {
    :columns => x < spot.x + spot.width - line.cutter.left
    :rows => y < spot.y + spot.height - line.cutter.left
  }
}

// Whether the pieces, with the part that's still open, cover exactly what the frame has cut.
spec fn Frame.is_filled_by(self, pieces: [Piece], open: Rect?) -> Bool {
  @first_piece <= pieces.size and every x: Int {
    every y: Int {
      layers(pieces, x, y) + Int(open is some(spot) and spot.has(x, y))
        == layers(pieces[..@first_piece], x, y) + Int(@has_cut(x, y))
    }
  }
}

// Whether each frame but the innermost is filled up to the spot of the next.
spec fn Expansion.has_sound_ancestors(self) -> Bool {
  (every frame in @frames { frame.first_piece <= @pieces.size })
    and (every i in 0..@frames.size {
      every j in i..@frames.size { @frames[i].first_piece <= @frames[j].first_piece }
    })
    and (@frames.size == 0
      or (@frames[0].first_piece == 0 and @frames[0].call.spot == @wall.whole()))
    and every i in 1..@frames.size {
      @frames[i - 1].is_filled_by(@pieces[..@frames[i].first_piece], @frames[i].call.spot)
    }
}

// Holds between steps with no part open, and within a step of the part that has just been cut.
spec fn Expansion.is_tiling(self, open: Rect?) -> Bool {
  @has_sound_ancestors() and match @frames.last() {
    some(frame) => frame.is_filled_by(@pieces, open)
    none => if open is some(spot) {
      @pieces.size == 0 and spot == @wall.whole()
    } else {
      tiles(@pieces, @wall.whole())
    }
  }
}
