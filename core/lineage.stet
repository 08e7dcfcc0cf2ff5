// Says why every piece comes from lines whose conditions hold. None of this runs.
part of expand

// Whether the style leads to each rule in progress, and that's trying a line of its own.
spec fn Expansion.has_lawful_frames(self) -> Bool {
  every frame in @frames {
    @reaches(:rule(frame.call.rule), frame.call.spot)
      and if frame.attempt is some(line) {
        frame.call.allows(line.option, @grammar, @wall)
          and every part in line.cutter.parts { line.option.split.parts.has(part) }
      }
  }
}

// Whether each untried line is allowed for the rule that will take it from the list.
spec fn Expansion.has_lawful_untried(self) -> Bool {
  (every frame in @frames { frame.first_untried <= @untried.size })
    and (every i in 0..@frames.size {
      every j in i..@frames.size { @frames[i].first_untried <= @frames[j].first_untried }
    })
    and every depth, frame in @frames {
      every at in frame.first_untried..@untried.size {
        if depth + 1 == @frames.size or at < @frames[depth + 1].first_untried {
          frame.call.allows(@untried[at].option, @grammar, @wall)
        }
      }
    }
}

spec fn Expansion.is_lawful(self) -> Bool {
  @has_lawful_frames()
    and @has_lawful_untried()
    and (every slot in @draft { @reaches(slot.symbol, slot.spot) })
    and every piece in @pieces { piece.follows_from(@grammar, @style, @wall) }
}

// Whether the style leads to a symbol at a spot.
spec fn Expansion.reaches(self, symbol: Symbol, spot: Rect) -> Bool {
  any depth: Depth {
    is_reached(symbol, spot, depth.lines, @grammar, @style, @wall)
  }
}

// What's reached through one more line is reached at a depth that's one greater.
proof fn reach_part(
  outer: Call,
  option: Option,
  symbol: Symbol,
  spot: Rect,
  grammar: Grammar,
  style: Size,
  wall: Wall,
) {
  require any depth: Depth {
    is_reached(:rule(outer.rule), outer.spot, depth.lines, grammar, style, wall)
  }

  require outer.allows(option, grammar, wall) and option.split.may_lay(symbol, spot, outer.spot)

  claim any depth: Depth { is_reached(symbol, spot, depth.lines, grammar, style, wall) }

  prove every depth: Depth {
    if is_reached(:rule(outer.rule), outer.spot, depth.lines, grammar, style, wall) {
      any deeper: Depth { is_reached(symbol, spot, deeper.lines, grammar, style, wall) }
    }
  } by {
    spec next = Depth { lines: max(depth.lines, 0) + 1 }
    prove is_reached(symbol, spot, next.lines, grammar, style, wall)
  }
}
