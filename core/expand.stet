// Covers a wall with pieces, by expanding a rule until only pieces are left.
//
// A line fits a spot only if all that it leads to fits too, which is found out by trying it, and
// taking its pieces back if it doesn't. Parts don't depend on each other, so one that has been
// filled is never tried again. The rules in progress are kept in a list and not on the stack, which
// belongs to the caller and may be small.

part lineage, tiling

import ./choice { Candidate }
import ./effort
import ./geometry { Contact, Offset, Rect, Wall, max_length, meters }
import ./grammar { Grammar, Kind, Option }
import ./problem { Problem }
import ./split { Cutter, Symbol }

// A labeled piece of a wall. The label is borrowed from the rules.
pub data Piece { label: Str, kind: Kind, rect: Rect }

// Whether the rules declare this piece, and allow it the size that it has.
pub spec fn Piece.is_declared(self, grammar: Grammar) -> Bool {
  any shape in grammar.shapes {
    shape.label == @label
      and shape.kind == @kind
      and shape.width.least <= @rect.width <= shape.width.most
      and shape.height.least <= @rect.height <= shape.height.most
  }
}

// Whether a neighbor stands behind any square millimeter of a door or a window.
pub spec fn Piece.is_blocked(self, contacts: [Contact]) -> Bool {
  @kind is :door | :window and any contact in contacts {
    any x: Int {
      any y: Int { contact.has(x, y) and @rect.has(x, y) }
    }
  }
}

// Whether each square millimeter of the area is in exactly one piece, and no other is in any.
pub spec fn tiles(pieces: [Piece], area: Rect) -> Bool {
  every x: Int {
    every y: Int {
      pieces.count(piece => piece.rect.has(x, y)) == Int(area.has(x, y))
    }
  }
}

// Whether the style leads to this piece, only through lines whose conditions hold at their spots.
pub spec fn Piece.follows_from(self, grammar: Grammar, style: Size, wall: Wall) -> Bool {
  any index, shape in grammar.shapes {
    shape.label == @label and any depth: Size {
      is_reached(:shape(index), @rect, depth, grammar, style, wall)
    }
  }
}

// Whether `depth` lines lead from the style, on the whole wall, to a symbol at a spot.
spec fn is_reached(
  symbol: Symbol,
  spot: Rect,
  depth: Int,
  grammar: Grammar,
  style: Size,
  wall: Wall,
) -> Bool {
  decreases depth

  if depth <= 0 { return symbol == :rule(style) and spot == wall.whole() }
  any outer: Call {
    is_reached(:rule(outer.rule), outer.spot, depth - 1, grammar, style, wall)
      and grammar.rules.get(outer.rule) is some(rule)
      and any option in rule.options {
        option.is_allowed(outer.spot, wall) and option.split.may_lay(symbol, spot, outer.spot)
      }
  }
}

// A rule at a spot.
data Call { rule: Size, spot: Rect }

// A line that's being tried.
data Attempt { option: read Option, cutter: Cutter, parts_cut: Offset = 0 }
  where parts_cut + cutter.left <= max_length

// A rule that's being expanded.
data Frame {
  call: Call,
  key: u64,
  // Where this rule's entries begin in the lists of pieces and of untried lines.
  first_piece: Size,
  first_untried: Size,
  attempt: Attempt? = none,
  // The innermost rule that had nothing to offer, in the last line that got as far as a rule.
  dead_end: Call,
  // The position of the outermost frame that one of this rule's lines has come back around to.
  loops_to: Size? = none,
} where attempt is not some(line) or line.cutter.left <= call.spot.extent(line.option.split.axis)

fn Frame.note_loop(edit self, depth: Size) { @loops_to = min(depth, @loops_to else depth) }

// Why a wall wasn't covered. `no_fit` holds the last dead end.
type Stop = no_fit(Call) | endless(Call) | out_of_steps

type Expansion {
  grammar: read Grammar,
  style: Size,
  wall: Wall,
  seed: u64,
  steps_left: Size,
  frames: List<Frame> = [],
  untried: List<Candidate> = [],
  pieces: List<Piece> = [],
  // Calls that are known not to fit, whatever their key, with their dead ends. Without this, a
  // recursive rule could try every mix of floors before it found that no roof fits on any of them.
  misfits: Map<Call, Call> = Map(),
}
  claim every piece in @pieces {
    piece.is_declared(@grammar) and not piece.is_blocked(@wall.contacts)
  }
  // This is why `expand` ends.
  claim every method except [innermost] { @steps_left <= old @steps_left }

pub fn expand(grammar: Grammar, style: Size, wall: Wall, seed: u64, max_steps: Size) -> List<Piece>
    fails Problem {
  from grammar

  claim terminates
  claim if succeeds { tiles(result, wall.whole()) }
  claim if succeeds {
    every piece in result {
      piece.is_declared(grammar) and not piece.is_blocked(wall.contacts)
    }
  }

  claim if succeeds {
    every piece in result { piece.follows_from(grammar, style, wall) }
  }

  // The wall gets the steps that were asked for.
  claim before Expansion.run(started) { started.steps_left == max_steps }

  var expansion = Expansion { grammar, style, wall, seed, steps_left: max_steps }
  expansion.run() catch stop { fail expansion.explain(stop) }
  expansion.pieces
}

fn Expansion.run(edit self) fails Stop {
  require @frames.is_empty() and @untried.is_empty() and @pieces.is_empty()

  claim if succeeds { @frames.is_empty() and @is_tiling(none) and @is_lawful() }

  @enter(Call { rule: @style, spot: @wall.whole() }, choice.derive(@seed, Int(@wall.side)))
  while not @frames.is_empty() {
    decreases @steps_left

    // tiling.stet and lineage.stet say what these two mean.
    invariant @is_tiling(none) and @is_lawful()

    @spend(1)
    @step()
  }
}

fn Expansion.step(edit self) fails Stop {
  claim if succeeds and (old self).is_tiling(none) { @is_tiling(none) }
  claim if succeeds and (old self).is_lawful() { @is_lawful() }

  attempt = @innermost().attempt else return @try_next_line()
  if attempt.cutter.left == 0 { return @finish() }

  (symbol, spot, key) = @cut_next_part()
  match symbol {
    :rule(rule) => @descend(Call { rule, spot }, key)
    :shape(index) => @place(index, spot)
  }
}

fn Expansion.innermost(self) -> edit Frame { @frames.last() else panic("a rule is in progress") }

// Returns what goes in the next part of the line that's being tried, with its spot and its key.
fn Expansion.cut_next_part(edit self) -> (Symbol, Rect, u64) {
  require @frames.last() is some(last) and last.attempt is some(line) and line.cutter.left > 0

  claim if (old self).is_tiling(none) { @is_tiling(result.1) }
  claim if (old self).is_lawful() { @is_lawful() and @reaches(result.0, result.1) }
  claim @frames.size > 0

  edit frame = @innermost()
  edit attempt = frame.attempt else never
  axis = attempt.option.split.axis
  start = frame.call.spot.extent(axis) - attempt.cutter.left
  (part, size) = attempt.cutter.cut()
  attempt.parts_cut += 1
  spot = frame.call.spot.strip(axis, start, size)
  (part.symbol, spot, choice.derive(frame.key, attempt.parts_cut))
}

fn Expansion.place(edit self, index: Size, spot: Rect) fails Stop {
  claim if succeeds and (old self).is_tiling(spot) { @is_tiling(none) }
  claim if succeeds and (old self).is_lawful() and (old self).reaches(:shape(index), spot) {
    @is_lawful()
  }

  // An opening pays for its search through the contacts.
  claim if succeeds and @grammar.shapes.get(index) is some(placed) and placed.kind is not :solid {
    old @steps_left - @steps_left >= @wall.contacts.size / 64
  }

  shape = @grammar.shape(index)
  @spend(effort.to_place(shape, @wall))
  if not shape.fits(spot, @wall) { return @drop_line() }
  @pieces.push(Piece { label: shape.label, kind: shape.kind, rect: spot })
}

fn Expansion.descend(edit self, call: Call, key: u64) fails Stop {
  claim if succeeds and (old self).is_tiling(call.spot) { @is_tiling(none) }
  claim if succeeds and (old self).is_lawful() and (old self).reaches(:rule(call.rule), call.spot) {
    @is_lawful()
  }

  if @find_in_progress(call) is some(depth) {
    // The line has come back to a rule at the same spot, and so has got nowhere.
    @innermost().note_loop(depth)
    @drop_line()
  } else if @misfits.get(call) is some(dead_end) {
    @innermost().dead_end = dead_end
    @drop_line()
  } else {
    @enter(call, key)
  }
}

fn Expansion.find_in_progress(edit self, call: Call) -> Size? fails Stop {
  // Spots never grow, so the frames at this one are the innermost.
  for depth in reverse 0..@frames.size {
    if @frames[depth].call.spot != call.spot { break }
    if @frames[depth].call.rule == call.rule { return depth }
    @spend(1)
  }

  none
}

fn Expansion.enter(edit self, call: Call, key: u64) fails Stop {
  claim if succeeds and (old self).is_tiling(call.spot) { @is_tiling(none) }
  claim if succeeds and (old self).is_lawful() and (old self).reaches(:rule(call.rule), call.spot) {
    @is_lawful()
  }

  // Each `neighbor` condition pays for its search through the contacts.
  claim if succeeds and @grammar.rules.get(call.rule) is some(entered) {
    old @steps_left - @steps_left >= entered.options.sum(option => {
      option.conditions.sum(each => if each.fact is :neighbor {
        @wall.contacts.size / 64
      } else {
        0
      })
    })
  }

  rule = @grammar.rule(call.rule)
  @frames.push(Frame {
    call,
    key,
    first_piece: @pieces.size,
    first_untried: @untried.size,
    dead_end: call,
  })

  @spend(effort.to_enter(rule))
  for option in rule.options {
    @spend(1)
    for condition in option.conditions { @spend(effort.to_test(condition, @wall)) }
  }

  choice.line_up(edit @untried, rule, call.spot, @wall, choice.key_for(rule, @seed, key))
}

fn Expansion.try_next_line(edit self) fails Stop {
  require @frames.last() is some(last) and last.attempt is none

  claim if succeeds and (old self).is_tiling(none) { @is_tiling(none) }
  claim if succeeds and (old self).is_lawful() { @is_lawful() }

  if @untried.size <= @innermost().first_untried { return @give_up() }

  option = (@untried.pop() else never).option
  split = option.split
  @spend(split.parts.size)

  edit frame = @innermost()
  if split.cutter(frame.call.spot.extent(split.axis)) is some(cutter) {
    frame.attempt = Attempt { option, cutter }
  }
}

// The line that's being tried doesn't fit, so its pieces are taken back.
fn Expansion.drop_line(edit self) {
  claim if (old self).has_sound_ancestors() { @is_tiling(none) }
  claim if (old self).is_lawful() { @is_lawful() }

  edit frame = @innermost()
  frame.attempt = none
  @pieces.truncate(frame.first_piece)
}

// The innermost rule has filled its spot.
fn Expansion.finish(edit self) {
  require @frames.last() is some(last) and last.attempt is some(line) and line.cutter.left == 0

  claim if (old self).is_tiling(none) { @is_tiling(none) }
  claim if (old self).is_lawful() { @is_lawful() }

  frame = @frames.pop() else never
  @untried.truncate(frame.first_untried)
}

// None of the innermost rule's lines fits, so neither does the line that led to it.
fn Expansion.give_up(edit self) fails Stop {
  claim if succeeds and (old self).has_sound_ancestors() { @is_tiling(none) }
  claim if succeeds
      and (old self).is_lawful()
      and old @untried.size <= (old self).innermost().first_untried {
    @is_lawful()
  }

  frame = @frames.pop() else panic("a rule is in progress")

  // If it led back to itself, and to no rule further out that might still find a way out, then
  // going around forever is all that's left for it.
  if frame.loops_to == @frames.size { fail :endless(frame.call) }
  if @frames.is_empty() { fail :no_fit(frame.dead_end) }

  match frame.loops_to {
    // It might fit if it were reached another way, without that frame in progress.
    some(depth) => @innermost().note_loop(depth)
    none => @misfits[frame.call] = frame.dead_end
  }

  @innermost().dead_end = frame.dead_end
  @drop_line()
}

fn Expansion.spend(edit self, steps: Size) fails Stop {
  if steps > @steps_left { fail :out_of_steps }
  @steps_left -= steps
}

fn Expansion.explain(self, stop: Stop) -> Problem {
  match stop {
    :no_fit(dead_end) => @no_fit(dead_end)
    :endless(call) => @endless(call)
    :out_of_steps => @too_much_work()
  }
}

fn Expansion.no_fit(self, dead_end: Call) -> Problem {
  rule = @grammar.rule(dead_end.rule)
  message = "no line of rule {rule.name} fits {@describe(dead_end.spot)}"
  Problem { kind: :no_fit, message, rule: rule.name, line: rule.line }
}

fn Expansion.endless(self, call: Call) -> Problem {
  rule = @grammar.rule(call.rule)
  message = "rule {rule.name} recurses forever at {@describe(call.spot)}"
  Problem { kind: :endless_rule, message, rule: rule.name, line: rule.line }
}

// Blames the rule that's in progress the most times, since that's the one that recurses. If none
// does, that's the innermost.
fn Expansion.too_much_work(self) -> Problem {
  var counts = Map<Size, Int>()
  for frame in reverse @frames { counts.increment(frame.call.rule) }
  busiest = counts.entry_list().max_by(entry => entry.value) else panic("a rule is in progress")

  rule = @grammar.rule(busiest.key)
  message = "rule {rule.name} was still going on the {@wall.side.name} wall after max_steps steps"
  Problem { kind: :too_much_work, message, rule: rule.name, line: rule.line }
}

fn Expansion.describe(self, spot: Rect) -> Text {
  size = "{meters(spot.width)} x {meters(spot.height)} m"
  "the {size} spot at ({meters(spot.x)}, {meters(spot.y)}) on the {@wall.side.name} wall"
}
