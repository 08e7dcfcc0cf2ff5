// Covers a wall with pieces, by expanding a rule until only pieces are left.
//
// A line fits a spot only if all that it leads to fits too, which is found out by trying it, and
// taking its parts back if it doesn't. What was learned isn't taken back. If another line brings a
// rule to the same spot, then either that line fails at once, or the rule is known to fit, and is
// put off until no line around it can be taken back.
//
// The rules in progress are kept in a list and not on the stack, which belongs to the caller and
// may be small.
//
// covering.stet says what a correct wall is, and this module's parts say why the search gives one.

part lineage, nesting, tiling

import ./blame
import ./choice { Candidate }
import ./covering { Depth, Piece, is_reached, tiles, tiles_each }
import ./effort
import ./geometry { Offset, Rect, Wall, are_apart, contains, max_length }
import ./grammar { Call, Grammar, Option }
import ./mirror
import ./problem { Problem }
import ./regions { Region, RegionIndex, Within, is_among, sits }
import ./split { Cutter, Symbol }
import ./stop { Stop }
import ./trail { EntryIndex, Trail }

// Whether a rule fits a spot, whatever its key. `misfit` holds the dead end.
type Verdict = fits | misfit(Call)

// A part that has been cut, with what goes in it and the key that a rule there chooses by.
data Slot {
  symbol: Symbol,
  spot: Rect,
  key: u64,
  within: Within,
  // A rule that's put off is expanded after the one that led to it has ended. This keeps that one's
  // entry, so that the steps still count toward it, and a runaway can't hide by being put off.
  put_off_by: EntryIndex? = none,
}

// A line that's being tried.
data Attempt { option: read Option, cutter: Cutter, parts_cut: Offset = 0 }
  where parts_cut + cutter.left <= max_length

// A rule that's being expanded.
data Frame {
  call: Call,
  key: u64,
  // A marked rule is inside its own floor or bay.
  within: Within,
  // Where the entries for this rule's lines begin in `draft`, `regions`, `filled` and `untried`.
  first_slot: Size,
  first_region: Size,
  first_filled: Size,
  first_untried: Size,
  attempt: Attempt? = none,
  // The innermost rule that had nothing to offer, in the last line that got as far as a rule.
  dead_end: Call,
  // Where this call is in `unsettled`, and where the first is that its lines have come back to.
  position: Size,
  loops_to: Size? = none,
} where attempt is not some(line) or line.cutter.left <= call.spot.extent(line.option.split.axis)

fn Frame.note_loop(edit self, position: Size) { @loops_to = min(position, @loops_to else position) }

type Expansion {
  grammar: read Grammar,
  style: Size,
  wall: Wall,
  seed: u64,
  steps_left: Size,
  trail: Trail,
  frames: List<Frame> = [],
  // The calls in progress, and those that got no further than coming back to one. None of these is
  // entered again, or rules that lead to each other at one spot would be tried in every order.
  unsettled: List<Call> = [],
  untried: List<Candidate> = [],
  // Slots that are known to fit, in order. Each has a piece, or a rule that has been put off.
  draft: List<Slot> = [],
  // The pieces that are final, from the wall's last one backward.
  pieces: List<Piece> = [],
  // The floors and bays so far. One is added as its rule is entered, and taken back with the line
  // that led to it.
  regions: List<Region> = [],
  // Without these, a recursive rule's work could double with each floor. It could try every mix of
  // floors under a roof that never fits, or build them all again for each line of the floor above.
  verdicts: Map<Call, Verdict> = Map(),
  // Calls that have fit. One can only come up again once it's taken back, so most need no verdict.
  filled: List<Call> = [],
}
  claim every slot in @draft {
    if slot.symbol is :shape(index) {
      @grammar.shapes.get(index) is some(shape) and shape.fits(slot.spot, @wall)
    }
  }
  claim every piece in @pieces {
    piece.is_declared(@grammar) and not piece.is_blocked(@wall.contacts)
  }
  // This is why `expand` ends.
  claim every method except [innermost] { @steps_left <= old @steps_left }

// Returns the wall's pieces, and the floors and bays that they're in. The rules describe the plain
// building, so for a mirrored one they cover the wall's mirror image, which is then flipped back.
pub fn expand(
  grammar: Grammar,
  style: Size,
  wall: Wall,
  seed: u64,
  max_steps: Size,
  is_mirrored: Bool = false,
) -> (List<Piece>, List<Region>) fails Problem {
  from grammar

  claim terminates
  claim if succeeds { tiles(result.0, wall.whole()) }
  claim if succeeds {
    every piece in result.0 {
      piece.is_declared(grammar) and not piece.is_blocked(wall.contacts)
    }
  }

  claim if succeeds {
    every piece in result.0 {
      if is_mirrored {
        piece.follows_in_mirror(grammar, style, wall)
      } else {
        piece.follows_from(grammar, style, wall)
      }
    }
  }

  claim if succeeds {
    tiles_each(result.0, result.1) and every piece in result.0 { piece.is_inside_its(result.1) }
  }

  // The wall gets the steps that were asked for.
  claim before Expansion.run(started) { started.steps_left == max_steps }

  plain_wall = if is_mirrored { wall.mirrored() } else { wall }
  var expansion = Expansion {
    grammar,
    style,
    wall: plain_wall,
    seed,
    steps_left: max_steps,
    trail: Trail(max_steps),
  }

  expansion.reserve()
  expansion.run() catch plain_stop {
    // The artist is told of the wall and the spot as they would be in the finished building.
    real_stop = if is_mirrored { plain_stop.mirrored(wall.width) } else { plain_stop }
    fail real_stop.explain(grammar, wall.side)
  }

  var pieces = take expansion.pieces, marked = take expansion.regions
  pieces.reverse()
  proof mirror.tiles_are_inside(pieces, wall)
  if is_mirrored { mirror.flip(edit pieces, edit marked, wall) }
  regions.number(edit marked)
  proof regions_are_tiled(pieces, marked, wall.whole())
  (pieces, marked)
}

// Makes room for a house's wall, which would spend a tenth of its time on growing these lists.
fn Expansion.reserve(edit self) {
  @frames.reserve(16)
  @unsettled.reserve(16)
  @untried.reserve(16)
  @draft.reserve(128)
  @regions.reserve(32)
  @filled.reserve(64)
}

fn Expansion.run(edit self) fails Stop {
  require @frames.is_empty() and @untried.is_empty() and @draft.is_empty() and @pieces.is_empty()
  require @regions.is_empty()

  claim if succeeds {
    @frames.is_empty() and @draft.is_empty() and @is_tiling(none) and @is_lawful() and @is_nested()
  }

  key = choice.derive(@seed, Int(@wall.side))
  @draft.push(Slot { symbol: :rule(@style), spot: @wall.whole(), key, within: Within {} })

  // No rule is in progress here, so nothing in the draft can be taken back.
  while @draft.pop() is some(slot) {
    decreases (@steps_left, @draft.size)

    // tiling.stet, lineage.stet and nesting.stet say what these three mean.
    invariant @frames.is_empty() and @is_tiling(none) and @is_lawful() and @is_nested()

    match slot.symbol {
      :rule(rule) => {
        @trail.resume(slot.put_off_by)
        @fill(Call { rule, spot: slot.spot }, slot.key, slot.within)
        @pieces.reserve(@draft.size)
      }
      :shape(index) => {
        shape = @grammar.shape(index)
        @pieces.push(Piece {
          label: shape.label,
          kind: shape.kind,
          rect: slot.spot,
          within: slot.within,
        })
      }
    }
  }
}

// Adds slots to the draft that cover the call's spot.
fn Expansion.fill(edit self, call: Call, key: u64, within: Within) fails Stop {
  claim if succeeds { @frames.is_empty() and @steps_left < old @steps_left }
  claim if succeeds and (old self).is_tiling(call.spot) { @is_tiling(none) }
  claim if succeeds and (old self).is_lawful() and (old self).reaches(:rule(call.rule), call.spot) {
    @is_lawful()
  }

  claim if succeeds and (old self).awaits(call.spot, within) { @is_nested() }

  @enter(call, key, within)
  while not @frames.is_empty() {
    decreases @steps_left

    @spend(1)
    @step()
  }
}

fn Expansion.step(edit self) fails Stop {
  claim if succeeds and (old self).is_tiling(none) { @is_tiling(none) }
  claim if succeeds and (old self).is_lawful() { @is_lawful() }
  claim if succeeds and (old self).is_tiling(none) and (old self).is_nested() { @is_nested() }

  attempt = @innermost().attempt else return @try_next_line()
  if attempt.cutter.left == 0 { return @finish() }

  slot = @cut_next_part()
  match slot.symbol {
    :rule(rule) => @descend(Call { rule, spot: slot.spot }, slot.key, slot.within)
    :shape(index) => @place(index, slot.spot, slot.key, slot.within)
  }
}

fn Expansion.innermost(self) -> edit Frame { @frames.last() else panic("a rule is in progress") }

// Returns the next part of the line that's being tried.
fn Expansion.cut_next_part(edit self) -> Slot {
  require @frames.last() is some(last) and last.attempt is some(line) and line.cutter.left > 0

  claim if (old self).is_tiling(none) { @is_tiling(result.spot) }
  claim if (old self).is_lawful() { @is_lawful() and @reaches(result.symbol, result.spot) }
  claim if (old self).is_tiling(none) and (old self).is_nested() {
    @awaits(result.spot, result.within)
  }

  claim @frames.size > 0

  edit frame = @innermost()
  edit attempt = frame.attempt else never
  axis = attempt.option.split.axis
  start = frame.call.spot.extent(axis) - attempt.cutter.left
  (part, size) = attempt.cutter.cut()
  attempt.parts_cut += 1
  spot = frame.call.spot.strip(axis, start, size)
  prove if (old self).is_lawful() { @reaches(part.symbol, spot) } by {
    reach_part(frame.call, attempt.option, part.symbol, spot, @grammar, @style, @wall)
  }

  Slot {
    symbol: part.symbol,
    spot,
    key: choice.derive(frame.key, attempt.parts_cut),
    within: frame.within,
  }
}

fn Expansion.place(edit self, index: Size, spot: Rect, key: u64, within: Within) fails Stop {
  claim if succeeds and (old self).is_tiling(spot) { @is_tiling(none) }
  claim if succeeds and (old self).is_lawful() and (old self).reaches(:shape(index), spot) {
    @is_lawful()
  }

  claim if succeeds and (old self).awaits(spot, within) { @is_nested() }

  // An opening pays for its search through the contacts.
  claim if succeeds and @grammar.shapes.get(index) is some(placed) and placed.kind is not :solid {
    old @steps_left - @steps_left >= @wall.contacts.size / 64
  }

  shape = @grammar.shape(index)
  @spend(effort.to_place(shape, @wall))
  if not shape.fits(spot, @wall) { return @drop_line() }
  @draft.push(Slot { symbol: :shape(index), spot, key, within })
}

fn Expansion.descend(edit self, call: Call, key: u64, within: Within) fails Stop {
  claim if succeeds and (old self).is_tiling(call.spot) { @is_tiling(none) }
  claim if succeeds and (old self).is_lawful() and (old self).reaches(:rule(call.rule), call.spot) {
    @is_lawful()
  }

  claim if succeeds and (old self).awaits(call.spot, within) { @is_nested() }

  if @find_unsettled(call) is some(position) {
    // The line has come back to a rule at the same spot, and so has got nowhere.
    @innermost().note_loop(position)
    return @drop_line()
  }

  match @verdicts.get(call) {
    some(:misfit(dead_end)) => {
      @innermost().dead_end = dead_end
      @drop_line()
    }
    // One that gets the whole spot can't be put off, since it may only have fit by way of a rule
    // that's now in progress there.
    some(:fits) if call.spot != @innermost().call.spot => {
      put_off_by = @trail.current
      @draft.push(Slot { symbol: :rule(call.rule), spot: call.spot, key, within, put_off_by })
    }
    else => @enter(call, key, within)
  }
}

fn Expansion.find_unsettled(edit self, call: Call) -> Size? fails Stop {
  // Spots never grow, so the calls at this one are the last.
  for position in reverse 0..@unsettled.size {
    if @unsettled[position].spot != call.spot { break }
    if @unsettled[position].rule == call.rule { return position }
    @spend(1)
  }

  none
}

fn Expansion.enter(edit self, call: Call, key: u64, outer: Within) fails Stop {
  claim if succeeds and (old self).is_tiling(call.spot) { @is_tiling(none) }
  claim if succeeds and (old self).is_lawful() and (old self).reaches(:rule(call.rule), call.spot) {
    @is_lawful()
  }

  claim if succeeds and (old self).awaits(call.spot, outer) { @is_nested() }

  // Each `neighbor` condition pays for its search through the contacts.
  claim if succeeds and @grammar.rules.get(call.rule) is some(entered) {
    old @steps_left - @steps_left >= entered.options.sum(option => {
      option.conditions.sum(each => if each.fact is :neighbor {
        @wall.contacts.size / 64
      } else {
        0
      })
    })
  }

  rule = @grammar.rule(call.rule)
  var within = outer

  // A floor inside a floor doesn't count, and nor does a bay inside a bay.
  if rule.mark is some(mark) and outer.get(mark) is none {
    proof if @is_tiling(call.spot) { spot_is_vacant(self, call.spot) }
    index =
      RegionIndex.of(@regions.size) else panic("each region takes a step, and steps have 32 bits")
    within = outer.entering(mark, index)
    @regions.push(Region { mark, rule: rule.name, rect: call.spot, floor: outer.floor })
  }

  @frames.push(Frame {
    call,
    key,
    within,
    first_slot: @draft.size,
    first_region: @regions.size,
    first_filled: @filled.size,
    first_untried: @untried.size,
    dead_end: call,
    position: @unsettled.size,
  })

  @unsettled.push(call)
  @trail.enter(call.rule, @steps_left)

  @spend(effort.to_enter(rule))
  for option in rule.options {
    @spend(1)
    for condition in option.conditions { @spend(effort.to_test(condition, @wall)) }
  }

  choice_key = choice.key_for(rule, @seed, key, @wall.side, within, @regions)
  choice.line_up(edit @untried, rule, call.spot, @wall, choice_key)
}

fn Expansion.try_next_line(edit self) fails Stop {
  require @frames.last() is some(last) and last.attempt is none

  claim if succeeds and (old self).is_tiling(none) { @is_tiling(none) }
  claim if succeeds and (old self).is_lawful() { @is_lawful() }
  claim if succeeds and (old self).has_sound_ancestors() and (old self).is_nested() { @is_nested() }

  if @untried.size <= @innermost().first_untried { return @give_up() }

  option = (@untried.pop() else never).option
  split = option.split
  @spend(split.parts.size)

  edit frame = @innermost()
  if split.cutter(frame.call.spot.extent(split.axis)) is some(cutter) {
    frame.attempt = Attempt { option, cutter }
  }
}

// The line that's being tried doesn't fit, so its slots, floors and bays are taken back.
fn Expansion.drop_line(edit self) {
  claim if (old self).has_sound_ancestors() { @is_tiling(none) }
  claim if (old self).is_lawful() { @is_lawful() }
  claim if (old self).is_nested() { @is_nested() }

  edit frame = @innermost()
  frame.attempt = none
  @draft.truncate(frame.first_slot)
  @regions.truncate(frame.first_region)
  for at in frame.first_filled..@filled.size { @verdicts[@filled[at]] = :fits }
  @filled.truncate(frame.first_filled)
}

// The innermost rule has filled its spot.
fn Expansion.finish(edit self) {
  require @frames.last() is some(last) and last.attempt is some(line) and line.cutter.left == 0

  claim if (old self).is_tiling(none) { @is_tiling(none) }
  claim if (old self).is_lawful() { @is_lawful() }
  claim if (old self).is_nested() { @is_nested() }

  frame = @frames.pop() else never
  @trail.leave(@steps_left)
  @untried.truncate(frame.first_untried)
  @unsettled.truncate(frame.position)
  @filled.push(frame.call)
}

// None of the innermost rule's lines fits, so neither does the line that led to it.
fn Expansion.give_up(edit self) fails Stop {
  claim if succeeds and (old self).has_sound_ancestors() { @is_tiling(none) }
  claim if succeeds
      and (old self).is_lawful()
      and old @untried.size <= (old self).innermost().first_untried {
    @is_lawful()
  }

  claim if succeeds and (old self).is_nested() { @is_nested() }

  frame = @frames.pop() else panic("a rule is in progress")
  @trail.leave(@steps_left)

  // If it led back to itself, and to no rule further out that might still find a way out, then
  // going around forever is all that's left for it.
  if frame.loops_to == frame.position { fail :endless(frame.call) }
  if @frames.is_empty() { fail :no_fit(frame.dead_end) }

  match frame.loops_to {
    // It gets no verdict, since it might fit when the rule that it came back to isn't in progress.
    some(position) => @innermost().note_loop(position)
    none => {
      @unsettled.truncate(frame.position)
      @verdicts[frame.call] = :misfit(frame.dead_end)
    }
  }

  @innermost().dead_end = frame.dead_end
  @drop_line()
}

fn Expansion.spend(edit self, steps: Size) fails Stop {
  if steps > @steps_left { fail @out_of_steps() }
  @steps_left -= steps
}

// This is apart from `spend`, which has to stay small enough to be inlined.
fn Expansion.out_of_steps(self) -> Stop { :out_of_steps(blame.culprit(@trail.jobs(@steps_left))) }
