// Finds the best contacts on one pair of edges.
//
// Once the jaw line's direction is chosen, the best place for it has a closed form. So the search
// is over one angle: the line's *turn* away from the direction that's squarest to both edges.
// All of this only proposes contacts, and `grasp.accept` decides.
import ./chords { Chord, EdgeShadow }
import ./contact { Contact }
import ./grasp { Grasp, Gripper }
import ./outline { Edge, Outline }
import ./rounding
import ./span { Span }
import ./vector { Vec2 }

// A span of turns gets this many samples, and one more for each `sample_spacing` radians.
const min_samples = 6
const sample_spacing = 0.01

// Each two of these halve the range of turns that holds a peak.
const climbing_steps = 60

// The distances to try moving a contact by, as fractions of its edge's blur.
const nudges = [0.0, -0.25, 0.25, -0.5, 0.5]

pub type Pair {
  pub readonly gripper: Gripper,
  pub readonly shape: read Outline,
  pub readonly first: Edge,
  pub readonly second: Edge,
  axis: Vec2,  // The direction that's squarest to both edges.
  aim: Span,   // The widths to aim for.
}

pub fn Pair.new(gripper: Gripper, shape: Outline, first: Edge, second: Edge) -> Pair {
  axis = (first.normal - second.normal).unit()
  Pair {
    gripper,
    shape,
    first,
    second,
    axis,
    aim: widths_to_aim_for(gripper, shape, first, second),
  }
}

pub spec fn Pair.is_own(self, grip: Grasp?) -> Bool {
  grip is not some(found) or grasp.is_accepted_on(found, @gripper, @shape, @first, @second)
}

// Returns the best grip with one jaw on each of these edges, or none if there isn't one.
pub fn best_on_edges(gripper: Gripper, shape: Outline, first: Edge, second: Edge) -> Grasp? {
  claim if result is some(found) { grasp.is_accepted_on(found, gripper, shape, first, second) }

  pair = Pair.new(gripper, shape, first, second)
  max_turn = pair.max_turn()
  var best = pair.best_at(0.0)
  chords = pair.corner_chords(max_turn)
  turns = pair.critical_turns(chords, max(max_turn, 0.0))
  for index in 1..turns.size {
    found = pair.best_in(Span { low: turns[index - 1], high: turns[index] })
    if is_better(found, best) { best = found }
  }

  // A grip that's exactly at a limit may be the only one at its turn, or the only one of all.
  for turn in turns {
    found = pair.best_at(turn, is_critical: true)
    if scores_higher(found, best) { best = found }
  }

  for chord in chords {
    found = pair.accept_at(chord, chord.line().unit(), is_critical: true)
    if scores_higher(found, best) { best = found }
  }

  best
}

// Returns the tilt of the squarest jaw line. A turn either way adds its own angle to that.
pub fn least_tilt(first: Edge, second: Edge) -> F64 { first.normal.angle_to(-second.normal) / 2.0 }

// This is negative if no jaw line is in both friction cones.
pub fn Pair.max_turn(self) -> F64 { @gripper.half_angle() - least_tilt(@first, @second) }

// Returns the turns that a grip can have, or none if no line from one edge to the other is in both
// friction cones. Short edges leave only a sliver of those cones.
pub fn Pair.possible_turns(self) -> Span? {
  var slopes = span.nowhere
  max_turn = max(@max_turn(), 0.0) + rounding.angle_margin
  in_cones = Span { low: -max_turn, high: max_turn }

  // A grip's line is within this distance of one that's exactly on the edges.
  error = rounding.search_margin(@shape) + rounding.edge_blur(@first) + rounding.edge_blur(@second)
  for first in [@first.start, @first.end] {
    for second in [@second.start, @second.end] {
      line = (second - first).seen_from(@axis)
      if not (line.x > error) { return in_cones }
      for length in [line.x - error, line.x + error] {
        slopes =
          slopes.joined(Span { low: (line.y - error) / length, high: (line.y + error) / length })
      }
    }
  }

  turns = Span { low: slopes.low.atan(), high: slopes.high.atan() }.overlap(in_cones)
  if turns.low <= turns.high { turns } else { none }
}

pub inline fn Pair.direction_at(self, turn: F64) -> Vec2 {
  @axis * turn.cos() + @axis.left() * turn.sin()
}

// Returns the critical turns, in order.
pub fn Pair.turns(self) -> List<F64> {
  @critical_turns(@corner_chords(@max_turn()), max(@max_turn(), 0.0))
}

fn is_better(found: Grasp?, best: Grasp?) -> Bool {
  challenger = found else return false
  holder = best else return true
  challenger.quality > holder.quality
}

// Unlike `is_better`, this won't give up a grip that has room to spare for a gain that's too small
// to show in its score.
fn scores_higher(found: Grasp?, best: Grasp?) -> Bool {
  challenger = found else return false
  holder = best else return true
  challenger.score.beats(holder.score)
}

// Returns the chords from a corner to a corner, or that are as long as a limit of the opening
// range, and that may be in the friction cones. The far end of one may be past the end of its edge.
fn Pair.corner_chords(self, max_turn: F64) -> List<Chord> {
  var chords = List<Chord>()
  for first in [@first.start, @first.end] {
    for second in [@second.start, @second.end] { chords.push(Chord { first, second }) }
    for line in @lines_at_opening_limits(first, @second) {
      chords.push(Chord { first, second: first + line })
    }
  }

  for second in [@second.start, @second.end] {
    for line in @lines_at_opening_limits(second, @first) {
      chords.push(Chord { first: second + line, second })
    }
  }

  chords.retain(chord => @turn_of(chord).abs() <= max_turn + rounding.angle_margin)
  chords
}

fn Pair.turn_of(self, chord: Chord) -> F64 {
  @axis.cross(chord.line()).atan2(@axis.dot(chord.line()))
}

// Returns, in order, the turns at which grips can start or stop being possible. Between two of
// them, either every turn has a grip or none has, so even a very narrow range is never missed.
fn Pair.critical_turns(self, corner_chords: [Chord], max_turn: F64) -> List<F64> {
  var turns = corner_chords.map(chord => @turn_of(chord))
  turns.retain(turn => turn.abs() < max_turn)
  turns.extend([-max_turn, 0.0, max_turn])
  turns.sort_by(turn => turn)
  turns.dedup()
  turns
}

// Returns the ways to reach an edge's line from a corner with the jaws fully open or fully closed.
fn Pair.lines_at_opening_limits(self, corner: Vec2, edge: Edge) -> List<Vec2> {
  gap = (edge.start - corner).dot(edge.normal)
  var lines = List<Vec2>()
  for width in [@gripper.min_width, @gripper.max_width] {
    if width + rounding.search_margin(@shape) < gap.abs() { continue }
    sideways = edge.normal.left() * max(width * width - gap * gap, 0.0).sqrt()
    lines.extend([edge.normal * gap + sideways, edge.normal * gap - sideways])
  }

  lines
}

// Samples a range of turns, and climbs each peak that the samples show.
fn Pair.best_in(self, range: Span) -> Grasp? {
  claim @is_own(result)

  // At the very ends, rounding decides whether there's a grip, so the samples start just inside.
  count = min_samples + ((range.length() / sample_spacing).to_int() else panic("turns are finite"))
  spacing = range.length() * (1.0 - 2e-6) / F64(count - 1)
  turns = List.filled_by(count, index => range.low + range.length() * 1e-6 + spacing * F64(index))
  grips = turns.map(turn => @best_at(turn))

  var best: Grasp? = none
  for index, turn in turns {
    if not is_better(grips[index], if index == 0 { none } else { grips[index - 1] }) { continue }
    if index + 1 < count and is_better(grips[index + 1], grips[index]) { continue }
    found =
      @climb(turn, grips[index], range.overlap(Span { low: turn - spacing, high: turn + spacing }))
    if is_better(found, best) { best = found }
  }

  best
}

// Closes in on a peak in a range of turns, starting from one of them.
fn Pair.climb(self, start: F64, at_start: Grasp?, range: Span) -> Grasp? {
  proved require @is_own(at_start)
  claim @is_own(result)

  var best = copy at_start, peak = start, near = range.low, far = range.high
  for _ in 0..climbing_steps {
    if (near - peak).abs() > (far - peak).abs() { swap(edit near, edit far) }
    turn = (peak + far) / 2.0
    found = @best_at(turn)
    if is_better(found, best) { (best, near, peak) = (found, peak, turn) } else { far = turn }
  }

  best
}

// Returns the most centred grip whose jaw line has this turn. At a critical turn that may be
// exactly at a limit, so it's worth allowing for rounding.
fn Pair.best_at(self, turn: F64, is_critical: Bool = false) -> Grasp? {
  claim @is_own(result)

  direction = @direction_at(turn)
  across = direction.left()
  on_first = EdgeShadow.of(@first, @shape.centre, across)
  on_second = EdgeShadow.of(@second, @shape.centre, across)

  // A line in this direction meets both edges if it has one of these levels. As it slides from the
  // lowest to the highest, its middle and its width change evenly.
  levels = on_first.levels().overlap(on_second.levels())
  if not (levels.low <= levels.high) { return none }
  at_low = Chord { first: on_first.point_at(levels.low), second: on_second.point_at(levels.low) }
  at_high = Chord { first: on_first.point_at(levels.high), second: on_second.point_at(levels.high) }

  centred = nearest_fraction(at_low.middle(), at_high.middle(), @shape.centre)
  if @accept_at(at_low.toward(at_high, centred), direction, is_critical) is some(found) {
    return found
  }

  // That may be too wide or too narrow, so slide to the nearest place that isn't.
  (low_width, high_width) = (at_low.width(direction), at_high.width(direction))
  if low_width == high_width { return none }
  opening_range = Span { low: @gripper.min_width, high: @gripper.max_width }
  widths = if is_critical { opening_range } else { @aim }
  width = widths.nearest(low_width + (high_width - low_width) * centred)
  fraction = ((width - low_width) / (high_width - low_width)).clamp(0.0, 1.0)
  @accept_at(at_low.toward(at_high, fraction), direction, is_critical)
}

// This stays a margin inside the opening range, so that rounding can't put the contacts outside it.
fn widths_to_aim_for(gripper: Gripper, shape: Outline, first: Edge, second: Edge) -> Span {
  margin = min(rounding.search_margin(shape), (gripper.max_width - gripper.min_width) / 2.0)
  narrowest =
    max(gripper.min_width + margin, rounding.blurs_apart * rounding.pair_blur(first, second))
  Span { low: narrowest, high: gripper.max_width - margin }
}

fn Pair.accept(self, chord: Chord) -> Grasp? {
  claim @is_own(result)

  // Most chords that are refused are too wide or too narrow, and this is the quickest test.
  if not (@gripper.min_width <= chord.line().length() <= @gripper.max_width) { return none }

  first = try Contact.at(@first, chord.first)
  second = try Contact.at(@second, chord.second)
  grasp.accept(@gripper, @shape, first, second)
}

// At a critical turn, rounding may have put a chord that's exactly at a limit just over it. A
// contact only has to be on its edge to within rounding, so this also tries moving the two by less
// than that.
pub fn Pair.accept_at(self, chord: Chord, direction: Vec2, is_critical: Bool) -> Grasp? {
  claim @is_own(result)

  if @accept(chord) is some(found) { return found }
  if not is_critical { return none }
  width = chord.width(direction)
  allowed = width.clamp(@gripper.min_width, @gripper.max_width)
  if not ((width - allowed).abs() <= rounding.pair_blur(@first, @second)) { return none }

  // No friction, or a fixed opening, needs this very line. Going there and back rounds both ends
  // alike.
  line = direction * allowed
  end = chord.first + line
  start = end - line
  for along in nudges {
    for across in nudges {
      nudge = direction * along + direction.left() * across
      first = start - nudge * rounding.edge_blur(@first)
      second = end + nudge * rounding.edge_blur(@second)
      if @accept(Chord { first, second }) is some(found) { return found }
    }
  }

  none
}

// Returns how far along the way from `start` to `end` is nearest to `target`, from 0 to 1.
fn nearest_fraction(start: Vec2, end: Vec2, target: Vec2) -> F64 {
  way = end - start
  if way.dot(way) == 0.0 { 0.0 } else { ((target - start).dot(way) / way.dot(way)).clamp(0.0, 1.0) }
}
