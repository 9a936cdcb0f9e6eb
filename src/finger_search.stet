// Finds the best contacts on one pair of edges, for fingers that need room.
//
// It starts from the best grip for fingers that need none, which often does. If not, the search is
// again over the jaw line's turn, since the best place for a line in one direction still has a
// closed form. But now a wall can cut off any range of turns. So this keeps halving the ranges, and
// drops one when it can show that no grip there beats the best so far.
// All of this only proposes contacts, and `grasp.accept` decides.
import ./grasp { Grasp, Gripper }
import ./outline { Edge, Outline }
import ./score { Score }
import ./search { Chord, Pair }
import ./seats { Seats, Span, Surroundings }
import ./vector { Vec2 }

// No grip is missed if a contact can move by this fraction of the part's radius. README.md promises
// twice this.
const resolution = 0.0005

// Of the ranges that are narrower than that, only this many of the most promising are halved again.
const narrow_ranges_kept = 8

// This many halvings take any range of turns down to about 1e-12 radians.
const max_halvings = 40

// This many are enough for an estimate to tell most ties from gains.
const estimate_halvings = 22

// A gain in quality that's far too small to show in a score.
const negligible = 1e-9

// At a sharp tip, the contacts are this many times further apart than rounding could move them.
const blurs_apart = 8.0

// Returns the best grip with one jaw on each of the edges with these indexes, or none if there
// isn't one.
pub fn best_on_edges(
  gripper: Gripper,
  shape: Outline,
  all_seats: Seats,
  i: Size,
  j: Size,
) -> Grasp? {
  require i < shape.edges.size, j < shape.edges.size
  claim if result is some(found) {
    grasp.is_accepted_on(found, gripper, shape, shape.edges[i], shape.edges[j])
  }

  claim gripper.needs_room()
    or identical(result, search.best_on_edges(gripper, shape, shape.edges[i], shape.edges[j]))

  (first, second) = (shape.edges[i], shape.edges[j])
  if not gripper.needs_room() { return search.best_on_edges(gripper, shape, first, second) }
  if all_seats.on(i).is_empty() or all_seats.on(j).is_empty() { return none }

  bare = try gripper.without_fingers()
  rough = try search.best_on_edges(bare, shape, first, second)
  if grasp.accept(gripper, shape, rough.first, rough.second) is some(found) { return found }

  Fitting.new(gripper, bare, shape, all_seats, i, j).best()
}

// Returns false if a short search shows that no grip on these edges beats `rival`. Where fingers
// need room, most of the best-looking pairs are far worse than they look.
pub fn may_beat(
  gripper: Gripper,
  shape: Outline,
  all_seats: Seats,
  i: Size,
  j: Size,
  rival: Score?,
) -> Bool {
  require i < shape.edges.size, j < shape.edges.size
  claim gripper.needs_room() or result

  if not gripper.needs_room() { return true }
  if all_seats.on(i).is_empty() or all_seats.on(j).is_empty() { return false }
  bare = gripper.without_fingers() else return false
  fitting = Fitting.new(gripper, bare, shape, all_seats, i, j)
  floor = rival?.quality_to_beat(shape.edges[i].number, shape.edges[j].number) else -F64.infinity()
  max_turn = max(fitting.pair.max_turn(), 0.0)
  fitting.may_exceed(floor, -max_turn, 0.0, estimate_halvings)
    or fitting.may_exceed(floor, 0.0, max_turn, estimate_halvings)
}

fn farthest_apart(first: Edge, second: Edge) -> F64 {
  from_start = max((second.start - first.start).length(), (second.end - first.start).length())
  max(from_start, max((second.start - first.end).length(), (second.end - first.end).length()))
}

type Fitting {
  gripper: Gripper,
  shape: read Outline,
  pair: Pair,  // Its gripper has no fingers, which makes it quick to try a chord.
  seats: ([Span], [Span]),
  around: (Surroundings, Surroundings),
  longest: F64,  // No grip on these edges is wider.
}

// `bare` is the gripper without its fingers.
fn Fitting.new(
  gripper: Gripper,
  bare: Gripper,
  shape: Outline,
  all_seats: Seats,
  i: Size,
  j: Size,
) -> Fitting {
  (first, second) = (shape.edges[i], shape.edges[j])
  Fitting {
    gripper,
    shape,
    pair: Pair.new(bare, shape, first, second),
    seats: (all_seats.on(i), all_seats.on(j)),
    around: (Surroundings.of(gripper, shape, first), Surroundings.of(gripper, shape, second)),
    longest: min(bare.max_width, farthest_apart(first, second)),
  }
}

spec fn Fitting.is_own(self, grip: Grasp?) -> Bool {
  grip is not some(found)
    or grasp.is_accepted_on(found, @gripper, @shape, @pair.first, @pair.second)
}

// Some turns, all to one side of the axis, and a quality that no grip with one of them can beat.
data Range { low: F64, high: F64, hope: F64 }

fn Range.middle(self) -> F64 { (@low + @high) / 2.0 }
fn Range.least_turn(self) -> F64 { min(@low.abs(), @high.abs()) }
fn Range.most_turn(self) -> F64 { max(@low.abs(), @high.abs()) }

fn Fitting.best(self) -> Grasp? {
  claim @is_own(result)

  var best = @best_at(0.0, -F64.infinity()), peak = 0.0
  turns = @pair.turns()
  for turn in turns {
    if @best_at(turn, to_beat(best)) is some(found) { (best, peak) = (found, turn) }
  }

  var ranges = List.filled_by(turns.size - 1, index => @range(turns[index], turns[index + 1]))
  for _ in 0..max_halvings {
    ranges.sort_by(range => -range.hope)
    var halves = List<Range>(), narrow_count = 0
    for range in ranges {
      if not (range.hope > to_beat(best)) { break }

      // The ranges beside the best grip are always kept, so that its own peak is climbed.
      if @is_narrow(range) and range.low != peak and range.high != peak {
        narrow_count += 1
        if narrow_count > narrow_ranges_kept { continue }
      }

      // Two critical turns can be so close that there's no float between them.
      turn = range.middle()
      if not (range.low < turn < range.high) { continue }
      if @best_at(turn, to_beat(best)) is some(found) { (best, peak) = (found, turn) }
      halves.extend([@range(range.low, turn), @range(turn, range.high)])
    }

    ranges = halves
  }

  best
}

fn Fitting.may_exceed(self, floor: F64, low: F64, high: F64, halvings: Int) -> Bool {
  range = @range(low, high)
  if not (range.hope > floor) { return false }
  halvings == 0
    or @may_exceed(floor, low, range.middle(), halvings - 1)
    or @may_exceed(floor, range.middle(), high, halvings - 1)
}

fn to_beat(best: Grasp?) -> F64 { (best?.quality else -F64.infinity()) + negligible }

// Returns true if sliding either contact by the resolution turns the jaw line out of this range.
fn Fitting.is_narrow(self, range: Range) -> Bool {
  (range.high - range.low) * @longest
    <= resolution * @shape.radius * @tilt_at(range.most_turn()).cos()
}

fn Fitting.tilt_at(self, turn: F64) -> F64 {
  search.least_tilt(@pair.first, @pair.second) + turn.abs()
}

// Returns the best grip whose jaw line has this turn, if its quality is above `floor`.
fn Fitting.best_at(self, turn: F64, floor: F64) -> Grasp? {
  claim @is_own(result)

  direction = @pair.direction_at(turn)
  widths = Span { low: @narrowest_at(turn), high: @pair.gripper.max_width }
  (on_first, on_second) = @free_spans(direction, direction)
  var best: Grasp? = none
  for one in on_first {
    for other in on_second {
      // Rounding may put a contact that's exactly at a limit just over it, so then this backs off.
      for inset in [0.0, @shape.blur()] {
        chord =
          @centred_chord(direction, one.widened(-inset), other.widened(-inset), widths) else break
        rough = @pair.accept_at(chord, direction, is_critical: true) else continue
        if not (rough.quality > max(floor, to_beat(best))) { break }
        best = grasp.accept(@gripper, @shape, rough.first, rough.second) else continue
        break
      }
    }
  }

  best
}

// Take any grip in the range, and swing its jaw line about its middle until it has the range's
// middle turn. Its contacts slide by at most `shift`, and along the line by at most `drift`. So it
// can't be much more centred than the best chord with that turn, given that much more room.
fn Fitting.range(self, low: F64, high: F64) -> Range {
  var range = Range { low, high, hope: -F64.infinity() }
  (direction, tilt) = (@pair.direction_at(range.middle()), @tilt_at(range.middle()))
  swing = (high - low) / 2.0
  shift = @longest / 2.0 * swing / tilt.cos()
  drift = shift * tilt.sin()
  widths = Span { low: @narrowest_at(range.least_turn()) * swing.cos(), high: @longest }

  (on_first, on_second) = @free_spans(@pair.direction_at(low), @pair.direction_at(high))
  for one in on_first {
    for other in on_second {
      chord = @centred_chord(
        direction,
        one.widened(shift),
        other.widened(shift),
        widths.widened(2.0 * drift),
      ) else continue
      offset = max((chord.middle() - @shape.centre).length() - drift, 0.0)
      quality = grasp.quality_of(@gripper, @shape, @tilt_at(range.least_turn()), offset)
      range.hope = max(range.hope, quality)
    }
  }

  range
}

// Returns where on each edge its finger may have room, with a jaw line from `one` to `other`.
fn Fitting.free_spans(self, one: Vec2, other: Vec2) -> (List<Span>, List<Span>) {
  (@around.0.free(@seats.0, -one, -other), @around.1.free(@seats.1, one, other))
}

// Returns the least width at which the jaws close and the fingers don't meet. The fingers' centres
// are apart by the jaw line plus `spread` along the axis, and that has to come to a diameter.
fn Fitting.narrowest_at(self, turn: F64) -> F64 {
  diameter = @gripper.finger_diameter
  spread = (@pair.first.normal - @pair.second.normal).length() / 2.0
  touching = diameter * ((1.0 - (spread * turn.sin()).powi(2)).sqrt() - spread * turn.cos())
  max(max(@gripper.min_width, touching), blurs_apart * @shape.blur())
}

// Returns the most centred chord in this direction that has an end in each span and one of these
// widths, to within rounding. A *level* is a distance across that direction.
fn Fitting.centred_chord(self, direction: Vec2, one: Span, other: Span, widths: Span) -> Chord? {
  first = Track.of(@pair.first, one, @pair.first.start, direction.left())
  second = Track.of(@pair.second, other, @pair.first.start, direction.left())
  levels = first.levels().overlap(second.levels())
  if one.low > one.high or other.low > other.high { return none }
  if not (levels.low <= levels.high + @shape.blur()) { return none }

  // As the level changes, the chord's middle and its width change evenly.
  at_low = Chord { first: first.point_at(levels.low), second: second.point_at(levels.low) }
  rate = Chord { first: first.along / first.rate, second: second.along / second.rate }
  to_centre =
    (@shape.centre - at_low.middle()).dot(rate.middle()) / rate.middle().dot(rate.middle())
  var level = levels.nearest(levels.low + to_centre)

  // That may be too wide or too narrow, so slide to the nearest place that isn't.
  for _ in 0..2 {
    chord = Chord { first: first.point_at(level), second: second.point_at(level) }
    excess = chord.width(direction) - widths.nearest(chord.width(direction))
    if excess.abs() <= @pair.first.blur() + @pair.second.blur() { return chord }
    level = levels.nearest(level - excess / rate.width(direction))
  }

  none
}

// A span of an edge as it's seen along a jaw line.
type Track {
  start: Vec2,
  along: Vec2,
  span: Span,
  start_level: F64,
  rate: F64,  // How fast the level changes along the edge.
}

fn Track.of(edge: Edge, span: Span, origin: Vec2, across: Vec2) -> Track {
  along = (edge.end - edge.start).unit()
  start_level = (edge.start - origin).dot(across)
  Track { start: edge.start, along, span, start_level, rate: along.dot(across) }
}

fn Track.levels(self) -> Span {
  (from, to) = (@start_level + @rate * @span.low, @start_level + @rate * @span.high)
  Span { low: min(from, to), high: max(from, to) }
}

fn Track.point_at(self, level: F64) -> Vec2 {
  @start + @along * @span.nearest((level - @start_level) / @rate)
}
