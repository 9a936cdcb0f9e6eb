// Finds the best contacts on one pair of edges, for fingers that need room.
//
// It starts from the best grip for fingers that need none, which often does. If not, the search is
// again over the jaw line's turn, since the best place for a line in one direction still has a
// closed form. But now a wall can cut off any range of turns. So this keeps halving the ranges, and
// drops one when it can show that no grip there beats the best so far.
// A step can only lengthen the fingers' paths, so places are first found as if there were none, and
// are then split by their opening.
// All of this only proposes contacts, and `grasp.accept` decides.
import ./chords { Chord, Patch }
import ./grasp { Grasp, Gripper }
import ./outline { Edge, Outline }
import ./rounding
import ./score { Score }
import ./search { Pair }
import ./seats { Seats }
import ./setup { Setup }
import ./span { Span }
import ./vector { Vec2 }
import ./walls { Surroundings }

// No grip is missed if a contact can move by this fraction of the part's radius. README.md promises
// twice this.
const resolution = 0.0005

// Of the ranges that are narrower than that, only this many of the most promising are halved again.
const narrow_ranges_kept = 8

// This many halvings take any range of turns down to about 1e-12 radians.
const max_halvings = 40

// This many are enough for an estimate to tell most ties from gains.
const estimate_halvings = 22

// An estimate gives up after halving this many ranges, since by then a full search is as quick. A
// pair can miss by a hair at every turn, and only millions of ranges would show it.
const estimate_budget = 500

// A gain in quality that's far too small to show in a score.
const negligible = 1e-9

// Returns the best grip with one jaw on each of the edges with these indexes, or none if there
// isn't one.
pub fn best_on_edges(setup: Setup, i: Size, j: Size) -> Grasp? {
  require i < setup.shape.edges.size, j < setup.shape.edges.size
  claim if result is some(found) { setup.accepts_on(found, i, j) }
  claim if setup.gripper.is_bare() {
    edges = setup.shape.edges
    identical(result, search.best_on_edges(setup.gripper, setup.shape, edges[i], edges[j]))
  }

  Setup { gripper, shape, seats } = setup
  (first, second) = (shape.edges[i], shape.edges[j])
  all_seats = seats else return search.best_on_edges(gripper, shape, first, second)
  pair_seats = try all_seats.on_pair(i, j)

  narrowed = try gripper.bare_and_narrowed()
  rough = try search.best_on_edges(narrowed, shape, first, second)
  if grasp.accept(gripper, shape, rough.first, rough.second) is some(found) { return found }

  Fitting.new(gripper, Pair.new(narrowed, shape, first, second), all_seats, pair_seats).best()
}

// Returns false if a short search shows that no grip on these edges beats `rival`. Where fingers
// need room, most of the best-looking pairs are far worse than they look.
pub fn may_beat(setup: Setup, i: Size, j: Size, rival: Score?) -> Bool {
  require i < setup.shape.edges.size, j < setup.shape.edges.size
  claim if setup.gripper.is_bare() { result }

  all_seats = setup.seats else return true
  pair_seats = all_seats.on_pair(i, j) else return false
  narrowed = setup.gripper.bare_and_narrowed() else return false
  pair = Pair.new(narrowed, setup.shape, setup.shape.edges[i], setup.shape.edges[j])
  turns = pair.possible_turns() else return false
  fitting = Fitting.new(setup.gripper, pair, all_seats, pair_seats)
  floor = rival?.quality_to_beat(pair.first.number, pair.second.number) else -F64.infinity()
  max_turn = max(pair.max_turn(), 0.0)
  var estimate = Estimate { floor, turns }
  fitting.may_exceed(edit estimate, Span { low: -max_turn, high: 0.0 }, estimate_halvings)
    or fitting.may_exceed(edit estimate, Span { low: 0.0, high: max_turn }, estimate_halvings)
}

fn farthest_apart(first: Edge, second: Edge) -> F64 {
  from_start = max((second.start - first.start).length(), (second.end - first.start).length())
  max(from_start, max((second.start - first.end).length(), (second.end - first.end).length()))
}

type Fitting {
  gripper: Gripper,
  shape: read Outline,
  pair: Pair,  // Its gripper is bare and narrowed, which makes it quick to try a chord.
  seats: ([Span], [Span]),
  around: (Surroundings, Surroundings),
  longest: F64,  // No grip on these edges is wider.
  least_tilt: F64,
}

fn Fitting.new(gripper: Gripper, pair: Pair, all_seats: Seats, seats: ([Span], [Span])) -> Fitting {
  Pair { shape, first, second, .. } = pair
  Fitting {
    gripper,
    shape,
    pair,
    seats,
    around: (all_seats.around(gripper, shape, first), all_seats.around(gripper, shape, second)),
    longest: min(pair.gripper.max_width, farthest_apart(first, second)),
    least_tilt: search.least_tilt(first, second),
  }
}

spec fn Fitting.is_own(self, grip: Grasp?) -> Bool {
  grip is not some(found)
    or grasp.is_accepted_on(found, @gripper, @shape, @pair.first, @pair.second)
}

// Some turns, all to one side of the axis, and a quality that no grip with one of them can beat.
data Range { turns: Span, hope: F64 }

fn Fitting.range(self, turns: Span, floor: F64) -> Range {
  Range { turns, hope: @hope(turns, floor) }
}

fn Fitting.best(self) -> Grasp? {
  claim @is_own(result)

  var best = @best_at(0.0, -F64.infinity()), peak = 0.0
  turns = @pair.turns()
  for turn in turns {
    if @best_at(turn, to_beat(best)) is some(found) { (best, peak) = (found, turn) }
  }

  var ranges = List.filled_by(turns.size - 1, index => {
    @range(Span { low: turns[index], high: turns[index + 1] }, to_beat(best))
  })

  for _ in 0..max_halvings {
    ranges.sort_by(range => -range.hope)
    var halves = List<Range>(), narrow_count = 0
    for range in ranges {
      if not (range.hope > to_beat(best)) { break }

      // The ranges beside the best grip are always kept, so that its own peak is climbed.
      if @is_narrow(range.turns) and range.turns.low != peak and range.turns.high != peak {
        narrow_count += 1
        if narrow_count > narrow_ranges_kept { continue }
      }

      // Two critical turns can be so close that there's no float between them.
      turn = range.turns.middle()
      if not (range.turns.low < turn < range.turns.high) { continue }
      if @best_at(turn, to_beat(best)) is some(found) { (best, peak) = (found, turn) }
      (lower, upper) = range.turns.halves()
      halves.extend([@range(lower, to_beat(best)), @range(upper, to_beat(best))])
    }

    ranges = halves
  }

  best
}

// Asks whether a grip's quality may be above `floor`. Every grip has one of `turns`.
data Estimate { floor: F64, turns: Span, budget: Int = estimate_budget }

fn Fitting.may_exceed(self, edit estimate: Estimate, turns: Span, halvings: Int) -> Bool {
  if turns.high < estimate.turns.low or turns.low > estimate.turns.high { return false }

  // A range that's far wider than the pair needs is slow to try, and seldom ruled out.
  if turns.length() <= 4.0 * estimate.turns.length() {
    if not (@hope(turns, estimate.floor) > estimate.floor) { return false }
    estimate.budget -= 1
  }

  (lower, upper) = turns.halves()
  halvings == 0
    or estimate.budget <= 0
    or @may_exceed(edit estimate, lower, halvings - 1)
    or @may_exceed(edit estimate, upper, halvings - 1)
}

fn to_beat(best: Grasp?) -> F64 { (best?.quality else -F64.infinity()) + negligible }

// Returns true if sliding either contact by the resolution turns the jaw line out of this range.
fn Fitting.is_narrow(self, turns: Span) -> Bool {
  most_turn = max(turns.low.abs(), turns.high.abs())
  turns.length() * @longest <= resolution * @shape.radius * @tilt_at(most_turn).cos()
}

fn Fitting.tilt_at(self, turn: F64) -> F64 { @least_tilt + turn.abs() }

// Returns the best grip whose jaw line has this turn, if its quality is above `floor`.
fn Fitting.best_at(self, turn: F64, floor: F64) -> Grasp? {
  claim @is_own(result)

  direction = @pair.direction_at(turn)
  widths = Span { low: @narrowest_at(turn), high: @pair.gripper.max_width }
  (on_first, on_second) = @free_spans(direction, direction)
  var best: Grasp? = none
  for one in on_first {
    for other in on_second {
      patch = Patch { one, other, widths }
      if @best_in(@pair, patch, direction, max(floor, to_beat(best))) is some(found) {
        best = found
      } else if @best_in_steps(patch, turn, max(floor, to_beat(best))) is some(found) {
        best = found
      }
    }
  }

  best
}

// Returns the patch's most centred chord as a grip, if it's accepted and its quality is above
// `floor`.
fn Fitting.best_in(self, pair: Pair, patch: Patch, direction: Vec2, floor: F64) -> Grasp? {
  proved require identical((pair.first, pair.second), (@pair.first, @pair.second))
  claim @is_own(result)

  // Rounding may put a contact that's exactly at a limit just over it, so then this backs off.
  for inset in [0.0, rounding.part_blur(@shape)] {
    inner = Patch { ..patch, one: patch.one.widened(-inset), other: patch.other.widened(-inset) }
    chord = try inner.centred_chord(@shape, @pair.first, @pair.second, direction)
    rough = pair.accept_at(chord, direction, is_critical: true) else continue
    if not (rough.quality > floor) { return none }
    if grasp.accept(@gripper, @shape, rough.first, rough.second) is some(found) { return found }
  }

  none
}

// Returns the best grip in a patch whose most centred chord has no room for a step's extra travel.
fn Fitting.best_in_steps(self, patch: Patch, turn: F64, floor: F64) -> Grasp? {
  claim @is_own(result)

  if @gripper.opening_step == 0.0 { return none }
  swing = @swing(Span { low: turn, high: turn })
  direction = swing.direction
  chord = try @loosest_chord(patch, swing)
  if not (@hope_for(chord, swing) > floor) { return none }

  // Rounding may put a chord just over a step. This pair tries moving it back.
  pair = Pair.new(@gripper, @shape, @pair.first, @pair.second)
  var best: Grasp? = none
  for piece in @split(patch, chord.width(direction), direction, direction) {
    if not (@hope_in(piece, swing) > max(floor, to_beat(best))) { continue }
    if @best_in(pair, piece, direction, max(floor, to_beat(best))) is some(found) { best = found }
  }

  best
}

// Splits a patch into the grips that have the same opening as this width, those that are narrower
// and those that are wider. Only the first are cut down to where the fingers have room from that
// opening. That's enough if the width is the most centred chord's: the others are then at their
// best on a step, where there's no extra travel.
fn Fitting.split(self, patch: Patch, width: F64, one: Vec2, other: Vec2) -> List<Patch> {
  // A width that's on a step, to within rounding, is left to the narrower piece.
  past = width + rounding.edge_blur(@pair.first) + rounding.edge_blur(@pair.second)
  low = past - @gripper.opening(past).floor_mod(@gripper.opening_step)
  high = low + @gripper.opening_step
  (opening, widths) = (@gripper.opening(high), patch.widths.overlap(Span { low, high }))
  on_first = @around.0.free_from(opening, @pair.second, [patch.one], -one, -other)
  on_second = @around.1.free_from(opening, @pair.first, [patch.other], one, other)
  var pieces = List<Patch>()
  for first in on_first {
    for second in on_second { pieces.push(Patch { one: first, other: second, widths }) }
  }

  pieces.push(Patch { ..patch, widths: Span { ..patch.widths, high: min(low, patch.widths.high) } })
  pieces.push(Patch { ..patch, widths: Span { ..patch.widths, low: max(high, patch.widths.low) } })
  pieces.retain(piece => piece.widths.low <= piece.widths.high)
  pieces
}

// Returns a quality that no grip with one of these turns can beat. They're all to one side of the
// axis. There's no hope at all if they can't beat `floor` even with no walls, which is quick to
// tell.
fn Fitting.hope(self, turns: Span, floor: F64) -> F64 {
  var highest = -F64.infinity()
  swing = @swing(turns)
  widths = Span { low: @narrowest_at(swing.least_turn), high: @longest }
  whole = Patch { one: span.hull(@seats.0), other: span.hull(@seats.1), widths }
  if not (@hope_in(whole, swing) > floor) { return highest }

  (from, to) = (@pair.direction_at(turns.low), @pair.direction_at(turns.high))
  (on_first, on_second) = @free_spans(from, to)
  for one in on_first {
    for other in on_second {
      patch = Patch { one, other, widths }
      chord = @loosest_chord(patch, swing) else continue
      hope = @hope_for(chord, swing)
      if @gripper.opening_step == 0.0 {
        highest = max(highest, hope)
      } else if hope > highest {
        for piece in @split(patch, chord.width(swing.direction), from, to) {
          highest = max(highest, @hope_in(piece, swing))
        }
      }
    }
  }

  highest
}

// Take any grip in a range of turns, and swing its jaw line about its middle until it has the
// range's middle turn. Its contacts slide by at most `shift`, and along the line by at most
// `drift`. So it can't be much more centred than the best chord with that turn, given that much
// more room.
data Swing { direction: Vec2, cosine: F64, shift: F64, drift: F64, least_turn: F64 }

inline fn Fitting.swing(self, turns: Span) -> Swing {
  (middle, angle) = (turns.middle(), turns.length() / 2.0)
  tilt = @tilt_at(middle)
  shift = @longest / 2.0 * angle / tilt.cos()
  Swing {
    direction: @pair.direction_at(middle),
    cosine: angle.cos(),
    shift,
    drift: shift * tilt.sin(),
    least_turn: min(turns.low.abs(), turns.high.abs()),
  }
}

// Returns the most centred chord that a grip in the patch could be swung to.
fn Fitting.loosest_chord(self, patch: Patch, swing: Swing) -> Chord? {
  widths = Span { ..patch.widths, low: patch.widths.low * swing.cosine }
  loose = Patch {
    one: patch.one.widened(swing.shift),
    other: patch.other.widened(swing.shift),
    widths: widths.widened(2.0 * swing.drift),
  }

  loose.centred_chord(@shape, @pair.first, @pair.second, swing.direction)
}

// Returns a quality that no grip can beat, if it can be swung to this chord.
fn Fitting.hope_for(self, chord: Chord, swing: Swing) -> F64 {
  offset = max((chord.middle() - @shape.centre).length() - swing.drift, 0.0)
  grasp.quality_of(@gripper, @shape, @tilt_at(swing.least_turn), offset)
}

fn Fitting.hope_in(self, patch: Patch, swing: Swing) -> F64 {
  if @loosest_chord(patch, swing) is some(chord) {
    @hope_for(chord, swing)
  } else {
    -F64.infinity()
  }
}

// Returns where on each edge its finger may have room, with a jaw line from `one` to `other`. If
// the first finger has none, the second's doesn't matter.
fn Fitting.free_spans(self, one: Vec2, other: Vec2) -> (List<Span>, List<Span>) {
  on_first = @around.0.free(@seats.0, -one, -other)
  if on_first.is_empty() { return ([], []) }
  (on_first, @around.1.free(@seats.1, one, other))
}

// Returns the least width at which the jaws close and the fingers don't meet. The fingers' centres
// are apart by the jaw line plus `spread` along the axis, and that has to come to a diameter.
fn Fitting.narrowest_at(self, turn: F64) -> F64 {
  diameter = @gripper.finger_diameter
  spread = (@pair.first.normal - @pair.second.normal).length() / 2.0
  touching = diameter * ((1.0 - (spread * turn.sin()).powi(2)).sqrt() - spread * turn.cos())
  max(max(@gripper.min_width, touching), rounding.blurs_apart * rounding.part_blur(@shape))
}
