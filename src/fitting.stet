// Fits a gripper's fingers to one pair of edges. It finds the best grip whose jaw line has one
// turn, and says how good a grip could be in a range of turns. `finger_search` and `estimate`
// choose the turns. All of this only proposes contacts, and `grasp.accept` decides.
part fitting_steps

import ./chords { Chord, Patch }
import ./grasp { Grasp, Gripper }
import ./outline { Edge, Outline }
import ./rounding
import ./search { Pair }
import ./seats { Seats }
import ./span { Span }
import ./vector { Vec2 }
import ./walls { Surroundings }

// A gain in quality that's far too small to show in a score.
const negligible = 1e-9

pub type Fitting {
  gripper: Gripper,
  pub readonly shape: read Outline,
  // Its gripper is bare and narrowed, which makes it quick to try a chord.
  pub readonly pair: Pair,
  seats: ([Span], [Span]),
  around: (Surroundings, Surroundings),
  pub readonly longest: F64,  // No grip on these edges is wider.
  least_tilt: F64,
}

// `seats` are those of the pair's two edges.
pub fn Fitting.new(
  gripper: Gripper,
  pair: Pair,
  all_seats: Seats,
  seats: ([Span], [Span]),
) -> Fitting {
  Pair { shape, first, second, .. } = pair
  Fitting {
    gripper,
    shape,
    pair,
    seats,
    around: (all_seats.around(gripper, shape, first), all_seats.around(gripper, shape, second)),
    longest: min(pair.gripper.max_width, farthest_apart(first, second)),
    least_tilt: search.least_tilt(first, second),
  }
}

pub spec fn Fitting.is_own(self, grip: Grasp?) -> Bool {
  grip is not some(found)
    or grasp.is_accepted_on(found, @gripper, @shape, @pair.first, @pair.second)
}

fn farthest_apart(first: Edge, second: Edge) -> F64 {
  from_start = max((second.start - first.start).length(), (second.end - first.start).length())
  max(from_start, max((second.start - first.end).length(), (second.end - first.end).length()))
}

// Returns the quality that a grip has to exceed, to be worth taking in place of this one.
pub fn to_beat(best: Grasp?) -> F64 { (best?.quality else -F64.infinity()) + negligible }

pub fn Fitting.tilt_at(self, turn: F64) -> F64 { @least_tilt + turn.abs() }

// Returns the best grip whose jaw line has this turn, if its quality is above `floor`.
pub fn Fitting.best_at(self, turn: F64, floor: F64) -> Grasp? {
  claim @is_own(result)

  direction = @pair.direction_at(turn)
  widths = Span { low: @narrowest_at(turn), high: @pair.gripper.max_width }
  (on_first, on_second) = @free_spans(direction, direction)
  var best: Grasp? = none
  for one in on_first {
    for other in on_second {
      patch = Patch { one, other, widths }
      if @best_in(@pair, patch, direction, max(floor, to_beat(best))) is some(found) {
        best = found
      } else if @best_in_steps(patch, turn, max(floor, to_beat(best))) is some(found) {
        best = found
      }
    }
  }

  best
}

// Returns the patch's most centred chord as a grip, if it's accepted and its quality is above
// `floor`.
fn Fitting.best_in(self, pair: Pair, patch: Patch, direction: Vec2, floor: F64) -> Grasp? {
  proved require identical((pair.first, pair.second), (@pair.first, @pair.second))
  claim @is_own(result)

  // Rounding may put a contact that's exactly at a limit just over it, so then this backs off.
  for inset in [0.0, rounding.part_blur(@shape)] {
    inner = Patch { ..patch, one: patch.one.widened(-inset), other: patch.other.widened(-inset) }
    chord = try inner.centred_chord(@shape, @pair.first, @pair.second, direction)
    rough = pair.accept_at(chord, direction, is_critical: true) else continue
    if not (rough.quality > floor) { return none }
    if grasp.accept(@gripper, @shape, rough.first, rough.second) is some(found) { return found }
  }

  none
}

// Returns a quality that no grip with one of these turns can beat. They're all to one side of the
// axis. There's no hope at all if they can't beat `floor` even with no walls, which is quick to
// tell.
pub fn Fitting.hope(self, turns: Span, floor: F64) -> F64 {
  var highest = -F64.infinity()
  swing = @swing(turns)
  widths = Span { low: @narrowest_at(swing.least_turn), high: @longest }
  whole = Patch { one: span.hull(@seats.0), other: span.hull(@seats.1), widths }
  if not (@hope_in(whole, swing) > floor) { return highest }

  (from, to) = (@pair.direction_at(turns.low), @pair.direction_at(turns.high))
  (on_first, on_second) = @free_spans(from, to)
  for one in on_first {
    for other in on_second {
      patch = Patch { one, other, widths }
      chord = @loosest_chord(patch, swing) else continue
      hope = @hope_for(chord, swing)
      if @gripper.opening_step == 0.0 {
        highest = max(highest, hope)
      } else if hope > highest {
        for piece in @split(patch, chord.width(swing.direction), from, to) {
          highest = max(highest, @hope_in(piece, swing))
        }
      }
    }
  }

  highest
}

// Take any grip in a range of turns, and swing its jaw line about its middle until it has the
// range's middle turn. Its contacts slide by at most `shift`, and along the line by at most
// `drift`. So it can't be much more centred than the best chord with that turn, given that much
// more room.
data Swing { direction: Vec2, cosine: F64, shift: F64, drift: F64, least_turn: F64 }

inline fn Fitting.swing(self, turns: Span) -> Swing {
  (middle, angle) = (turns.middle(), turns.length() / 2.0)
  tilt = @tilt_at(middle)
  shift = @longest / 2.0 * angle / tilt.cos()
  Swing {
    direction: @pair.direction_at(middle),
    cosine: angle.cos(),
    shift,
    drift: shift * tilt.sin(),
    least_turn: min(turns.low.abs(), turns.high.abs()),
  }
}

// Returns the most centred chord that a grip in the patch could be swung to.
fn Fitting.loosest_chord(self, patch: Patch, swing: Swing) -> Chord? {
  widths = Span { ..patch.widths, low: patch.widths.low * swing.cosine }
  loose = Patch {
    one: patch.one.widened(swing.shift),
    other: patch.other.widened(swing.shift),
    widths: widths.widened(2.0 * swing.drift),
  }

  loose.centred_chord(@shape, @pair.first, @pair.second, swing.direction)
}

// Returns a quality that no grip can beat, if it can be swung to this chord.
fn Fitting.hope_for(self, chord: Chord, swing: Swing) -> F64 {
  offset = max((chord.middle() - @shape.centre).length() - swing.drift, 0.0)
  grasp.quality_of(@gripper, @shape, @tilt_at(swing.least_turn), offset)
}

fn Fitting.hope_in(self, patch: Patch, swing: Swing) -> F64 {
  if @loosest_chord(patch, swing) is some(chord) {
    @hope_for(chord, swing)
  } else {
    -F64.infinity()
  }
}

// Returns where on each edge its finger may have room, with a jaw line from `one` to `other`. If
// the first finger has none, the second's doesn't matter.
fn Fitting.free_spans(self, one: Vec2, other: Vec2) -> (List<Span>, List<Span>) {
  on_first = @around.0.free(@seats.0, -one, -other)
  if on_first.is_empty() { return ([], []) }
  (on_first, @around.1.free(@seats.1, one, other))
}

// Returns the least width at which the jaws close and the fingers don't meet. The fingers' centres
// are apart by the jaw line plus `spread` along the axis, and that has to come to a diameter.
fn Fitting.narrowest_at(self, turn: F64) -> F64 {
  diameter = @gripper.finger_diameter
  spread = (@pair.first.normal - @pair.second.normal).length() / 2.0
  touching = diameter * ((1.0 - (spread * turn.sin()).powi(2)).sqrt() - spread * turn.cos())
  max(max(@gripper.min_width, touching), rounding.blurs_apart * rounding.part_blur(@shape))
}
