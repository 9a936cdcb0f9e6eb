// Finds the best contacts on one pair of edges, for any gripper.
//
// It starts from the best grip for bare fingers, which often does. If not, the search is again over
// the jaw line's turn, since the best place for a line in one direction still has a closed form.
// But now a wall can cut off any range of turns. So this keeps halving the ranges, and drops one
// when it can show that no grip there beats the best so far.
import ./fitting { Fitting, to_beat }
import ./grasp { Grasp }
import ./search { Pair }
import ./setup { Setup }
import ./span { Span }

// No grip is missed if a contact can move by this fraction of the part's radius. README.md promises
// twice this.
const resolution = 0.0005

// Of the ranges that are narrower than that, only this many of the most promising are halved again.
const narrow_ranges_kept = 8

// This many halvings take any range of turns down to about 1e-12 radians.
const max_halvings = 40

// Returns the best grip with one jaw on each of the edges with these indexes, or none if there
// isn't one.
pub fn best_on_edges(setup: Setup, i: Size, j: Size) -> Grasp? {
  require i < setup.shape.edges.size, j < setup.shape.edges.size
  claim if result is some(found) { setup.accepts_on(found, i, j) }
  claim if setup.gripper.is_bare() {
    edges = setup.shape.edges
    identical(result, search.best_on_edges(setup.gripper, setup.shape, edges[i], edges[j]))
  }

  Setup { gripper, shape, seats } = setup
  (first, second) = (shape.edges[i], shape.edges[j])
  all_seats = seats else return search.best_on_edges(gripper, shape, first, second)
  pair_seats = try all_seats.on_pair(i, j)

  narrowed = try gripper.bare_and_narrowed()
  rough = try search.best_on_edges(narrowed, shape, first, second)
  if grasp.accept(gripper, shape, rough.first, rough.second) is some(found) { return found }

  best_by_halving(
    Fitting.new(gripper, Pair.new(narrowed, shape, first, second), all_seats, pair_seats)
  )
}

// Some turns, all to one side of the axis, and a quality that no grip with one of them can beat.
data Range { turns: Span, hope: F64 }

fn Range.of(fitting: Fitting, turns: Span, floor: F64) -> Range {
  Range { turns, hope: fitting.hope(turns, floor) }
}

fn best_by_halving(fitting: Fitting) -> Grasp? {
  claim fitting.is_own(result)

  var best = fitting.best_at(0.0, -F64.infinity()), peak = 0.0
  turns = fitting.pair.turns()
  for turn in turns {
    if fitting.best_at(turn, to_beat(best)) is some(found) { (best, peak) = (found, turn) }
  }

  var ranges = List.filled_by(turns.size - 1, index => {
    Range.of(fitting, Span { low: turns[index], high: turns[index + 1] }, to_beat(best))
  })

  for _ in 0..max_halvings {
    ranges.sort_by(range => -range.hope)
    var halves = List<Range>(), narrow_count = 0
    for range in ranges {
      if not (range.hope > to_beat(best)) { break }

      // The ranges beside the best grip are always kept, so that its own peak is climbed.
      if is_narrow(fitting, range.turns) and range.turns.low != peak and range.turns.high != peak {
        narrow_count += 1
        if narrow_count > narrow_ranges_kept { continue }
      }

      // Two critical turns can be so close that there's no float between them.
      turn = range.turns.middle()
      if not (range.turns.low < turn < range.turns.high) { continue }
      if fitting.best_at(turn, to_beat(best)) is some(found) { (best, peak) = (found, turn) }
      (lower, upper) = range.turns.halves()
      halves.push(Range.of(fitting, lower, to_beat(best)))
      halves.push(Range.of(fitting, upper, to_beat(best)))
    }

    ranges = halves
  }

  best
}

// Returns true if sliding either contact by the resolution turns the jaw line out of this range.
fn is_narrow(fitting: Fitting, turns: Span) -> Bool {
  most_turn = max(turns.low.abs(), turns.high.abs())
  turns.length() * fitting.longest
    <= resolution * fitting.shape.radius * fitting.tilt_at(most_turn).cos()
}
