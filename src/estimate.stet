// A short search that rules out a pair of edges before `finger_search` tries it in full. Where
// fingers need room, most of the best-looking pairs are far worse than they look.
import ./fitting { Fitting }
import ./score { Score }
import ./search { Pair }
import ./setup { Setup }
import ./span { Span }

// This many halvings of a range of turns are enough to tell most ties from gains.
const max_halvings = 22

// An estimate gives up after halving this many ranges, since by then a full search is as quick. A
// pair can miss by a hair at every turn, and only millions of ranges would show it.
const max_ranges = 500

// Returns false if it can show that no grip on the edges with these indexes beats `rival`.
pub fn may_beat(setup: Setup, i: Size, j: Size, rival: Score?) -> Bool {
  require i < setup.shape.edges.size, j < setup.shape.edges.size
  claim if setup.gripper.is_bare() { result }

  all_seats = setup.seats else return true
  pair_seats = all_seats.on_pair(i, j) else return false
  narrowed = setup.gripper.bare_and_narrowed() else return false
  pair = Pair.new(narrowed, setup.shape, setup.shape.edges[i], setup.shape.edges[j])
  turns = pair.possible_turns() else return false
  fitting = Fitting.new(setup.gripper, pair, all_seats, pair_seats)
  floor = rival?.quality_to_beat(pair.first.number, pair.second.number) else -F64.infinity()
  max_turn = max(pair.max_turn(), 0.0)
  var estimate = Estimate { floor, turns }
  estimate.may_exceed(fitting, Span { low: -max_turn, high: 0.0 }, max_halvings)
    or estimate.may_exceed(fitting, Span { low: 0.0, high: max_turn }, max_halvings)
}

// Asks whether a grip's quality may be above `floor`. Every grip has one of `turns`.
data Estimate { floor: F64, turns: Span, budget: Int = max_ranges }

fn Estimate.may_exceed(edit self, fitting: Fitting, turns: Span, halvings: Int) -> Bool {
  if turns.high < @turns.low or turns.low > @turns.high { return false }

  // A range that's far wider than the pair needs is slow to try, and seldom ruled out.
  if turns.length() <= 4.0 * @turns.length() {
    if not (fitting.hope(turns, @floor) > @floor) { return false }
    @budget -= 1
  }

  (lower, upper) = turns.halves()
  halvings == 0
    or @budget <= 0
    or @may_exceed(fitting, lower, halvings - 1)
    or @may_exceed(fitting, upper, halvings - 1)
}
