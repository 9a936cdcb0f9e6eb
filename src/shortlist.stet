// Picks the pairs of edges that are worth searching. A finely drawn curve has millions of pairs,
// and a quick estimate shows that nearly all of them can't beat a grip that's already been found.
import ./estimate
import ./finger_search
import ./grasp { Grasp, Gripper }
import ./outline { Edge, Outline }
import ./rounding
import ./score { Score }
import ./search
import ./setup { Setup }

// Returns the best grip on the pairs that an edge with an index in `from..to` makes with a later
// one.
pub fn best_from(setup: Setup, from: Size, to: Size) -> Grasp? {
  require to <= setup.shape.edges.size
  claim if result is some(found) { is_from(found, setup, from, to) }

  // No pair is forgotten.
  claim every i in from..to { is_settled_row(setup, i, result) }

  var best: Grasp? = none
  for index in from..to {
    invariant every i in from..index { is_settled_row(setup, i, best) }

    spec before = best
    listed = hopefuls(setup, index, best)
    for at, (hope, later) in listed {
      invariant is_no_worse(best, before)
      invariant every k in 0..at { is_settled(setup, index, listed[k].1, best) }

      spec earlier = best
      try_pair(setup, index, later, hope, edit best)
      prove every k in 0..at { is_settled(setup, index, listed[k].1, best) } by {
        stays_settled(setup, index, listed[k].1, earlier, best)
      }
    }

    prove every i in from..index { is_settled_row(setup, i, best) } by {
      row_stays_settled(setup, i, before, best)
    }

    prove every j in index + 1..setup.shape.edges.size { is_settled(setup, index, j, best) }
  }

  best
}

// Searches one pair, whose ceiling is `hope`, unless it can't beat `best`.
fn try_pair(setup: Setup, i: Size, j: Size, hope: Score, edit best: Grasp?) {
  require i < setup.shape.edges.size, j < setup.shape.edges.size
  proved require ceiling_of(setup, i, j) == hope
  claim is_no_worse(best, old best) and is_settled(setup, i, j, best)
  claim identical(best, old best) or (best is some(found) and setup.accepts_on(found, i, j))

  if not would_replace(hope, best) { return }
  if not estimate.may_beat(setup, i, j, best?.score) { return }
  found = finger_search.best_on_edges(setup, i, j) else return
  if would_replace(found.score, best) { best = found }
}

// Returns the ceiling and the index of each later edge that might beat `best` with this one.
fn hopefuls(setup: Setup, index: Size, best: Grasp?) -> List<(Score, Size)> {
  require index < setup.shape.edges.size
  claim every hopeful in result {
    index < hopeful.1 < setup.shape.edges.size and ceiling_of(setup, index, hopeful.1) == hopeful.0
  }

  claim every j in index + 1..setup.shape.edges.size {
    if ceiling_of(setup, index, j) is some(hope) {
      result.has((hope, j)) or not would_replace(hope, best)
    }
  }

  var listed = List<(Score, Size)>()
  for later in index + 1..setup.shape.edges.size {
    invariant every j in index + 1..later {
      if ceiling_of(setup, index, j) is some(hope) {
        listed.has((hope, j)) or not would_replace(hope, best)
      }
    }

    hope = ceiling_of(setup, index, later) else continue
    if would_replace(hope, best) { listed.push((hope, later)) }
  }

  // Trying the most promising first rules out the most.
  listed.sort_by_int(((hope, _)) => -hope.millionths)
  listed
}

// True of a grasp that's accepted on one of the pairs that `best_from` looks at.
pub spec fn is_from(found: Grasp, setup: Setup, from: Size, to: Size) -> Bool {
  any i in from..min(to, setup.shape.edges.size) {
    any j in i + 1..setup.shape.edges.size { setup.accepts_on(found, i, j) }
  }
}

// True if every pair that edge `i` makes with a later one is settled.
pub spec fn is_settled_row(setup: Setup, i: Int, best: Grasp?) -> Bool {
  every j in i + 1..setup.shape.edges.size { is_settled(setup, i, j, best) }
}

// True if this pair of edges has no ceiling or no grip, or `best` is as good as one of those, or
// as a score that the pair is estimated not to beat.
spec fn is_settled(setup: Setup, i: Int, j: Int, best: Grasp?) -> Bool {
  first = setup.shape.edges.get(i) else return true
  second = setup.shape.edges.get(j) else return true
  hope = ceiling(setup.gripper, setup.shape, first, second) else return true
  found = finger_search.best_on_edges(setup, i, j) else return true
  not estimate.may_beat(setup, i, j, none)
    or (best is some(held)
      and (not (hope.beats(held.score) and found.score.beats(held.score)) or any rival: Score {
        not rival.beats(held.score) and not estimate.may_beat(setup, i, j, rival)
      }))
}

// A better grip settles whatever a worse one did.
proof fn stays_settled(setup: Setup, i: Int, j: Int, before: Grasp?, after: Grasp?) {
  require is_no_worse(after, before), is_settled(setup, i, j, before)
  claim is_settled(setup, i, j, after)
}

proof fn row_stays_settled(setup: Setup, i: Int, before: Grasp?, after: Grasp?) {
  require is_no_worse(after, before), is_settled_row(setup, i, before)
  claim every j in i + 1..setup.shape.edges.size { is_settled(setup, i, j, after) } by {
    stays_settled(setup, i, j, before, after)
  }
}

spec fn is_no_worse(after: Grasp?, before: Grasp?) -> Bool {
  before is not some(was) or (after is some(now) and not was.score.beats(now.score))
}

fn would_replace(score: Score, best: Grasp?) -> Bool {
  best is not some(held) or score.beats(held.score)
}

// Returns the ceiling of the edges with these indexes.
inline fn ceiling_of(setup: Setup, i: Size, j: Size) -> Score? {
  ceiling(setup.gripper, setup.shape, setup.shape.edges[i], setup.shape.edges[j])
}

// Returns a score that no grip on these edges can beat, or none if they can't have a grip.
fn ceiling(gripper: Gripper, shape: Outline, first: Edge, second: Edge) -> Score? {
  // Each contact is within half its edge's length of that edge's middle. So the vector from one
  // contact to the other is within `spread` of `line`.
  (from, to) = (first.middle(), second.middle())
  line = to - from
  spread = (first.length() + second.length()) / 2.0 + rounding.search_margin(shape)
  distance = line.length()
  if gripper.opening(distance - spread) > gripper.max_width { return none }
  if distance + spread < gripper.min_width { return none }
  if gripper.opening_step > 0.0 and is_past_last_step(gripper, distance - spread) { return none }

  var tilt = search.least_tilt(first, second)
  if tilt - rounding.angle_margin > gripper.half_angle() { return none }
  if spread < distance {
    line_tilt = max(first.normal.angle_to(line), second.normal.angle_to(-line))
    tilt = max(tilt, line_tilt - (spread / distance).asin())
  }

  tilt = max(tilt - rounding.angle_margin, 0.0)
  if tilt > gripper.half_angle() { return none }
  offset = max((from.toward(to, 0.5) - shape.centre).length() - spread / 2.0, 0.0)
  Score.of(grasp.quality_of(gripper, shape, tilt, offset), first.number, second.number)
}

// Returns true if a grip this wide needs more steps than the jaws have, by more than rounding.
fn is_past_last_step(gripper: Gripper, width: F64) -> Bool {
  (step, generous) = (gripper.opening_step, 1.0 + 1e-12)
  gripper.opening(width) > (gripper.max_width * generous / step).floor() * step * generous
}
