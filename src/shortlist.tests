import random
import ./contact { Contact }
import ./samples
import ./seats { Seats }

fn best_up_to(gripper: Gripper, shape: Outline, to: Size) -> Grasp? {
  best_from(Setup { gripper, shape, seats: Seats.of(gripper, shape) }, 0, to)
}

test "no grip beats its pair's ceiling" (seed: Int) {
  var rng = random.new(seed)
  shape = samples.random_outline(edit rng, 30)
  gripper = samples.random_gripper(edit rng)
  for index, first in shape.edges {
    for second in shape.edges[index + 1..] {
      found = search.best_on_edges(gripper, shape, first, second) else continue
      expect ceiling(gripper, shape, first, second) is some(hope) and not found.score.beats(hope)
    }
  }
}

test "no contacts that are accepted beat their pair's ceiling, even at the gripper's limits" (
  seed: Int,
) {
  var rng = random.new(seed)
  shape = samples.outline_with_corners(edit rng, 30, around: (each(0.0, 1e9), 0.0))
  for index, first in shape.edges {
    for second in shape.edges[index + 1..] {
      known = samples.tight_grip(edit rng, shape, first, second, 0.0) else continue
      expect ceiling(known.gripper, shape, first, second) is some(hope)
        and not known.score.beats(hope)
    }
  }
}

test "a grip that's exactly at the gripper's limits isn't ruled out" {
  plate = outline.parse("0 0\n80 0\n80 20\n0 20")
  gripper = Gripper { min_width: 20.0, max_width: 20.0, friction: 0.0 }
  expect best_up_to(gripper, plate, 4)?.edges() == (1, 3)
}

test "a wedge that's exactly as steep as the friction allows isn't ruled out" {
  var accepted = 0
  for rise in 1..=64 {
    wedge = outline.parse("0 {-rise}\n64 0\n0 {rise}")
    (lower, upper) = (wedge.edges[0], wedge.edges[1])
    gripper = Gripper { min_width: 0.0, max_width: 200.0, friction: F64(rise) / 64.0 }
    first = Contact.at(lower, lower.start) else panic("a corner is on its edge")
    second = Contact.at(upper, upper.end) else panic("a corner is on its edge")
    known = grasp.accept(gripper, wedge, first, second) else continue
    expect ceiling(gripper, wedge, lower, upper) is some(hope) and not known.score.beats(hope)
    accepted += 1
  }

  expect accepted > 32
}

test "a pair is ruled out if it's past the jaws' last step, and not if it's on it" {
  strip = outline.parse("0 0\n0.01 0\n0.01 0.3\n0 0.3")
  (opening_step, max_width, has_hope) =
    each((0.1, 0.3, true), (5e-324, 0.3, true), (0.2, 0.4, true), (0.2, 0.39, false))

  gripper = Gripper { min_width: 0.0, max_width, friction: 0.4, opening_step }
  expect (ceiling(gripper, strip, strip.edges[0], strip.edges[2]) is not none) == has_hope
  expect (best_up_to(gripper, strip, 1) is not none) == has_hope
}
