import random
import ./contact { Contact }
import ./outline
import ./samples

fn best_of(text: Str, first: Int, second: Int, gripper: Gripper) -> Grasp? {
  shape = outline.parse(text)
  best_on_edges(gripper, shape, Seats.of(gripper, shape), first - 1, second - 1)
}

fn points_of(grip: Grasp?) -> [F64; 4] {
  found = grip else panic("no grip")
  [found.first.point.x, found.first.point.y, found.second.point.x, found.second.point.y]
}

fn is_at(grip: Grasp?, expected: [F64; 4]) -> Bool {
  [0, 1, 2, 3].all(index => points_of(grip)[index].is_near(expected[index], 1e-5))
}

const roomy = Gripper { min_width: 1.0, max_width: 100.0, friction: 0.5 }
const plus = "0 24\n48 24\n48 0\n80 0\n80 24\n128 24\n128 40\n80 40\n80 64\n48 64\n48 40\n0 40"

test "a grip slides along its edges until it's clear of a wall or a corner" {
  gripper = each(Gripper { ..roomy, finger_diameter: 8.0 }, Gripper { ..roomy, corner_margin: 4.0 })
  expect points_of(best_of(plus, 1, 11, gripper)) == [44.0, 24.0, 44.0, 40.0]
}

test "the estimate rules out a pair that can only tie with lower-numbered edges" {
  (shape, gripper) = (outline.parse(plus), Gripper { ..roomy, finger_diameter: 8.0 })
  all_seats = Seats.of(gripper, shape)
  left = best_on_edges(gripper, shape, all_seats, 0, 10) else panic("no grip")
  right = best_on_edges(gripper, shape, all_seats, 4, 6) else panic("no grip")
  expect not may_beat(gripper, shape, all_seats, 4, 6, left.score)
  expect may_beat(gripper, shape, all_seats, 0, 10, right.score)
}

test "a wedge is gripped as near its centre as leaves the jaws their clearance" {
  gripper = Gripper { ..roomy, max_width: 14.0, clearance: 2.0 }
  expect is_at(best_of("0 -10\n90 0\n0 10", 1, 2, gripper), [45.0, -5.0, 45.0, 5.0])
}

test "a tip is gripped no nearer than where the fingers touch each other" {
  spike = "-4 -3\n0 0\n-4 3\n-4 90\n150 90\n-5 200\n-5 -200\n150 -90\n-4 -90"
  gripper = Gripper { min_width: 0.0, max_width: 9.0, friction: 0.8, finger_diameter: 2.0 }
  expect is_at(best_of(spike, 1, 2, gripper), [-0.8 / 3.0, -0.2, -0.8 / 3.0, 0.2])
}

test "a slot that's too narrow to come down in squarely is gripped at a slant" {
  fork = "0 0\n30 0\n30 120\n14 120\n14 5\n10 5\n10 90\n0 90"
  gripper = Gripper { ..roomy, friction: 2.0, finger_diameter: each(0.0, 1.0), clearance: 5.0 }
  found = best_of(fork, 6, 8, gripper) else panic("no grip")
  expect found.tilt.is_near(((4.0 - gripper.finger_diameter) / 5.0).acos(), 1e-6)
}

test "the search ends, though a slanted comb's critical turns differ only by rounding" {
  comb = outline.parse("""
    121.24129267326555 23.450945696772774
    117.27905743045095 37.005979243775954
    120.67439627716107 37.998461570955925
    128.99016392648724 25.71599732243518
    123.87083158347062 43.229526276499854
    128.3594189382683 44.54157312212078
    133.47875128128496 27.02804416805611
    134.18894407591972 42.59389376822153
    139.69893297692883 28.846248678264732
    """)

  gripper = Gripper { min_width: 5.0, max_width: 30.0, friction: 0.4, clearance: 6.0 }
  for i in 0..comb.edges.size {
    for j in i + 1..comb.edges.size {
      found = best_on_edges(gripper, comb, Seats.of(gripper, comb), i, j) else continue
      expect model_allows(gripper, comb, found)
    }
  }
}

// The ticket's rules, for contacts that a gripper without fingers can hold. This uses none of the
// program's own tests of corners or of room.
fn model_allows(gripper: Gripper, shape: Outline, grip: Grasp) -> Bool {
  radius = gripper.finger_diameter / 2.0
  closed = [grip.first, grip.second].map(touch => touch.point - touch.edge.normal * radius)
  out = (grip.second.point - grip.first.point).unit() * gripper.clearance
  grip.width + 2.0 * gripper.clearance <= gripper.max_width
    and samples.distance_to_corner(shape, grip.first) >= gripper.corner_margin - 1e-9
    and samples.distance_to_corner(shape, grip.second) >= gripper.corner_margin - 1e-9
    and (closed[1] - closed[0]).length() >= gripper.finger_diameter - 1e-9
    and samples.deepest_overlap(shape, closed[0], closed[0] - out, radius) < 1e-9
    and samples.deepest_overlap(shape, closed[1], closed[1] + out, radius) < 1e-9
}

// Tries a grid of contacts on the two edges, and then finer grids around the best so far.
fn model_best(gripper: Gripper, shape: Outline, first: Edge, second: Edge) -> F64? {
  bare = Gripper { ..gripper, finger_diameter: 0.0, clearance: 0.0, corner_margin: 0.0 }
  var best: F64? = none, around = (0.5, 0.5)
  for reach in [0.5, 0.1, 0.02, 0.004, 0.0008] {
    (s0, t0) = around
    for i in -8..=8 {
      for j in -8..=8 {
        (s, t) = (s0 + reach * F64(i) / 8.0, t0 + reach * F64(j) / 8.0)
        one = Contact.at(first, first.start.toward(first.end, s)) else continue
        other = Contact.at(second, second.start.toward(second.end, t)) else continue
        grip = grasp.accept(bare, shape, one, other) else continue
        if grip.width < 1e-6 { continue }  // Rounding would choose this line's direction.
        if grip.quality > (best else -1.0) and model_allows(gripper, shape, grip) {
          (best, around) = (grip.quality, (s, t))
        }
      }
    }

    if best is none { break }
  }

  best
}

// Tries the estimate against no rival, and the best ones that this grip beats.
fn is_never_ruled_out(shape: Outline, all_seats: Seats, grip: Grasp) -> Bool {
  (first, second) = grip.edges()
  rivals: [Score?; 3] = [
    none,
    Score { millionths: grip.score.millionths - 1, first_edge: 0, second_edge: 0 },
    Score { ..grip.score, second_edge: second + 1 },
  ]

  rivals.all(rival => may_beat(grip.gripper, shape, all_seats, first - 1, second - 1, rival))
}

fn check_against_model(seed: Int) {
  var rng = random.new(seed)
  shape = samples.random_outline(edit rng, 14)
  gripper = samples.with_fingers(edit rng, samples.random_gripper(edit rng))
  all_seats = Seats.of(gripper, shape)
  for i, first in shape.edges {
    for j in i + 1..shape.edges.size {
      expected = model_best(gripper, shape, first, shape.edges[j])
      found = best_on_edges(gripper, shape, all_seats, i, j) else {
        expect expected is none
        continue
      }

      expect model_allows(gripper, shape, found)
      expect is_never_ruled_out(shape, all_seats, found)
      if expected is some(value) { expect found.quality > value - 1e-6 }
    }
  }
}

test "the grip meets the ticket's rules, and a grid of contacts has none better" (seed: Int) {
  check_against_model(seed)
}
