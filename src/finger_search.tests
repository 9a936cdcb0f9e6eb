import random
import ./contact { Contact }
import ./estimate
import ./grasp { Gripper }
import ./models
import ./outline { Edge, Outline }
import ./samples { plus, turned, wedge }
import ./score { Score }
import ./seats { Seats }
import ./vector { Vec2 }

fn best_of(text: Str, first: Int, second: Int, gripper: Gripper) -> Grasp? {
  shape = outline.parse(text)
  best_on_edges(Setup { gripper, shape, seats: Seats.of(gripper, shape) }, first - 1, second - 1)
}

fn points_of(grip: Grasp?) -> [F64; 4] {
  found = grip else panic("no grip")
  [found.first.point.x, found.first.point.y, found.second.point.x, found.second.point.y]
}

fn is_at(grip: Grasp?, expected: [F64; 4]) -> Bool {
  [0, 1, 2, 3].all(index => points_of(grip)[index].is_near(expected[index], 1e-5))
}

const roomy = Gripper { min_width: 1.0, max_width: 100.0, friction: 0.5 }

test "a grip slides along its edges until it's clear of a wall or a corner" {
  gripper = each(Gripper { ..roomy, finger_diameter: 8.0 }, Gripper { ..roomy, corner_margin: 4.0 })
  expect points_of(best_of(plus, 1, 11, gripper)) == [44.0, 24.0, 44.0, 40.0]
}

test "a wedge is gripped as near its centre as leaves the jaws their clearance" {
  gripper = Gripper { ..roomy, max_width: 14.0, clearance: 2.0 }
  expect is_at(best_of(wedge, 1, 2, gripper), [45.0, -5.0, 45.0, 5.0])
}

test "a tip is gripped no nearer than where the fingers touch each other" {
  spike = "-4 -3\n0 0\n-4 3\n-4 90\n150 90\n-5 200\n-5 -200\n150 -90\n-4 -90"
  gripper = Gripper { min_width: 0.0, max_width: 9.0, friction: 0.8, finger_diameter: 2.0 }
  expect is_at(best_of(spike, 1, 2, gripper), [-0.8 / 3.0, -0.2, -0.8 / 3.0, 0.2])
}

test "a slot that's too narrow to come down in squarely is gripped at a slant" {
  fork = "0 0\n30 0\n30 120\n14 120\n14 5\n10 5\n10 90\n0 90"
  gripper = Gripper { ..roomy, friction: 2.0, finger_diameter: each(0.0, 1.0), clearance: 5.0 }
  found = best_of(fork, 6, 8, gripper) else panic("no grip")
  expect found.tilt.is_near(((4.0 - gripper.finger_diameter) / 5.0).acos(), 1e-6)
}

test "a wedge is gripped as near its centre as a whole number of steps allows" {
  gripper = Gripper { ..roomy, max_width: 15.9, clearance: 2.0, opening_step: 2.0 }
  expect is_at(best_of(wedge, 1, 2, gripper), [45.0, -5.0, 45.0, 5.0])
}

const narrow_fork = [(0, 0), (30, 0), (30, 120), (14, 120), (14, 5), (10, 5), (10, 90), (0, 90)]

test "a slot that's too narrow for a step's extra travel is gripped at a slant" {
  // The prong is 10 wide and the slot 4. The opening of 19 has to span 18 across them.
  gripper = Gripper { ..roomy, clearance: 3.5, opening_step: 9.5 }
  found = best_of(turned(narrow_fork, each(0.0, 1.0)), 6, 8, gripper) else panic("no grip")
  expect found.tilt.is_near(F64(18.0 / 19.0).acos(), 1e-6)
  expect best_of(turned(narrow_fork, 0.0), 6, 8, Gripper { ..gripper, friction: 0.3 }) is none
}

test "a grip that's drawn on a step isn't lost to rounding, however the part is turned" {
  gripper = Gripper { ..roomy, friction: 0.1, clearance: 3.5, opening_step: 8.5 }
  found = best_of(turned(narrow_fork, F64(each(0..40)) * 0.15), 6, 8, gripper) else panic("no grip")
  expect found.tilt < 1e-6 and gripper.opening_in_steps(found.width())?.text() == "17"
}

test "a step that's as fine as rounding, or finer, hardly changes a score" (seed: Int) {
  var rng = random.new(seed)
  shape = samples.random_outline(edit rng, 14)
  smooth = samples.with_fingers(edit rng, samples.random_gripper(edit rng))
  stepped = Gripper { ..smooth, opening_step: F64(10.0).pow(-9.0 - 6.0 * rng.float()) }
  without_step = Setup { gripper: smooth, shape, seats: Seats.of(smooth, shape) }
  with_step = Setup { gripper: stepped, shape, seats: Seats.of(stepped, shape) }
  for i in 0..shape.edges.size {
    for j in i + 1..shape.edges.size {
      known = best_on_edges(without_step, i, j) else continue
      if not has_room_to_move(smooth, shape, known) { continue }
      found = best_on_edges(with_step, i, j) else panic("no grip")
      expect found.quality > known.quality - 1e-6
    }
  }
}

test "a finger is threaded through a gap that's a thousandth of the part's radius wide" {
  // A bar stands in a frame. The only way to its right side is a slanted hole in the frame.
  rise = each(5.0, 11.3, 17.77)
  corners = [
    (0.0, 0.0),
    (30.0, 0.0),
    (30.0, 40.0 + rise),
    (14.0, 40.0),
    (14.0, 5.0),
    (10.0, 5.0),
    (10.0, 80.0),
    (14.0, 80.0),
    (14.0, 40.05),
    (30.0, 40.05 + rise),
    (30.0, 85.0),
    (0.0, 85.0),
  ]

  frame = samples.text_of(corners.map(((x, y)) => Vec2 { x, y }))
  gripper = Gripper { ..roomy, friction: 2.0, finger_diameter: each(0.0, 0.001), clearance: 35.0 }
  found = best_of(frame, 6, 12, gripper) else panic("no grip")
  expect found.tilt.is_near((rise - 0.05).atan2(16.0), 1e-3)
}

test "fingers that exactly fit two facing notches are found, however the part is turned" {
  angle = F64(each(0..20)) * 0.3
  corners = [
    (0, 0),
    (20, 0),
    (20, 9),
    (28, 9),
    (28, 0),
    (60, 0),
    (60, 22),
    (28, 22),
    (28, 13),
    (20, 13),
    (20, 22),
    (0, 22),
  ]
  text = turned(corners, angle)
  expect best_of(text, 3, 9, Gripper { ..roomy, finger_diameter: 8.0, clearance: 2.0 }) is not none
}

test "the search ends, though a slanted comb's critical turns differ only by rounding" {
  comb = outline.parse("""
    121.24129267326555 23.450945696772774
    117.27905743045095 37.005979243775954
    120.67439627716107 37.998461570955925
    128.99016392648724 25.71599732243518
    123.87083158347062 43.229526276499854
    128.3594189382683 44.54157312212078
    133.47875128128496 27.02804416805611
    134.18894407591972 42.59389376822153
    139.69893297692883 28.846248678264732
    132 20
    """)

  gripper = Gripper { min_width: 5.0, max_width: 30.0, friction: 0.4, clearance: 6.0 }
  setup = Setup { gripper, shape: comb, seats: Seats.of(gripper, comb) }
  for i in 0..comb.edges.size {
    for j in i + 1..comb.edges.size {
      found = best_on_edges(setup, i, j) else continue
      expect model_allows(gripper, comb, found)
    }
  }
}

// The rules for the opening, the corner margin and room, for contacts that a bare gripper can hold.
// This uses none of the program's own tests of corners or of room.
fn model_allows(gripper: Gripper, shape: Outline, grip: Grasp) -> Bool {
  radius = gripper.finger_diameter / 2.0
  closed = [grip.first, grip.second].map(touch => touch.point - touch.edge.normal * radius)
  opening = models.opening(gripper, grip.width())
  out = (grip.second.point - grip.first.point).unit() * (opening - grip.width()) / 2.0
  opening <= gripper.max_width
    and models.distance_to_corner(shape, grip.first) >= gripper.corner_margin - 1e-9
    and models.distance_to_corner(shape, grip.second) >= gripper.corner_margin - 1e-9
    and (closed[1] - closed[0]).length() >= gripper.finger_diameter - 1e-9
    and models.deepest_overlap(shape, closed[0], closed[0] - out, radius) < 1e-9
    and models.deepest_overlap(shape, closed[1], closed[1] + out, radius) < 1e-9
}

fn model_best(gripper: Gripper, shape: Outline, first: Edge, second: Edge) -> F64? {
  bare = Gripper {
    min_width: gripper.min_width,
    max_width: gripper.max_width,
    friction: gripper.friction,
  }

  models.best_on_grid(8, (s, t, floor) => {
    one = try Contact.at(first, first.start.toward(first.end, s))
    other = try Contact.at(second, second.start.toward(second.end, t))
    grip = try grasp.accept(bare, shape, one, other)
    if grip.width() < 1e-6 { return none }  // Rounding would choose this line's direction.
    if grip.quality > floor and model_allows(gripper, shape, grip) { grip.quality } else { none }
  })
}

// Tries the estimate against no rival, and the best ones that this grip beats.
fn is_never_ruled_out(setup: Setup, grip: Grasp) -> Bool {
  (first, second) = grip.edges()
  rivals: [Score?; 3] = [
    none,
    Score { millionths: grip.score.millionths - 1, first_edge: 0, second_edge: 0 },
    Score { ..grip.score, second_edge: second + 1 },
  ]

  rivals.all(rival => estimate.may_beat(setup, first - 1, second - 1, rival))
}

fn check_against_model(seed: Int, has_step: Bool = false) {
  var rng = random.new(seed)
  shape = samples.random_outline(edit rng, 14)
  var gripper = samples.with_fingers(edit rng, samples.random_gripper(edit rng))
  if has_step { gripper = samples.with_step(edit rng, gripper) }
  setup = Setup { gripper, shape, seats: Seats.of(gripper, shape) }
  for i, first in shape.edges {
    for j in i + 1..shape.edges.size {
      expected = model_best(gripper, shape, first, shape.edges[j])
      found = best_on_edges(setup, i, j) else {
        expect expected is none
        continue
      }

      expect model_allows(gripper, shape, found)
      expect is_never_ruled_out(setup, found)
      if expected is some(value) { expect found.quality > value - 1e-6 }
    }
  }
}

test "the grip meets the rules for fingers, and a grid of contacts has none better" (seed: Int) {
  check_against_model(seed)
}

test "with a step, the grip meets the rules at its opening, and a grid has none better" (
  seed: Int,
) {
  check_against_model(seed, has_step: true)
}

test "with only a step, no grip on any pair of edges puts a finger in the part" (seed: Int) {
  var rng = random.new(seed)
  for _ in 0..10 {
    shape = samples.random_outline(edit rng, 9)
    gripper = samples.with_step(edit rng, samples.random_gripper(edit rng))
    setup = Setup { gripper, shape, seats: Seats.of(gripper, shape) }
    for i in 0..shape.edges.size {
      for j in i + 1..shape.edges.size {
        found = best_on_edges(setup, i, j) else continue
        (one, other) = found.fingers()
        expect models.deepest_overlap(shape, found.first.point, one, 0.0) < 1e-9
        expect models.deepest_overlap(shape, found.second.point, other, 0.0) < 1e-9
      }
    }
  }
}

// Returns the grip again, with one of its gripper's lengths grown until it only just fits.
fn grown(grip: Grasp, shape: Outline, length: Int) -> Grasp {
  var fitting = copy grip, step = 16.0
  for _ in 0..30 {
    var gripper = copy fitting.gripper
    match length {
      0 => gripper.finger_diameter += step
      1 => (gripper.clearance, gripper.max_width) =
        (gripper.clearance + step, gripper.max_width + 2.0 * step)
      else => gripper.corner_margin += step
    }

    if grasp.accept(gripper, shape, grip.first, grip.second) is some(again) { fitting = again }
    step /= 2.0
  }

  fitting
}

fn check_tight_fits(seed: Int, has_step: Bool) {
  var rng = random.new(seed)
  shape = samples.outline_with_corners(edit rng, 12, around: (each(0.0, 1e4), 0.0))
  for i, first in shape.edges {
    for j in i + 1..shape.edges.size {
      var known = samples.tight_grip(edit rng, shape, first, shape.edges[j], 0.01) else continue
      if has_step {
        stepped = samples.with_step(edit rng, known.gripper)
        wider = Gripper { ..stepped, max_width: stepped.max_width + stepped.opening_step }
        known = grasp.accept(wider, shape, known.first, known.second) else continue
      }

      for _ in 0..3 { known = grown(known, shape, rng.below(3)) }

      // This leaves the grip about as much room as README.md asks for.
      room = shape.radius / 1000.0
      gripper = Gripper {
        ..known.gripper,
        finger_diameter: max(known.gripper.finger_diameter - room, 0.0),
        clearance: max(known.gripper.clearance - room, 0.0),
        corner_margin: max(known.gripper.corner_margin - room, 0.0),
      }

      if not has_room_to_move(gripper, shape, known) { continue }
      setup = Setup { gripper, shape, seats: Seats.of(gripper, shape) }
      found = best_on_edges(setup, i, j) else panic("no grip")
      expect found.quality > known.quality - 1e-6 and is_never_ruled_out(setup, found)
    }
  }
}

test "a grip whose fingers only just fit is found, or else a better one" (seed: Int) {
  check_tight_fits(seed, has_step: false)
}

test "with a step, a grip whose fingers only just fit is found, or else a better one" (seed: Int) {
  check_tight_fits(seed, has_step: true)
}

// True if the grip is accepted, and still is if either contact slides one way or the other by a
// thousandth of the part's radius.
fn has_room_to_move(gripper: Gripper, shape: Outline, grip: Grasp) -> Bool {
  grasp.accept(gripper, shape, grip.first, grip.second) is not none
    and [(grip.first, grip.second), (grip.second, grip.first)].all(((moving, fixed)) => {
      step = moving.edge.normal.left() * shape.radius / 1000.0
      [step, -step].any(by => {
        moved = Contact.at(moving.edge, moving.point + by) else return false
        grasp.accept(gripper, shape, moved, fixed) is not none
      })
    })
}

test "extreme fingers and sizes give an answer" {
  size = each(1e-90, 1.0, 1e100)
  length = each(5e-324, 0.1 * size, 1e300)
  wide = Gripper { min_width: 0.0, max_width: F64.max_value(), friction: each(0.0, 0.5, 1e300) }
  gripper = each(
    Gripper { ..wide, finger_diameter: length },
    Gripper { ..wide, clearance: length },
    Gripper { ..wide, opening_step: length },
  )
  shape = outline.parse(
    "0 0\n{size} 0\n{size} {size / 4.0}\n{size / 4.0} {size / 4.0}\n{size / 4.0} {size}\n0 {size}"
  )
  setup = Setup { gripper, shape, seats: Seats.of(gripper, shape) }
  for i in 0..6 {
    for j in i + 1..6 {
      found = best_on_edges(setup, i, j) else continue
      (one, other) = found.fingers()
      expect [one.x, one.y, other.x, other.y].all(coordinate => coordinate.is_finite())
      expect is_never_ruled_out(setup, found)
    }
  }

  expect best_on_edges(setup, 0, 4) is not none
}
