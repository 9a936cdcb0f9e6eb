import random
import ./models
import ./outline
import ./samples { wedge }

fn best_of(text: Str, first: Int, second: Int, gripper: Gripper) -> Grasp? {
  shape = outline.parse(text)
  best_on_edges(gripper, shape, shape.edges[first - 1], shape.edges[second - 1])
}

fn is_at(contact: Contact, x: F64, y: F64) -> Bool {
  (contact.point - Vec2 { x, y }).length() < 1e-6
}

const roomy = Gripper { min_width: 1.0, max_width: 100.0, friction: 0.5 }

test "a plate is gripped across its centre, even if it only just fits" {
  gripper = each(roomy, Gripper { min_width: 20.0, max_width: 20.0, friction: 0.0 })
  found = best_of("0 0\n80 0\n80 20\n0 20", 1, 3, gripper) else panic("no grip")
  expect (found.first.point, found.second.point)
    == (Vec2 { x: 40.0, y: 0.0 }, Vec2 { x: 40.0, y: 20.0 })
  expect found.quality == 1.0
}

test "a wedge is gripped as near its centre as the opening range allows" {
  (min_width, max_width, x) = each((1.0, 100.0, 30.0), (1.0, 10.0, 45.0), (16.0, 100.0, 18.0))
  found =
    best_of(wedge, 1, 2, Gripper { min_width, max_width, friction: 0.2 }) else panic("no grip")
  expect is_at(found.first, x, x / 9.0 - 10.0) and is_at(found.second, x, 10.0 - x / 9.0)
}

test "a wedge slips out of pads with too little friction" {
  expect best_of(wedge, 1, 2, Gripper { ..roomy, friction: 0.111 }) is none
  expect best_of(wedge, 1, 2, Gripper { ..roomy, friction: 0.112 }) is not none
}

test "edges that don't face each other are gripped at a slant, however few slants work" {
  leaning = "0 0\n10 0\n25 20\n15 20"
  found = best_of(leaning, 1, 3, Gripper { ..roomy, friction: 0.2500001 }) else panic("no grip")
  expect is_at(found.first, 10.0, 0.0) and is_at(found.second, 15.0, 20.0)
  expect best_of(leaning, 1, 3, Gripper { ..roomy, friction: 0.2499999 }) is none
}

test "a strip that's too thin to grip squarely is gripped at a slant" {
  gripper = Gripper { min_width: 5.0, max_width: 5.0000001, friction: 1.0 }
  found = best_of("0 0\n80 0\n80 4\n0 4", 1, 3, gripper) else panic("no grip")
  expect found.tilt.is_near(F64(0.75).atan(), 1e-6) and found.offset < 1e-6
}

test "a part is graspable even if its only grips are exactly at a limit" {
  (text, first, second, min_width, max_width, friction) = each(
    ("-39.2 16.4\n-39.2 60.4\n-9.2 60.4\n-9.2 16.4", 1, 3, 5.0, 30.0, 0.4),  // fully open
    ("-47.2 33.6\n11.6 33.6\n11.6 38.6\n-47.2 38.6", 1, 3, 5.0, 30.0, 0.0),  // with no friction
    ("15 20\n15 -10\n-5 -10\n-15 -15\n-5 15", 1, 4, 10.0, 20.0, 0.5),  // from a corner to an edge
    ("0 0\n10 0\n25 20\n15 20", 1, 3, 1.0, 100.0, 0.25),  // between two corners
  )

  expect best_of(text, first, second, Gripper { min_width, max_width, friction }) is not none
}

test "a plate that tapers very slightly is gripped where it starts to fit" {
  tapered = "0 0\n80 0\n80 29.9999999\n0 30.0000003"
  found = best_of(tapered, 1, 3, Gripper { ..roomy, max_width: 30.0 }) else panic("no grip")
  expect found.first.point.x.is_near(60.0, 1e-3)
}

test "extreme grippers and sizes give an answer" {
  size = each(1e-90, 1.0, 1e100)
  gripper = Gripper { min_width: 0.0, max_width: F64.max_value(), friction: each(1e-300, 1e300) }
  shape = outline.parse("0 0\n{size / 2.0} 0\n{size} 0\n{size} {size}\n0 {size}")
  expect best_on_edges(gripper, shape, shape.edges[0], shape.edges[1]) is none
  expect best_on_edges(gripper, shape, shape.edges[2], shape.edges[4])?.quality == 1.0
}

// The spec and the README's score, in angles. It returns none for contacts that aren't accepted.
// `slack` loosens the limits, to allow for this arithmetic rounding differently.
fn model_quality(gripper: Gripper, shape: Outline, ends: [(Edge, Vec2); 2], slack: F64) -> F64? {
  (p, q) = (ends[0].1, ends[1].1)
  width = (q.x - p.x).hypot(q.y - p.y)
  if width == 0.0 or width < gripper.min_width - slack or width > gripper.max_width + slack {
    return none
  }

  var tilt = 0.0
  for index, (edge, from) in ends {
    to = ends[1 - index].1
    cosine = (edge.normal.x * (to.x - from.x) + edge.normal.y * (to.y - from.y)) / width
    tilt = max(tilt, min(cosine, 1.0).acos())
  }

  if tilt > gripper.friction.atan() + slack { return none }
  offset = ((p.x + q.x) / 2.0 - shape.centre.x).hypot((p.y + q.y) / 2.0 - shape.centre.y)
  1.0 - offset / shape.radius / 2.0 - tilt / gripper.friction.atan() / 2.0
}

fn model_best(gripper: Gripper, shape: Outline, first: Edge, second: Edge) -> F64? {
  models.best_on_grid(12, (s, t, _) => {
    if not (0.0 <= s <= 1.0 and 0.0 <= t <= 1.0) { return none }
    p = first.start * (1.0 - s) + first.end * s
    q = second.start * (1.0 - t) + second.end * t
    if (q - p).length() < 1e-6 { return none }  // Rounding would choose this line's direction.
    model_quality(gripper, shape, [(first, p), (second, q)], 0.0)
  })
}

fn is_on(contact: Contact, edge: Edge) -> Bool {
  (along, to_point) = (edge.end - edge.start, contact.point - edge.start)
  contact.edge == edge
    and along.unit().cross(to_point).abs() < 1e-9
    and -1e-9 < along.unit().dot(to_point) < along.length() + 1e-9
}

fn check_against_model(seed: Int) {
  var rng = random.new(seed)
  shape = samples.random_outline(edit rng, 7)
  gripper = samples.random_gripper(edit rng)
  for index, first in shape.edges {
    for second in shape.edges[index + 1..] {
      expected = model_best(gripper, shape, first, second)
      found = best_on_edges(gripper, shape, first, second) else {
        expect expected is none
        continue
      }

      expect is_on(found.first, first) and is_on(found.second, second)
      ends = [(first, found.first.point), (second, found.second.point)]
      actual = model_quality(gripper, shape, ends, 1e-7) else panic("the model refuses the grip")
      expect found.quality.is_near(actual, 1e-6)
      if expected is some(value) { expect found.quality > value - 1e-6 }
    }
  }
}

test "the grip is on its edges, and trying a grid of contacts finds none better" (seed: Int) {
  check_against_model(seed)
}

fn check_tight_grips(seed: Int) {
  var rng = random.new(seed)
  shape = samples.outline_with_corners(edit rng, 8, around: (each(0.0, 1e4), 0.0))
  for index, first in shape.edges {
    for second in shape.edges[index + 1..] {
      known = samples.tight_grip(edit rng, shape, first, second, 1e-6) else continue
      expect best_on_edges(known.gripper, shape, first, second) is some(found)
        and found.quality > known.quality - 1e-6
    }
  }
}

test "a grip that only just fits its gripper is found, or else a better one" (seed: Int) {
  check_tight_grips(seed)
}

test "a narrow range of grips that starts at a corner of the first edge is found" {
  check_tight_grips(-55996520936905)
}

test "a grip that's exactly at its gripper's limits is found, or else a better one" (seed: Int) {
  var rng = random.new(seed)
  shape = samples.outline_with_corners(edit rng, 8, around: (each(0.0, 1e4), 0.0))
  for index, first in shape.edges {
    for second in shape.edges[index + 1..] {
      known = samples.tight_grip(edit rng, shape, first, second, 0.0) else continue

      // Few widths can be met to the last bit, so a fixed opening gets some room at one end.
      var gripper = copy known.gripper
      if gripper.min_width == gripper.max_width {
        if rng.below(2) == 0 { gripper.min_width *= 0.999 } else { gripper.max_width *= 1.001 }
      }

      expect best_on_edges(gripper, shape, first, second) is some(found)
        and found.quality > known.quality - 1e-6
    }
  }
}

type Tenths = Int where -10_000 <= it <= 10_000
type Thickness = Int where 1 <= it <= 500

test "a plate that's drawn as wide as a limit gets a perfect grip, wherever it's drawn" (
  x: Tenths,
  y: Tenths,
  thickness: Thickness,
) {
  (is_upright, friction) = (each(false, true), each(0.0, 0.4))
  corners = [(0, 0), (807, 0), (807, Int(thickness)), (0, Int(thickness))].map(
    ((along, across)) => {
      (dx, dy) = if is_upright { (across, along) } else { (along, across) }
      Vec2 { x: F64(x + dx) / 10.0, y: F64(y + dy) / 10.0 }
    }
  )

  width = F64(thickness) / 10.0
  (min_width, max_width) = each((0.0, width), (width, 60.0))
  found = best_of(samples.text_of(corners), 1, 3, Gripper { min_width, max_width, friction })
  expect found?.score.value() == 1.0
}

test "with very sticky pads, the higher of two peaks is found" {
  check_against_model(each(88035, 93615, 96847, 114751, 134844, 149658))
}

test "the bottom of a notch isn't a grip, though rounding gives its two edges different ends" {
  notched = each(
    "20.8 15.8\n1.9 2.4\n-1.6 50\n-42.5 26.4\n-49.9 -3.2\n-15.2 -47.6\n24.4 -43.7\n49.6 -6.7",
    "-42.2 26.8\n-3 0.2\n-38.9 -31.4\n-3.8 -33.3\n2.8 -1.1\n49.9 3.1\n25.9 42.8",
  )

  expect best_of(notched, 1, 2, Gripper { min_width: 0.0, max_width: 5.0, friction: 1.0 }) is none
}

test "jaws that close fully never grip the two sides of an inside corner" (seed: Int) {
  var rng = random.new(seed)
  shape = samples.outline_with_corners(edit rng, 30, around: (0.0, 0.0))
  gripper = Gripper { min_width: 0.0, max_width: 50.0, friction: rng.float() * 10.0 }
  for index, first in shape.edges {
    second = shape.edges[(index + 1) % shape.edges.size]
    if first.normal.dot(second.end - second.start) > 0.0 { continue }
    expect best_on_edges(gripper, shape, first, second) is none
  }
}

test "a spike that points at the centre is gripped at its tip, even far from the origin" {
  far = each(0.0, 0.1, 1e6, 1e9)
  corners = [(-40, -5), (0, 0), (-40, 5), (150, 50), (-41, 9), (-41, -9), (150, -50)]
  text = samples.text_of(samples.points(corners).map(point => point + Vec2 { x: far, y: far }))
  gripper = Gripper { min_width: 0.0, max_width: 5.0, friction: 0.5 }
  found = best_of(text, 1, 2, gripper) else panic("no grip")
  expect (found.first.point - Vec2 { x: far, y: far }).length() < 0.001
}

test "every grip has one of its pair's possible turns, even at the gripper's limits" (seed: Int) {
  var rng = random.new(seed)
  shape = samples.outline_with_corners(edit rng, 30, around: (each(0.0, 1e9), 0.0))
  for index, first in shape.edges {
    for second in shape.edges[index + 1..] {
      known = samples.tight_grip(edit rng, shape, first, second, 1e-9) else continue
      pair = Pair.new(known.gripper, shape, first, second)
      turn = pair.turn_of(Chord { first: known.first.point, second: known.second.point })
      expect pair.possible_turns() is some(turns) and turns.low <= turn <= turns.high
    }
  }
}
