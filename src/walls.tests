import random
import ./models
import ./samples
import ./seats { Seats }

const plain = Gripper { min_width: 0.0, max_width: 100.0, friction: 0.4 }

fn seats_of(gripper: Gripper, shape: Outline) -> Seats {
  Seats.of(gripper, shape) else panic("the gripper is bare")
}

pub fn has(spans: [Span], at: F64) -> Bool { spans.any(span => span.low <= at <= span.high) }

test "a point has no way through the corner between two walls" {
  // The slot's far wall bends at (13, 50).
  shape = outline.parse("0 0\n30 0\n30 99\n14 99\n13 50\n14 5\n10 5\n10 90\n0 90")
  gripper = Gripper { ..plain, clearance: 6.0 }
  around = seats_of(gripper, shape).around(gripper, shape, shape.edges[6])
  (down, square, up) = (Vec2 { x: 0.8, y: -0.6 }, Vec2 { x: 1.0, y: 0.0 }, Vec2 { x: 0.8, y: 0.6 })
  (one, other) = each((square, square), (down, up), (square, up))
  expect around.free([Span { low: 10.0, high: 80.0 }], one, other) == []
}

test "from a fixed opening, a finger needs less room where its grip is wider" {
  // The prong widens from 10 at its tip to 20 at its root, beside a slot that's 6 wide.
  shape = outline.parse("0 0\n36 0\n26 50\n16 50\n16 0.5\n10 0.5\n10 50\n0 50")
  gripper = Gripper { ..plain, finger_diameter: 2.0, opening_step: 22.0 }
  around = seats_of(gripper, shape).around(gripper, shape, shape.edges[3])
  out = Vec2 { x: -1.0, y: 0.0 }
  free = around.free_from(22.0, shape.edges[1], [Span { low: 0.0, high: 40.0 }], out, out)
  expect free.size == 1 and free[0].low.is_near(20.0, 1e-12) and free[0].high == 40.0
}

test "a place is free from an opening if the finger has room to close from it" (seed: Int) {
  var rng = random.new(seed)
  shape = samples.random_outline(edit rng, 16)
  radius = if rng.below(3) == 0 { 0.0 } else { rng.float() * 5.0 }
  gripper = Gripper { ..plain, finger_diameter: 2.0 * radius, opening_step: 60.0 }
  all_seats = seats_of(gripper, shape)
  for edge in shape.edges {
    around = all_seats.around(gripper, shape, edge)
    for opposite in shape.edges {
      at = rng.float() * edge.length()
      point = edge.start + (edge.end - edge.start).unit() * at
      line = point - opposite.start.toward(opposite.end, rng.float())
      if edge.normal.dot(line) > -0.1 or opposite.normal.dot(line) < 0.1 { continue }
      (direction, travel) = (line.unit(), rng.float() * rng.float() * 30.0)
      closed = point - edge.normal * radius
      has_room = models.deepest_overlap(shape, closed, closed + direction * travel, radius) < 1e-9

      (opening, whole) = (line.length() + 2.0 * travel, Span { low: 0.0, high: edge.length() })
      seats = around.free([whole], direction, direction)
      free = around.free_from(opening, opposite, seats, direction, direction)
      expect has(free, at) == has_room

      // A place is never taken out for a range of directions that includes one with room.
      spread = [-1.0, 1.0].map(sign => (direction + direction.left() * sign * rng.float()).unit())
      if not has_room or spread.any(way => edge.normal.dot(way) >= 0.0) { continue }
      expect has(around.free_from(opening, opposite, [whole], spread[0], spread[1]), at)
    }
  }
}

test "runs leave the same places free as their single edges do" (seed: Int) {
  var rng = random.new(seed)
  shape = samples.fine_outline(edit rng)
  radius = if rng.below(3) == 0 { 0.0 } else { rng.float() * 5.0 }
  gripper = Gripper {
    ..plain,
    finger_diameter: 2.0 * radius,
    clearance: rng.float() * 20.0,
    opening_step: 30.0,
  }

  (grouped, single) = (runs.runs_of(shape, 2.0), runs.runs_of(shape, 0.0))
  expect grouped.size < single.size and single.size == shape.edges.size
  for _ in 0..40 {
    edge = shape.edges[rng.below(shape.edges.size)]
    opposite = shape.edges[rng.below(shape.edges.size)]
    (opening, whole) = (rng.float() * 60.0, [Span { low: 0.0, high: edge.length() }])
    one = (edge.normal.left() * (rng.float() * 2.0 - 1.0) - edge.normal).unit()
    other = (one + one.left() * [0.0, rng.float() * 0.01, rng.float() * 0.5][rng.below(3)]).unit()
    quick = Surroundings.of(gripper, shape, grouped, edge)
    slow = Surroundings.of(gripper, shape, single, edge)
    expect quick.free(whole, one, other) == slow.free(whole, one, other)
    expect quick.free_from(opening, opposite, whole, one, other)
      == slow.free_from(opening, opposite, whole, one, other)
  }
}
