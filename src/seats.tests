import random
import ./contact { Contact }
import ./models
import ./outline
import ./samples { fork }
import ./walls { has }

const plain = Gripper { min_width: 0.0, max_width: 100.0, friction: 0.4 }

fn seats_of(text: Str, number: Int, gripper: Gripper) -> List<(F64, F64)> {
  all_seats = Seats.of(gripper, outline.parse(text)) else panic("the gripper is bare")
  all_seats.by_edge[number - 1].map(span => (span.low, span.high))
}

test "the margin takes the ends off an edge, and may leave one point or none" {
  plate = "0 0\n2 0\n40 0\n40 6\n0 6"
  expect seats_of(plate, 2, Gripper { ..plain, corner_margin: 3.0 }) == [(1.0, 35.0)]
  expect seats_of(plate, 3, Gripper { ..plain, corner_margin: 3.0 }) == [(3.0, 3.0)]
  expect seats_of(plate, 3, Gripper { ..plain, corner_margin: 3.1 }) == []
}

test "a finger stays its radius from the walls of a slot, and may just fit on its floor" {
  expect seats_of(fork, 5, Gripper { ..plain, finger_diameter: 8.0 }) == [(4.0, 6.0)]
  expect seats_of(fork, 5, Gripper { ..plain, finger_diameter: 10.0 }) == [(5.0, 5.0)]
  expect seats_of(fork, 5, Gripper { ..plain, finger_diameter: 10.1 }) == []
  expect seats_of(fork, 4, Gripper { ..plain, finger_diameter: 10.0 }) == [(0.0, 15.0)]
}

test "an overhang splits an edge in two" {
  hook = "0 0\n40 0\n40 10\n4 10\n4 30\n18 30\n18 16\n22 16\n22 34\n0 34"
  expect seats_of(hook, 3, Gripper { ..plain, finger_diameter: 8.0 }).size == 2
}

test "a point has no way out of an inner corner through the wall that leans over it" {
  notched = "0 0\n30 0\n30 40\n12 40\n10 10\n8 40\n0 40"
  seats = seats_of(notched, 4, Gripper { ..plain, clearance: 3.0 })
  expect seats.size == 1 and seats[0].1 < 20.0
}

test "a place is free for a direction if the finger has room, and then it's in a seat" (seed: Int) {
  var rng = random.new(seed)
  shape = samples.random_outline(edit rng, 20)
  gripper = samples.with_fingers(edit rng, samples.random_gripper(edit rng))
  seats = Seats.of(gripper, shape) else return
  radius = gripper.finger_diameter / 2.0
  for index, edge in shape.edges {
    at = rng.float() * edge.length()
    point = edge.start + (edge.end - edge.start).unit() * at
    angle = (rng.float() * 2.0 - 1.0) * gripper.half_angle()
    direction = -edge.normal * angle.cos() + edge.normal.left() * angle.sin()
    closed = point - edge.normal * radius
    down = closed + direction * gripper.clearance
    has_room = models.deepest_overlap(shape, closed, down, radius) < 1e-9

    whole = Span { low: 0.0, high: edge.length() }
    free = seats.around(gripper, shape, edge).free([whole], direction, direction)
    expect has(free, at) == has_room

    // A place is never taken out for a range of directions that includes one with room.
    spread = [-1.0, 1.0].map(sign => {
      turn = angle + sign * rng.float() * rng.float() * (gripper.half_angle() - sign * angle)
      -edge.normal * turn.cos() + edge.normal.left() * turn.sin()
    })

    may_be_free = seats.around(gripper, shape, edge).free([whole], spread[0], spread[1])
    expect has(may_be_free, at) or not has_room

    touch = Contact.at(edge, point) else panic("not on the edge")
    if corners.is_clear(shape, touch, gripper.corner_margin) {
      expect has(seats.by_edge[index], at) or not has_room
    } else {
      expect not has(seats.by_edge[index], at)
    }
  }
}
