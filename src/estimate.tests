import random
import tasks
import ./finger_search { best_on_edges }
import ./grasp { Gripper }
import ./outline
import ./samples { plus, turned }
import ./seats { Seats }

test "the estimate rules out a pair that can only tie with lower-numbered edges" {
  shape = outline.parse(plus)
  gripper = Gripper { min_width: 1.0, max_width: 100.0, friction: 0.5, finger_diameter: 8.0 }
  setup = Setup { gripper, shape, seats: Seats.of(gripper, shape) }
  left = best_on_edges(setup, 0, 10) else panic("no grip")
  right = best_on_edges(setup, 4, 6) else panic("no grip")
  expect not may_beat(setup, 4, 6, left.score)
  expect may_beat(setup, 0, 10, right.score)
}

test "a pair is soon settled, by however little it misses the gripper's limits" (seed: Int) {
  var rng = random.new(seed)
  top = 11 + rng.below(80)
  shape = outline.parse(turned([(0, 0), (40, 0), (40, top), (20, 10), (0, top)], rng.float() * 7.0))
  for i, first in shape.edges {
    for j in i + 1..shape.edges.size {
      // The cone only just holds the pair, and each length is 0 or else tiny.
      tiny = List.filled_by(4, _ => if rng.below(4) == 0 {
        F64(10.0).pow(-12.0 * rng.float())
      } else {
        0.0
      })

      half_angle = search.least_tilt(first, shape.edges[j]) + F64(10.0).pow(-8.0 * rng.float())
      if half_angle > 1.5 { continue }
      gripper = Gripper {
        min_width: tiny[0],
        max_width: 60.0,
        friction: half_angle.tan(),
        finger_diameter: tiny[1],
        clearance: tiny[2],
        corner_margin: tiny[3],
        opening_step: 1.0,
      }

      setup = Setup { gripper, shape, seats: Seats.of(gripper, shape) }
      expect tasks.isolated(limits: tasks.Limits { cpu: :total(3s) }, () => {
        may_beat(setup, i, j, none) or best_on_edges(setup, i, j) is none
      })
    }
  }
}
