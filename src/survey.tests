import math { tau }
import random
import sim
import tasks
import ./finger_search
import ./outline { Outline }
import ./samples

// Tries every pair in order, with no tasks and no table.
fn plain_best(gripper: Gripper, part: Part) -> Grasp? {
  :usable(shape) = part.content else return none
  var grips = List<Grasp>()
  setup = Setup { gripper, shape, seats: Seats.of(gripper, shape) }
  for i in 0..shape.edges.size {
    for j in i + 1..shape.edges.size {
      grips.push(finger_search.best_on_edges(setup, i, j) else continue)
    }
  }

  grips.min_by(found => (-found.score.millionths, found.edges()))
}

fn part_of(shape: Outline) -> Part { Part { name: "part", content: :usable(shape) } }

// Every edge of a regular polygon has a perfect grip with the opposite one, so its jobs all tie.
fn disc(sides: Int) -> Part { part_of(outline.parse(samples.disc(sides, 20.0))) }

test "each part gets what trying its pairs one by one gives" (seed: Int) {
  var rng = random.new(seed), all_parts = List<Part>()
  bare = samples.random_gripper(edit rng)
  gripper = each(bare, samples.with_fingers(edit rng, bare))
  for _ in 0..rng.below(4) {
    all_parts.push(part_of(samples.random_outline(edit rng, 16)))
    if rng.below(3) == 0 {
      all_parts.push(Part { name: "bad", content: :unusable("damaged") })
    }
  }

  expect best_grasps(gripper, all_parts) == all_parts.map(part => plain_best(gripper, part))
}

// A wide fan with a narrow handle, whose sides are the edges `side` and `side + 2`, counting round.
fn fan(corner_count: Int, side: Int) -> Part {
  var corners = samples.points([(-2, 0), (-2, -50), (2, -50), (2, 0)])
  for index in 0..corner_count - 4 {
    angle = tau / 2.0 * F64(index) / F64(corner_count - 5)
    corners.push(samples.polar(100.0, angle))
  }

  start = (1 - side).floor_mod(corner_count)
  part_of(samples.outline_of(corners[start..] + corners[..start]))
}

test "a part's only grip is found, whichever of its edges it's on" {
  gripper = Gripper { min_width: 1.0, max_width: 10.0, friction: 0.1 }
  count = 2 * edges_per_job + 5
  entries = best_grasps(gripper, List.filled_by(count, index => fan(count, index + 1)))
  for index, entry in entries {
    (one, other) = (index + 1, (index + 2) % count + 1)
    expect entry?.edges() == (min(one, other), max(one, other))
  }
}

test "the last job's grip replaces the worse ones from earlier jobs" {
  gripper = Gripper { min_width: 1.0, max_width: 10.0, friction: 2.0 }
  count = 2 * edges_per_job + 5
  part = fan(count, count - 3)
  :usable(shape) = part.content else panic("a fan is usable")
  setup = Setup { gripper, shape, seats: Seats.of(gripper, shape) }
  expect shortlist.best_from(setup, 0, edges_per_job) is not none
  expect best_grasps(gripper, [part])[0]?.edges() == (count - 3, count - 1)
}

test "an outline of several jobs gets what trying its pairs one by one gives" (seed: Int) {
  set_time_limit(120s)
  var rng = random.new(seed)
  gripper = Gripper { ..samples.random_gripper(edit rng), friction: rng.float() * 0.1 }
  part = part_of(samples.outline_with_corners(edit rng, 2 * edges_per_job + 1 + rng.below(20)))
  expect best_grasps(gripper, [part]) == [plain_best(gripper, part)]
}

test "every edge is in exactly one job" {
  sides = each(3, edges_per_job - 1, edges_per_job, edges_per_job + 1, 2 * edges_per_job + 5)
  covered = plan_jobs([disc(sides)]).flat_map(job => {
    List.filled_by(job.to - job.from, offset => job.from + offset)
  })

  expect covered == List.filled_by(sides, index => index)
}

test "the table is the same in whatever order the evaluators finish" {
  gripper = Gripper { min_width: 1.0, max_width: 50.0, friction: 0.01 }
  all_parts = [disc(4), disc(2 * edges_per_job + 6), disc(3), disc(6), fan(140, 130)]
  var entries = List<Grasp?>()
  simulate(() => { entries = best_grasps(gripper, all_parts) })
  expect entries.map(entry => entry?.edges())
    == [(1, 3), (1, edges_per_job + 4), none, (1, 4), (130, 132)]
}

test "with fingers too, the table is the same in whatever order the evaluators finish" {
  bare = Gripper { min_width: 1.0, max_width: 50.0, friction: 0.01 }
  gripper = Gripper { ..bare, finger_diameter: 8.0, clearance: 2.0, corner_margin: 3.0 }
  all_parts = [disc(4), disc(2 * edges_per_job + 6), disc(3), fan(140, 130)]
  expected = all_parts.map(part => plain_best(gripper, part))
  expect expected.map(entry => entry?.edges()) == [(1, 3), (1, edges_per_job + 4), none, (130, 132)]
  simulate(() => { expect best_grasps(gripper, all_parts) == expected })
}

// This is short enough to be run in many orders.
test "small parts with fingers keep their own grips, in whatever order they finish" {
  gripper = Gripper { min_width: 1.0, max_width: 50.0, friction: 0.01, corner_margin: 9.0 }
  all_parts = [disc(4), disc(8), disc(6)]
  simulate(() => {
    expect best_grasps(gripper, all_parts).map(entry => entry?.edges()) == [(1, 3), none, (1, 4)]
  })
}

test "a grasp doesn't belong to a part that has the same edges but no room for the fingers" {
  gripper = Gripper { min_width: 1.0, max_width: 15.0, friction: 0.1, finger_diameter: 8.0 }
  wide = part_of(outline.parse("0 0\n30 0\n30 90\n20 90\n20 1\n10 1\n10 90\n0 90"))
  narrow = part_of(outline.parse("0 0\n30 0\n30 90\n20 90\n20 1\n19 1\n19 90\n0 90"))
  found = plain_best(gripper, wide) else panic("the slot has room")
  expect found.edges() == (2, 4)
  expect is_grasp_of(found, gripper, wide) and not is_grasp_of(found, gripper, narrow)
}

test "a report with another part's grasp, or another gripper's, stops the run" {
  gripper = Gripper { min_width: 1.0, max_width: 50.0, friction: 0.5 }
  all_parts = [disc(4), disc(6), Part { name: "bad", content: :unusable("damaged") }]
  found = plain_best(gripper, all_parts[0]) else panic("a square has a grip")
  (asked, part) = each((gripper, 1), (gripper, 2), (Gripper { ..gripper, friction: 0.4 }, 0))
  sim.allow_panics(1)
  expect tasks.isolated(() => {
    var table = BestTable.new(all_parts.size)
    receive(edit table, asked, all_parts, Report { part, found })
  }) fails tasks.StopReport { .. }
}

// Returns the edges of each part's grasp, or none if canceling after this many turns made it fail.
fn edges_if_canceled_after(turns: Int) -> List<(Int, Int)?>? {
  gripper = Gripper { min_width: 1.0, max_width: 50.0, friction: 0.01 }
  all_parts = [disc(4), disc(6), disc(8)]
  entries = tasks.cancel_when(
    () => best_grasps(gripper, all_parts),
    () => {
      for _ in 0..turns { _ = tasks.yield_now() }
    },
  ) catch _ {
    return none
  }

  entries.map(entry => entry?.edges())
}

test "a search that's interrupted fails, and never returns part of a table" {
  expect edges_if_canceled_after(0) is none
  expect edges_if_canceled_after(1000) is not none
  simulate(() => {
    edges = edges_if_canceled_after(Sim.below(8)) else return
    expect edges == [(1, 3), (1, 4), (1, 5)]
  })
}
