import random
import ./samples

// Returns the single edges in these runs, and checks that each keeps within its runs' bulges.
fn edges_in(some_runs: [Run]) -> List<(Vec2, Vec2)> {
  var edges = List<(Vec2, Vec2)>()
  for run in some_runs {
    inside = if run.pieces.is_empty() { [(run.start, run.end)] } else { edges_in(run.pieces) }
    line = run.end - run.start
    expect run.normal.dot(line).abs() < 1e-12 and run.normal.length().is_near(1.0, 1e-12)
    for (_, corner) in inside {
      fraction = ((corner - run.start).dot(line) / line.dot(line)).clamp(0.0, 1.0)
      expect (corner - run.start.toward(run.end, fraction)).length() < run.bulge + 1e-13
    }

    edges.append(inside)
  }

  edges
}

test "the runs have every edge once, in order, and none strays from its runs" (seed: Int) {
  var rng = random.new(seed)
  shape = samples.fine_outline(edit rng)
  expect edges_in(runs_of(shape, rng.float())) == shape.edges.map(edge => (edge.start, edge.end))
}
