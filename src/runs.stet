// Groups an outline's edges into runs, so that a search for the edges near something can pass over
// most of a finely drawn curve.
import ./outline { Edge, Outline }
import ./rounding
import ./vector { Vec2 }

// An outline is cut into this many runs, and a run into halves.
const run_count = 64

// It's quicker to look at each edge than at a run with fewer than this.
const min_edges = 8

// Some edges that follow one another, none of which strays more than `bulge` from the line between
// the run's ends.
pub data Run {
  start: Vec2,
  end: Vec2,
  normal: Vec2,  // This has length 1, and is at right angles to that line.
  bulge: F64 = 0.0,
  pieces: List<Run> = [],  // A single edge has none.
}

// Returns runs that go once round the outline, in order. One that would bulge too far is left in
// pieces.
pub fn runs_of(shape: Outline, max_bulge: F64) -> List<Run> {
  split(shape.edges, run_count, max_bulge, rounding.part_blur(shape))
}

fn split(edges: [Edge], count: Int, max_bulge: F64, part_blur: F64) -> List<Run> {
  if edges.size < count * min_edges {
    return edges.map(edge => Run { start: edge.start, end: edge.end, normal: edge.normal })
  }

  var found = List<Run>()
  for index in 0..count {
    some_edges = edges[index * edges.size / count..(index + 1) * edges.size / count]
    run = Run.of(some_edges, max_bulge, part_blur)
    if run.bulge <= max_bulge { found.push(run) } else { found.append(run.pieces) }
  }

  found
}

fn Run.of(edges: [Edge], max_bulge: F64, part_blur: F64) -> Run {
  (start, end) = (edges[0].start, edges[edges.size - 1].end)
  (along, length) = ((end - start).unit(), (end - start).length())
  var farthest = 0.0
  for edge in edges {
    farthest = max(farthest, (edge.end - start).distance_to_segment(along, length))
  }

  Run {
    start,
    end,
    normal: along.left(),
    bulge: farthest + part_blur,
    pieces: split(edges, 2, max_bulge, part_blur),
  }
}
