// Works out where on an edge a finger can go. This only guides the search, and `grasp.accept`
// decides.
import ./corners
import ./grasp { Gripper }
import ./outline { Edge, Outline }
import ./runs { Run }
import ./span { Span }
import ./walls { Surroundings }

// A run that bulges by more than this fraction of the part's radius or the jaws' opening is too
// often in a finger's way to save any time.
const max_bulge = 0.02

// For each edge of a part, the distances from its start at which a contact keeps the corner margin,
// and its finger may have room with some jaw line. No grip has a contact anywhere else. The part's
// runs are kept with them, to find each edge's surroundings.
pub type Seats { by_edge: List<List<Span>>, all_runs: List<Run> }

// Returns none for a bare gripper, which can go anywhere.
pub fn Seats.of(gripper: Gripper, shape: Outline) -> Seats? {
  if gripper.is_bare() { return none }
  all_runs = runs.runs_of(shape, max_bulge * min(shape.radius, gripper.max_width))
  by_edge = List.filled_by(shape.edges.size, index => seats_on(gripper, shape, all_runs, index))
  Seats { by_edge, all_runs }
}

// Returns the seats on the edges with these indexes, or none if either edge has none.
pub fn Seats.on_pair(self, i: Size, j: Size) -> ([Span], [Span])? {
  if @by_edge[i].is_empty() or @by_edge[j].is_empty() { return none }
  (@by_edge[i], @by_edge[j])
}

pub fn Seats.around(self, gripper: Gripper, shape: Outline, edge: Edge) -> Surroundings {
  Surroundings.of(gripper, shape, @all_runs, edge)
}

fn seats_on(gripper: Gripper, shape: Outline, all_runs: [Run], index: Size) -> List<Span> {
  (edge, margin) = (shape.edges[index], gripper.corner_margin)
  behind = corners.corner_within(shape.edges, index, :backward, 0.0, margin) else margin
  ahead = corners.corner_within(shape.edges, index, :forward, 0.0, margin) else margin
  span = Span { low: margin - behind, high: edge.length() - (margin - ahead) }
  if span.low > span.high { return [] }

  square = -edge.normal * gripper.half_angle().cos()
  sideways = edge.normal.left() * gripper.half_angle().sin()
  Surroundings.of(gripper, shape, all_runs, edge).free([span], square - sideways, square + sideways)
}
