// What can be wrong with an outline's file, and the checks of its shape.
part of outline

// The geometry multiplies lengths together, and below this the products don't fit in a float.
const min_area = 1e-200

// A polygon whose area is under this fraction of its size squared is a line, apart from rounding.
const min_thickness = 1e-12

pub type Defect =
  | not_a_corner(line: Int)
  | out_of_range(line: Int)
  | several_loops
  | too_few_corners
  | no_area
  | edges_meet(first: Int, second: Int)

pub fn Defect.message(self) -> Text {
  match self {
    :not_a_corner(line) => "line {line}: expected two numbers, x and y"
    :out_of_range(line) => "line {line}: a coordinate must be from -1e100 to 1e100"
    :several_loops => "more than one loop of corners"
    :too_few_corners => "an outline needs at least three corners"
    :no_area => "the outline encloses no area"
    :edges_meet(first, second) => "edges {first} and {second} touch or cross"
  }
}

// Fails with the first fault that this polygon has. One that crosses itself has no one inside, so
// some of its normals would point outward. A flat one often has a near miss too, so that comes
// last.
fn check_shape(edges: [Edge], area: F64, same_point_gap: F64) {
  if edges.size < 3 { fail Defect.too_few_corners }
  meeting = worst_meeting(edges, same_point_gap)
  if meeting is some(:touch(first, second)) { fail Defect.edges_meet(first, second) }
  if is_flat(edges, area, same_point_gap) { fail Defect.no_area }
  if meeting is some(:near_miss(first, second)) { fail Defect.edges_meet(first, second) }
}

fn is_flat(edges: [Edge], area: F64, same_point_gap: F64) -> Bool {
  size = farthest_corner(edges, edges[0].start)
  area.abs() < max(min_area, max(min_thickness * size, same_point_gap) * size)
}

// The numbers of two edges that aren't neighbours.
type Meeting =
  | touch(first: Int, second: Int)      // They touch or cross.
  | near_miss(first: Int, second: Int)  // They miss each other only by rounding.

// Returns the first edges that touch, or else the first near miss. This sweeps from left to right,
// and compares only edges that overlap from side to side.
fn worst_meeting(edges: [Edge], same_point_gap: F64) -> Meeting? {
  var near_miss: Meeting? = none
  order = List.filled_by(edges.size, index => index).sorted_by(index => edges[index].low().x)
  for position, one in order {
    last_x = edges[one].high().x + same_point_gap
    for other in order[position + 1..] {
      if edges[other].low().x > last_x { break }
      are_neighbours = (one - other).abs() == 1 or (one - other).abs() == edges.size - 1
      if are_neighbours or not edges[one].meets(edges[other], same_point_gap) { continue }
      (first, second) = (edges[min(one, other)], edges[max(one, other)])
      if first.meets(second, 0.0) { return :touch(first.number, second.number) }
      if near_miss is none
          and min(first.gap_to_ends_of(second), second.gap_to_ends_of(first)) <= same_point_gap {
        near_miss = :near_miss(first.number, second.number)
      }
    }
  }

  near_miss
}

// Returns true if the edges come within `gap` of each other. It may if they're a few times that
// apart.
fn Edge.meets(self, other: Edge, gap: F64) -> Bool {
  @starts_before_end_of(other, gap)
    and other.starts_before_end_of(self, gap)
    and @line_meets(other, gap)
    and other.line_meets(self, gap)
}

fn Edge.starts_before_end_of(self, other: Edge, gap: F64) -> Bool {
  @low().x <= other.high().x + gap and @low().y <= other.high().y + gap
}

// Returns true if the endless line through this edge comes within about `gap` of `other`.
fn Edge.line_meets(self, other: Edge, gap: F64) -> Bool {
  along = @end - @start
  (start_side, end_side) = (along.cross(other.start - @start), along.cross(other.end - @start))
  scaled_gap = gap * (along.x.abs() + along.y.abs())
  min(start_side, end_side) <= scaled_gap and max(start_side, end_side) >= -scaled_gap
}

fn Edge.gap_to_ends_of(self, other: Edge) -> F64 {
  min(@distance_to(other.start), @distance_to(other.end))
}
