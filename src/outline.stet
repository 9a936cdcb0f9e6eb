// A part's outline: how it's read from a file, and what the search needs to know of its shape.
import ./rounding
import ./vector { Vec2 }

// The geometry multiplies lengths together, and beyond these the products don't fit in a float.
const max_coordinate = 1e100
const min_area = 1e-200

// A polygon whose area is under this fraction of its size squared is a line, apart from rounding.
const min_thickness = 1e-12

// A side of an outline. Only this module makes one.
pub type Edge {
  pub readonly number: Int,  // Edge n starts at the file's nth corner.
  pub readonly start: Vec2,
  pub readonly end: Vec2,
  pub readonly normal: Vec2,  // This has length 1, and points into the part.
}
  // The normal is at right angles to the edge.
  claim identical(@normal, left_normal(@start, @end))
    or identical(-@normal, left_normal(@start, @end))

// This is written out in coordinates so that it shares no code with `from_corners`.
spec fn left_normal(start: Vec2, end: Vec2) -> Vec2 {
  (x, y) = (end.x - start.x, end.y - start.y)
  length = (y * y + x * x).sqrt()
  Vec2 { x: -y / length, y: x / length }
}

pub fn Edge.middle(self) -> Vec2 { @start.toward(@end, 0.5) }
pub fn Edge.length(self) -> F64 { (@end - @start).length() }

pub fn Edge.distance_to(self, point: Vec2) -> F64 {
  (point - @start).distance_to_segment((@end - @start).unit(), @length())
}

// Returns true if a ray from the point toward greater x crosses this edge. A corner that's level
// with the ray counts as below it.
pub fn Edge.passes_right_of(self, point: Vec2) -> Bool {
  (@start.y > point.y) != (@end.y > point.y)
    and @start.toward(@end, (point.y - @start.y) / (@end.y - @start.y)).x > point.x
}

// A polygon that has an area, and doesn't touch or cross itself.
pub type Outline {
  pub readonly edges: List<Edge>,
  pub readonly centre: Vec2,  // The centre of area.
  pub readonly radius: F64,   // The distance from the centre to the farthest corner.
}
  // No two edges have the same number.
  claim every j in 0..@edges.size {
    every i in 0..j { @edges[i].number < @edges[j].number }
  }
  // The normals point left if the corners go counterclockwise, and otherwise right.
  claim every edge in @edges {
    left = left_normal(edge.start, edge.end)
    identical(edge.normal, if signed_area(@edges) < 0.0 { -left } else { left })
  }

// The shoelace formula, which is negative if the edges go clockwise.
spec fn signed_area(edges: [Edge]) -> F64 {
  last = edges.last() else return 0.0
  (from, to) = (last.start - edges[0].start, last.end - edges[0].start)
  signed_area(edges[..edges.size - 1]) + (from.x * to.y - from.y * to.x) / 2.0
}

proof fn area_ignores_normals(a: [Edge], b: [Edge]) {
  require a.size == b.size
  require every i in 0..a.size { identical((a[i].start, a[i].end), (b[i].start, b[i].end)) }
  claim identical(signed_area(a), signed_area(b))

  if a.size > 0 { area_ignores_normals(a[..a.size - 1], b[..b.size - 1]) }
}

pub type Defect =
  | not_a_corner(line: Int)
  | out_of_range(line: Int)
  | several_loops
  | too_few_corners
  | no_area
  | edges_meet(first: Int, second: Int)

pub fn Defect.message(self) -> Text {
  match self {
    :not_a_corner(line) => "line {line}: expected two numbers, x and y"
    :out_of_range(line) => "line {line}: a coordinate must be from -1e100 to 1e100"
    :several_loops => "more than one loop of corners"
    :too_few_corners => "an outline needs at least three corners"
    :no_area => "the outline encloses no area"
    :edges_meet(first, second) => "edges {first} and {second} touch or cross"
  }
}

// Reads a corner from each line, as "x y" or "x,y". A # starts a comment. Blank lines split the
// corners into groups, and a group of three could be a loop of its own, such as a hole.
pub fn parse(text: Str) -> Outline {
  var corners = List<Vec2>(), group_size = 0, loop_count = 0
  for index, line in text.trim_prefix("\u{feff}").lines() {
    if line.is_blank() { group_size = 0 }
    (content, _) = line.cut('#')
    if content.is_blank() { continue }
    corners.push(parse_corner(content, index + 1))
    group_size += 1
    if group_size == 3 { loop_count += 1 }
  }

  if loop_count > 1 { fail Defect.several_loops }
  reach = corners.map(corner => corner.length()).max() else fail Defect.too_few_corners
  same_point_gap = rounding.same_point_gap(reach)
  merge_repeats(edit corners, same_point_gap)
  from_corners(corners, same_point_gap)
}

// Makes a corner that repeats its neighbour to within rounding repeat it exactly. An edge between
// the two would have a normal that's only noise, and a grip could be accepted on it.
fn merge_repeats(edit corners: [Vec2], same_point_gap: F64) {
  for index in 1..corners.size {
    before = corners[index - 1]
    if (corners[index] - before).length() <= same_point_gap { corners[index] = before }
  }

  for index in reverse 1..corners.size {
    if (corners[index] - corners[0]).length() > same_point_gap { break }
    corners[index] = corners[0]
  }
}

fn parse_corner(content: Str, line: Int) -> Vec2 {
  fields = if content.has(',') { content.split(',').list() } else { content.words().list() }
  [first, second] = fields else fail Defect.not_a_corner(line)
  x = first.trim().to_float() else fail Defect.not_a_corner(line)
  y = second.trim().to_float() else fail Defect.not_a_corner(line)
  if not (x.abs() <= max_coordinate and y.abs() <= max_coordinate) {
    fail Defect.out_of_range(line)
  }

  Vec2 { x, y }
}

// The corners may go round in either direction.
fn from_corners(corners: [Vec2], same_point_gap: F64) -> Outline {
  // Edge n runs from the nth corner to the next.
  claim if succeeds {
    every edge in result.edges { joins(corners, edge) }
  }

  // No side is left out, unless it has no length.
  claim if succeeds {
    every index, start in corners {
      if (corners[(index + 1) % corners.size] - start).length() > 0.0 {
        any edge in result.edges { edge.number == index + 1 }
      }
    }
  }

  var edges = List<Edge>()
  for index, start in corners {
    end = corners[(index + 1) % corners.size]

    // A repeated corner makes no edge. Many programs repeat the first one at the end.
    if (end - start).length() > 0.0 {
      edges.push(Edge { number: index + 1, start, end, normal: (end - start).left().unit() })
    }
  }

  if edges.size < 3 { fail Defect.too_few_corners }
  near_miss = check_no_edges_meet(edges, same_point_gap)

  // Measuring from a corner keeps the precision of a part that's drawn far from the origin.
  origin = edges[0].start
  var area = 0.0
  for index, edge in edges {
    invariant identical(area, signed_area(edges[..index]))

    area += edge.swept_area(origin)
  }

  size = farthest_corner(edges, origin)
  if area.abs() < max(min_area, max(min_thickness * size, same_point_gap) * size) {
    fail Defect.no_area
  }

  if near_miss is some((first, second)) { fail Defect.edges_meet(first, second) }

  spec unturned = edges
  prove every edge in unturned { identical(edge.normal, left_normal(edge.start, edge.end)) }
  var moment = Vec2 { x: 0.0, y: 0.0 }
  for edit edge in edges {
    moment += ((edge.start - origin) + (edge.end - origin)) * edge.swept_area(origin)
    if area < 0.0 { edge.normal = -edge.normal }
  }

  // Turning the normals round leaves the area as it was.
  proof area_ignores_normals(unturned, edges)
  centre = origin + moment / (3.0 * area)
  Outline { centre, radius: farthest_corner(edges, centre), edges }
}

spec fn joins(corners: [Vec2], edge: Edge) -> Bool {
  1 <= edge.number <= corners.size
    and identical(edge.start, corners[edge.number - 1])
    and identical(edge.end, corners[if edge.number == corners.size { 0 } else { edge.number }])
}

// Returns the area of the triangle that this edge makes with `origin`, negative if it's clockwise.
fn Edge.swept_area(self, origin: Vec2) -> F64 { (@start - origin).cross(@end - origin) / 2.0 }

fn farthest_corner(edges: [Edge], from: Vec2) -> F64 {
  var farthest = 0.0
  for edge in edges { farthest = max(farthest, (edge.start - from).length()) }
  farthest
}

// An outline that crosses itself has no one inside, so some of its normals would point outward.
// This sweeps from left to right, and compares only edges that overlap from side to side.
// It returns the numbers of two that miss each other only by rounding, which is a lesser fault.
fn check_no_edges_meet(edges: [Edge], same_point_gap: F64) -> (Int, Int)? {
  var near_miss: (Int, Int)? = none
  order = List.filled_by(edges.size, index => index).sorted_by(index => edges[index].low().x)
  for position, one in order {
    for other in order[position + 1..] {
      if edges[other].low().x > edges[one].high().x + same_point_gap { break }
      are_neighbours = (one - other).abs() == 1 or (one - other).abs() == edges.size - 1
      if are_neighbours or not edges[one].meets(edges[other], same_point_gap) { continue }
      (first, second) = (edges[min(one, other)], edges[max(one, other)])
      if first.meets(second, 0.0) { fail Defect.edges_meet(first.number, second.number) }
      if near_miss is none
          and min(first.gap_to_ends_of(second), second.gap_to_ends_of(first)) <= same_point_gap {
        near_miss = (first.number, second.number)
      }
    }
  }

  near_miss
}

// These are the corners of the edge's bounding box.
pub fn Edge.low(self) -> Vec2 { Vec2 { x: min(@start.x, @end.x), y: min(@start.y, @end.y) } }
pub fn Edge.high(self) -> Vec2 { Vec2 { x: max(@start.x, @end.x), y: max(@start.y, @end.y) } }

// Returns true if the edges come within `gap` of each other. It may if they're a few times that
// apart.
fn Edge.meets(self, other: Edge, gap: F64) -> Bool {
  @starts_before_end_of(other, gap)
    and other.starts_before_end_of(self, gap)
    and @line_meets(other, gap)
    and other.line_meets(self, gap)
}

fn Edge.starts_before_end_of(self, other: Edge, gap: F64) -> Bool {
  @low().x <= other.high().x + gap and @low().y <= other.high().y + gap
}

// Returns true if the endless line through this edge comes within about `gap` of `other`.
fn Edge.line_meets(self, other: Edge, gap: F64) -> Bool {
  along = @end - @start
  (start_side, end_side) = (along.cross(other.start - @start), along.cross(other.end - @start))
  scaled_gap = gap * (along.x.abs() + along.y.abs())
  min(start_side, end_side) <= scaled_gap and max(start_side, end_side) >= -scaled_gap
}

fn Edge.gap_to_ends_of(self, other: Edge) -> F64 {
  min(@distance_to(other.start), @distance_to(other.end))
}
