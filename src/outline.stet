// A part's outline, and what the search needs to know of its shape. `parse`, in outline_file.stet,
// is the only way to get one, and outline_checks.stet has the reasons that it may refuse a file.
part outline_file, outline_checks

import ./rounding
import ./vector { Vec2 }

// A side of an outline. Only this module makes one.
pub type Edge {
  pub readonly number: Int,  // Edge n starts at the file's nth corner.
  pub readonly start: Vec2,
  pub readonly end: Vec2,
  pub readonly normal: Vec2,  // This has length 1, and points into the part.
}
  // The normal is at right angles to the edge.
  claim identical(@normal, left_normal(@start, @end))
    or identical(-@normal, left_normal(@start, @end))

// This is written out in coordinates so that it shares no code with `edges_between`.
spec fn left_normal(start: Vec2, end: Vec2) -> Vec2 {
  (x, y) = (end.x - start.x, end.y - start.y)
  length = (y * y + x * x).sqrt()
  Vec2 { x: -y / length, y: x / length }
}

pub fn Edge.middle(self) -> Vec2 { @start.toward(@end, 0.5) }
pub fn Edge.length(self) -> F64 { (@end - @start).length() }

// These are the corners of the edge's bounding box.
pub fn Edge.low(self) -> Vec2 { Vec2 { x: min(@start.x, @end.x), y: min(@start.y, @end.y) } }
pub fn Edge.high(self) -> Vec2 { Vec2 { x: max(@start.x, @end.x), y: max(@start.y, @end.y) } }

pub fn Edge.distance_to(self, point: Vec2) -> F64 {
  (point - @start).distance_to_segment((@end - @start).unit(), @length())
}

// Returns true if a ray from the point toward greater x crosses this edge. A corner that's level
// with the ray counts as below it.
pub fn Edge.passes_right_of(self, point: Vec2) -> Bool {
  (@start.y > point.y) != (@end.y > point.y)
    and @start.toward(@end, (point.y - @start.y) / (@end.y - @start.y)).x > point.x
}

// A polygon that has an area, and doesn't touch or cross itself.
pub type Outline {
  pub readonly edges: List<Edge>,
  pub readonly centre: Vec2,  // The centre of area.
  pub readonly radius: F64,   // The distance from the centre to the farthest corner.
}
  // No two edges have the same number.
  claim every j in 0..@edges.size {
    every i in 0..j { @edges[i].number < @edges[j].number }
  }
  // The normals point left if the corners go counterclockwise, and otherwise right.
  claim every edge in @edges {
    left = left_normal(edge.start, edge.end)
    identical(edge.normal, if signed_area(@edges) < 0.0 { -left } else { left })
  }

// The shoelace formula, which is negative if the edges go clockwise.
spec fn signed_area(edges: [Edge]) -> F64 {
  last = edges.last() else return 0.0
  (from, to) = (last.start - edges[0].start, last.end - edges[0].start)
  signed_area(edges[..edges.size - 1]) + (from.x * to.y - from.y * to.x) / 2.0
}

// The corners may go round in either direction.
fn from_corners(corners: [Vec2], same_point_gap: F64) -> Outline {
  // Edge n runs from the nth corner to the next.
  claim if succeeds {
    every edge in result.edges { joins(corners, edge) }
  }

  // No side is left out, unless it has no length.
  claim if succeeds {
    every index, start in corners {
      if (corners[(index + 1) % corners.size] - start).length() > 0.0 {
        any edge in result.edges { edge.number == index + 1 }
      }
    }
  }

  var edges = edges_between(corners)
  area = area_of(edges)
  check_shape(edges, area, same_point_gap)
  centre = centre_of(edges, area)
  if area < 0.0 { reverse_normals(edit edges) }
  Outline { centre, radius: farthest_corner(edges, centre), edges }
}

fn edges_between(corners: [Vec2]) -> List<Edge> {
  claim every edge in result { identical(edge.normal, left_normal(edge.start, edge.end)) }

  var edges = List<Edge>()
  for index, start in corners {
    end = corners[(index + 1) % corners.size]

    // A repeated corner makes no edge. Many programs repeat the first one at the end.
    if (end - start).length() > 0.0 {
      edges.push(Edge { number: index + 1, start, end, normal: (end - start).left().unit() })
    }
  }

  edges
}

fn reverse_normals(edit edges: [Edge]) {
  claim identical(signed_area(edges), signed_area(old edges))
  claim edges.size == old edges.size and every index, edge in old edges {
    identical(edges[index], Edge { ..edge, normal: -edge.normal })
  }

  for edit edge in edges { edge.normal = -edge.normal }
}

// The area is negative if the edges go clockwise. Here and in `centre_of`, measuring from a corner
// keeps the precision of a part that's drawn far from the origin.
fn area_of(edges: [Edge]) -> F64 {
  claim identical(result, signed_area(edges))

  var area = 0.0
  for edge in edges { area += edge.swept_area(edges[0].start) }
  area
}

fn centre_of(edges: [Edge], area: F64) -> Vec2 {
  origin = edges[0].start
  var moment = Vec2 { x: 0.0, y: 0.0 }
  for edge in edges {
    moment += ((edge.start - origin) + (edge.end - origin)) * edge.swept_area(origin)
  }

  origin + moment / (3.0 * area)
}

spec fn joins(corners: [Vec2], edge: Edge) -> Bool {
  1 <= edge.number <= corners.size
    and identical(edge.start, corners[edge.number - 1])
    and identical(edge.end, corners[if edge.number == corners.size { 0 } else { edge.number }])
}

// Returns the area of the triangle that this edge makes with `origin`, negative if it's clockwise.
fn Edge.swept_area(self, origin: Vec2) -> F64 { (@start - origin).cross(@end - origin) / 2.0 }

fn farthest_corner(edges: [Edge], from: Vec2) -> F64 {
  var farthest = 0.0
  for edge in edges { farthest = max(farthest, (edge.start - from).length()) }
  farthest
}
