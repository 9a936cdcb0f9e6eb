// Where a jaw touches a part.
import ./outline { Edge }
import ./rounding
import ./vector { Vec2 }

// A point on an edge. It has no normal or edge number of its own that could differ from the edge's.
pub type Contact { pub readonly edge: Edge, pub readonly point: Vec2 }
  claim lies_on(@point, @edge)

// Few floats are exactly on a slanted edge, so this allows for rounding. It's written out in
// coordinates so that it shares no code with `Contact.at`.
spec fn lies_on(point: Vec2, edge: Edge) -> Bool {
  (start, end, edge_blur) = (edge.start, edge.end, blur_of(edge))
  (edge.normal.x * (point.x - start.x) + edge.normal.y * (point.y - start.y)).abs() <= edge_blur
    and min(start.x, end.x) - edge_blur <= point.x <= max(start.x, end.x) + edge_blur
    and min(start.y, end.y) - edge_blur <= point.y <= max(start.y, end.y) + edge_blur
}

// What claims mean by `rounding.edge_blur`.
pub spec fn blur_of(edge: Edge) -> F64 {
  2e-15 * (edge.start.x.abs() + edge.start.y.abs() + edge.end.x.abs() + edge.end.y.abs())
}

// Returns none if the point isn't on the edge.
pub fn Contact.at(edge: Edge, point: Vec2) -> Contact? {
  claim (result is not none) == lies_on(point, edge)
  claim if result is some(made) { identical(made.edge, edge) and identical(made.point, point) }

  (low, high, edge_blur) = (edge.low(), edge.high(), rounding.edge_blur(edge))
  is_on_line = edge.normal.dot(point - edge.start).abs() <= edge_blur
  is_between_ends = low.x - edge_blur <= point.x <= high.x + edge_blur
    and low.y - edge_blur <= point.y <= high.y + edge_blur
  if is_on_line and is_between_ends { Contact { edge, point } } else { none }
}
