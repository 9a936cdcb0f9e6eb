// Where a jaw touches a part.
import ./outline { Edge }
import ./vector { Vec2 }

// A point on an edge. It has no normal or edge number of its own that could differ from the edge's.
pub type Contact { pub readonly edge: Edge, pub readonly point: Vec2 }
  claim lies_on(@point, @edge)

// Few floats are exactly on a slanted edge, so this allows for rounding. It's written out in
// coordinates so that it shares no code with `Contact.at`.
spec fn lies_on(point: Vec2, edge: Edge) -> Bool {
  (start, end, slack) = (edge.start, edge.end, rounding_of(edge))
  (edge.normal.x * (point.x - start.x) + edge.normal.y * (point.y - start.y)).abs() <= slack
    and min(start.x, end.x) - slack <= point.x <= max(start.x, end.x) + slack
    and min(start.y, end.y) - slack <= point.y <= max(start.y, end.y) + slack
}

pub spec fn rounding_of(edge: Edge) -> F64 {
  2e-15 * (edge.start.x.abs() + edge.start.y.abs() + edge.end.x.abs() + edge.end.y.abs())
}

// Returns none if the point isn't on the edge.
pub fn Contact.at(edge: Edge, point: Vec2) -> Contact? {
  claim (result is not none) == lies_on(point, edge)
  claim if result is some(made) { identical(made.edge, edge) and identical(made.point, point) }

  (low, high, blur) = (edge.low(), edge.high(), edge.blur())
  is_on_line = edge.normal.dot(point - edge.start).abs() <= blur
  is_between_ends =
    low.x - blur <= point.x <= high.x + blur and low.y - blur <= point.y <= high.y + blur
  if is_on_line and is_between_ends { Contact { edge, point } } else { none }
}
