// The rule that keeps a contact away from the corners of its part.
import ./contact { Contact }
import ./outline { Edge, Outline }
import ./vector { Vec2 }

// No bend can be drawn at exactly 25 degrees, so this allows a billionth of a radian more.
const min_cosine = (F64(25.0).to_radians() + 1e-9).cos()

// A way round the outline, in the order of its edges or against it.
pub table Way | step: Int {
  forward     | 1
  backward    | -1
}

// True if, for `margin` on each side of the contact, the outline runs within 25 degrees of the
// contact's edge. It's written out in coordinates so that it shares no code with `is_clear`.
pub spec fn keeps_margin(edges: [Edge], touch: Contact, margin: F64) -> Bool {
  margin == 0.0 or every index, edge in edges {
    if edge.number == touch.edge.number {
      not has_corner_within(edges, index, 1, distance(touch.point, edge.end), margin)
        and not has_corner_within(edges, index, -1, distance(touch.point, edge.start), margin)
    }
  }
}

// `lead` is how far the contact is from the end of its own edge.
spec fn has_corner_within(edges: [Edge], index: Int, step: Int, lead: F64, margin: F64) -> Bool {
  any count in 1..edges.size {
    is_bent(edges, index, step * count) and distance_along(edges, index, step, lead, count) < margin
  }
}

spec fn is_bent(edges: [Edge], index: Int, offset: Int) -> Bool {
  own = edge_at(edges, index) else return false
  other = edge_at(edges, index + offset) else return false
  own.normal.x * other.normal.x + own.normal.y * other.normal.y < min_cosine
}

// The distance along the outline from the contact to the edge that's `count` steps from its own.
spec fn distance_along(edges: [Edge], index: Int, step: Int, lead: F64, count: Int) -> F64 {
  if count <= 1 { return lead }
  passed = edge_at(edges, index + step * (count - 1)) else return lead
  distance_along(edges, index, step, lead, count - 1) + distance(passed.start, passed.end)
}

// Counts round the outline.
spec fn edge_at(edges: [Edge], index: Int) -> Edge? {
  size = edges.size
  edges.get(if index < 0 { index + size } else if index >= size { index - size } else { index })
}

spec fn distance(from: Vec2, to: Vec2) -> F64 {
  ((to.x - from.x) * (to.x - from.x) + (to.y - from.y) * (to.y - from.y)).sqrt()
}

// Returns true if the contact is at least `margin` from a corner, both ways round the outline.
pub fn is_clear(shape: Outline, touch: Contact, margin: F64) -> Bool {
  claim result == keeps_margin(shape.edges, touch, margin)

  if margin == 0.0 { return true }
  for index, edge in shape.edges {
    if edge.number != touch.edge.number { continue }
    (to_start, to_end) = ((edge.start - touch.point).length(), (edge.end - touch.point).length())
    if corner_within(shape.edges, index, :forward, to_end, margin) is not none { return false }
    if corner_within(shape.edges, index, :backward, to_start, margin) is not none { return false }
  }

  true
}

// Returns the distance along the outline to the first corner, from a point that's `lead` short of
// leaving edge `index`. Returns none if that isn't under `margin`.
pub fn corner_within(edges: [Edge], index: Size, way: Way, lead: F64, margin: F64) -> F64? {
  require index < edges.size
  claim (result is not none) == has_corner_within(edges, index, way.step, lead, margin)

  var gap = lead
  for count in 1..edges.size {
    if not (gap < margin) { break }
    other = edges[(index + way.step * count).floor_mod(edges.size)]
    if edges[index].normal.dot(other.normal) < min_cosine { return gap }
    gap += other.length()
  }

  none
}
