// The rule that keeps a contact away from the corners of its part.
import ./contact { Contact }
import ./outline { Edge, Outline }
import ./vector { Vec2 }

// No bend can be drawn at exactly 25 degrees, so this allows a billionth of a radian more.
const min_cosine = (F64(25.0).to_radians() + 1e-9).cos()

// A way round the outline, in the order of its edges or against it.
pub table Way | step: Int {
  forward     | 1
  backward    | -1
}

// True if, for `margin` on each side of the contact, the outline runs within 25 degrees of the
// contact's edge. It's written out in coordinates so that it shares no code with `is_clear`.
pub spec fn keeps_margin(edges: [Edge], touch: Contact, margin: F64) -> Bool {
  margin == 0.0 or every index, edge in edges {
    if edge.number == touch.edge.number {
      not has_corner_within(edges, index, 1, distance(touch.point, edge.end), margin)
        and not has_corner_within(edges, index, -1, distance(touch.point, edge.start), margin)
    }
  }
}

// `lead` is how far the contact is from the end of its own edge.
spec fn has_corner_within(edges: [Edge], index: Int, step: Int, lead: F64, margin: F64) -> Bool {
  any count in 1..edges.size {
    is_bent(edges, index, step * count) and distance_along(edges, index, step, lead, count) < margin
  }
}

spec fn is_bent(edges: [Edge], index: Int, offset: Int) -> Bool {
  own = edge_at(edges, index) else return false
  other = edge_at(edges, index + offset) else return false
  own.normal.x * other.normal.x + own.normal.y * other.normal.y < min_cosine
}

// The distance along the outline from the contact to the edge that's `count` steps from its own.
spec fn distance_along(edges: [Edge], index: Int, step: Int, lead: F64, count: Int) -> F64 {
  if count <= 1 { return lead }
  so_far = distance_along(edges, index, step, lead, count - 1)
  passed = edge_at(edges, index + step * (count - 1)) else return so_far
  so_far + distance(passed.start, passed.end)
}

// Counts round the outline.
spec fn edge_at(edges: [Edge], index: Int) -> Edge? {
  size = edges.size
  edges.get(if index < 0 { index + size } else if index >= size { index - size } else { index })
}

spec fn distance(from: Vec2, to: Vec2) -> F64 {
  ((to.x - from.x) * (to.x - from.x) + (to.y - from.y) * (to.y - from.y)).sqrt()
}

// Returns true if the contact is at least `margin` from a corner, both ways round the outline.
pub fn is_clear(shape: Outline, touch: Contact, margin: F64) -> Bool {
  claim result == keeps_margin(shape.edges, touch, margin)

  if margin == 0.0 { return true }
  for index, edge in shape.edges {
    if edge.number != touch.edge.number { continue }
    (to_start, to_end) = ((edge.start - touch.point).length(), (edge.end - touch.point).length())
    if corner_within(shape.edges, index, :forward, to_end, margin) is not none { return false }
    if corner_within(shape.edges, index, :backward, to_start, margin) is not none { return false }
  }

  true
}

// Returns the distance along the outline to the first corner, from a point that's `lead` short of
// leaving edge `index`. Returns none if that isn't under `margin`.
pub fn corner_within(edges: [Edge], index: Size, way: Way, lead: F64, margin: F64) -> F64? {
  require index < edges.size
  claim (result is not none) == has_corner_within(edges, index, way.step, lead, margin)

  var gap = lead
  for count in 1..edges.size {
    invariant identical(gap, distance_along(edges, index, way.step, lead, count))
    invariant every passed in 1..count { not is_bent(edges, index, way.step * passed) }

    if not (gap < margin) {
      prove every later in count..edges.size {
        not (distance_along(edges, index, way.step, lead, later) < margin)
      } by {
        distance_only_grows(edges, index, way.step, lead, margin, count, later)
      }

      break
    }

    other = edges[(index + way.step * count).floor_mod(edges.size)]
    prove identical(edge_at(edges, index + way.step * count), other)
    if edges[index].normal.dot(other.normal) < min_cosine { return gap }
    gap += other.length()
  }

  none
}

proof fn distance_only_grows(
  edges: [Edge],
  index: Int,
  step: Int,
  lead: F64,
  margin: F64,
  count: Int,
  later: Int,
) {
  require 1 <= count <= later, not (distance_along(edges, index, step, lead, count) < margin)
  claim not (distance_along(edges, index, step, lead, later) < margin)

  if count < later {
    distance_only_grows(edges, index, step, lead, margin, count, later - 1)
  }
}

// A contact is never nearer than the margin to a square or sharper corner of its own edge.
pub proof fn sharp_corners_are_avoided(edges: [Edge], index: Size, touch: Contact, margin: F64) {
  require 2 <= edges.size, index < edges.size, identical(touch.edge, edges[index])
  require margin > 0.0, keeps_margin(edges, touch, margin)
  claim if touch.edge.normal.dot(edges[if index + 1 == edges.size { 0 } else { index + 1 }].normal)
      <= 0.0 {
    not (distance(touch.point, touch.edge.end) < margin)
  }

  claim if touch.edge.normal.dot(edges[if index == 0 { edges.size - 1 } else { index - 1 }].normal)
      <= 0.0 {
    not (distance(touch.point, touch.edge.start) < margin)
  }

  prove not (is_bent(edges, index, 1)
    and distance_along(edges, index, 1, distance(touch.point, touch.edge.end), 1) < margin)
  prove not (is_bent(edges, index, -1)
    and distance_along(edges, index, -1, distance(touch.point, touch.edge.start), 1) < margin)
}
