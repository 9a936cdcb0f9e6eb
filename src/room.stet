// What claims mean by room for the fingers. It's written out in coordinates so that it shares no
// code with `finger`, which is proved to agree with it, apart from the choice of a path's probes.
import ./contact { Contact }
import ./finger
import ./outline { Edge, Outline }
import ./vector { Vec2 }

// True if neither finger overlaps the part or the other by more than rounding, on its way from
// where it comes down to its contact. A point that doesn't move is only ever on the outline.
pub spec fn has_room(
  shape: Outline,
  first: Contact,
  second: Contact,
  diameter: F64,
  travel: F64,
) -> Bool {
  radius = diameter / 2.0
  touch_depth = 2e-14 * (shape.radius + norm(shape.centre.x, shape.centre.y)) + 2e-14 * radius
  (one, other) = (closed_at(first, radius), closed_at(second, radius))
  (diameter == 0.0 and travel == 0.0)
    or ((other.x - one.x).hypot(other.y - one.y) >= radius + radius - touch_depth
      and is_path_clear(shape.edges, one, away_from(second, first), travel, radius, touch_depth)
      and is_path_clear(shape.edges, other, away_from(first, second), travel, radius, touch_depth)
      and is_path_outside(shape.edges, one, away_from(second, first), travel, touch_depth)
      and is_path_outside(shape.edges, other, away_from(first, second), travel, touch_depth))
}

// Where the centre of the finger on `touch` comes down.
pub spec fn down_at(touch: Contact, opposite: Contact, diameter: F64, travel: F64) -> Vec2 {
  moved(closed_at(touch, diameter / 2.0), away_from(opposite, touch), travel)
}

// The finger's centre isn't inside the part where it comes down, or at any probe on its way.
pub spec fn is_path_outside(
  edges: [Edge],
  from: Vec2,
  way: Vec2,
  travel: F64,
  touch_depth: F64,
) -> Bool {
  not is_buried(edges, moved(from, way, travel), touch_depth)
    and every point in finger.probes(edges, from, way, travel, touch_depth) {
      not is_buried(edges, point, touch_depth)
    }
}

// True if the point is inside the part, and further than `touch_depth` from its outline. A ray from
// inside crosses the outline an odd number of times.
pub spec fn is_buried(edges: [Edge], point: Vec2, touch_depth: F64) -> Bool {
  edges.count(edge => is_right_of(edge, point)) % 2 == 1
    and every edge in edges { gap_to_edge(point, edge) > touch_depth }
}

spec fn is_right_of(edge: Edge, point: Vec2) -> Bool {
  (start, end) = (edge.start, edge.end)
  (start.y > point.y) != (end.y > point.y)
    and start.x + (end.x - start.x) * ((point.y - start.y) / (end.y - start.y)) > point.x
}

spec fn gap_to_edge(point: Vec2, edge: Edge) -> F64 {
  (x, y) = (edge.end.x - edge.start.x, edge.end.y - edge.start.y)
  gap(point, edge.start, Vec2 { x: x / norm(x, y), y: y / norm(x, y) }, norm(x, y))
}

// The path starts at `from`, where the finger is closed, and runs for `travel` along `way`.
pub spec fn is_path_clear(
  edges: [Edge],
  from: Vec2,
  way: Vec2,
  travel: F64,
  radius: F64,
  touch_depth: F64,
) -> Bool {
  to = moved(from, way, travel)
  every index, edge in edges {
    before = edges[if index == 0 { edges.size - 1 } else { index - 1 }]
    is_beside_box(edge, from, to, radius + touch_depth)
      or not (comes_within(edge, from, way, travel, radius - touch_depth)
        or crosses(edge, from, way, to, touch_depth)
        or (gap(edge.start, from, way, travel) <= touch_depth
          and is_in_corner(before, edge, to, touch_depth)))
  }
}

spec fn is_beside_box(edge: Edge, from: Vec2, to: Vec2, reach: F64) -> Bool {
  min(edge.start.x, edge.end.x) > max(from.x, to.x) + reach
    or max(edge.start.x, edge.end.x) < min(from.x, to.x) - reach
    or min(edge.start.y, edge.end.y) > max(from.y, to.y) + reach
    or max(edge.start.y, edge.end.y) < min(from.y, to.y) - reach
}

// The edge's first corner is near the path, or an end of the path is near the edge.
pub spec fn comes_within(edge: Edge, from: Vec2, way: Vec2, travel: F64, reach: F64) -> Bool {
  (x, y) = (edge.end.x - edge.start.x, edge.end.y - edge.start.y)
  along = Vec2 { x: x / norm(x, y), y: y / norm(x, y) }
  gap(edge.start, from, way, travel) < reach
    or gap(from, edge.start, along, norm(x, y)) < reach
    or gap(moved(from, way, travel), edge.start, along, norm(x, y)) < reach
}

// The edge has an end on each side of the path, which starts in front of it and ends behind it.
spec fn crosses(edge: Edge, from: Vec2, way: Vec2, to: Vec2, touch_depth: F64) -> Bool {
  sides = (side(edge.start, from, way), side(edge.end, from, way))
  min(sides.0, sides.1) < -touch_depth
    and max(sides.0, sides.1) > touch_depth
    and depth(from, edge.start, edge.normal) <= touch_depth
    and depth(to, edge.start, edge.normal) > touch_depth
}

// Seen from the corner between two edges, the point lies in a direction that leads into the part.
spec fn is_in_corner(before: Edge, after: Edge, point: Vec2, touch_depth: F64) -> Bool {
  depths = (depth(point, after.start, before.normal), depth(point, after.start, after.normal))
  if depth(after.end, after.start, before.normal) > 0.0 {
    depths.0 > touch_depth and depths.1 > touch_depth
  } else {
    depths.0 > touch_depth or depths.1 > touch_depth
  }
}

spec fn closed_at(touch: Contact, radius: F64) -> Vec2 {
  (point, normal) = (touch.point, touch.edge.normal)
  Vec2 { x: point.x - normal.x * radius, y: point.y - normal.y * radius }
}

spec fn away_from(from: Contact, to: Contact) -> Vec2 {
  (x, y) = (to.point.x - from.point.x, to.point.y - from.point.y)
  Vec2 { x: x / norm(x, y), y: y / norm(x, y) }
}

spec fn moved(from: Vec2, way: Vec2, length: F64) -> Vec2 {
  Vec2 { x: from.x + way.x * length, y: from.y + way.y * length }
}

// The distance from a point to the line that runs for `length` from `from`.
spec fn gap(point: Vec2, from: Vec2, way: Vec2, length: F64) -> F64 {
  (x, y) = (point.x - from.x, point.y - from.y)
  along = min(max(x * way.x + y * way.y, 0.0), length)
  norm(x - way.x * along, y - way.y * along)
}

spec fn side(point: Vec2, from: Vec2, way: Vec2) -> F64 {
  way.x * (point.y - from.y) - way.y * (point.x - from.x)
}

spec fn depth(point: Vec2, from: Vec2, normal: Vec2) -> F64 {
  normal.x * (point.x - from.x) + normal.y * (point.y - from.y)
}

spec fn norm(x: F64, y: F64) -> F64 { (x * x + y * y).sqrt() }
