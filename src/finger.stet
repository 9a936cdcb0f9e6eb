// A round finger, and the rule that it needs room to come down and to close.
import ./contact { Contact }
import ./outline { Edge, Outline }
import ./room
import ./rounding
import ./vector { Vec2 }

// The finger's *path* is the line that its centre follows, from `down` to `closed`.
pub data Finger {
  closed: Vec2,
  outward: Vec2,  // This has length 1, and points along the jaw line, away from the other finger.
  travel: F64,
  radius: F64,
}

// Returns the finger that closes on `touch` while the other one closes on `opposite`.
pub fn Finger.on(touch: Contact, opposite: Contact, diameter: F64, travel: F64) -> Finger {
  Finger {
    closed: touch.point - touch.edge.normal * (diameter / 2.0),
    outward: (touch.point - opposite.point).unit(),
    travel,
    radius: diameter / 2.0,
  }
}

// Returns where the finger's centre comes down.
pub fn Finger.down(self) -> Vec2 { @closed + @outward * @travel }

// Returns true if neither finger overlaps the part or the other, anywhere on its path.
pub fn have_room(
  shape: Outline,
  first: Contact,
  second: Contact,
  diameter: F64,
  travel: F64,
) -> Bool {
  claim result == room.has_room(shape, first, second, diameter, travel)

  // However the edges are tested, no finger that has a size or moves comes down inside the part.
  claim if result and not (diameter == 0.0 and travel == 0.0) {
    touch_depth = rounding.touch_depth(shape, diameter / 2.0)
    not room.is_buried(shape.edges, room.down_at(first, second, diameter, travel), touch_depth)
      and not room.is_buried(
        shape.edges,
        room.down_at(second, first, diameter, travel),
        touch_depth,
      )
  }

  if diameter == 0.0 and travel == 0.0 { return true }
  one = Finger.on(first, second, diameter, travel)
  other = Finger.on(second, first, diameter, travel)

  // The fingers only get nearer as they close. Unlike `length`, `hypot` can't overflow.
  gap = other.closed - one.closed
  gap.x.hypot(gap.y) >= one.radius + other.radius - rounding.touch_depth(shape, one.radius)
    and one.misses(shape)
    and other.misses(shape)
}

fn Finger.misses(self, shape: Outline) -> Bool { @clears_edges(shape) and @stays_outside(shape) }

// The tests of single edges each allow for rounding, and within a hair of a corner a finger can
// pass them all on its way into the part. So this asks of the whole outline where the finger's
// centre is.
fn Finger.stays_outside(self, shape: Outline) -> Bool {
  claim result == room.is_path_outside(
    shape.edges,
    @closed,
    @outward,
    @travel,
    rounding.touch_depth(shape, @radius),
  )

  touch_depth = rounding.touch_depth(shape, @radius)
  not is_buried(shape, @down(), touch_depth)
    and not probes(shape.edges, @closed, @outward, @travel, touch_depth)
      .any(point => { is_buried(shape, point, touch_depth) })
}

// Cuts a path wherever it crosses the outline or passes a corner, and returns the middle of each
// piece. A piece is all on one side of the outline, and if it's deep anywhere, so is its middle.
pub fn probes(edges: [Edge], from: Vec2, way: Vec2, travel: F64, touch_depth: F64) -> List<Vec2> {
  var cuts: List<F64> = [0.0, travel]
  for edge in edges {
    (start, end) = ((edge.start - from).seen_from(way), (edge.end - from).seen_from(way))
    if start.y.abs() <= 2.0 * touch_depth and 0.0 < start.x < travel { cuts.push(start.x) }
    if (start.y < 0.0) == (end.y < 0.0) { continue }
    crossing = start.toward(end, start.y / (start.y - end.y)).x
    if 0.0 < crossing < travel { cuts.push(crossing) }
  }

  cuts.sort_by(cut => cut)
  var middles = List<Vec2>()
  for index in 1..cuts.size {
    (near, far) = (cuts[index - 1], cuts[index])
    if far - near > touch_depth { middles.push(from + way * ((near + far) / 2.0)) }
  }

  middles
}

// Returns true if the point is inside the part by more than `touch_depth`.
fn is_buried(shape: Outline, point: Vec2, touch_depth: F64) -> Bool {
  claim result == room.is_buried(shape.edges, point, touch_depth)

  shape.edges.count(edge => edge.passes_right_of(point)) % 2 == 1
    and shape.edges.all(edge => edge.distance_to(point) > touch_depth)
}

fn Finger.clears_edges(self, shape: Outline) -> Bool {
  claim result == room.is_path_clear(
    shape.edges,
    @closed,
    @outward,
    @travel,
    @radius,
    rounding.touch_depth(shape, @radius),
  )

  (down, touch_depth) = (@down(), rounding.touch_depth(shape, @radius))
  low = Vec2 { x: min(@closed.x, down.x), y: min(@closed.y, down.y) }
  high = Vec2 { x: max(@closed.x, down.x), y: max(@closed.y, down.y) }
  for index, edge in shape.edges {
    if is_far(edge, low, high, @radius + touch_depth) { continue }
    before = shape.edges[if index == 0 { shape.edges.size - 1 } else { index - 1 }]
    if @overlaps(edge, touch_depth)
        or @enters_edge(edge, touch_depth)
        or @enters_corner(before, edge, touch_depth) {
      return false
    }
  }

  true
}

// Returns true if the edge is more than `reach` to one side of the box from `low` to `high`.
fn is_far(edge: Edge, low: Vec2, high: Vec2, reach: F64) -> Bool {
  edge.low().x > high.x + reach
    or edge.high().x < low.x - reach
    or edge.low().y > high.y + reach
    or edge.high().y < low.y - reach
}

// Two lines that don't cross are nearest at an end of one. An edge's end is the next one's start.
fn Finger.overlaps(self, edge: Edge, touch_depth: F64) -> Bool {
  claim result == room.comes_within(edge, @closed, @outward, @travel, @radius - touch_depth)

  (edge.start - @closed).distance_to_segment(@outward, @travel) < @radius - touch_depth
    or edge.distance_to(@closed) < @radius - touch_depth
    or edge.distance_to(@down()) < @radius - touch_depth
}

// Returns true if the path, going out from the contact, crosses into the part between the edge's
// ends.
fn Finger.enters_edge(self, edge: Edge, touch_depth: F64) -> Bool {
  start_side = @outward.cross(edge.start - @closed)
  end_side = @outward.cross(edge.end - @closed)
  min(start_side, end_side) < -touch_depth
    and max(start_side, end_side) > touch_depth
    and edge.normal.dot(@closed - edge.start) <= touch_depth
    and edge.normal.dot(@down() - edge.start) > touch_depth
}

// Returns true if the path meets the corner between two edges, and goes on into the part. There the
// part is what's behind both edges of an outer corner, or either edge of an inner one.
fn Finger.enters_corner(self, before: Edge, after: Edge, touch_depth: F64) -> Bool {
  if not ((after.start - @closed).distance_to_segment(@outward, @travel) <= touch_depth) {
    return false
  }

  is_behind_before = before.normal.dot(@down() - after.start) > touch_depth
  is_behind_after = after.normal.dot(@down() - after.start) > touch_depth
  is_outer = before.normal.dot(after.end - after.start) > 0.0
  if is_outer { is_behind_before and is_behind_after } else { is_behind_before or is_behind_after }
}
