// Works out which places on an edge leave a finger no way past the part's other edges, its *walls*.
// This only guides the search, and `grasp.accept` decides.
import ./grasp { Gripper }
import ./outline { Edge, Outline }
import ./rounding
import ./runs { Run }
import ./span { Span, hull, nowhere }
import ./vector { Vec2 }

// The walls that a finger on one edge could reach. They're seen from the line that its closed
// centre can slide on: x is along the edge, and y is outward from that line.
pub type Surroundings {
  start: Vec2,
  along: Vec2,
  outward: Vec2,
  length: F64,
  walls: List<Wall>,
  radius: F64,
  travel: F64,  // This is the clearance, which is the least that a finger travels.
  reach: F64,   // No part of a finger gets further than this from its closed centre.

  // An overlap this shallow is only touching here. `finger` allows twice as much, so that a place
  // that's left free still passes its test, which rounds differently.
  half_touch_depth: F64,
}

// An edge, or a run of them. A finger's centre has to stay `radius` from it to be sure of missing
// it. `side` is as long as that, and at right angles to the wall.
data Wall { start: Vec2, end: Vec2, side: Vec2, radius: F64, pieces: [Run] }

// A finger's path from each place on its edge. From the place x, it runs out along `way` for
// `travel + growth * x`.
data Route { way: Vec2, travel: F64, growth: F64 = 0.0 }

// Returns the least and the most that the finger travels from these places.
fn Route.travels(self, places: Span) -> Span {
  if @growth == 0.0 { return Span { low: @travel, high: @travel } }
  Span.between(@travel_at(places.low), @travel_at(places.high))
}

fn Route.travel_at(self, x: F64) -> F64 { @travel + @growth * x }

pub fn Surroundings.of(
  gripper: Gripper,
  shape: Outline,
  all_runs: [Run],
  edge: Edge,
) -> Surroundings {
  radius = gripper.finger_diameter / 2.0
  around = Surroundings {
    start: edge.start,
    along: (edge.end - edge.start).unit(),
    outward: -edge.normal,
    length: edge.length(),
    walls: [],
    radius,
    travel: gripper.clearance,
    reach: radius + gripper.clearance + gripper.opening_step / 2.0,
    half_touch_depth: rounding.touch_depth(shape, radius) / 2.0,
  }

  Surroundings { ..around, walls: around.walls_among(all_runs) }
}

// Returns a wall for each of these runs that a finger could reach.
inline fn Surroundings.walls_among(self, some_runs: [Run]) -> List<Wall> {
  from some_runs

  var walls = List<Wall>()
  for run in some_runs {
    (from, to) = (@seen(run.start - @start), @seen(run.end - @start))
    (start, end) = (Vec2 { ..from, y: from.y - @radius }, Vec2 { ..to, y: to.y - @radius })
    (radius, reach) = (@radius + run.bulge, @reach + run.bulge)
    if max(start.y, end.y) <= @half_touch_depth - radius or min(start.y, end.y) >= reach {
      continue
    }

    if max(start.x, end.x) <= -reach or min(start.x, end.x) >= @length + reach { continue }
    walls.push(Wall { start, end, side: @seen(run.normal) * radius, radius, pieces: run.pieces })
  }

  walls
}

// Returns what's left of these spans for a finger whose path runs out in some direction from `one`
// to `other`. That's exact if they're the same, and otherwise may leave too much.
pub fn Surroundings.free(self, spans: [Span], one: Vec2, other: Vec2) -> List<Span> {
  @free_between(
    spans,
    Route { way: @seen(one), travel: @travel },
    Route { way: @seen(other), travel: @travel },
  )
}

// The same, for jaws that close from this opening, with the other finger on `opposite`.
pub fn Surroundings.free_from(
  self,
  opening: F64,
  opposite: Edge,
  spans: [Span],
  one: Vec2,
  other: Vec2,
) -> List<Span> {
  @free_between(spans, @route_from(opening, opposite, one), @route_from(opening, opposite, other))
}

// A finger travels half of what the grip's width leaves of the opening, and that width changes
// evenly along the edge. As the jaw line turns, the path's end follows a curve that bulges outward,
// so a wall that blocks two paths still blocks those between them.
fn Surroundings.route_from(self, opening: F64, opposite: Edge, direction: Vec2) -> Route {
  (way, facing) = (@seen(direction), opposite.normal.dot(direction))
  if not (facing > 0.0) { return Route { way, travel: 0.0 } }
  travel = (opening - opposite.normal.dot(@start - opposite.start) / facing) / 2.0
  growth = -opposite.normal.dot(@along) / facing / 2.0
  Route { way, travel: if growth == 0.0 { max(travel, 0.0) } else { travel }, growth }
}

inline fn Surroundings.free_between(self, spans: [Span], one: Route, other: Route) -> List<Span> {
  var sweep = Sweep { left: copy spans }
  @pass(@walls, one, other, edit sweep)
  sweep.left
}

// What's left of some spans, part of the way round the outline. The last edge that was in the way
// ends at `corner`, and `before` is what it blocked of each path.
data Sweep { left: List<Span>, corner: Vec2? = none, before: (Span, Span) = (nowhere, nowhere) }

// Takes out what these walls block. It only looks inside a run that may be in the way. This and its
// helpers are inlined so that paths which don't grow pay nothing for those that do.
inline fn Surroundings.pass(self, walls: [Wall], one: Route, other: Route, edit sweep: Sweep) {
  for wall in walls {
    if sweep.left.is_empty() { break }
    all_left = hull(sweep.left)
    by_one = @blocked_by(wall, one, all_left)
    by_other = if one == other { by_one } else { @blocked_by(wall, other, all_left) }
    if not (by_one.meets(all_left) or by_other.meets(all_left)) { continue }
    if not wall.pieces.is_empty() {
      @pass_pieces(wall, one, other, edit sweep)
      continue
    }

    // A wall that blocks both paths blocks every path between them.
    @take_out(edit sweep.left, by_one.overlap(by_other))

    // Two walls that meet count as one, if the paths pass on either side of their corner. Without
    // this, a thin finger would seem to have a way through every corner.
    if sweep.corner == wall.start {
      by_either = sweep.before.0.joined(by_one).overlap(sweep.before.1.joined(by_other))
      @take_out(edit sweep.left, by_either.overlap(straddling(wall.start, one, other)))
    }

    (sweep.corner, sweep.before) = (wall.end, (by_one, by_other))
  }
}

// `pass` couldn't be inlined if it called itself.
fn Surroundings.pass_pieces(self, wall: Wall, one: Route, other: Route, edit sweep: Sweep) {
  @pass(@walls_among(wall.pieces), one, other, edit sweep)
}

fn Surroundings.seen(self, direction: Vec2) -> Vec2 {
  Vec2 { x: direction.dot(@along), y: direction.dot(@outward) }
}

// Returns the places from which these two paths pass on either side of a corner.
inline fn straddling(corner: Vec2, one: Route, other: Route) -> Span {
  if not (corner.y > 0.0) { return nowhere }
  var places = nowhere
  for way in [one.way, other.way] { places.include(corner.x - corner.y * way.x / way.y) }
  reach = min(one.way.y * one.travels(places).low, other.way.y * other.travels(places).low)
  if corner.y <= reach { places } else { nowhere }
}

// Takes `blocked` out of these spans. The finger only touches the wall at its ends, so those stay.
fn Surroundings.take_out(self, edit spans: List<Span>, blocked: Span) {
  // A block that's no longer than the touch depth is only a touch, and mustn't split a span.
  touch_depth = 2.0 * @half_touch_depth
  if blocked.length() <= touch_depth { return }

  // A round finger may just fit in a single place, so a piece may be a little shorter than nothing.
  // But for a point, that place would be the corner where two walls join. `finger` takes a path to
  // meet a corner from one touch depth on either side, so a way past has to be as wide as two.
  shortest = if @radius > @half_touch_depth { -@half_touch_depth } else { 2.0 * touch_depth }
  for index in reverse 0..spans.size {
    span = spans[index]
    if blocked.low >= span.high or blocked.high <= span.low { continue }
    _ = spans.remove(index)
    if span.high - blocked.high >= shortest {
      spans.insert(index, Span { low: span.nearest(blocked.high), high: span.high })
    }

    if blocked.low - span.low >= shortest {
      spans.insert(index, Span { low: span.low, high: span.nearest(blocked.low) })
    }
  }
}

// Returns the places from which the path overlaps the wall. If it's equally long from all of them,
// then sliding the wall back along it sweeps out a parallelogram, and they're within the finger's
// radius of that. It may return nowhere if none of them is in `wanted`.
inline fn Surroundings.blocked_by(self, wall: Wall, route: Route, wanted: Span) -> Span {
  way = route.way
  path = way * route.travels(wanted).high
  var blocked = nowhere
  if min(wall.start.y, wall.end.y) - path.y >= wall.radius - @half_touch_depth { return blocked }

  // Most walls are far to one side of the path, over the heights at which it could touch them.
  below = max(min(wall.start.y, wall.end.y) - wall.radius, 0.0)
  above = min(max(wall.start.y, wall.end.y) + wall.radius, path.y)
  lean = way.x / way.y
  leans = (below * lean, above * lean)
  reach = wall.radius + @half_touch_depth
  if min(wall.start.x, wall.end.x) - reach > wanted.high + max(leans.0, leans.1)
      or max(wall.start.x, wall.end.x) + reach < wanted.low + min(leans.0, leans.1) {
    return blocked
  }

  if route.growth != 0.0 { return @blocked_on_slant(wall, route) }
  for corner in [wall.start, wall.end, wall.start - path, wall.end - path] {
    include_circle(edit blocked, corner, wall.radius)
  }

  for sign in [-1.0, 1.0] {
    (from_wall, from_path) = (wall.side * sign, way.left() * (wall.radius * sign))
    include_crossing(edit blocked, wall.start + from_wall, wall.end + from_wall)
    include_crossing(edit blocked, wall.start - path + from_wall, wall.end - path + from_wall)
    include_crossing(edit blocked, wall.start + from_path, wall.start - path + from_path)
    include_crossing(edit blocked, wall.end + from_path, wall.end - path + from_path)
  }

  blocked
}

// The same, where the path's length changes along the edge, so that the finger comes down on a
// slanted line. At the first and the last place that's blocked, it touches the wall as it comes
// down or as it closes, or else it grazes an end of the wall on the way.
fn Surroundings.blocked_on_slant(self, wall: Wall, route: Route) -> Span {
  (origin, along) = (Vec2 { x: 0.0, y: 0.0 }, Vec2 { x: 1.0, y: 0.0 })
  (down, slant) = (route.way * route.travel, along + route.way * route.growth)
  var blocked = nowhere
  beyond = min(slant.cross(wall.start - down), slant.cross(wall.end - down)) / slant.length()
  if beyond >= wall.radius - @half_touch_depth { return blocked }

  // Past the place where it has no length, there's no path.
  last = -route.travel / route.growth
  with_path = if route.growth > 0.0 {
    Span { low: last, high: F64.infinity() }
  } else {
    Span { low: -F64.infinity(), high: last }
  }

  for (from, rate) in [(origin, along), (down, slant)] {
    places = @overlapping(wall, from, rate).overlap(with_path)
    if places.low <= places.high { blocked = blocked.joined(places) }
  }

  aside = route.way.left() * wall.radius
  for centre in [wall.start + aside, wall.start - aside, wall.end + aside, wall.end - aside] {
    distance = centre.y / route.way.y
    place = centre.x - distance * route.way.x
    if 0.0 <= distance <= route.travel_at(place) + @half_touch_depth { blocked.include(place) }
  }

  blocked
}

// Returns each x for which a finger at `from + rate * x` overlaps or touches the wall.
fn Surroundings.overlapping(self, wall: Wall, from: Vec2, rate: Vec2) -> Span {
  along = rate.unit()
  (start, end) = ((wall.start - from).seen_from(along), (wall.end - from).seen_from(along))
  side = wall.side.seen_from(along)
  var places = nowhere
  include_circle(edit places, start, wall.radius)
  include_circle(edit places, end, wall.radius)
  include_crossing(edit places, start + side, end + side)
  include_crossing(edit places, start - side, end - side)
  Span { low: places.low / rate.length(), high: places.high / rate.length() }
}

// Includes each x at which this circle crosses y = 0, if it does.
fn include_circle(edit places: Span, centre: Vec2, radius: F64) {
  if centre.y.abs() > radius { return }
  half_chord = ((radius - centre.y) * (radius + centre.y)).sqrt()
  places.include(centre.x - half_chord)
  places.include(centre.x + half_chord)
}

// Includes the x at which the line between two points crosses y = 0, if it does.
fn include_crossing(edit places: Span, from: Vec2, to: Vec2) {
  if (from.y < 0.0) != (to.y < 0.0) { places.include(from.toward(to, from.y / (from.y - to.y)).x) }
}
