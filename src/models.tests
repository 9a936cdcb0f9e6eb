// Slow, plain models for the tests to compare the program with. They repeat its rules on purpose,
// and mustn't share its code.
import ./contact { Contact }
import ./grasp { Gripper }
import ./outline { Outline }
import ./vector { Vec2 }

// A model of how far the jaws open, in floats. It takes a width that's a hair over a step for one
// that's on it.
pub fn opening(gripper: Gripper, width: F64) -> F64 {
  (needed, step) = (width + 2.0 * gripper.clearance, gripper.opening_step)
  if step == 0.0 { needed } else { max(((needed - 1e-12) / step).ceil() * step, needed) }
}

// A model of how far a finger gets into a part, with its centre going from `from` to `to`. It steps
// to each place where that could be deepest: the ends, beside each corner, and between crossings.
pub fn deepest_overlap(shape: Outline, from: Vec2, to: Vec2, radius: F64) -> F64 {
  var stops: List<F64> = [0.0, 1.0]
  for edge in shape.edges {
    along = edge.end - edge.start
    stops.push((edge.start - from).dot(to - from) / (to - from).dot(to - from))
    stops.push((edge.start - from).cross(along) / (to - from).cross(along))
  }

  stops.retain(stop => 0.0 <= stop <= 1.0)
  stops.sort_by(stop => stop)
  var deepest = radius + depth_in(shape, from)
  for index in 1..stops.size {
    for stop in [(stops[index - 1] + stops[index]) / 2.0, stops[index]] {
      deepest = max(deepest, radius + depth_in(shape, from.toward(to, stop)))
    }
  }

  deepest
}

// Returns a point's distance from the outline, which is negative outside it. It uses no normals.
fn depth_in(shape: Outline, point: Vec2) -> F64 {
  var nearest = F64.infinity(), is_inside = false
  for edge in shape.edges {
    (a, b) = (edge.start - point, edge.end - point)
    fraction = (-a.dot(b - a) / (b - a).dot(b - a)).clamp(0.0, 1.0)
    nearest = min(nearest, a.toward(b, fraction).length())
    if (a.y > 0.0) != (b.y > 0.0) and a.x + (b.x - a.x) * a.y / (a.y - b.y) > 0.0 {
      is_inside = not is_inside
    }
  }

  if is_inside { nearest } else { -nearest }
}

// A model of how far it is along the outline from a contact to where that first runs more than 25
// degrees from the contact's edge. It uses no normals.
pub fn distance_to_corner(shape: Outline, touch: Contact) -> F64 {
  own = shape.edges.find(touch.edge) else panic("the contact is on another part")
  var nearest = F64.infinity()
  for (step, end) in [(1, touch.edge.end), (-1, touch.edge.start)] {
    var walked = (end - touch.point).length(), index = own
    loop {
      index = (index + step).floor_mod(shape.edges.size)
      way = shape.edges[index].end - shape.edges[index].start
      if way.angle_to(touch.edge.end - touch.edge.start).to_degrees() > 25.0 { break }
      walked += way.length()
    }

    nearest = min(nearest, walked)
  }

  nearest
}

// Returns the best quality on a grid of contacts, and then on finer grids around the best so far.
// Each grid has `steps` lines on either side of its middle. `quality_at` gets how far along each
// edge the contacts are, from about 0 to 1, and a quality that it needn't report unless it beats.
pub fn best_on_grid(steps: Int, quality_at: fn(F64, F64, F64) -> F64?) -> F64? {
  var best: F64? = none, around = (0.5, 0.5)
  for reach in [0.5, 0.1, 0.02, 0.004, 0.0008] {
    (s0, t0) = around
    for i in -steps..=steps {
      for j in -steps..=steps {
        (s, t) = (s0 + reach * F64(i) / F64(steps), t0 + reach * F64(j) / F64(steps))
        floor = best else -1.0
        quality = quality_at(s, t, floor) else continue
        if quality > floor { (best, around) = (quality, (s, t)) }
      }
    }

    if best is none { break }
  }

  best
}
