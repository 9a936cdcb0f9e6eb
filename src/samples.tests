// Parts and grippers for the tests to share.
import math { tau }
import random
import ./contact { Contact }
import ./grasp { Grasp, Gripper }
import ./outline { Edge, Outline }
import ./vector { Vec2 }

// Its centre is at x = 30.
pub const wedge = "0 -10\n90 0\n0 10"

// Its slot runs from x = 10 to 20, down to y = 10.
pub const fork = "0 0\n30 0\n30 30\n20 30\n20 10\n10 10\n10 30\n0 30"

// Its long arms are 16 wide, and its short ones 32.
pub const plus = "0 24\n48 24\n48 0\n80 0\n80 24\n128 24\n128 40\n80 40\n80 64\n48 64\n48 40\n0 40"

pub fn plate(width: F64, height: F64) -> Text { "0 0\n{width} 0\n{width} {height}\n0 {height}\n" }

// Returns a plate of 128 by 68. The bar in its middle is 16 wide, between two slots this wide.
pub fn slotted_plate(slot: Int) -> Text {
  (left, right) = (56 - slot, 72 + slot)
  "56 4\n56 68\n128 68\n128 0\n{right} 0\n{right} 64\n72 64\n72 0\n0 0\n0 68\n{left} 68\n{left} 4\n"
}

// Returns a regular polygon around the origin.
pub fn disc(sides: Int, radius: F64) -> Text {
  text_of(List.filled_by(sides, index => polar(radius, tau * F64(index) / F64(sides))))
}

pub fn polar(reach: F64, angle: F64) -> Vec2 {
  Vec2 { x: reach * angle.cos(), y: reach * angle.sin() }
}

pub fn points(corners: [(Int, Int)]) -> List<Vec2> {
  corners.map(((x, y)) => Vec2 { x: F64(x), y: F64(y) })
}

// Returns a file with these corners, after turning them about the origin.
pub fn turned(corners: [(Int, Int)], angle: F64) -> Text {
  right = polar(1.0, angle)
  text_of(points(corners).map(point => right * point.x + right.left() * point.y))
}

// Returns a file with these corners. No digit of theirs is lost.
pub fn text_of(corners: [Vec2]) -> Text {
  corners.map(corner => "{corner.x} {corner.y}").join("\n")
}

pub fn outline_of(corners: [Vec2]) -> Outline { outline.parse(text_of(corners)) }
pub fn corners_of(shape: Outline) -> List<Vec2> { shape.edges.map(edge => edge.start) }

// Returns a polygon of 4 to `max_corners` corners, often concave, that's about 100 across.
pub fn random_outline(edit rng: random.Rng, max_corners: Int) -> Outline {
  count = 4 + rng.below(max_corners - 3)
  outline_with_corners(edit rng, count)
}

pub fn outline_with_corners(
  edit rng: random.Rng,
  count: Int,
  around: (F64, F64) = (200.0, -70.0),
) -> Outline {
  (stretch, roughness) = (0.2 + rng.float(), rng.float() * 45.0)
  winding = if rng.below(2) == 0 { 1.0 } else { -1.0 }
  var corners = List<Vec2>()
  for index in 0..count {
    angle = winding * tau * (F64(index) + rng.float() * 0.9) / F64(count)
    reach = 50.0 - rng.float() * roughness
    point = polar(reach, angle)
    corners.push(Vec2 { x: around.0 + point.x * stretch, y: point.y + around.1 })
  }

  outline_of(corners)
}

// Returns a gear of 600 to 3,000 corners, which may be a little rough.
pub fn fine_outline(edit rng: random.Rng) -> Outline {
  (count, teeth, depth) = (600 + rng.below(2401), F64(3 + rng.below(10)), rng.float() * 10.0)
  roughness = if rng.below(2) == 0 { 0.0 } else { rng.float() * 0.2 }
  var corners = List<Vec2>()
  for index in 0..count {
    angle = tau * F64(index) / F64(count)
    reach = 20.0 + depth * (teeth * angle).cos() + rng.float() * roughness
    corners.push(polar(reach, angle))
  }

  outline_of(corners)
}

pub fn random_gripper(edit rng: random.Rng) -> Gripper {
  min_width = if rng.below(4) == 0 { 0.0 } else { rng.float() * 60.0 }
  max_width = min_width + rng.float() * rng.float() * 80.0
  Gripper {
    min_width,
    max_width,
    friction: rng.float() * if rng.below(4) == 0 { 5.0 } else { 1.0 },
  }
}

// Gives a gripper some of a finger diameter, a clearance and a corner margin, and opens it enough
// to make up for the clearance.
pub fn with_fingers(edit rng: random.Rng, gripper: Gripper) -> Gripper {
  finger_diameter = if rng.below(3) == 0 { 0.0 } else { rng.float() * 20.0 }
  clearance = if rng.below(4) == 0 { 0.0 } else { rng.float() * rng.float() * 30.0 }
  corner_margin = if rng.below(2) == 0 { 0.0 } else { rng.float() * 8.0 }
  max_width = gripper.max_width + 2.0 * clearance
  Gripper { ..gripper, max_width, finger_diameter, clearance, corner_margin }
}

// Gives a gripper a step, which may be far finer or coarser than the parts' details.
pub fn with_step(edit rng: random.Rng, gripper: Gripper) -> Gripper {
  opening_step = if rng.below(2) == 0 {
    rng.float() * 30.0
  } else {
    F64(10.0).pow(1.0 - rng.float() * 5.0)
  }

  Gripper { ..gripper, opening_step }
}

// Returns a grip at random places on these edges, often their ends, by a gripper that's made to
// only just hold it. Its limits are looser than they need to be by the fraction `room`.
pub fn tight_grip(
  edit rng: random.Rng,
  shape: Outline,
  first: Edge,
  second: Edge,
  room: F64,
) -> Grasp? {
  (one, other) = (try random_contact(edit rng, first), try random_contact(edit rng, second))
  line = other.point - one.point
  tangents = [first, second].map(edge => (edge.normal.cross(line) / edge.normal.dot(line)).abs())
  friction = max(tangents[0], tangents[1]) * (1.0 + room)
  if line.length() == 0.0 or not friction.is_finite() { return none }
  gripper = Gripper {
    min_width: if rng.below(3) == 0 { 0.0 } else { line.length() * (1.0 - room) },
    max_width: if rng.below(3) == 0 { 200.0 } else { line.length() * (1.0 + room) },
    friction: if rng.below(2) == 0 { friction } else { friction + rng.float() },
  }

  grasp.accept(gripper, shape, one, other)
}

fn random_contact(edit rng: random.Rng, edge: Edge) -> Contact? {
  Contact.at(edge, edge.start.toward(edge.end, (rng.float() * 2.0 - 0.5).clamp(0.0, 1.0)))
}
