// Parts and grippers for the tests to share.
import math { tau }
import random
import ./contact { Contact }
import ./grasp { Grasp, Gripper }
import ./outline { Edge, Outline }

// Returns a polygon of 4 to `max_corners` corners, often concave, that's about 100 across.
pub fn random_outline(edit rng: random.Rng, max_corners: Int) -> Outline {
  count = 4 + rng.below(max_corners - 3)
  outline_with_corners(edit rng, count)
}

pub fn outline_with_corners(
  edit rng: random.Rng,
  count: Int,
  around: (F64, F64) = (200.0, -70.0),
) -> Outline {
  (stretch, roughness) = (0.2 + rng.float(), rng.float() * 45.0)
  winding = if rng.below(2) == 0 { 1.0 } else { -1.0 }
  var text = ""
  for index in 0..count {
    angle = winding * tau * (F64(index) + rng.float() * 0.9) / F64(count)
    reach = 50.0 - rng.float() * roughness
    text.add("{around.0 + reach * angle.cos() * stretch} {reach * angle.sin() + around.1}\n")
  }

  outline.parse(text)
}

// Returns a gear of 600 to 3,000 corners, which may be a little rough.
pub fn fine_outline(edit rng: random.Rng) -> Outline {
  (count, teeth, depth) = (600 + rng.below(2401), F64(3 + rng.below(10)), rng.float() * 10.0)
  roughness = if rng.below(2) == 0 { 0.0 } else { rng.float() * 0.2 }
  var text = ""
  for index in 0..count {
    angle = tau * F64(index) / F64(count)
    reach = 20.0 + depth * (teeth * angle).cos() + rng.float() * roughness
    text.add("{reach * angle.cos()} {reach * angle.sin()}\n")
  }

  outline.parse(text)
}

pub fn random_gripper(edit rng: random.Rng) -> Gripper {
  min_width = if rng.below(4) == 0 { 0.0 } else { rng.float() * 60.0 }
  max_width = min_width + rng.float() * rng.float() * 80.0
  Gripper {
    min_width,
    max_width,
    friction: rng.float() * if rng.below(4) == 0 { 5.0 } else { 1.0 },
  }
}

// Gives a gripper some of a finger diameter, a clearance and a corner margin, and opens it enough
// to make up for the clearance.
pub fn with_fingers(edit rng: random.Rng, gripper: Gripper) -> Gripper {
  finger_diameter = if rng.below(3) == 0 { 0.0 } else { rng.float() * 20.0 }
  clearance = if rng.below(4) == 0 { 0.0 } else { rng.float() * rng.float() * 30.0 }
  corner_margin = if rng.below(2) == 0 { 0.0 } else { rng.float() * 8.0 }
  max_width = gripper.max_width + 2.0 * clearance
  Gripper { ..gripper, max_width, finger_diameter, clearance, corner_margin }
}

// Gives a gripper a step, which may be far finer or coarser than the parts' details.
pub fn with_step(edit rng: random.Rng, gripper: Gripper) -> Gripper {
  opening_step = if rng.below(2) == 0 {
    rng.float() * 30.0
  } else {
    F64(10.0).pow(1.0 - rng.float() * 5.0)
  }

  Gripper { ..gripper, opening_step }
}

// Returns a grip at random places on these edges, often their ends, by a gripper that's made to
// only just hold it. Its limits are looser than they need to be by the fraction `room`.
pub fn tight_grip(
  edit rng: random.Rng,
  shape: Outline,
  first: Edge,
  second: Edge,
  room: F64,
) -> Grasp? {
  (one, other) = (try random_contact(edit rng, first), try random_contact(edit rng, second))
  line = other.point - one.point
  tangents = [first, second].map(edge => (edge.normal.cross(line) / edge.normal.dot(line)).abs())
  friction = max(tangents[0], tangents[1]) * (1.0 + room)
  if line.length() == 0.0 or not friction.is_finite() { return none }
  gripper = Gripper {
    min_width: if rng.below(3) == 0 { 0.0 } else { line.length() * (1.0 - room) },
    max_width: if rng.below(3) == 0 { 200.0 } else { line.length() * (1.0 + room) },
    friction: if rng.below(2) == 0 { friction } else { friction + rng.float() },
  }

  grasp.accept(gripper, shape, one, other)
}

fn random_contact(edit rng: random.Rng, edge: Edge) -> Contact? {
  Contact.at(edge, edge.start.toward(edge.end, (rng.float() * 2.0 - 0.5).clamp(0.0, 1.0)))
}
