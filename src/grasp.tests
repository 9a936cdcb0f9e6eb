import ./outline
import ./samples

const plate = outline.parse("0 0\n80 0\n80 60\n0 60")

fn gripper_of(min_width: Width, max_width: Width, friction: Friction) -> Gripper {
  Gripper { min_width, max_width, friction }
}

// Returns the contact that's `fraction` of the way along an edge.
fn contact_on(edge: outline.Edge, fraction: F64) -> Contact {
  Contact.at(edge, edge.start.toward(edge.end, fraction)) else panic("not on the edge")
}

// Grips the plate at these x coordinates on its bottom and top edges.
fn across_plate(gripper: Gripper, bottom: F64, top: F64) -> Grasp? {
  first = contact_on(plate.edges[0], bottom / 80.0)
  accept(gripper, plate, first, contact_on(plate.edges[2], 1.0 - top / 80.0))
}

test "a centred, square grip is perfect, even with no friction" {
  found = across_plate(gripper_of(0.0, 100.0, each(0.0, 0.5)), 40.0, 40.0) else panic("refused")
  expect (found.width(), found.tilt, found.offset, found.quality) == (60.0, 0.0, 0.0, 1.0)
}

test "a grip loses quality by its offset and by its tilt" {
  gripper = gripper_of(0.0, 100.0, 1.0)
  expect across_plate(gripper, 20.0, 20.0)?.quality == 0.8
  expect across_plate(gripper, 10.0, 70.0)?.quality == 0.5
}

test "the opening range includes both of its ends" {
  expect across_plate(gripper_of(60.0, 60.0, 0.5), 40.0, 40.0) is not none
  expect across_plate(gripper_of(0.0, 59.999999, 0.5), 40.0, 40.0) is none
  expect across_plate(gripper_of(60.000001, 99.0, 0.5), 40.0, 40.0) is none
}

test "the friction cone includes its edge, on either side" {
  (bottom, top) = each((20.0, 50.0), (50.0, 20.0))
  expect across_plate(gripper_of(0.0, 100.0, 0.5), bottom, top) is not none
  expect across_plate(gripper_of(0.0, 100.0, 0.499999), bottom, top) is none
}

test "one normal in the cone isn't enough" {
  wedge = outline.parse("0 0\n40 0\n0 40")
  (flat, slope) = (contact_on(wedge.edges[0], 0.5), contact_on(wedge.edges[1], 0.5))
  expect accept(gripper_of(0.0, 100.0, 0.9), wedge, flat, slope) is none
  expect accept(gripper_of(0.0, 100.0, 0.9), wedge, slope, flat) is none
  expect accept(gripper_of(0.0, 100.0, 1.1), wedge, flat, slope) is not none
}

test "the jaws can't squeeze the walls of a slot, or a single point" {
  fork = outline.parse(samples.fork)
  gripper = gripper_of(0.0, 100.0, each(0.0, 0.5, 1e300))
  (right, left) = (contact_on(fork.edges[3], 0.5), contact_on(fork.edges[5], 0.5))
  expect accept(gripper, fork, right, left) is none
  expect accept(gripper, fork, contact_on(fork.edges[0], 1.0), contact_on(fork.edges[1], 0.0))
    is none
}

test "the clearance on both sides counts toward the widest opening, but not the narrowest" {
  gripper = Gripper { ..gripper_of(60.0, 64.0, 0.5), clearance: 2.0 }
  expect across_plate(gripper, 40.0, 40.0) is not none
  expect across_plate(Gripper { ..gripper, max_width: 63.999999 }, 40.0, 40.0) is none
  expect across_plate(Gripper { ..gripper, min_width: 60.000001 }, 40.0, 40.0) is none
}

test "both contacts have to keep the corner margin" {
  gripper = Gripper { ..gripper_of(0.0, 100.0, 0.5), corner_margin: 5.0 }
  expect across_plate(gripper, 5.0, 5.0) is not none
  expect across_plate(gripper, 4.9, 5.0) is none
  expect across_plate(gripper, 5.0, 4.9) is none
}

test "both fingers need room" {
  fork = outline.parse(samples.fork)
  (inner, outer) = (contact_on(fork.edges[3], 0.5), contact_on(fork.edges[1], 2.0 / 3.0))
  (first, second) = each((inner, outer), (outer, inner))
  (finger_diameter, clearance, fits) = each(
    (10.0, 0.0, true),
    (10.1, 0.0, false),
    (6.0, 4.0, true),
    (6.0, 4.1, false),
    (0.0, 11.0, false),
  )
  gripper = Gripper { ..gripper_of(0.0, 100.0, 0.5), finger_diameter, clearance }
  expect (accept(gripper, fork, first, second) is not none) == fits
}

test "a finger stands out at right angles to its edge, and comes down along the jaw line" {
  gripper = Gripper { ..gripper_of(0.0, 100.0, 1.0), finger_diameter: 8.0, clearance: 5.0 }
  (bottom, top) = across_plate(gripper, 10.0, 55.0)?.fingers() else panic("refused")
  expect (bottom - Vec2 { x: 7.0, y: -8.0 }).length() < 1e-12
  expect (top - Vec2 { x: 58.0, y: 68.0 }).length() < 1e-12
}

test "an opening that's rounded up to a step has to be one that the jaws reach" {
  gripper = Gripper { ..gripper_of(0.0, 63.0, 0.5), clearance: each(0.0, 1.0), opening_step: 7.0 }
  expect across_plate(gripper, 40.0, 40.0) is not none
  expect across_plate(Gripper { ..gripper, max_width: 62.999999 }, 40.0, 40.0) is none
  expect gripper.bare_and_narrowed()?.max_width == 63.0 - 2.0 * gripper.clearance
  expect Gripper { ..gripper, max_width: 62.0 }.bare_and_narrowed()?.max_width
    == 56.0 - 2.0 * gripper.clearance
  expect Gripper { ..gripper, min_width: 57.0, max_width: 62.0 }.bare_and_narrowed() is none
}

test "the fingers need room to come down at the rounded opening" {
  // The prong is 10 wide, and so is the slot beside it.
  fork = outline.parse(samples.fork)
  (inner, outer) = (contact_on(fork.edges[3], 0.5), contact_on(fork.edges[1], 2.0 / 3.0))
  (finger_diameter, clearance, opening_step, fits) = each(
    (6.0, 3.5, 6.0, true),
    (6.0, 3.5, 6.1, false),
    (6.0, 4.0, 0.1, true),
    (0.0, 0.0, 30.0, true),
    (0.0, 0.0, 31.0, false),
  )
  gripper = Gripper { ..gripper_of(0.0, 100.0, 0.5), finger_diameter, clearance, opening_step }
  expect (accept(gripper, fork, inner, outer) is not none) == fits
}

test "each finger comes down half of a step's extra further out, along the jaw line" {
  gripper = Gripper {
    ..gripper_of(0.0, 100.0, 1.0),
    finger_diameter: 8.0,
    clearance: 1.0,
    opening_step: 17.0,
  }

  (bottom, top) = across_plate(gripper, 10.0, 55.0)?.fingers() else panic("refused")
  expect (bottom - Vec2 { x: 7.0, y: -8.0 }).length() < 1e-12
  expect (top - Vec2 { x: 58.0, y: 68.0 }).length() < 1e-12
}

type Step = Int where 0 <= it <= 80
type Percent = Int where 0 <= it <= 150

test "the cone's half-angle is the arctangent of the coefficient" (
  bottom: Step,
  top: Step,
  percent: Percent,
) {
  friction = F64(percent) / 100.0
  angle = F64((top - bottom).abs()).atan2(60.0)
  if angle.is_near(friction.atan(), 1e-9) { return }
  found = across_plate(gripper_of(0.0, 101.0, friction), F64(bottom), F64(top))
  expect (found is not none) == (angle < friction.atan())
}
