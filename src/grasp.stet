// The rule that accepts a pair of contacts, and how an accepted pair is scored.
import ./contact { Contact }
import ./corners
import ./finger { Finger }
import ./outline { Edge, Outline }
import ./room
import ./rounding
import ./score { Score }
import ./steps { Opening }
import ./vector { Vec2 }

pub type Width = F64 where it >= 0.0 and it.is_finite(), "must be 0 or more"
pub type Friction = F64 where it >= 0.0 and it.is_finite(), "must be 0 or more"

pub data Gripper {
  min_width: Width,
  max_width: Width,
  friction: Friction,
  finger_diameter: Width = 0.0,
  clearance: Width = 0.0,      // How much further out than its closed place a finger comes down.
  corner_margin: Width = 0.0,  // How far a contact stays from any corner.
  opening_step: Width = 0.0,   // The jaws only open to multiples of this, unless it's 0.
}

// A *bare* gripper has only an opening range and friction. Its fingers are points that can go
// anywhere, and its jaws open to any width in the range.
pub fn Gripper.is_bare(self) -> Bool {
  not (@finger_diameter > 0.0 or @clearance > 0.0 or @corner_margin > 0.0 or @opening_step > 0.0)
}

pub fn Gripper.bare(self) -> Gripper {
  Gripper { min_width: @min_width, max_width: @max_width, friction: @friction }
}

// Returns how far the jaws have to open for a grip of this width, before any rounding to a step.
pub fn Gripper.opening(self, width: F64) -> F64 { width + 2.0 * @clearance }

// Returns none if there's no step, or if the jaws don't open that many steps.
pub fn Gripper.opening_in_steps(self, width: F64) -> Opening? {
  Opening.of(width, @clearance, @opening_step, @max_width)
}

// Returns how far each finger moves as it closes on a grip of this width, or none if the jaws don't
// open enough steps for it.
pub fn Gripper.travel(self, width: F64) -> F64? {
  claim if @opening_step == 0.0 { result is some(travel) and identical(travel, @clearance) }

  if @opening_step == 0.0 { @clearance } else { @opening_in_steps(width)?.travel }
}

// Returns the friction cone's half-angle, in radians.
pub fn Gripper.half_angle(self) -> F64 { @friction.atan() }

// Returns a bare gripper that only opens as far as the widest grip that leaves this one its
// clearance, in whole steps. Returns none if even the narrowest doesn't.
pub fn Gripper.bare_and_narrowed(self) -> Gripper? {
  if @opening(@min_width) > @max_width or @travel(@min_width) is none { return none }
  var widest = @max_width - 2.0 * @clearance
  if @opening(widest) > @max_width { widest = widest.nextafter(0.0) }
  if @opening_step > 0.0 {
    widest = min(widest, try steps.widest(@clearance, @opening_step, @max_width))
  }

  Gripper { ..@bare(), max_width: max(widest, @min_width) }
}

// A pair of contacts that its gripper can hold. Only `accept` makes one. The search copies a
// great many, and is slower if they grow past 256 bytes, which is why the width isn't a field.
pub type Grasp {
  pub readonly gripper: Gripper,
  pub readonly first: Contact,
  pub readonly second: Contact,
  pub readonly tilt: F64,     // The larger angle from the jaw line to a normal, in radians.
  pub readonly offset: F64,   // How far the middle of the grip is from the centre of the part.
  pub readonly quality: F64,  // This is 1 for a centred, square grip, and 0 at worst.
  pub readonly score: Score,
}
  claim can_hold(@gripper, @first, @second)
  claim has_part_between(@first, @second)
  claim @score.first_edge == @first.edge.number and @score.second_edge == @second.edge.number
  claim @width() == distance(@first.point, @second.point)
  // The cell is never asked to open the jaws further than they go, or to close them further.
  claim @gripper.min_width <= @width() <= @gripper.max_width
  claim @width() + 2.0 * @gripper.clearance <= @gripper.max_width
  claim @gripper.opening_step == 0.0 or @gripper.opening_in_steps(@width()) is not none
  // The jaws never close on a single point, which would have no jaw line.
  claim @first.point != @second.point

// The spec's rule. It's written out in coordinates so that it shares no code with `accept`.
spec fn can_hold(gripper: Gripper, first: Contact, second: Contact) -> Bool {
  is_in_cone(first, second.point, gripper.friction)
    and is_in_cone(second, first.point, gripper.friction)
    and gripper.min_width <= distance(first.point, second.point) <= gripper.max_width
    and distance(first.point, second.point) + 2.0 * gripper.clearance <= gripper.max_width
}

// Both contacts keep the margin from this part's corners, and both fingers have room beside it,
// all the way from an opening that the jaws can take.
pub spec fn suits_part(gripper: Gripper, shape: Outline, first: Contact, second: Contact) -> Bool {
  corners.keeps_margin(shape.edges, first, gripper.corner_margin)
    and corners.keeps_margin(shape.edges, second, gripper.corner_margin)
    and gripper.travel(distance(first.point, second.point)) is some(travel)
    and room.has_room(shape, first, second, gripper.finger_diameter, travel)
}

// An angle is at most the arctangent of the coefficient when it's acute, and its tangent is at most
// the coefficient.
spec fn is_in_cone(touch: Contact, opposite: Vec2, friction: F64) -> Bool {
  x = opposite.x - touch.point.x
  y = opposite.y - touch.point.y
  pressing = touch.edge.normal.x * x + touch.edge.normal.y * y
  sliding = touch.edge.normal.x * y - touch.edge.normal.y * x
  pressing > 0.0 and sliding.abs() <= friction * pressing
}

// Each contact is on the inner side of the other's edge, by more than rounding could explain. Two
// at the bottom of a notch can seem to be in each other's cones, but would close on nothing.
spec fn has_part_between(first: Contact, second: Contact) -> Bool {
  pair_blur = contact.blur_of(first.edge) + contact.blur_of(second.edge)
  depth_behind(first, second.point) > pair_blur and depth_behind(second, first.point) > pair_blur
}

spec fn depth_behind(touch: Contact, point: Vec2) -> F64 {
  touch.edge.normal.x * (point.x - touch.point.x) + touch.edge.normal.y * (point.y - touch.point.y)
}

spec fn distance(from: Vec2, to: Vec2) -> F64 {
  ((to.x - from.x) * (to.x - from.x) + (to.y - from.y) * (to.y - from.y)).sqrt()
}

// Scores a pair of contacts on a part, or returns none if the gripper can't hold it by them. Most
// of the search's time goes here, and it's a tenth slower if this isn't inlined.
pub inline fn accept(gripper: Gripper, shape: Outline, first: Contact, second: Contact) -> Grasp? {
  claim (result is not none)
    == (can_hold(gripper, first, second)
      and has_part_between(first, second)
      and suits_part(gripper, shape, first, second))
  claim if result is some(grasp) {
    identical(grasp.gripper, gripper)
      and identical(grasp.first, first)
      and identical(grasp.second, second)
  }

  forward = second.point - first.point
  backward = first.point - second.point
  width = forward.length()
  if not (gripper.min_width <= width <= gripper.max_width) { return none }
  if not (gripper.opening(width) <= gripper.max_width) { return none }
  if not (gripper.sticks(first.edge.normal, forward)
      and gripper.sticks(second.edge.normal, backward)) {
    return none
  }

  pair_blur = rounding.pair_blur(first.edge, second.edge)
  if not (first.edge.normal.dot(forward) > pair_blur
      and second.edge.normal.dot(backward) > pair_blur) {
    return none
  }

  if not gripper.is_bare() and not gripper.fits(shape, first, second) { return none }

  // This lemma saves the prover a long search.
  proof pressing_needs_a_gap(first.edge.normal, first.point, second.point)
  tilt = larger_angle((first.edge.normal, forward), (second.edge.normal, backward))
  offset = (first.point.toward(second.point, 0.5) - shape.centre).length()
  quality = quality_of(gripper, shape, tilt, offset)
  score = Score.of(quality, first.edge.number, second.edge.number)
  Grasp { gripper, first, second, tilt, offset, quality, score }
}

// Returns true if these contacts are clear of the part's corners, and leave room for the fingers.
pub fn Gripper.fits(self, shape: Outline, first: Contact, second: Contact) -> Bool {
  claim result == suits_part(self, shape, first, second)

  corners.is_clear(shape, first, @corner_margin)
    and corners.is_clear(shape, second, @corner_margin)
    and @travel((second.point - first.point).length()) is some(travel)
    and finger.have_room(shape, first, second, @finger_diameter, travel)
}

proof fn pressing_needs_a_gap(normal: Vec2, from: Vec2, to: Vec2) {
  require normal.x * (to.x - from.x) + normal.y * (to.y - from.y) > 0.0
  claim from != to
}

// True if `accept` gives this very grasp for this gripper and part, with a jaw on each of these
// edges.
pub spec fn is_accepted_on(
  found: Grasp,
  gripper: Gripper,
  shape: Outline,
  first: Edge,
  second: Edge,
) -> Bool {
  identical(found.gripper, gripper)
    and identical(found.first.edge, first)
    and identical(found.second.edge, second)
    and accept(gripper, shape, found.first, found.second) is some(again)
    and identical(again, found)
}

pub fn Grasp.width(self) -> F64 { (@second.point - @first.point).length() }

pub fn Grasp.edges(self) -> (Int, Int) { (@first.edge.number, @second.edge.number) }

// Returns where the fingers' centres come down, in the contacts' order.
pub fn Grasp.fingers(self) -> (Vec2, Vec2) {
  claim @gripper.travel(@width()) is some(way)
    and identical(result.0, room.down_at(@first, @second, @gripper.finger_diameter, way))
    and identical(result.1, room.down_at(@second, @first, @gripper.finger_diameter, way))

  travel = @gripper.travel(@width()) else panic("the jaws open far enough for a grasp")
  (
    Finger.on(@first, @second, @gripper.finger_diameter, travel).down(),
    Finger.on(@second, @first, @gripper.finger_diameter, travel).down(),
  )
}

// Returns true if a pad that pushes along `push` doesn't slide on an edge with this inward normal.
fn Gripper.sticks(self, normal: Vec2, push: Vec2) -> Bool {
  normal.dot(push) > 0.0 and normal.cross(push).abs() <= @friction * normal.dot(push)
}

// Returns the larger of two acute angles, each between a pair of directions. Comparing their
// tangents saves working out both.
inline fn larger_angle(one: (Vec2, Vec2), other: (Vec2, Vec2)) -> F64 {
  (from, to) = if tangent(one.0, one.1) >= tangent(other.0, other.1) { one } else { other }
  from.angle_to(to)
}

fn tangent(from: Vec2, to: Vec2) -> F64 { from.cross(to).abs() / from.dot(to) }

// Returns the mean of how centred and how square a grip is. A grip at the rim of the part isn't
// centred at all, and one that's about to slip isn't square at all.
pub fn quality_of(gripper: Gripper, shape: Outline, tilt: F64, offset: F64) -> F64 {
  centred = 1.0 - offset / shape.radius
  square = if gripper.friction == 0.0 { 1.0 } else { 1.0 - tilt / gripper.half_angle() }
  (centred + square) / 2.0
}
