// Finds out why a part has no grasp, so that the engineer knows what to change.
import cores
import ./grasp { Grasp, Gripper }
import ./outline { Outline }
import ./parts { Part }
import ./seats { Seats }
import ./setup { Setup }
import ./shortlist

pub table Reason | message: Str {
  no_pair        | "no contact pair fits the friction cone and the opening range"
  clearance      | "the jaws don't open far enough for the clearance"
  corners        | "every grip is too near a corner"
  room           | "no room for the fingers"
}

// Returns a reason for each usable part that has no entry, and none for the others.
pub fn explain(gripper: Gripper, all_parts: [Part], entries: [Grasp?]) -> List<Reason?> {
  require entries.size == all_parts.size
  claim result.size == all_parts.size
  claim every index, part in all_parts {
    if part.content is :usable(shape) and entries[index] is none {
      result[index] is some(reason) and is_first_to_fail(reason, gripper, shape)
    } else {
      result[index] is none
    }
  }

  indexes = List.filled_by(all_parts.size, index => index)
  if gripper.is_bare() {
    return indexes.map(index => reason_for(gripper, all_parts[index], entries[index]))
  }

  cores.map(indexes, index => reason_for(gripper, all_parts[index], entries[index]))
}

// The search finds a grip under the rules before this one, and none once it's added. A rule whose
// length is 0 changes nothing, and the last is what's left, since the part has no entry.
spec fn is_first_to_fail(reason: Reason, gripper: Gripper, shape: Outline) -> Bool {
  bare = Gripper {
    min_width: gripper.min_width,
    max_width: gripper.max_width,
    friction: gripper.friction,
  }

  if gripper.is_bare() or not has_grip(bare, shape) { return reason == :no_pair }
  narrowed = gripper.bare_and_narrowed() else return reason == :clearance
  with_margin = Gripper { ..narrowed, corner_margin: gripper.corner_margin }
  opens_enough =
    (gripper.clearance == 0.0 and gripper.opening_step == 0.0) or has_grip(narrowed, shape)
  clears_corners = gripper.corner_margin == 0.0 or has_grip(with_margin, shape)
  match reason {
    :no_pair => false
    :clearance => not opens_enough
    :corners => opens_enough and not clears_corners
    :room => opens_enough and clears_corners
  }
}

fn reason_for(gripper: Gripper, part: Part, entry: Grasp?) -> Reason? {
  :usable(shape) = part.content else return none
  if entry is not none { return none }
  first_rule_to_fail(gripper, shape)
}

// Adds the rules in turn, and returns the first that leaves no grip. All of them together are known
// to leave none.
fn first_rule_to_fail(gripper: Gripper, shape: Outline) -> Reason {
  if gripper.is_bare() or not has_grip(gripper.bare(), shape) { return :no_pair }

  // This gripper has the clearance's and the step's rule for the opening, and not their rule for
  // room.
  narrowed = gripper.bare_and_narrowed() else return :clearance
  opens_further = gripper.clearance > 0.0 or gripper.opening_step > 0.0
  if opens_further and not has_grip(narrowed, shape) { return :clearance }

  with_margin = Gripper { ..narrowed, corner_margin: gripper.corner_margin }
  if gripper.corner_margin > 0.0 and not has_grip(with_margin, shape) { return :corners }
  :room
}

// Any grip will do, so this stops at the first edge that has one.
fn has_grip(gripper: Gripper, shape: Outline) -> Bool {
  claim result == any index in 0..shape.edges.size {
    setup = Setup { gripper, shape, seats: Seats.of(gripper, shape) }
    shortlist.best_from(setup, index, index + 1) is not none
  }

  setup = Setup { gripper, shape, seats: Seats.of(gripper, shape) }
  for index in 0..shape.edges.size {
    if shortlist.best_from(setup, index, index + 1) is not none { return true }
  }

  false
}
