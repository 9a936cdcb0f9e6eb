// Finds out why a part has no grasp, so that the engineer knows what to change.
import cores
import ./grasp { Grasp, Gripper }
import ./outline { Outline }
import ./parts { Part }
import ./seats { Seats }
import ./shortlist

pub table Reason | message: Str {
  no_pair        | "no contact pair fits the friction cone and the opening range"
  clearance      | "the jaws don't open far enough for the clearance"
  corners        | "every grip is too near a corner"
  room           | "no room for the fingers"
}

// Returns a reason for each usable part that has no entry, and none for the others.
pub fn explain(gripper: Gripper, all_parts: [Part], entries: [Grasp?]) -> List<Reason?> {
  require entries.size == all_parts.size

  indexes = List.filled_by(all_parts.size, index => index)
  if not gripper.needs_room() {
    return indexes.map(index => reason_for(gripper, all_parts[index], entries[index]))
  }

  cores.map(indexes, index => reason_for(gripper, all_parts[index], entries[index]))
}

fn reason_for(gripper: Gripper, part: Part, entry: Grasp?) -> Reason? {
  :usable(shape) = part.content else return none
  if entry is not none { return none }
  first_rule_to_fail(gripper, shape)
}

// Adds the rules in turn, and returns the first that leaves no grip. All of them together are known
// to leave none.
fn first_rule_to_fail(gripper: Gripper, shape: Outline) -> Reason {
  bare = Gripper { ..gripper, finger_diameter: 0.0, clearance: 0.0, corner_margin: 0.0 }
  if not gripper.needs_room() or not has_grip(bare, shape) { return :no_pair }

  // This gripper has the clearance's rule for the opening, and not its rule for room.
  narrowed = gripper.without_fingers() else return :clearance
  if gripper.clearance > 0.0 and not has_grip(narrowed, shape) { return :clearance }

  with_margin = Gripper { ..narrowed, corner_margin: gripper.corner_margin }
  if gripper.corner_margin > 0.0 and not has_grip(with_margin, shape) { return :corners }
  :room
}

// Any grip will do, so this stops at the first edge that has one.
fn has_grip(gripper: Gripper, shape: Outline) -> Bool {
  all_seats = Seats.of(gripper, shape)
  for index in 0..shape.edges.size {
    if shortlist.best_from(gripper, shape, all_seats, index, index + 1) is not none { return true }
  }

  false
}
