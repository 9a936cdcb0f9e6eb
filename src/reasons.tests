import ./outline
import ./samples
import ./survey

fn reason_of(text: Str, gripper: Gripper) -> Reason? {
  all_parts = [Part { name: "part", content: :usable(outline.parse(text)) }]
  explain(gripper, all_parts, survey.best_grasps(gripper, all_parts))[0]
}

// Its only grip is on the bar in the middle, which is 16 wide and 64 long.
const slotted = samples.slotted_plate(5)

test "the reason is the first rule that leaves no grip, whatever the later ones do" {
  var gripper = Gripper {
    min_width: 5.0,
    max_width: 15.0,
    friction: 0.1,
    finger_diameter: 6.0,
    clearance: 2.0,
    corner_margin: 33.0,
  }

  expect reason_of(slotted, gripper) == :no_pair
  gripper.max_width = 19.0
  expect reason_of(slotted, gripper) == :clearance
  gripper.max_width = 20.0
  expect reason_of(slotted, gripper) == :corners
  gripper.corner_margin = 30.0
  expect reason_of(slotted, gripper) == :room
  gripper.finger_diameter = 3.0
  expect reason_of(slotted, gripper) is none
}

test "a clearance that the jaws can open for, but that hits the part, is a lack of room" {
  gripper = Gripper { min_width: 5.0, max_width: 30.0, friction: 0.1, clearance: 6.0 }
  expect reason_of(slotted, Gripper { ..gripper, corner_margin: 3.0 }) == :room
  expect reason_of(slotted, Gripper { ..gripper, clearance: each(8.0, 13.0, 1e308) }) == :clearance
}

test "the rules add up, so a grip that's far from corners has to fit the jaws too" {
  // The wedge is under 6 wide only within 27 of its tip.
  gripper = Gripper { min_width: 1.0, max_width: 20.0, friction: 0.2, corner_margin: 30.0 }
  expect reason_of(samples.wedge, gripper) is none
  expect reason_of(samples.wedge, Gripper { ..gripper, clearance: 7.0 }) == :corners
}

test "a step can leave the jaws too little opening, or the fingers too little room" {
  gripper = Gripper { min_width: 5.0, max_width: 30.0, friction: 0.1, clearance: each(0.0, 2.0) }
  expect reason_of(slotted, Gripper { ..gripper, opening_step: 13.0 }) is none
  expect reason_of(slotted, Gripper { ..gripper, opening_step: 14.0 }) == :room
  expect reason_of(slotted, Gripper { ..gripper, opening_step: each(15.5, 31.0) }) == :clearance
  expect reason_of(slotted, Gripper { ..gripper, max_width: 15.0, opening_step: 31.0 }) == :no_pair
}
