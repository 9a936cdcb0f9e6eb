// Tables for a gripper that opens in steps.
import server/scenarios
import ../samples { plate, slotted_plate }
import ./tool { check_table, run_on, sized_fingers, usual, usual_heading }

with scenarios

test "with a step, each opening is rounded up, and the fingers come down further out" {
  check_table(
    "{usual} {sized_fingers} --opening-step 1",
    [
      ("even.txt", plate(64.0, 16.0)),
      ("odd.txt", plate(64.0, 16.5)),
      ("triangle.txt", "0 0\n40 0\n20 35\n"),
    ],
    [
      `{"gripper":{"min_opening":5,"max_opening":30,"friction":0.4,"finger_diameter":8,`
        + `"clearance":2,"corner_margin":3,"opening_step":1},"parts":[`,
      `{"status":"grasp","part":"even.txt","score":1,"edges":[1,3],`
        + `"contacts":[[32,0],[32,16]],"width":16,"offset":0,"tilt_degrees":0,"opening":20,`
        + `"fingers":[[32,-6],[32,22]]},`,
      `{"status":"grasp","part":"odd.txt","score":1,"edges":[1,3],`
        + `"contacts":[[32,0],[32,16.5]],"width":16.5,"offset":0,"tilt_degrees":0,"opening":21,`
        + `"fingers":[[32,-6.25],[32,22.75]]},`,
      `{"status":"ungraspable","part":"triangle.txt",`
        + `"reason":"no contact pair fits the friction cone and the opening range"}`,
    ],
  )
}

test "a step alone is enough for the table to have openings and fingers" {
  check_table(
    "{usual} --opening-step 5",
    [("plate.txt", plate(64.0, 16.0)), ("strip.txt", plate(64.0, 10.0))],
    [
      `{"gripper":{"min_opening":5,"max_opening":30,"friction":0.4,"finger_diameter":0,`
        + `"clearance":0,"corner_margin":0,"opening_step":5},"parts":[`,
      `{"status":"grasp","part":"plate.txt","score":1,"edges":[1,3],`
        + `"contacts":[[32,0],[32,16]],"width":16,"offset":0,"tilt_degrees":0,"opening":20,`
        + `"fingers":[[32,-2],[32,18]]},`,
      `{"status":"grasp","part":"strip.txt","score":1,"edges":[1,3],`
        + `"contacts":[[32,0],[32,10]],"width":10,"offset":0,"tilt_degrees":0,"opening":10,`
        + `"fingers":[[32,0],[32,10]]}`,
    ],
  )
}

test "a step of 0 leaves the table with fingers as it is" {
  check_table(
    "{usual} {sized_fingers} --opening-step 0",
    [("odd.txt", plate(64.0, 16.5))],
    [
      `{"gripper":{"min_opening":5,"max_opening":30,"friction":0.4,"finger_diameter":8,`
        + `"clearance":2,"corner_margin":3},"parts":[`,
      `{"status":"grasp","part":"odd.txt","score":1,"edges":[1,3],`
        + `"contacts":[[32,0],[32,16.5]],"width":16.5,"offset":0,"tilt_degrees":0,"opening":20.5,`
        + `"fingers":[[32,-6],[32,22.5]]}`,
    ],
  )
}

test "a step of 0 leaves the table without fingers as it is" {
  check_table(
    "{usual} --opening-step 0",
    [("odd.txt", plate(64.0, 16.5))],
    [
      usual_heading,
      `{"status":"grasp","part":"odd.txt","score":1,"edges":[1,3],`
        + `"contacts":[[32,0],[32,16.5]],"width":16.5,"offset":0,"tilt_degrees":0}`,
    ],
  )
}

test "a step may be a fraction" {
  check_table(
    "{usual} --clearance 1 --opening-step 0.25",
    [("upright.txt", plate(16.125, 64.0))],
    [
      `{"gripper":{"min_opening":5,"max_opening":30,"friction":0.4,"finger_diameter":0,`
        + `"clearance":1,"corner_margin":0,"opening_step":0.25},"parts":[`,
      `{"status":"grasp","part":"upright.txt","score":1,"edges":[2,4],`
        + `"contacts":[[16.125,32],[0,32]],"width":16.125,"offset":0,"tilt_degrees":0,`
        + `"opening":18.25,"fingers":[[17.1875,32],[-1.0625,32]]}`,
    ],
  )
}

test "an opening is written as the decimal that its steps stand for" {
  (height, options, opening) = each(
    (0.25, "--opening-step 0.1", "0.3"),
    (0.1, "--clearance 0.1 --opening-step 0.1", "0.3"),
    (16.1, "--opening-step 0.3333333333333333", "16.3333333333333317"),
  )

  limits = "--min-opening 0 --max-opening 30 --friction 0.4"
  printed = run_on("{limits} {options}", [("plate", plate(64.0, height))]).stdout
  expect printed.contains(`"opening":` + opening + ",")
}

test "a plate that's drawn on a step takes another, if its width rounds up" {
  printed =
    run_on("{usual} --opening-step 1", [("plate", "0 23.7\n64 23.7\n64 39.7\n0 39.7")]).stdout
  expect printed.contains(`"width":16.000000000000004,`) and printed.contains(`"opening":17,`)
}

test "the last whole step may be short of the widest opening" {
  check_table(
    "--min-opening 0.2 --max-opening 0.39 --friction 0.1 --opening-step 0.1",
    [("shim.txt", plate(64.0, 0.25)), ("thick.txt", plate(64.0, 0.375))],
    [
      `{"gripper":{"min_opening":0.2,"max_opening":0.39,"friction":0.1,"finger_diameter":0,`
        + `"clearance":0,"corner_margin":0,"opening_step":0.1},"parts":[`,
      `{"status":"grasp","part":"shim.txt","score":1,"edges":[1,3],`
        + `"contacts":[[32,0],[32,0.25]],"width":0.25,"offset":0,"tilt_degrees":0,"opening":0.3,`
        + `"fingers":[[32,-0.025],[32,0.275]]},`,
      `{"status":"ungraspable","part":"thick.txt",`
        + `"reason":"the jaws don't open far enough for the clearance"}`,
    ],
  )
}

test "a step needn't move a grip that's against a wall" {
  check_table(
    "--min-opening 5 --max-opening 24 --friction 0.4 --finger-diameter 8 --opening-step 3",
    [("plus.txt", samples.plus)],
    [
      `{"gripper":{"min_opening":5,"max_opening":24,"friction":0.4,"finger_diameter":8,`
        + `"clearance":0,"corner_margin":0,"opening_step":3},"parts":[`,
      `{"status":"grasp","part":"plus.txt","score":0.844957,"edges":[1,11],`
        + `"contacts":[[44,24],[44,40]],"width":16,"offset":20,"tilt_degrees":0,"opening":18,`
        + `"fingers":[[44,19],[44,45]]}`,
    ],
  )
}

test "a step never opens the jaws too far, or brings a finger down on the part" {
  check_table(
    "--min-opening 5 --max-opening 23.5 --friction 0.4 --finger-diameter 4 --clearance 0.5"
      + " --opening-step 11.5",
    [
      ("plate22.txt", plate(64.0, 22.0)),
      ("plate22half.txt", plate(64.0, 22.5)),
      ("slot5.txt", slotted_plate(5)),
    ],
    [
      `{"gripper":{"min_opening":5,"max_opening":23.5,"friction":0.4,"finger_diameter":4,`
        + `"clearance":0.5,"corner_margin":0,"opening_step":11.5},"parts":[`,
      `{"status":"grasp","part":"plate22.txt","score":1,"edges":[1,3],`
        + `"contacts":[[32,0],[32,22]],"width":22,"offset":0,"tilt_degrees":0,"opening":23,`
        + `"fingers":[[32,-2.5],[32,24.5]]},`,
      `{"status":"ungraspable","part":"plate22half.txt",`
        + `"reason":"the jaws don't open far enough for the clearance"},`,
      `{"status":"ungraspable","part":"slot5.txt","reason":"no room for the fingers"}`,
    ],
  )
}

test "a notch is too narrow for a step's travel, right down to its tip" {
  check_table(
    "--min-opening 5 --max-opening 20 --friction 0.4 --opening-step 10",
    [
      ("notch.txt", "0 0\n60 0\n60 90\n14 90\n12 30\n12 60\n0 60\n"),
      ("plate.txt", plate(64.0, 16.0)),
    ],
    [
      `{"gripper":{"min_opening":5,"max_opening":20,"friction":0.4,"finger_diameter":0,`
        + `"clearance":0,"corner_margin":0,"opening_step":10},"parts":[`,
      `{"status":"ungraspable","part":"notch.txt","reason":"no room for the fingers"},`,
      `{"status":"grasp","part":"plate.txt","score":1,"edges":[1,3],`
        + `"contacts":[[32,0],[32,16]],"width":16,"offset":0,"tilt_degrees":0,"opening":20,`
        + `"fingers":[[32,-2],[32,18]]}`,
    ],
  )
}
