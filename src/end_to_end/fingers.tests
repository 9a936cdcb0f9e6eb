// Tables for fingers that have a size, a clearance or a corner margin.
import server/scenarios
import ../samples { plate, slotted_plate }
import ./tool { check_table, run_on, sized_fingers, usual, usual_heading }

with scenarios

test "with fingers, the table has their sizes, openings and places, and says what to change" {
  check_table(
    "{usual} {sized_fingers}",
    [
      ("plate.txt", plate(64.0, 16.0)),
      ("strip.txt", plate(4.0, 27.0)),
      ("triangle.txt", "0 0\n40 0\n20 35\n"),
    ],
    [
      `{"gripper":{"min_opening":5,"max_opening":30,"friction":0.4,"finger_diameter":8,`
        + `"clearance":2,"corner_margin":3},"parts":[`,
      `{"status":"grasp","part":"plate.txt","score":1,"edges":[1,3],`
        + `"contacts":[[32,0],[32,16]],"width":16,"offset":0,"tilt_degrees":0,"opening":20,`
        + `"fingers":[[32,-6],[32,22]]},`,
      `{"status":"ungraspable","part":"strip.txt",`
        + `"reason":"the jaws don't open far enough for the clearance"},`,
      `{"status":"ungraspable","part":"triangle.txt",`
        + `"reason":"no contact pair fits the friction cone and the opening range"}`,
    ],
  )
}

test "with no size, clearance or margin, the table is as it is without those options" {
  check_table(
    "{usual} --finger-diameter 0 --clearance 0 --corner-margin 0",
    [("slit.txt", slotted_plate(1))],
    [
      usual_heading,
      `{"status":"grasp","part":"slit.txt","score":1,"edges":[1,7],`
        + `"contacts":[[56,34],[72,34]],"width":16,"offset":0,"tilt_degrees":0}`,
    ],
  )
}

test "the jaws may open fully for the clearance, and no further" {
  check_table(
    "{usual} --clearance 2",
    [("plate26.txt", plate(64.0, 26.0)), ("plate27.txt", plate(64.0, 27.0))],
    [
      `{"gripper":{"min_opening":5,"max_opening":30,"friction":0.4,"finger_diameter":0,`
        + `"clearance":2,"corner_margin":0},"parts":[`,
      `{"status":"grasp","part":"plate26.txt","score":1,"edges":[1,3],`
        + `"contacts":[[32,0],[32,26]],"width":26,"offset":0,"tilt_degrees":0,"opening":30,`
        + `"fingers":[[32,-2],[32,28]]},`,
      `{"status":"ungraspable","part":"plate27.txt",`
        + `"reason":"the jaws don't open far enough for the clearance"}`,
    ],
  )
}

test "a gentle bend is no corner, but a notch or a short edge's end is" {
  check_table(
    "{usual} --corner-margin 3",
    [
      ("barrel.txt", "0 4\n30 0\n34 0\n64 4\n64 12\n34 16\n30 16\n0 12\n"),
      ("chip.txt", plate(4.0, 8.0)),
      ("notched.txt", "0 0\n63 0\n64 4\n65 0\n128 0\n128 16\n65 16\n64 12\n63 16\n0 16\n"),
    ],
    [
      `{"gripper":{"min_opening":5,"max_opening":30,"friction":0.4,"finger_diameter":0,`
        + `"clearance":0,"corner_margin":3},"parts":[`,
      `{"status":"grasp","part":"barrel.txt","score":1,"edges":[2,6],`
        + `"contacts":[[32,0],[32,16]],"width":16,"offset":0,"tilt_degrees":0,"opening":16,`
        + `"fingers":[[32,0],[32,16]]},`,
      `{"status":"ungraspable","part":"chip.txt","reason":"every grip is too near a corner"},`,
      `{"status":"grasp","part":"notched.txt","score":0.968991,"edges":[1,9],`
        + `"contacts":[[60,0],[60,16]],"width":16,"offset":4,"tilt_degrees":0,"opening":16,`
        + `"fingers":[[60,0],[60,16]]}`,
    ],
  )
}

test "a grip moves along its edges until the finger is clear of a wall" {
  check_table(
    "--min-opening 5 --max-opening 24 --friction 0.4 --finger-diameter 8",
    [("plus.txt", samples.plus)],
    [
      `{"gripper":{"min_opening":5,"max_opening":24,"friction":0.4,"finger_diameter":8,`
        + `"clearance":0,"corner_margin":0},"parts":[`,
      `{"status":"grasp","part":"plus.txt","score":0.844957,"edges":[1,11],`
        + `"contacts":[[44,24],[44,40]],"width":16,"offset":20,"tilt_degrees":0,"opening":16,`
        + `"fingers":[[44,20],[44,44]]}`,
    ],
  )
}

test "a finger may just fit a slot, with its clearance" {
  check_table(
    "{usual} --finger-diameter 4 --clearance 2",
    [("slot5.txt", slotted_plate(5)), ("slot6.txt", slotted_plate(6))],
    [
      `{"gripper":{"min_opening":5,"max_opening":30,"friction":0.4,"finger_diameter":4,`
        + `"clearance":2,"corner_margin":0},"parts":[`,
      `{"status":"ungraspable","part":"slot5.txt","reason":"no room for the fingers"},`,
      `{"status":"grasp","part":"slot6.txt","score":1,"edges":[1,7],`
        + `"contacts":[[56,34],[72,34]],"width":16,"offset":0,"tilt_degrees":0,"opening":20,`
        + `"fingers":[[52,34],[76,34]]}`,
    ],
  )
}

test "a part is gripped on other edges if its slits are too thin" {
  check_table(
    "--min-opening 5 --max-opening 100 --friction 0.4 --finger-diameter 4",
    [("slit.txt", slotted_plate(1))],
    [
      `{"gripper":{"min_opening":5,"max_opening":100,"friction":0.4,"finger_diameter":4,`
        + `"clearance":0,"corner_margin":0},"parts":[`,
      `{"status":"grasp","part":"slit.txt","score":1,"edges":[2,8],"contacts":[[64,68],[64,0]],`
        + `"width":68,"offset":0,"tilt_degrees":0,"opening":68,"fingers":[[64,70],[64,-2]]}`,
    ],
  )
}

test "a round finger doesn't stand on the part at the end of a hairline slit" {
  slit = "0 0\n80 0\n80 80\n0 80\n0 30\n5 20.5000001\n14 21.4\n0 20"
  outcome = run_on("{usual} --finger-diameter 8", [("slit", slit)])
  expect outcome.exit_code == 0 and outcome.stdout.contains("no room for the fingers")
}
