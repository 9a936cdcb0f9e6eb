// Tables for a gripper whose fingers are points.
import server/scenarios
import ../samples { plate }
import ./tool { check_table, usual, usual_heading }

with scenarios

test "each part gets its best grip, on edges that are numbered as its file has them" {
  check_table(
    usual,
    [
      ("bracket.txt", "0 0\n60 0\n60 20\n20 20\n20 60\n0 60\n"),
      ("clockwise.csv", "0,0\n0,16\n64,16 # the far corner\n64,0\n"),
      ("repeats.txt", "0 0\n0 0\n64 0\n64 16\n0 16\n0 0\n"),
      ("square.txt", plate(16.0, 16.0)),
    ],
    [
      usual_heading,
      `{"status":"grasp","part":"bracket.txt","score":0.863354,"edges":[1,3],`
        + `"contacts":[[22,0],[22,20]],"width":20,"offset":12,"tilt_degrees":0},`,
      `{"status":"grasp","part":"clockwise.csv","score":1,"edges":[2,4],`
        + `"contacts":[[32,16],[32,0]],"width":16,"offset":0,"tilt_degrees":0},`,
      `{"status":"grasp","part":"repeats.txt","score":1,"edges":[2,4],`
        + `"contacts":[[32,0],[32,16]],"width":16,"offset":0,"tilt_degrees":0},`,
      `{"status":"grasp","part":"square.txt","score":1,"edges":[1,3],`
        + `"contacts":[[8,0],[8,16]],"width":16,"offset":0,"tilt_degrees":0}`,
    ],
  )
}

test "a fixed opening with no friction grips a plate that wide, and not a slot" {
  check_table(
    "--min-opening 16 --max-opening 16 --friction 0",
    [
      ("fork.txt", "0 0\n64 0\n64 64\n40 64\n40 32\n24 32\n24 64\n0 64\n"),
      ("plate.txt", plate(64.0, 16.0)),
    ],
    [
      `{"gripper":{"min_opening":16,"max_opening":16,"friction":0},"parts":[`,
      `{"status":"ungraspable","part":"fork.txt",`
        + `"reason":"no contact pair fits the friction cone and the opening range"},`,
      `{"status":"grasp","part":"plate.txt","score":1,"edges":[1,3],`
        + `"contacts":[[32,0],[32,16]],"width":16,"offset":0,"tilt_degrees":0}`,
    ],
  )
}
