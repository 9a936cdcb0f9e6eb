// Which files get a row, and which of those are unusable.
import server/scenarios { CommandResult }
import ../samples { plate }
import ./tool {
  check_table, run_on, sized_fingers, table_of, two_parts, two_rows, usual, usual_heading,
}

with scenarios

test "an empty folder gives an empty table" { check_table(usual, [], [usual_heading]) }

test "the table is sorted by name, and leaves out subfolders and hidden files that are unusable" {
  grip = `"score":1,"edges":[1,3],"contacts":[[32,0],[32,16]],"width":16,"offset":0,`
    + `"tilt_degrees":0}`
  check_table(
    usual,
    [
      ("a.txt", plate(64.0, 16.0)),
      ("B.txt", plate(64.0, 16.0)),
      (".25in.txt", plate(64.0, 16.0)),
      (".damaged.txt", "0 0\n64 O\n64 16\n"),
      ("retired/old.txt", plate(64.0, 16.0)),
    ],
    [
      usual_heading,
      `{"status":"grasp","part":".25in.txt",` + grip + ",",
      `{"status":"grasp","part":"B.txt",` + grip + ",",
      `{"status":"grasp","part":"a.txt",` + grip,
    ],
  )
}

test "one loop may have comments and blank lines in it" {
  grip = `"contacts":[[32,0],[32,16]],"width":16,"offset":0,"tilt_degrees":0}`
  check_table(
    usual,
    [
      ("comment.txt", "0 0\n64 0\n64 8\n  # the far side\n64 16\n0 16\n0 8\n"),
      ("double.txt", "0 0\n\n64 0\n\n64 8\n\n64 16\n\n0 16\n\n0 8\n\n"),
      ("ends.txt", "# a plate\n\n0 0\n64 0\n64 16\n0 16\n\n\n"),
      ("two.txt", "0 0\n64 0\n64 8\n64 16\n\n0 16\n0 8\n"),
    ],
    [
      usual_heading,
      `{"status":"grasp","part":"comment.txt","score":1,"edges":[1,4],` + grip + ",",
      `{"status":"grasp","part":"double.txt","score":1,"edges":[1,4],` + grip + ",",
      `{"status":"grasp","part":"ends.txt","score":1,"edges":[1,3],` + grip + ",",
      `{"status":"grasp","part":"two.txt","score":1,"edges":[1,4],` + grip,
    ],
  )
}

test "a triangle that's closed with a rounding error is still ungraspable" {
  // A script that goes once round a circle writes this.
  triangle = "16 0\n-8 13.856406\n-8 -13.856406\n16 -3.91886975727153e-15"
  check_table(usual, [two_parts[0], ("triangle.txt", triangle)], two_rows)
}

test "a file that's cut short is read as the polygon that's left" {
  outcome = run_on(usual, [("plate.txt", "0 0\n64 0\n64 16\n")])
  expect outcome.exit_code == 0 and outcome.stderr == ""
  expect outcome.stdout.contains(`{"status":"grasp","part":"plate.txt",`)
}

test "a corner that's a millionth from the last makes an edge, which can be gripped" {
  outcome = run_on(usual, [("tip.txt", "0 0\n50 0\n25 28\n24.999999 28")])
  expect outcome.stdout.contains(`"score":0.912561,"edges":[1,3],`)
}

test "a slit that's a thousandth wide is usable" {
  check_table(
    "{usual} {sized_fingers}",
    [("thin.txt", "0 0\n80 0\n80 80\n0 80\n0 30\n5 20.501\n14 21.4\n0 20\n")],
    [
      `{"gripper":{"min_opening":5,"max_opening":30,"friction":0.4,"finger_diameter":8,`
        + `"clearance":2,"corner_margin":3},"parts":[`,
      `{"status":"ungraspable","part":"thin.txt","reason":"no room for the fingers"}`,
    ],
  )
}

test "an unusable file is in the table, and is reported" {
  outcome = run_on(usual, two_parts + [(`a "b"`, "0 0\n1 one\n")])
  reason = "line 2: expected two numbers, x and y"
  row = `{"status":"ungraspable","part":"a \"b\"","reason":"unusable file: ` + reason + `"},`
  expect outcome == CommandResult {
    exit_code: 1,
    stdout: table_of([usual_heading, row] + two_rows[1..]),
    stderr: `grasp-finder: "a \x22b\x22": ` + reason + "\n",
  }
}

test "each unusable file has the reason for its first fault" {
  outcome = run_on(usual, [
    ("bowtie.txt", "0 0\n40 40\n40 0\n0 40\n"),
    ("far.txt", "0 0\n1e101 0\n0 16\n"),
    ("flat.txt", "0 0\n10 10\n20 20\n"),
    ("short.txt", "0 0\n64 0\n0 0\n"),
    ("typo.txt", "0 0\n40 0\n20 35\n\n60 0\n100 0\n80 35\n80 x\n"),
  ])

  expect outcome.exit_code == 1 and outcome.stderr.contains("typo.txt")
  expect outcome.stdout == table_of([
    usual_heading,
    unusable_row("bowtie.txt", "edges 1 and 3 touch or cross") + ",",
    unusable_row("far.txt", "line 2: a coordinate must be from -1e100 to 1e100") + ",",
    unusable_row("flat.txt", "the outline encloses no area") + ",",
    unusable_row("short.txt", "an outline needs at least three corners") + ",",
    unusable_row("typo.txt", "line 8: expected two numbers, x and y"),
  ])
}

test "a gap that's more than rounding is usable, and a crossing is named before one that isn't" {
  outcome = run_on("--min-opening 200 --max-opening 300 --friction 0.4", [
    ("apart.txt", "0 0\n80 0\n80 60\n40 2e-11\n0 60\n"),
    ("crossed.txt", "0 0\n80 0\n90 70\n90 60\n80 70\n40 1e-12\n0 60\n"),
  ])

  expect outcome.exit_code == 1 and outcome.stderr.contains("crossed.txt")
  expect outcome.stdout == table_of([
    `{"gripper":{"min_opening":200,"max_opening":300,"friction":0.4},"parts":[`,
    `{"status":"ungraspable","part":"apart.txt",`
      + `"reason":"no contact pair fits the friction cone and the opening range"},`,
    unusable_row("crossed.txt", "edges 2 and 4 touch or cross"),
  ])
}

fn unusable_row(name: Str, reason: Str) -> Text {
  `{"status":"ungraspable","part":"` + name + `","reason":"unusable file: ` + reason + `"}`
}

// Runs the tool on this file beside a plate, and expects just the file to be refused.
fn check_refused(options: Str, text: Str, reason: Str) {
  outcome = run_on("{usual} {options}", [("faulty", text), ("plate", plate(64.0, 16.0))])
  expect outcome.exit_code == 1 and outcome.stderr == "grasp-finder: faulty: {reason}\n"
  rows = outcome.stdout.lines()
  expect rows[1] == unusable_row("faulty", reason) + ","
  expect rows[2].starts_with(`{"status":"grasp","part":"plate","score":1,`)
}

test "a plate with a hole, or two parts in one file, is unusable" {
  text = each(
    "0 0\n100 0\n100 40\n0 40\n\n70 25\n80 25\n80 15\n70 15\n",
    "0 0\n100 0\n100 40\n0 40\n0 0\n\n# hole\n70 25\n80 25\n80 15\n70 15\n70 25\n",
    "0 0\r\n100 0\r\n100 40\r\n0 40\r\n \t\r\n70 25\r\n80 25\r\n80 15\r\n70 15\r\n",
    "0 0\n40 0\n20 35\n\n\n60 0\n100 0\n80 35\n",
  )

  check_refused(each("", sized_fingers), text, "more than one loop of corners")
}

test "an outline that doubles back is unusable, in decimals as in whole numbers" {
  slit = each("5 20.5\n14 21.4", "10 21\n20 22")
  text = "0 0\n80 0\n80 80\n0 80\n0 30\n{slit}\n0 20\n"
  check_refused(each("", sized_fingers), text, "edges 5 and 7 touch or cross")
}
