// These tests run the real main on a simulated machine.
import json
import math { tau }
import random
import server/scenarios {
  CommandResult, check_all_or_nothing, check_concurrent, read_file, run_command, start_command,
  write_file,
}
import ./contact { Contact }
import ./models
import ./outline { Outline }
import ./samples { plate, slotted_plate }
import ./vector { Vec2 }

// Each test gets a simulated machine of its own.
with scenarios

const usual = "--min-opening 5 --max-opening 30 --friction 0.4"
const sized_fingers = "--finger-diameter 8 --clearance 2 --corner-margin 3"

// A file's name, and its text.
type File = (Text, Text)

// Runs a scene with these files in the folder "parts", and an old table.json beside it.
fn with_parts(files: [File], scene: fn()) {
  scenarios.run(
    main,
    autostart: false,
    files: [("parts/.gitkeep", ""), ("table.json", "the old table")],
    () => {
      for (name, text) in files { write_file("parts/{name}", text) }
      scene()
    },
  )
}

// Runs the tool once, on a folder of these files.
fn run_on(options: Str, files: [File]) -> CommandResult {
  var outcome = CommandResult {}
  with_parts(files, () => { outcome = run_command("parts {options}") })
  outcome
}

// Returns a table, from all of its lines but the last.
fn table_of(lines: [Text]) -> Text { lines.join("\n") + "\n]}\n" }

// Expects the tool to succeed on these files, and to print a table with these lines.
fn check_table(options: Str, files: [File], lines: [Text]) {
  expect run_on(options, files) == CommandResult { stdout: table_of(lines) }
}

const usual_heading = `{"gripper":{"min_opening":5,"max_opening":30,"friction":0.4},"parts":[`

const two_parts: List<File> = [
  ("plate.txt", plate(80.0, 20.0)),
  ("triangle.txt", "0 0\n20 0\n10 17\n"),
]

const two_rows: List<Text> = [
  usual_heading,
  `{"status":"grasp","part":"plate.txt","score":1,"edges":[1,3],"contacts":[[40,0],[40,20]],`
    + `"width":20,"offset":0,"tilt_degrees":0},`,
  `{"status":"ungraspable","part":"triangle.txt",`
    + `"reason":"no contact pair fits the friction cone and the opening range"}`,
]

test "the table is printed or saved" {
  with_parts(two_parts, () => {
    expect run_command("parts {usual}") == CommandResult { stdout: table_of(two_rows) }
    expect run_command("parts {usual} --out table.json") == CommandResult {}
    expect read_file("table.json") == table_of(two_rows)
  })
}

test "a slanted, off-centre grip is reported with its measures" {
  // The wedge's centre is at x = 30, which is 60 from its tip. It's 10 wide at x = 45.
  printed =
    run_on("--min-opening 1 --max-opening 10 --friction 0.2", [("wedge", samples.wedge)]).stdout
  table = json.parse(printed)
  row = table.at("parts").item(0)
  tilt = F64(1.0 / 9.0).atan()
  expect row.at("edges").json() == "[1,2]"
  expect row.at("contacts").item(0).item(0).float().is_near(45.0, 1e-6)
  expect row.at("contacts").item(0).item(1).float().is_near(-5.0, 1e-6)
  expect row.at("width").float().is_near(10.0, 1e-6)
  expect row.at("offset").float().is_near(15.0, 1e-6)
  expect row.at("tilt_degrees").float().is_near(tilt.to_degrees(), 1e-6)
  expect row.at("score").float().is_near((0.75 + 1.0 - tilt / F64(0.2).atan()) / 2.0, 1e-6)
}

// Checks a printed grasp against the file's corners, in angles and with none of the program's code.
fn check_grasp_row(row: json.Node, corners: [Vec2], gripper: Gripper) {
  next = List.filled_by(corners.size, index => corners[(index + 1) % corners.size])
  area =
    List.filled_by(corners.size, i => corners[i].x * next[i].y - corners[i].y * next[i].x).sum()
  contacts = points_at(row, "contacts")
  width = distance(contacts[0], contacts[1])
  expect row.at("width").float().is_near(width, 1e-12)
  expect gripper.min_width <= row.at("width").float() <= gripper.max_width
  var tilt = 0.0
  for jaw, point in contacts {
    index = row.at("edges").item(jaw).int() - 1
    (start, end) = (corners[index], next[index])
    expect distance(start, point) + distance(point, end) < distance(start, end) + 1e-11
    inward = heading(start, end) + if area > 0.0 { tau / 4.0 } else { -tau / 4.0 }
    turn = heading(point, contacts[1 - jaw]) - inward
    tilt = max(tilt, turn.sin().atan2(turn.cos()).abs())
  }

  expect tilt <= gripper.friction.atan() + 1e-12
  expect row.at("tilt_degrees").float().is_near(tilt.to_degrees(), 1e-9)
  expect 0.0 <= row.at("score").float() <= 1.0
}

// Checks where a printed grasp's fingers come down, and that they hit nothing from there on.
fn check_fingers(row: json.Node, shape: Outline, gripper: Gripper) {
  (contacts, fingers) = (points_at(row, "contacts"), points_at(row, "fingers"))
  (opening, width) = (row.at("opening").float(), row.at("width").float())
  if gripper.opening_step == 0.0 {
    expect opening == width + 2.0 * gripper.clearance
  } else {
    // The step is in hundredths, and `decimal` refuses a number with more places.
    hundredths = row.at("opening").decimal(0, 100_000, 2)
    expect F64(hundredths) % (gripper.opening_step * 100.0).round() == 0.0
    expect -1e-13 < opening - width - 2.0 * gripper.clearance < gripper.opening_step + 1e-13
  }

  expect opening <= gripper.max_width
  radius = gripper.finger_diameter / 2.0
  var closed = List<Vec2>()
  for jaw, point in contacts {
    number = row.at("edges").item(jaw).int()
    edge = shape.edges.first_where(each => each.number == number) else panic("no such edge")
    touch = Contact.at(edge, point) else panic("not on the edge")
    closed.push(fingers[jaw] + (contacts[1 - jaw] - point).unit() * (opening - width) / 2.0)
    expect (closed[jaw] + edge.normal * radius - point).length() < 1e-9
    expect models.deepest_overlap(shape, closed[jaw], fingers[jaw], radius) < 1e-9
    expect models.distance_to_corner(shape, touch) > gripper.corner_margin - 1e-9
  }

  expect (closed[0] - closed[1]).length() > gripper.finger_diameter - 1e-9
}

fn points_at(row: json.Node, name: Str) -> List<Vec2> {
  row.at(name).list(f: point => Vec2 { x: point.item(0).float(), y: point.item(1).float() })
}

fn distance(from: Vec2, to: Vec2) -> F64 { (to.x - from.x).hypot(to.y - from.y) }
fn heading(from: Vec2, to: Vec2) -> F64 { (to.y - from.y).atan2(to.x - from.x) }

// Returns the options that every command line needs.
fn limits_of(gripper: Gripper) -> Text {
  "--min-opening {gripper.min_width} --max-opening {gripper.max_width}"
    + " --friction {gripper.friction}"
}

// Returns a file for each of these outlines, named by its index.
fn numbered_files(outlines: [List<Vec2>]) -> List<File> {
  List.filled_by(outlines.size, index => ("{index}", samples.text_of(outlines[index])))
}

test "each printed grasp is on its own file's edges, fits the jaws and doesn't slip" (seed: Int) {
  var rng = random.new(seed), drawn = List<List<Vec2>>()
  gripper = samples.random_gripper(edit rng)
  for _ in 0..5 {
    shape = samples.random_outline(edit rng, 12)
    var corners = samples.corners_of(shape)

    // A repeated corner makes the edges' numbers differ from their places.
    repeated = rng.below(corners.size)
    corners.insert(repeated, corners[repeated])
    drawn.push(corners)
  }

  table = json.parse(run_on(limits_of(gripper), numbered_files(drawn)).stdout)
  expect table.at("parts").items().count() == drawn.size
  for index, corners in drawn {
    row = table.at("parts").item(index)
    expect row.at("part").text() == "{index}"
    if row.at("status").text() == "grasp" { check_grasp_row(row, corners, gripper) }
  }
}

test "no printed finger hits its part or the other finger, or is near a corner" (seed: Int) {
  var rng = random.new(seed), shapes = List<Outline>()
  var gripper = samples.with_fingers(edit rng, samples.random_gripper(edit rng))
  if each(false, true) { gripper.opening_step = F64(1 + rng.below(1500)) / 100.0 }
  if not gripper.needs_room() { return }
  for _ in 0..5 { shapes.push(samples.random_outline(edit rng, 24)) }

  options = "{limits_of(gripper)} --finger-diameter {gripper.finger_diameter}"
    + " --clearance {gripper.clearance} --corner-margin {gripper.corner_margin}"
    + " --opening-step {gripper.opening_step}"
  table = json.parse(run_on(options, numbered_files(shapes.map(samples.corners_of))).stdout)
  for index, shape in shapes {
    row = table.at("parts").item(index)
    if row.at("status").text() != "grasp" { continue }
    check_grasp_row(row, samples.corners_of(shape), gripper)
    check_fingers(row, shape, gripper)
  }
}

test "with fingers, the table has their sizes, openings and places, and says what to change" {
  check_table(
    "{usual} {sized_fingers}",
    [
      ("plate.txt", plate(64.0, 16.0)),
      ("strip.txt", plate(4.0, 27.0)),
      ("triangle.txt", "0 0\n40 0\n20 35\n"),
    ],
    [
      `{"gripper":{"min_opening":5,"max_opening":30,"friction":0.4,"finger_diameter":8,`
        + `"clearance":2,"corner_margin":3},"parts":[`,
      `{"status":"grasp","part":"plate.txt","score":1,"edges":[1,3],`
        + `"contacts":[[32,0],[32,16]],"width":16,"offset":0,"tilt_degrees":0,"opening":20,`
        + `"fingers":[[32,-6],[32,22]]},`,
      `{"status":"ungraspable","part":"strip.txt",`
        + `"reason":"the jaws don't open far enough for the clearance"},`,
      `{"status":"ungraspable","part":"triangle.txt",`
        + `"reason":"no contact pair fits the friction cone and the opening range"}`,
    ],
  )
}

test "a finger may just fit a slot, with its clearance" {
  check_table(
    "{usual} --finger-diameter 4 --clearance 2",
    [("slot5.txt", slotted_plate(5)), ("slot6.txt", slotted_plate(6))],
    [
      `{"gripper":{"min_opening":5,"max_opening":30,"friction":0.4,"finger_diameter":4,`
        + `"clearance":2,"corner_margin":0},"parts":[`,
      `{"status":"ungraspable","part":"slot5.txt","reason":"no room for the fingers"},`,
      `{"status":"grasp","part":"slot6.txt","score":1,"edges":[1,7],`
        + `"contacts":[[56,34],[72,34]],"width":16,"offset":0,"tilt_degrees":0,"opening":20,`
        + `"fingers":[[52,34],[76,34]]}`,
    ],
  )
}

test "a part is gripped on other edges if its slits are too thin" {
  check_table(
    "--min-opening 5 --max-opening 100 --friction 0.4 --finger-diameter 4",
    [("slit.txt", slotted_plate(1))],
    [
      `{"gripper":{"min_opening":5,"max_opening":100,"friction":0.4,"finger_diameter":4,`
        + `"clearance":0,"corner_margin":0},"parts":[`,
      `{"status":"grasp","part":"slit.txt","score":1,"edges":[2,8],"contacts":[[64,68],[64,0]],`
        + `"width":68,"offset":0,"tilt_degrees":0,"opening":68,"fingers":[[64,70],[64,-2]]}`,
    ],
  )
}

test "a grip moves along its edges until the finger is clear of a wall" {
  check_table(
    "--min-opening 5 --max-opening 24 --friction 0.4 --finger-diameter 8",
    [("plus.txt", samples.plus)],
    [
      `{"gripper":{"min_opening":5,"max_opening":24,"friction":0.4,"finger_diameter":8,`
        + `"clearance":0,"corner_margin":0},"parts":[`,
      `{"status":"grasp","part":"plus.txt","score":0.844957,"edges":[1,11],`
        + `"contacts":[[44,24],[44,40]],"width":16,"offset":20,"tilt_degrees":0,"opening":16,`
        + `"fingers":[[44,20],[44,44]]}`,
    ],
  )
}

test "a gentle bend is no corner, but a notch or a short edge's end is" {
  check_table(
    "{usual} --corner-margin 3",
    [
      ("barrel.txt", "0 4\n30 0\n34 0\n64 4\n64 12\n34 16\n30 16\n0 12\n"),
      ("chip.txt", plate(4.0, 8.0)),
      ("notched.txt", "0 0\n63 0\n64 4\n65 0\n128 0\n128 16\n65 16\n64 12\n63 16\n0 16\n"),
    ],
    [
      `{"gripper":{"min_opening":5,"max_opening":30,"friction":0.4,"finger_diameter":0,`
        + `"clearance":0,"corner_margin":3},"parts":[`,
      `{"status":"grasp","part":"barrel.txt","score":1,"edges":[2,6],`
        + `"contacts":[[32,0],[32,16]],"width":16,"offset":0,"tilt_degrees":0,"opening":16,`
        + `"fingers":[[32,0],[32,16]]},`,
      `{"status":"ungraspable","part":"chip.txt","reason":"every grip is too near a corner"},`,
      `{"status":"grasp","part":"notched.txt","score":0.968991,"edges":[1,9],`
        + `"contacts":[[60,0],[60,16]],"width":16,"offset":4,"tilt_degrees":0,"opening":16,`
        + `"fingers":[[60,0],[60,16]]}`,
    ],
  )
}

test "the jaws may open fully for the clearance, and no further" {
  check_table(
    "{usual} --clearance 2",
    [("plate26.txt", plate(64.0, 26.0)), ("plate27.txt", plate(64.0, 27.0))],
    [
      `{"gripper":{"min_opening":5,"max_opening":30,"friction":0.4,"finger_diameter":0,`
        + `"clearance":2,"corner_margin":0},"parts":[`,
      `{"status":"grasp","part":"plate26.txt","score":1,"edges":[1,3],`
        + `"contacts":[[32,0],[32,26]],"width":26,"offset":0,"tilt_degrees":0,"opening":30,`
        + `"fingers":[[32,-2],[32,28]]},`,
      `{"status":"ungraspable","part":"plate27.txt",`
        + `"reason":"the jaws don't open far enough for the clearance"}`,
    ],
  )
}

test "with no size, clearance or margin, the table is as it is without those options" {
  check_table(
    "{usual} --finger-diameter 0 --clearance 0 --corner-margin 0",
    [("slit.txt", slotted_plate(1))],
    [
      usual_heading,
      `{"status":"grasp","part":"slit.txt","score":1,"edges":[1,7],`
        + `"contacts":[[56,34],[72,34]],"width":16,"offset":0,"tilt_degrees":0}`,
    ],
  )
}

test "with a step, each opening is rounded up, and the fingers come down further out" {
  check_table(
    "{usual} {sized_fingers} --opening-step 1",
    [
      ("even.txt", plate(64.0, 16.0)),
      ("odd.txt", plate(64.0, 16.5)),
      ("triangle.txt", "0 0\n40 0\n20 35\n"),
    ],
    [
      `{"gripper":{"min_opening":5,"max_opening":30,"friction":0.4,"finger_diameter":8,`
        + `"clearance":2,"corner_margin":3,"opening_step":1},"parts":[`,
      `{"status":"grasp","part":"even.txt","score":1,"edges":[1,3],`
        + `"contacts":[[32,0],[32,16]],"width":16,"offset":0,"tilt_degrees":0,"opening":20,`
        + `"fingers":[[32,-6],[32,22]]},`,
      `{"status":"grasp","part":"odd.txt","score":1,"edges":[1,3],`
        + `"contacts":[[32,0],[32,16.5]],"width":16.5,"offset":0,"tilt_degrees":0,"opening":21,`
        + `"fingers":[[32,-6.25],[32,22.75]]},`,
      `{"status":"ungraspable","part":"triangle.txt",`
        + `"reason":"no contact pair fits the friction cone and the opening range"}`,
    ],
  )
}

test "a step alone is enough for the table to have openings and fingers" {
  check_table(
    "{usual} --opening-step 5",
    [("plate.txt", plate(64.0, 16.0)), ("strip.txt", plate(64.0, 10.0))],
    [
      `{"gripper":{"min_opening":5,"max_opening":30,"friction":0.4,"finger_diameter":0,`
        + `"clearance":0,"corner_margin":0,"opening_step":5},"parts":[`,
      `{"status":"grasp","part":"plate.txt","score":1,"edges":[1,3],`
        + `"contacts":[[32,0],[32,16]],"width":16,"offset":0,"tilt_degrees":0,"opening":20,`
        + `"fingers":[[32,-2],[32,18]]},`,
      `{"status":"grasp","part":"strip.txt","score":1,"edges":[1,3],`
        + `"contacts":[[32,0],[32,10]],"width":10,"offset":0,"tilt_degrees":0,"opening":10,`
        + `"fingers":[[32,0],[32,10]]}`,
    ],
  )
}

test "a step may be a fraction" {
  check_table(
    "{usual} --clearance 1 --opening-step 0.25",
    [("upright.txt", plate(16.125, 64.0))],
    [
      `{"gripper":{"min_opening":5,"max_opening":30,"friction":0.4,"finger_diameter":0,`
        + `"clearance":1,"corner_margin":0,"opening_step":0.25},"parts":[`,
      `{"status":"grasp","part":"upright.txt","score":1,"edges":[2,4],`
        + `"contacts":[[16.125,32],[0,32]],"width":16.125,"offset":0,"tilt_degrees":0,`
        + `"opening":18.25,"fingers":[[17.1875,32],[-1.0625,32]]}`,
    ],
  )
}

test "a step needn't move a grip that's against a wall" {
  check_table(
    "--min-opening 5 --max-opening 24 --friction 0.4 --finger-diameter 8 --opening-step 3",
    [("plus.txt", samples.plus)],
    [
      `{"gripper":{"min_opening":5,"max_opening":24,"friction":0.4,"finger_diameter":8,`
        + `"clearance":0,"corner_margin":0,"opening_step":3},"parts":[`,
      `{"status":"grasp","part":"plus.txt","score":0.844957,"edges":[1,11],`
        + `"contacts":[[44,24],[44,40]],"width":16,"offset":20,"tilt_degrees":0,"opening":18,`
        + `"fingers":[[44,19],[44,45]]}`,
    ],
  )
}

test "a step of 0 leaves the table with fingers as it is" {
  check_table(
    "{usual} {sized_fingers} --opening-step 0",
    [("odd.txt", plate(64.0, 16.5))],
    [
      `{"gripper":{"min_opening":5,"max_opening":30,"friction":0.4,"finger_diameter":8,`
        + `"clearance":2,"corner_margin":3},"parts":[`,
      `{"status":"grasp","part":"odd.txt","score":1,"edges":[1,3],`
        + `"contacts":[[32,0],[32,16.5]],"width":16.5,"offset":0,"tilt_degrees":0,"opening":20.5,`
        + `"fingers":[[32,-6],[32,22.5]]}`,
    ],
  )
}

test "a step of 0 leaves the table without fingers as it is" {
  check_table(
    "{usual} --opening-step 0",
    [("odd.txt", plate(64.0, 16.5))],
    [
      usual_heading,
      `{"status":"grasp","part":"odd.txt","score":1,"edges":[1,3],`
        + `"contacts":[[32,0],[32,16.5]],"width":16.5,"offset":0,"tilt_degrees":0}`,
    ],
  )
}

test "an opening is written as the decimal that its steps stand for" {
  (height, options, opening) = each(
    (0.25, "--opening-step 0.1", "0.3"),
    (0.1, "--clearance 0.1 --opening-step 0.1", "0.3"),
    (16.1, "--opening-step 0.3333333333333333", "16.3333333333333317"),
  )

  limits = "--min-opening 0 --max-opening 30 --friction 0.4"
  printed = run_on("{limits} {options}", [("plate", plate(64.0, height))]).stdout
  expect printed.contains(`"opening":` + opening + ",")
}

test "a step never opens the jaws too far, or brings a finger down on the part" {
  check_table(
    "--min-opening 5 --max-opening 23.5 --friction 0.4 --finger-diameter 4 --clearance 0.5"
      + " --opening-step 11.5",
    [
      ("plate22.txt", plate(64.0, 22.0)),
      ("plate22half.txt", plate(64.0, 22.5)),
      ("slot5.txt", slotted_plate(5)),
    ],
    [
      `{"gripper":{"min_opening":5,"max_opening":23.5,"friction":0.4,"finger_diameter":4,`
        + `"clearance":0.5,"corner_margin":0,"opening_step":11.5},"parts":[`,
      `{"status":"grasp","part":"plate22.txt","score":1,"edges":[1,3],`
        + `"contacts":[[32,0],[32,22]],"width":22,"offset":0,"tilt_degrees":0,"opening":23,`
        + `"fingers":[[32,-2.5],[32,24.5]]},`,
      `{"status":"ungraspable","part":"plate22half.txt",`
        + `"reason":"the jaws don't open far enough for the clearance"},`,
      `{"status":"ungraspable","part":"slot5.txt","reason":"no room for the fingers"}`,
    ],
  )
}

test "a point finger doesn't slip into the part at an inner corner" {
  dart = "50 45\n25 45\n25 35\n10 50\n40 10"
  table = json.parse(run_on("{usual} --opening-step 5", [("dart.txt", dart)]).stdout)
  row = table.at("parts").item(0)
  gripper = Gripper { min_width: 5.0, max_width: 30.0, friction: 0.4, opening_step: 5.0 }
  check_fingers(row, outline.parse(dart), gripper)
  expect row.at("edges").json() == "[2,5]" and row.at("score").float().is_near(0.7825, 1e-3)
}

test "a notch is too narrow for a step's travel, right down to its tip" {
  check_table(
    "--min-opening 5 --max-opening 20 --friction 0.4 --opening-step 10",
    [
      ("notch.txt", "0 0\n60 0\n60 90\n14 90\n12 30\n12 60\n0 60\n"),
      ("plate.txt", plate(64.0, 16.0)),
    ],
    [
      `{"gripper":{"min_opening":5,"max_opening":20,"friction":0.4,"finger_diameter":0,`
        + `"clearance":0,"corner_margin":0,"opening_step":10},"parts":[`,
      `{"status":"ungraspable","part":"notch.txt","reason":"no room for the fingers"},`,
      `{"status":"grasp","part":"plate.txt","score":1,"edges":[1,3],`
        + `"contacts":[[32,0],[32,16]],"width":16,"offset":0,"tilt_degrees":0,"opening":20,`
        + `"fingers":[[32,-2],[32,18]]}`,
    ],
  )
}

test "a round finger doesn't stand on the part at the end of a hairline slit" {
  slit = "0 0\n80 0\n80 80\n0 80\n0 30\n5 20.5000001\n14 21.4\n0 20"
  outcome = run_on("{usual} --finger-diameter 8", [("slit", slit)])
  expect outcome.exit_code == 0 and outcome.stdout.contains("no room for the fingers")
}

test "a triangle that's closed with a rounding error is still ungraspable" {
  // A script that goes once round a circle writes this.
  triangle = "16 0\n-8 13.856406\n-8 -13.856406\n16 -3.91886975727153e-15"
  check_table(usual, [two_parts[0], ("triangle.txt", triangle)], two_rows)
}

test "an unusable file is in the table, and is reported" {
  outcome = run_on(usual, two_parts + [(`a "b"`, "0 0\n1 one\n")])
  reason = "line 2: expected two numbers, x and y"
  row = `{"status":"ungraspable","part":"a \"b\"","reason":"unusable file: ` + reason + `"},`
  expect outcome == CommandResult {
    exit_code: 1,
    stdout: table_of([usual_heading, row] + two_rows[1..]),
    stderr: `grasp-finder: "a \x22b\x22": ` + reason + "\n",
  }
}

// Runs the tool on this file beside a plate, and expects just the file to be refused.
fn check_refused(options: Str, text: Str, reason: Str) {
  outcome = run_on("{usual} {options}", [("faulty", text), ("plate", plate(64.0, 16.0))])
  expect outcome.exit_code == 1 and outcome.stderr == "grasp-finder: faulty: {reason}\n"
  rows = outcome.stdout.lines()
  expect rows[1]
    == `{"status":"ungraspable","part":"faulty","reason":"unusable file: ` + reason + `"},`
  expect rows[2].starts_with(`{"status":"grasp","part":"plate","score":1,`)
}

test "a plate with a hole, or two parts in one file, is unusable" {
  text = each(
    "0 0\n100 0\n100 40\n0 40\n\n70 25\n80 25\n80 15\n70 15\n",
    "0 0\n100 0\n100 40\n0 40\n0 0\n\n# hole\n70 25\n80 25\n80 15\n70 15\n70 25\n",
    "0 0\r\n100 0\r\n100 40\r\n0 40\r\n \t\r\n70 25\r\n80 25\r\n80 15\r\n70 15\r\n",
    "0 0\n40 0\n20 35\n\n\n60 0\n100 0\n80 35\n",
  )

  check_refused(each("", sized_fingers), text, "more than one loop of corners")
}

test "one loop may have comments and blank lines in it" {
  grip = `"contacts":[[32,0],[32,16]],"width":16,"offset":0,"tilt_degrees":0}`
  check_table(
    usual,
    [
      ("comment.txt", "0 0\n64 0\n64 8\n  # the far side\n64 16\n0 16\n0 8\n"),
      ("double.txt", "0 0\n\n64 0\n\n64 8\n\n64 16\n\n0 16\n\n0 8\n\n"),
      ("ends.txt", "# a plate\n\n0 0\n64 0\n64 16\n0 16\n\n\n"),
      ("two.txt", "0 0\n64 0\n64 8\n64 16\n\n0 16\n0 8\n"),
    ],
    [
      usual_heading,
      `{"status":"grasp","part":"comment.txt","score":1,"edges":[1,4],` + grip + ",",
      `{"status":"grasp","part":"double.txt","score":1,"edges":[1,4],` + grip + ",",
      `{"status":"grasp","part":"ends.txt","score":1,"edges":[1,3],` + grip + ",",
      `{"status":"grasp","part":"two.txt","score":1,"edges":[1,4],` + grip,
    ],
  )
}

test "an outline that doubles back is unusable, in decimals as in whole numbers" {
  slit = each("5 20.5\n14 21.4", "10 21\n20 22")
  text = "0 0\n80 0\n80 80\n0 80\n0 30\n{slit}\n0 20\n"
  check_refused(each("", sized_fingers), text, "edges 5 and 7 touch or cross")
}

test "a slit that's a thousandth wide is usable" {
  check_table(
    "{usual} {sized_fingers}",
    [("thin.txt", "0 0\n80 0\n80 80\n0 80\n0 30\n5 20.501\n14 21.4\n0 20\n")],
    [
      `{"gripper":{"min_opening":5,"max_opening":30,"friction":0.4,"finger_diameter":8,`
        + `"clearance":2,"corner_margin":3},"parts":[`,
      `{"status":"ungraspable","part":"thin.txt","reason":"no room for the fingers"}`,
    ],
  )
}

test "an empty folder gives an empty table" { check_table(usual, [], [usual_heading]) }

test "a wrong command line is refused, and changes nothing" {
  (wrong, message) = each(
    ("parts --min-opening 5 --max-opening 30 --friction -0.4", "--friction: must be 0 or more"),
    ("parts --min-opening 5 --max-opening 30 --friction nan", "--friction"),
    ("parts --min-opening 5 --max-opening inf --friction 0.4", "--max-opening"),
    ("parts --min-opening -5 --max-opening 30 --friction 0.4", "--min-opening: must be 0 or more"),
    (
      "parts --min-opening 31 --max-opening 30 --friction 0.4",
      "--min-opening is above --max-opening",
    ),
    ("parts {usual} --clearance -1", "--clearance: must be 0 or more"),
    ("parts {usual} --finger-diameter -1", "--finger-diameter: must be 0 or more"),
    ("parts {usual} --corner-margin -1", "--corner-margin: must be 0 or more"),
    ("parts {usual} --clearance nan", "--clearance"),
    ("parts {usual} --finger-diameter inf", "--finger-diameter"),
    ("parts {usual} --corner-margin wide", "--corner-margin"),
    ("parts {usual} --opening-step -0.5", "--opening-step: must be 0 or more"),
    ("parts {usual} --opening-step nan", "--opening-step"),
    ("parts {usual} --opening-step inf", "--opening-step"),
    ("nowhere {usual}", "no such file or folder"),
    ("parts --min-opening 5 --max-opening 30", "--friction"),
  )

  with_parts(two_parts, () => {
    outcome = run_command("{wrong} --out table.json")
    expect outcome.exit_code == 2 and outcome.stdout == ""
    expect outcome.stderr.lines()[0].contains(message)
    expect read_file("table.json") == "the old table"
  })
}

test "the table can't replace an outline" {
  with_parts(two_parts, () => {
    outcome = run_command("parts {usual} --out parts/plate.txt")
    expect outcome.exit_code == 2 and outcome.stderr.contains("--out is inside FOLDER")
    expect read_file("parts/plate.txt") == plate(80.0, 20.0)
  })
}

test "a table that can't be saved is a failure" {
  outcome = run_on("{usual} --out nowhere/table.json", two_parts)
  expect outcome.exit_code == 3 and outcome.stderr.contains("couldn't write the table")
}

test "whatever fails, the saved table is the old one or the new one" {
  with_parts(two_parts, () => check_all_or_nothing("parts {usual} --out table.json"))
}

test "two runs at once act as if one ran after the other" {
  saving = "parts --min-opening 5 --max-opening 30 --out table.json"
  with_parts(
    two_parts,
    () => check_concurrent("{saving} --friction 0.4", "{saving} --friction 0.9"),
  )
}

test "a reader that goes away ends the tool with 141" {
  with_parts(two_parts, () => {
    process = start_command("parts {usual}")
    process.close_output()
    expect process.wait_for_exit(1m) == 141
  })
}
