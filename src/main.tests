// These tests run the real main on a simulated machine.
import json
import math { tau }
import random
import server/scenarios {
  CommandResult, check_all_or_nothing, check_concurrent, read_file, run_command, start_command,
  write_file,
}
import ./contact { Contact }
import ./models
import ./outline { Outline }
import ./samples { plate, slotted_plate }
import ./vector { Vec2 }

const command = "parts --min-opening 5 --max-opening 30 --friction 0.4"

const expected_table = [
  `{"gripper":{"min_opening":5,"max_opening":30,"friction":0.4},"parts":[`,
  `{"status":"grasp","part":"plate.txt","score":1,"edges":[1,3],"contacts":[[40,0],[40,20]],`
    + `"width":20,"offset":0,"tilt_degrees":0},`,
  `{"status":"ungraspable","part":"triangle.txt",`
    + `"reason":"no contact pair fits the friction cone and the opening range"}`,
  "]}\n",
].join("\n")

fn with_tool(scene: fn()) {
  scenarios.run(
    main,
    autostart: false,
    files: [
      ("parts/plate.txt", plate(80.0, 20.0)),
      ("parts/triangle.txt", "0 0\n20 0\n10 17\n"),
      ("empty/.gitkeep", ""),
      ("table.json", "the old table"),
    ],
    scene,
  )
}

test "the table is printed or saved" with scenarios {
  with_tool(() => {
    expect run_command(command) == CommandResult { stdout: expected_table }
    expect run_command("{command} --out table.json") == CommandResult {}
    expect read_file("table.json") == expected_table
  })
}

test "a slanted, off-centre grip is reported with its measures" with scenarios {
  with_tool(() => {
    // The wedge's centre is at x = 30, which is 60 from its tip. It's 10 wide at x = 45.
    write_file("empty/wedge", samples.wedge)
    printed = run_command("empty --min-opening 1 --max-opening 10 --friction 0.2").stdout
    table = json.parse(printed)
    row = table.at("parts").item(0)
    tilt = F64(1.0 / 9.0).atan()
    expect row.at("edges").json() == "[1,2]"
    expect row.at("contacts").item(0).item(0).float().is_near(45.0, 1e-6)
    expect row.at("contacts").item(0).item(1).float().is_near(-5.0, 1e-6)
    expect row.at("width").float().is_near(10.0, 1e-6)
    expect row.at("offset").float().is_near(15.0, 1e-6)
    expect row.at("tilt_degrees").float().is_near(tilt.to_degrees(), 1e-6)
    expect row.at("score").float().is_near((0.75 + 1.0 - tilt / F64(0.2).atan()) / 2.0, 1e-6)
  })
}

// Checks a printed grasp against the file's corners, in angles and with none of the program's code.
fn check_grasp_row(row: json.Node, corners: [Vec2], gripper: Gripper) {
  next = List.filled_by(corners.size, index => corners[(index + 1) % corners.size])
  area =
    List.filled_by(corners.size, i => corners[i].x * next[i].y - corners[i].y * next[i].x).sum()
  contacts = points_at(row, "contacts")
  width = distance(contacts[0], contacts[1])
  expect row.at("width").float().is_near(width, 1e-12)
  expect gripper.min_width <= row.at("width").float() <= gripper.max_width
  var tilt = 0.0
  for jaw, point in contacts {
    index = row.at("edges").item(jaw).int() - 1
    (start, end) = (corners[index], next[index])
    expect distance(start, point) + distance(point, end) < distance(start, end) + 1e-11
    inward = heading(start, end) + if area > 0.0 { tau / 4.0 } else { -tau / 4.0 }
    turn = heading(point, contacts[1 - jaw]) - inward
    tilt = max(tilt, turn.sin().atan2(turn.cos()).abs())
  }

  expect tilt <= gripper.friction.atan() + 1e-12
  expect row.at("tilt_degrees").float().is_near(tilt.to_degrees(), 1e-9)
  expect 0.0 <= row.at("score").float() <= 1.0
}

// Checks where a printed grasp's fingers come down, and that they hit nothing from there on.
fn check_fingers(row: json.Node, shape: Outline, gripper: Gripper) {
  (contacts, fingers) = (points_at(row, "contacts"), points_at(row, "fingers"))
  (opening, width) = (row.at("opening").float(), row.at("width").float())
  if gripper.opening_step == 0.0 {
    expect opening == width + 2.0 * gripper.clearance
  } else {
    // The step is in hundredths, and `decimal` refuses a number with more places.
    hundredths = row.at("opening").decimal(0, 100_000, 2)
    expect F64(hundredths) % (gripper.opening_step * 100.0).round() == 0.0
    expect -1e-13 < opening - width - 2.0 * gripper.clearance < gripper.opening_step + 1e-13
  }

  expect opening <= gripper.max_width
  radius = gripper.finger_diameter / 2.0
  var closed = List<Vec2>()
  for jaw, point in contacts {
    number = row.at("edges").item(jaw).int()
    edge = shape.edges.first_where(each => each.number == number) else panic("no such edge")
    touch = Contact.at(edge, point) else panic("not on the edge")
    closed.push(fingers[jaw] + (contacts[1 - jaw] - point).unit() * (opening - width) / 2.0)
    expect (closed[jaw] + edge.normal * radius - point).length() < 1e-9
    expect models.deepest_overlap(shape, closed[jaw], fingers[jaw], radius) < 1e-9
    expect models.distance_to_corner(shape, touch) > gripper.corner_margin - 1e-9
  }

  expect (closed[0] - closed[1]).length() > gripper.finger_diameter - 1e-9
}

fn points_at(row: json.Node, name: Str) -> List<Vec2> {
  row.at(name).list(f: point => Vec2 { x: point.item(0).float(), y: point.item(1).float() })
}

fn distance(from: Vec2, to: Vec2) -> F64 { (to.x - from.x).hypot(to.y - from.y) }
fn heading(from: Vec2, to: Vec2) -> F64 { (to.y - from.y).atan2(to.x - from.x) }

test "each printed grasp is on its own file's edges, fits the jaws and doesn't slip" (seed: Int)
    with scenarios {
  var rng = random.new(seed), drawn = List<List<Vec2>>()
  gripper = samples.random_gripper(edit rng)
  for _ in 0..5 {
    shape = samples.random_outline(edit rng, 12)
    var corners = samples.corners_of(shape)

    // A repeated corner makes the edges' numbers differ from their places.
    repeated = rng.below(corners.size)
    corners.insert(repeated, corners[repeated])
    drawn.push(corners)
  }

  with_tool(() => {
    for index, corners in drawn { write_file("empty/{index}", samples.text_of(corners)) }

    opening = "--min-opening {gripper.min_width} --max-opening {gripper.max_width}"
    table = json.parse(run_command("empty {opening} --friction {gripper.friction}").stdout)
    expect table.at("parts").items().count() == drawn.size
    for index, corners in drawn {
      row = table.at("parts").item(index)
      expect row.at("part").text() == "{index}"
      if row.at("status").text() == "grasp" { check_grasp_row(row, corners, gripper) }
    }
  })
}

test "no printed finger hits its part or the other finger, or is near a corner" (seed: Int)
    with scenarios {
  var rng = random.new(seed), shapes = List<Outline>()
  var gripper = samples.with_fingers(edit rng, samples.random_gripper(edit rng))
  if each(false, true) { gripper.opening_step = F64(1 + rng.below(1500)) / 100.0 }
  if not gripper.needs_room() { return }
  for _ in 0..5 { shapes.push(samples.random_outline(edit rng, 24)) }

  with_tool(() => {
    for index, shape in shapes {
      write_file("empty/{index}", samples.text_of(samples.corners_of(shape)))
    }

    options = "--min-opening {gripper.min_width} --max-opening {gripper.max_width}"
      + " --friction {gripper.friction} --finger-diameter {gripper.finger_diameter}"
      + " --clearance {gripper.clearance} --corner-margin {gripper.corner_margin}"
      + " --opening-step {gripper.opening_step}"
    table = json.parse(run_command("empty {options}").stdout)
    for index, shape in shapes {
      row = table.at("parts").item(index)
      if row.at("status").text() != "grasp" { continue }
      check_grasp_row(row, samples.corners_of(shape), gripper)
      check_fingers(row, shape, gripper)
    }
  })
}

// Runs the tool on a folder of these outlines, and expects a table with these lines.
fn check_table(options: Str, outlines: [(Str, Str)], lines: [Text]) {
  with_tool(() => {
    for (name, text) in outlines { write_file("empty/{name}", text) }
    expect run_command("empty --min-opening 5 --friction 0.4 {options}")
      == CommandResult { stdout: lines.join("\n") + "\n]}\n" }
  })
}

test "with fingers, the table has their sizes, openings and places, and says what to change"
    with scenarios {
  check_table(
    "--max-opening 30 --finger-diameter 8 --clearance 2 --corner-margin 3",
    [
      ("plate.txt", plate(64.0, 16.0)),
      ("strip.txt", plate(4.0, 27.0)),
      ("triangle.txt", "0 0\n40 0\n20 35\n"),
    ],
    [
      `{"gripper":{"min_opening":5,"max_opening":30,"friction":0.4,"finger_diameter":8,`
        + `"clearance":2,"corner_margin":3},"parts":[`,
      `{"status":"grasp","part":"plate.txt","score":1,"edges":[1,3],`
        + `"contacts":[[32,0],[32,16]],"width":16,"offset":0,"tilt_degrees":0,"opening":20,`
        + `"fingers":[[32,-6],[32,22]]},`,
      `{"status":"ungraspable","part":"strip.txt",`
        + `"reason":"the jaws don't open far enough for the clearance"},`,
      `{"status":"ungraspable","part":"triangle.txt",`
        + `"reason":"no contact pair fits the friction cone and the opening range"}`,
    ],
  )
}

test "a finger may just fit a slot, with its clearance" with scenarios {
  check_table(
    "--max-opening 30 --finger-diameter 4 --clearance 2",
    [("slot5.txt", slotted_plate(5)), ("slot6.txt", slotted_plate(6))],
    [
      `{"gripper":{"min_opening":5,"max_opening":30,"friction":0.4,"finger_diameter":4,`
        + `"clearance":2,"corner_margin":0},"parts":[`,
      `{"status":"ungraspable","part":"slot5.txt","reason":"no room for the fingers"},`,
      `{"status":"grasp","part":"slot6.txt","score":1,"edges":[1,7],`
        + `"contacts":[[56,34],[72,34]],"width":16,"offset":0,"tilt_degrees":0,"opening":20,`
        + `"fingers":[[52,34],[76,34]]}`,
    ],
  )
}

test "a part is gripped on other edges if its slits are too thin" with scenarios {
  check_table(
    "--max-opening 100 --finger-diameter 4",
    [("slit.txt", slotted_plate(1))],
    [
      `{"gripper":{"min_opening":5,"max_opening":100,"friction":0.4,"finger_diameter":4,`
        + `"clearance":0,"corner_margin":0},"parts":[`,
      `{"status":"grasp","part":"slit.txt","score":1,"edges":[2,8],"contacts":[[64,68],[64,0]],`
        + `"width":68,"offset":0,"tilt_degrees":0,"opening":68,"fingers":[[64,70],[64,-2]]}`,
    ],
  )
}

test "a grip moves along its edges until the finger is clear of a wall" with scenarios {
  check_table(
    "--max-opening 24 --finger-diameter 8",
    [("plus.txt", samples.plus)],
    [
      `{"gripper":{"min_opening":5,"max_opening":24,"friction":0.4,"finger_diameter":8,`
        + `"clearance":0,"corner_margin":0},"parts":[`,
      `{"status":"grasp","part":"plus.txt","score":0.844957,"edges":[1,11],`
        + `"contacts":[[44,24],[44,40]],"width":16,"offset":20,"tilt_degrees":0,"opening":16,`
        + `"fingers":[[44,20],[44,44]]}`,
    ],
  )
}

test "a gentle bend is no corner, but a notch or a short edge's end is" with scenarios {
  check_table(
    "--max-opening 30 --corner-margin 3",
    [
      ("barrel.txt", "0 4\n30 0\n34 0\n64 4\n64 12\n34 16\n30 16\n0 12\n"),
      ("chip.txt", plate(4.0, 8.0)),
      ("notched.txt", "0 0\n63 0\n64 4\n65 0\n128 0\n128 16\n65 16\n64 12\n63 16\n0 16\n"),
    ],
    [
      `{"gripper":{"min_opening":5,"max_opening":30,"friction":0.4,"finger_diameter":0,`
        + `"clearance":0,"corner_margin":3},"parts":[`,
      `{"status":"grasp","part":"barrel.txt","score":1,"edges":[2,6],`
        + `"contacts":[[32,0],[32,16]],"width":16,"offset":0,"tilt_degrees":0,"opening":16,`
        + `"fingers":[[32,0],[32,16]]},`,
      `{"status":"ungraspable","part":"chip.txt","reason":"every grip is too near a corner"},`,
      `{"status":"grasp","part":"notched.txt","score":0.968991,"edges":[1,9],`
        + `"contacts":[[60,0],[60,16]],"width":16,"offset":4,"tilt_degrees":0,"opening":16,`
        + `"fingers":[[60,0],[60,16]]}`,
    ],
  )
}

test "the jaws may open fully for the clearance, and no further" with scenarios {
  check_table(
    "--max-opening 30 --clearance 2",
    [("plate26.txt", plate(64.0, 26.0)), ("plate27.txt", plate(64.0, 27.0))],
    [
      `{"gripper":{"min_opening":5,"max_opening":30,"friction":0.4,"finger_diameter":0,`
        + `"clearance":2,"corner_margin":0},"parts":[`,
      `{"status":"grasp","part":"plate26.txt","score":1,"edges":[1,3],`
        + `"contacts":[[32,0],[32,26]],"width":26,"offset":0,"tilt_degrees":0,"opening":30,`
        + `"fingers":[[32,-2],[32,28]]},`,
      `{"status":"ungraspable","part":"plate27.txt",`
        + `"reason":"the jaws don't open far enough for the clearance"}`,
    ],
  )
}

test "with no size, clearance or margin, the table is as it is without those options"
    with scenarios {
  check_table(
    "--max-opening 30 --finger-diameter 0 --clearance 0 --corner-margin 0",
    [("slit.txt", slotted_plate(1))],
    [
      `{"gripper":{"min_opening":5,"max_opening":30,"friction":0.4},"parts":[`,
      `{"status":"grasp","part":"slit.txt","score":1,"edges":[1,7],`
        + `"contacts":[[56,34],[72,34]],"width":16,"offset":0,"tilt_degrees":0}`,
    ],
  )
}

test "with a step, each opening is rounded up, and the fingers come down further out"
    with scenarios {
  check_table(
    "--max-opening 30 --finger-diameter 8 --clearance 2 --corner-margin 3 --opening-step 1",
    [
      ("even.txt", plate(64.0, 16.0)),
      ("odd.txt", plate(64.0, 16.5)),
      ("triangle.txt", "0 0\n40 0\n20 35\n"),
    ],
    [
      `{"gripper":{"min_opening":5,"max_opening":30,"friction":0.4,"finger_diameter":8,`
        + `"clearance":2,"corner_margin":3,"opening_step":1},"parts":[`,
      `{"status":"grasp","part":"even.txt","score":1,"edges":[1,3],`
        + `"contacts":[[32,0],[32,16]],"width":16,"offset":0,"tilt_degrees":0,"opening":20,`
        + `"fingers":[[32,-6],[32,22]]},`,
      `{"status":"grasp","part":"odd.txt","score":1,"edges":[1,3],`
        + `"contacts":[[32,0],[32,16.5]],"width":16.5,"offset":0,"tilt_degrees":0,"opening":21,`
        + `"fingers":[[32,-6.25],[32,22.75]]},`,
      `{"status":"ungraspable","part":"triangle.txt",`
        + `"reason":"no contact pair fits the friction cone and the opening range"}`,
    ],
  )
}

test "a step alone is enough for the table to have openings and fingers" with scenarios {
  check_table(
    "--max-opening 30 --opening-step 5",
    [("plate.txt", plate(64.0, 16.0)), ("strip.txt", plate(64.0, 10.0))],
    [
      `{"gripper":{"min_opening":5,"max_opening":30,"friction":0.4,"finger_diameter":0,`
        + `"clearance":0,"corner_margin":0,"opening_step":5},"parts":[`,
      `{"status":"grasp","part":"plate.txt","score":1,"edges":[1,3],`
        + `"contacts":[[32,0],[32,16]],"width":16,"offset":0,"tilt_degrees":0,"opening":20,`
        + `"fingers":[[32,-2],[32,18]]},`,
      `{"status":"grasp","part":"strip.txt","score":1,"edges":[1,3],`
        + `"contacts":[[32,0],[32,10]],"width":10,"offset":0,"tilt_degrees":0,"opening":10,`
        + `"fingers":[[32,0],[32,10]]}`,
    ],
  )
}

test "a step may be a fraction" with scenarios {
  check_table(
    "--max-opening 30 --clearance 1 --opening-step 0.25",
    [("upright.txt", plate(16.125, 64.0))],
    [
      `{"gripper":{"min_opening":5,"max_opening":30,"friction":0.4,"finger_diameter":0,`
        + `"clearance":1,"corner_margin":0,"opening_step":0.25},"parts":[`,
      `{"status":"grasp","part":"upright.txt","score":1,"edges":[2,4],`
        + `"contacts":[[16.125,32],[0,32]],"width":16.125,"offset":0,"tilt_degrees":0,`
        + `"opening":18.25,"fingers":[[17.1875,32],[-1.0625,32]]}`,
    ],
  )
}

test "a step needn't move a grip that's against a wall" with scenarios {
  check_table(
    "--max-opening 24 --finger-diameter 8 --opening-step 3",
    [("plus.txt", samples.plus)],
    [
      `{"gripper":{"min_opening":5,"max_opening":24,"friction":0.4,"finger_diameter":8,`
        + `"clearance":0,"corner_margin":0,"opening_step":3},"parts":[`,
      `{"status":"grasp","part":"plus.txt","score":0.844957,"edges":[1,11],`
        + `"contacts":[[44,24],[44,40]],"width":16,"offset":20,"tilt_degrees":0,"opening":18,`
        + `"fingers":[[44,19],[44,45]]}`,
    ],
  )
}

test "a step of 0 leaves the table with fingers as it is" with scenarios {
  check_table(
    "--max-opening 30 --finger-diameter 8 --clearance 2 --corner-margin 3 --opening-step 0",
    [("odd.txt", plate(64.0, 16.5))],
    [
      `{"gripper":{"min_opening":5,"max_opening":30,"friction":0.4,"finger_diameter":8,`
        + `"clearance":2,"corner_margin":3},"parts":[`,
      `{"status":"grasp","part":"odd.txt","score":1,"edges":[1,3],`
        + `"contacts":[[32,0],[32,16.5]],"width":16.5,"offset":0,"tilt_degrees":0,"opening":20.5,`
        + `"fingers":[[32,-6],[32,22.5]]}`,
    ],
  )
}

test "a step of 0 leaves the table without fingers as it is" with scenarios {
  check_table(
    "--max-opening 30 --opening-step 0",
    [("odd.txt", plate(64.0, 16.5))],
    [
      `{"gripper":{"min_opening":5,"max_opening":30,"friction":0.4},"parts":[`,
      `{"status":"grasp","part":"odd.txt","score":1,"edges":[1,3],`
        + `"contacts":[[32,0],[32,16.5]],"width":16.5,"offset":0,"tilt_degrees":0}`,
    ],
  )
}

test "an opening is written as the decimal that its steps stand for" with scenarios {
  (height, options, opening) = each(
    ("0.25", "--opening-step 0.1", "0.3"),
    ("0.1", "--clearance 0.1 --opening-step 0.1", "0.3"),
    ("16.1", "--opening-step 0.3333333333333333", "16.3333333333333317"),
  )

  with_tool(() => {
    write_file("empty/plate", "0 0\n64 0\n64 {height}\n0 {height}")
    printed = run_command("empty --min-opening 0 --max-opening 30 --friction 0.4 {options}").stdout
    expect printed.contains(`"opening":` + opening + ",")
  })
}

test "a step never opens the jaws too far, or brings a finger down on the part" with scenarios {
  check_table(
    "--max-opening 23.5 --finger-diameter 4 --clearance 0.5 --opening-step 11.5",
    [
      ("plate22.txt", plate(64.0, 22.0)),
      ("plate22half.txt", plate(64.0, 22.5)),
      ("slot5.txt", slotted_plate(5)),
    ],
    [
      `{"gripper":{"min_opening":5,"max_opening":23.5,"friction":0.4,"finger_diameter":4,`
        + `"clearance":0.5,"corner_margin":0,"opening_step":11.5},"parts":[`,
      `{"status":"grasp","part":"plate22.txt","score":1,"edges":[1,3],`
        + `"contacts":[[32,0],[32,22]],"width":22,"offset":0,"tilt_degrees":0,"opening":23,`
        + `"fingers":[[32,-2.5],[32,24.5]]},`,
      `{"status":"ungraspable","part":"plate22half.txt",`
        + `"reason":"the jaws don't open far enough for the clearance"},`,
      `{"status":"ungraspable","part":"slot5.txt","reason":"no room for the fingers"}`,
    ],
  )
}

test "a point finger doesn't slip into the part at an inner corner" with scenarios {
  with_tool(() => {
    dart = "50 45\n25 45\n25 35\n10 50\n40 10"
    write_file("parts/dart.txt", dart)
    table = json.parse(run_command("{command} --opening-step 5").stdout)
    row = table.at("parts").item(0)
    gripper = Gripper { min_width: 5.0, max_width: 30.0, friction: 0.4, opening_step: 5.0 }
    check_fingers(row, outline.parse(dart), gripper)
    expect row.at("edges").json() == "[2,5]" and row.at("score").float().is_near(0.7825, 1e-3)
  })
}

test "a notch is too narrow for a step's travel, right down to its tip" with scenarios {
  check_table(
    "--max-opening 20 --opening-step 10",
    [
      ("notch.txt", "0 0\n60 0\n60 90\n14 90\n12 30\n12 60\n0 60\n"),
      ("plate.txt", plate(64.0, 16.0)),
    ],
    [
      `{"gripper":{"min_opening":5,"max_opening":20,"friction":0.4,"finger_diameter":0,`
        + `"clearance":0,"corner_margin":0,"opening_step":10},"parts":[`,
      `{"status":"ungraspable","part":"notch.txt","reason":"no room for the fingers"},`,
      `{"status":"grasp","part":"plate.txt","score":1,"edges":[1,3],`
        + `"contacts":[[32,0],[32,16]],"width":16,"offset":0,"tilt_degrees":0,"opening":20,`
        + `"fingers":[[32,-2],[32,18]]}`,
    ],
  )
}

test "a round finger doesn't stand on the part at the end of a hairline slit" with scenarios {
  with_tool(() => {
    write_file("empty/slit", "0 0\n80 0\n80 80\n0 80\n0 30\n5 20.5000001\n14 21.4\n0 20")
    outcome = run_command(command.replace("parts", "empty") + " --finger-diameter 8")
    expect outcome.exit_code == 0 and outcome.stdout.contains("no room for the fingers")
  })
}

test "a triangle that's closed with a rounding error is still ungraspable" with scenarios {
  with_tool(() => {
    // A script that goes once round a circle writes this.
    write_file("parts/triangle.txt", "16 0\n-8 13.856406\n-8 -13.856406\n16 -3.91886975727153e-15")
    expect run_command(command) == CommandResult { stdout: expected_table }
  })
}

test "an unusable file is in the table, and is reported" with scenarios {
  with_tool(() => {
    write_file(`parts/a "b"`, "0 0\n1 one\n")
    outcome = run_command(command)
    reason = "line 2: expected two numbers, x and y"
    row = `{"status":"ungraspable","part":"a \"b\"","reason":"unusable file: ` + reason + `"},`
    expect outcome == CommandResult {
      exit_code: 1,
      stdout: expected_table.replace(":[\n", ":[\n{row}\n"),
      stderr: `grasp-finder: "a \x22b\x22": ` + reason + "\n",
    }
  })
}

// Runs the tool on this file beside a plate, and expects just the file to be refused.
fn check_refused(options: Str, text: Str, reason: Str) {
  with_tool(() => {
    write_file("empty/faulty", text)
    write_file("empty/plate", plate(64.0, 16.0))
    outcome = run_command(command.replace("parts", "empty") + options)
    expect outcome.exit_code == 1 and outcome.stderr == "grasp-finder: faulty: {reason}\n"
    rows = outcome.stdout.lines()
    expect rows[1]
      == `{"status":"ungraspable","part":"faulty","reason":"unusable file: ` + reason + `"},`
    expect rows[2].starts_with(`{"status":"grasp","part":"plate","score":1,`)
  })
}

const sized_fingers = " --finger-diameter 8 --clearance 2 --corner-margin 3"

test "a plate with a hole, or two parts in one file, is unusable" with scenarios {
  text = each(
    "0 0\n100 0\n100 40\n0 40\n\n70 25\n80 25\n80 15\n70 15\n",
    "0 0\n100 0\n100 40\n0 40\n0 0\n\n# hole\n70 25\n80 25\n80 15\n70 15\n70 25\n",
    "0 0\r\n100 0\r\n100 40\r\n0 40\r\n \t\r\n70 25\r\n80 25\r\n80 15\r\n70 15\r\n",
    "0 0\n40 0\n20 35\n\n\n60 0\n100 0\n80 35\n",
  )

  check_refused(each("", sized_fingers), text, "more than one loop of corners")
}

test "one loop may have comments and blank lines in it" with scenarios {
  grip = `"contacts":[[32,0],[32,16]],"width":16,"offset":0,"tilt_degrees":0}`
  check_table(
    "--max-opening 30",
    [
      ("comment.txt", "0 0\n64 0\n64 8\n  # the far side\n64 16\n0 16\n0 8\n"),
      ("double.txt", "0 0\n\n64 0\n\n64 8\n\n64 16\n\n0 16\n\n0 8\n\n"),
      ("ends.txt", "# a plate\n\n0 0\n64 0\n64 16\n0 16\n\n\n"),
      ("two.txt", "0 0\n64 0\n64 8\n64 16\n\n0 16\n0 8\n"),
    ],
    [
      `{"gripper":{"min_opening":5,"max_opening":30,"friction":0.4},"parts":[`,
      `{"status":"grasp","part":"comment.txt","score":1,"edges":[1,4],` + grip + ",",
      `{"status":"grasp","part":"double.txt","score":1,"edges":[1,4],` + grip + ",",
      `{"status":"grasp","part":"ends.txt","score":1,"edges":[1,3],` + grip + ",",
      `{"status":"grasp","part":"two.txt","score":1,"edges":[1,4],` + grip,
    ],
  )
}

test "an outline that doubles back is unusable, in decimals as in whole numbers" with scenarios {
  slit = each("5 20.5\n14 21.4", "10 21\n20 22")
  text = "0 0\n80 0\n80 80\n0 80\n0 30\n{slit}\n0 20\n"
  check_refused(each("", sized_fingers), text, "edges 5 and 7 touch or cross")
}

test "a slit that's a thousandth wide is usable" with scenarios {
  check_table(
    "--max-opening 30" + sized_fingers,
    [("thin.txt", "0 0\n80 0\n80 80\n0 80\n0 30\n5 20.501\n14 21.4\n0 20\n")],
    [
      `{"gripper":{"min_opening":5,"max_opening":30,"friction":0.4,"finger_diameter":8,`
        + `"clearance":2,"corner_margin":3},"parts":[`,
      `{"status":"ungraspable","part":"thin.txt","reason":"no room for the fingers"}`,
    ],
  )
}

test "an empty folder gives an empty table" with scenarios {
  with_tool(() => {
    expect run_command(command.replace("parts", "empty"))
      == CommandResult { stdout: "{expected_table.lines()[0]}\n]}\n" }
  })
}

test "a wrong command line is refused, and changes nothing" with scenarios {
  (wrong, message) = each(
    (command.replace("0.4", "-0.4"), "--friction: must be 0 or more"),
    (command.replace("0.4", "nan"), "--friction"),
    (command.replace("30", "inf"), "--max-opening"),
    (command.replace("5", "-5"), "--min-opening: must be 0 or more"),
    (command.replace("5", "31"), "--min-opening is above --max-opening"),
    ("{command} --clearance -1", "--clearance: must be 0 or more"),
    ("{command} --finger-diameter -1", "--finger-diameter: must be 0 or more"),
    ("{command} --corner-margin -1", "--corner-margin: must be 0 or more"),
    ("{command} --clearance nan", "--clearance"),
    ("{command} --finger-diameter inf", "--finger-diameter"),
    ("{command} --corner-margin wide", "--corner-margin"),
    ("{command} --opening-step -0.5", "--opening-step: must be 0 or more"),
    ("{command} --opening-step nan", "--opening-step"),
    ("{command} --opening-step inf", "--opening-step"),
    (command.replace("parts", "nowhere"), "no such file or folder"),
    ("parts --min-opening 5 --max-opening 30", "--friction"),
  )

  with_tool(() => {
    outcome = run_command("{wrong} --out table.json")
    expect outcome.exit_code == 2 and outcome.stdout == ""
    expect outcome.stderr.lines()[0].contains(message)
    expect read_file("table.json") == "the old table"
  })
}

test "the table can't replace an outline" with scenarios {
  with_tool(() => {
    outcome = run_command("{command} --out parts/plate.txt")
    expect outcome.exit_code == 2 and outcome.stderr.contains("--out is inside FOLDER")
    expect read_file("parts/plate.txt") == plate(80.0, 20.0)
  })
}

test "a table that can't be saved is a failure" with scenarios {
  with_tool(() => {
    outcome = run_command("{command} --out nowhere/table.json")
    expect outcome.exit_code == 3 and outcome.stderr.contains("couldn't write the table")
  })
}

test "whatever fails, the saved table is the old one or the new one" with scenarios {
  with_tool(() => check_all_or_nothing("{command} --out table.json"))
}

test "two runs at once act as if one ran after the other" with scenarios {
  saving = "{command} --out table.json"
  with_tool(() => check_concurrent(saving, saving.replace("0.4", "0.9")))
}

test "a reader that goes away ends the tool with 141" with scenarios {
  with_tool(() => {
    process = start_command(command)
    process.close_output()
    expect process.wait_for_exit(1m) == 141
  })
}
