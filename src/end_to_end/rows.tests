// Checks of printed rows against the rules, on random parts and on parts that once broke one.
import json
import math { tau }
import random
import server/scenarios
import ../contact { Contact }
import ../grasp { Gripper }
import ../models
import ../outline { Outline }
import ../samples
import ../vector { Vec2 }
import ./tool { File, run_on, usual }

with scenarios

test "a slanted, off-centre grip is reported with its measures" {
  // The wedge's centre is at x = 30, which is 60 from its tip. It's 10 wide at x = 45.
  printed =
    run_on("--min-opening 1 --max-opening 10 --friction 0.2", [("wedge", samples.wedge)]).stdout
  table = json.parse(printed)
  row = table.at("parts").item(0)
  tilt = F64(1.0 / 9.0).atan()
  expect row.at("edges").json() == "[1,2]"
  expect row.at("contacts").item(0).item(0).float().is_near(45.0, 1e-6)
  expect row.at("contacts").item(0).item(1).float().is_near(-5.0, 1e-6)
  expect row.at("width").float().is_near(10.0, 1e-6)
  expect row.at("offset").float().is_near(15.0, 1e-6)
  expect row.at("tilt_degrees").float().is_near(tilt.to_degrees(), 1e-6)
  expect row.at("score").float().is_near((0.75 + 1.0 - tilt / F64(0.2).atan()) / 2.0, 1e-6)
}

test "each printed grasp is on its own file's edges, fits the jaws and doesn't slip" (seed: Int) {
  var rng = random.new(seed), drawn = List<List<Vec2>>()
  gripper = samples.random_gripper(edit rng)
  for _ in 0..5 {
    shape = samples.random_outline(edit rng, 12)
    var corners = samples.corners_of(shape)

    // A repeated corner makes the edges' numbers differ from their places.
    repeated = rng.below(corners.size)
    corners.insert(repeated, corners[repeated])
    drawn.push(corners)
  }

  table = json.parse(run_on(limits_of(gripper), numbered_files(drawn)).stdout)
  expect table.at("parts").items().count() == drawn.size
  for index, corners in drawn {
    row = table.at("parts").item(index)
    expect row.at("part").text() == "{index}"
    if row.at("status").text() == "grasp" { check_grasp_row(row, corners, gripper) }
  }
}

test "no printed finger hits its part or the other finger, or is near a corner" (seed: Int) {
  var rng = random.new(seed), shapes = List<Outline>()
  var gripper = samples.with_fingers(edit rng, samples.random_gripper(edit rng))
  if each(false, true) { gripper.opening_step = F64(1 + rng.below(1500)) / 100.0 }
  if gripper.is_bare() { return }
  for _ in 0..5 { shapes.push(samples.random_outline(edit rng, 24)) }

  options = "{limits_of(gripper)} --finger-diameter {gripper.finger_diameter}"
    + " --clearance {gripper.clearance} --corner-margin {gripper.corner_margin}"
    + " --opening-step {gripper.opening_step}"
  table = json.parse(run_on(options, numbered_files(shapes.map(samples.corners_of))).stdout)
  for index, shape in shapes {
    row = table.at("parts").item(index)
    if row.at("status").text() != "grasp" { continue }
    check_grasp_row(row, samples.corners_of(shape), gripper)
    check_fingers(row, shape, gripper)
  }
}

test "a point finger doesn't slip into the part at an inner corner" {
  dart = "50 45\n25 45\n25 35\n10 50\n40 10"
  table = json.parse(run_on("{usual} --opening-step 5", [("dart.txt", dart)]).stdout)
  row = table.at("parts").item(0)
  gripper = Gripper { min_width: 5.0, max_width: 30.0, friction: 0.4, opening_step: 5.0 }
  check_fingers(row, outline.parse(dart), gripper)
  expect row.at("edges").json() == "[2,5]" and row.at("score").float().is_near(0.7825, 1e-3)
}

// Returns the options that every command line needs.
fn limits_of(gripper: Gripper) -> Text {
  "--min-opening {gripper.min_width} --max-opening {gripper.max_width}"
    + " --friction {gripper.friction}"
}

// Returns a file for each of these outlines, named by its index.
fn numbered_files(outlines: [List<Vec2>]) -> List<File> {
  List.filled_by(outlines.size, index => ("{index}", samples.text_of(outlines[index])))
}

// Checks a printed grasp against the file's corners, in angles and with none of the program's code.
fn check_grasp_row(row: json.Node, corners: [Vec2], gripper: Gripper) {
  next = List.filled_by(corners.size, index => corners[(index + 1) % corners.size])
  area =
    List.filled_by(corners.size, i => corners[i].x * next[i].y - corners[i].y * next[i].x).sum()
  contacts = points_at(row, "contacts")
  width = distance(contacts[0], contacts[1])
  expect row.at("width").float().is_near(width, 1e-12)
  expect gripper.min_width <= row.at("width").float() <= gripper.max_width
  var tilt = 0.0
  for jaw, point in contacts {
    index = row.at("edges").item(jaw).int() - 1
    (start, end) = (corners[index], next[index])
    expect distance(start, point) + distance(point, end) < distance(start, end) + 1e-11
    inward = heading(start, end) + if area > 0.0 { tau / 4.0 } else { -tau / 4.0 }
    turn = heading(point, contacts[1 - jaw]) - inward
    tilt = max(tilt, turn.sin().atan2(turn.cos()).abs())
  }

  expect tilt <= gripper.friction.atan() + 1e-12
  expect row.at("tilt_degrees").float().is_near(tilt.to_degrees(), 1e-9)
  expect 0.0 <= row.at("score").float() <= 1.0
}

// Checks where a printed grasp's fingers come down, and that they hit nothing from there on.
fn check_fingers(row: json.Node, shape: Outline, gripper: Gripper) {
  (contacts, fingers) = (points_at(row, "contacts"), points_at(row, "fingers"))
  (opening, width) = (row.at("opening").float(), row.at("width").float())
  if gripper.opening_step == 0.0 {
    expect opening == width + 2.0 * gripper.clearance
  } else {
    // The step is in hundredths, and `decimal` refuses a number with more places.
    hundredths = row.at("opening").decimal(0, 100_000, 2)
    expect F64(hundredths) % (gripper.opening_step * 100.0).round() == 0.0
    expect -1e-13 < opening - width - 2.0 * gripper.clearance < gripper.opening_step + 1e-13
  }

  expect opening <= gripper.max_width
  radius = gripper.finger_diameter / 2.0
  var closed = List<Vec2>()
  for jaw, point in contacts {
    number = row.at("edges").item(jaw).int()
    edge = shape.edges.first_where(each => each.number == number) else panic("no such edge")
    touch = Contact.at(edge, point) else panic("not on the edge")
    closed.push(fingers[jaw] + (contacts[1 - jaw] - point).unit() * (opening - width) / 2.0)
    expect (closed[jaw] + edge.normal * radius - point).length() < 1e-9
    expect models.deepest_overlap(shape, closed[jaw], fingers[jaw], radius) < 1e-9
    expect models.distance_to_corner(shape, touch) > gripper.corner_margin - 1e-9
  }

  expect (closed[0] - closed[1]).length() > gripper.finger_diameter - 1e-9
}

fn points_at(row: json.Node, name: Str) -> List<Vec2> {
  row.at(name).list(f: point => Vec2 { x: point.item(0).float(), y: point.item(1).float() })
}

fn distance(from: Vec2, to: Vec2) -> F64 { (to.x - from.x).hypot(to.y - from.y) }
fn heading(from: Vec2, to: Vec2) -> F64 { (to.y - from.y).atan2(to.x - from.x) }
