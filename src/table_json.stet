// Writes the table in the form that the cell loads.
import json { Json }
import ./grasp { Grasp, Gripper }
import ./parts { Part }
import ./reasons { Reason }
import ./room
import ./steps { Opening }
import ./survey

// Here and in a row, the optional fields are left out if the gripper is bare.
data Settings is Json {
  min_opening: F64,
  max_opening: F64,
  friction: F64,
  finger_diameter: F64? = none,
  clearance: F64? = none,
  corner_margin: F64? = none,
  opening_step: F64? = none,  // This is left out unless it's above 0.
}

type Row = grasp(GraspRow) | ungraspable(UngraspableRow)

Row is Json { tag = :member("status") }

// Only the score is rounded here, so the cell gets the very numbers that were accepted.
data GraspRow {
  part: Text,
  score: F64,
  edges: (Int, Int),
  contacts: ((F64, F64), (F64, F64)),
  width: F64,
  offset: F64,
  tilt_degrees: F64,
  opening: json.Number? = none,  // A whole number of steps may have more digits than a float.
  fingers: ((F64, F64), (F64, F64))? = none,
}

data UngraspableRow { part: Text, reason: Text }

// Returns one JSON object, with a line for each part. `entries` and `all_reasons` are in the same
// order as the parts.
pub fn render(
  gripper: Gripper,
  all_parts: [Part],
  entries: [Grasp?],
  all_reasons: [Reason?],
) -> Text {
  // No row has another part's grasp, or one that was found for a gripper other than the table's.
  proved require survey.are_grasps_of(entries, gripper, all_parts)

  var settings = Settings {
    min_opening: gripper.min_width,
    max_opening: gripper.max_width,
    friction: gripper.friction,
  }

  if not gripper.is_bare() {
    settings.finger_diameter = gripper.finger_diameter
    settings.clearance = gripper.clearance
    settings.corner_margin = gripper.corner_margin
  }

  if gripper.opening_step > 0.0 { settings.opening_step = gripper.opening_step }

  lines = rows(all_parts, entries, all_reasons).map(row => "\n{json.encode(row)}")
  `{"gripper":` + json.encode(settings) + `,"parts":[` + lines.join(",") + "\n]}\n"
}

fn rows(all_parts: [Part], entries: [Grasp?], all_reasons: [Reason?]) -> List<Row> {
  require entries.size == all_parts.size, all_reasons.size == all_parts.size

  // Every part has one row, which is a grasp exactly when the part has one.
  claim result.size == all_parts.size
  claim every index, part in all_parts {
    match result[index] {
      :grasp(row) =>
        row.part == part.name and entries[index] is some(found) and describes(row, found)
      :ungraspable(row) => row.part == part.name
        and entries[index] is none
        and (part.content is :unusable(_) or all_reasons[index]?.message == row.reason)
    }
  }

  List.filled_by(
    all_parts.size,
    index => row_of(all_parts[index], entries[index], all_reasons[index]),
  )
}

// The cell acts on these numbers, so they have to be the very ones that were accepted.
spec fn describes(row: GraspRow, found: Grasp) -> Bool {
  (first, second) = (found.first, found.second)
  row.edges == (first.edge.number, second.edge.number)
    and identical(row.contacts.0, (first.point.x, first.point.y))
    and identical(row.contacts.1, (second.point.x, second.point.y))
    and identical(row.width, found.width())
    and identical(row.offset, found.offset)
    and identical(row.tilt_degrees, found.tilt.to_degrees())
    and identical(row.score, F64(found.score.millionths) / 1e6)
    and describes_fingers(row, found)
}

// The opening is one that the jaws can reach, and the fingers come down where room was checked.
spec fn describes_fingers(row: GraspRow, found: Grasp) -> Bool {
  gripper = found.gripper
  (diameter, clearance, step) = (gripper.finger_diameter, gripper.clearance, gripper.opening_step)
  if diameter == 0.0 and clearance == 0.0 and gripper.corner_margin == 0.0 and step == 0.0 {
    return row.opening is none and row.fingers is none
  }

  written = row.opening else return false
  if step == 0.0 {
    return written.source == json.encode(found.width() + 2.0 * clearance)
      and found.width() + 2.0 * clearance <= gripper.max_width
      and has_fingers_at(row, found, clearance)
  }

  Opening.of(found.width(), clearance, step, gripper.max_width) is some(opening)
    and opening.is_next_step(found.width(), clearance, step, gripper.max_width)
    and written.source == opening.text()
    and has_fingers_at(row, found, opening.travel)
}

spec fn has_fingers_at(row: GraspRow, found: Grasp, travel: F64) -> Bool {
  one = room.down_at(found.first, found.second, found.gripper.finger_diameter, travel)
  other = room.down_at(found.second, found.first, found.gripper.finger_diameter, travel)
  row.fingers is some(fingers) and identical(fingers, ((one.x, one.y), (other.x, other.y)))
}

fn row_of(part: Part, entry: Grasp?, why_not: Reason?) -> Row {
  claim if entry is some(found) { result is :grasp(row) and describes(row, found) }

  found = entry else {
    reason: Text = match part.content {
      :usable(_) => why_not?.message else panic("a usable part with no grasp has a reason")
      :unusable(why) => "unusable file: {why}"
    }

    return :ungraspable(UngraspableRow { part: part.name, reason })
  }

  (first, second) = (found.first.point, found.second.point)
  var row = GraspRow {
    part: part.name,
    score: found.score.value(),
    edges: found.edges(),
    contacts: ((first.x, first.y), (second.x, second.y)),
    width: found.width(),
    offset: found.offset,
    tilt_degrees: found.tilt.to_degrees(),
  }

  if not found.gripper.is_bare() {
    (one, other) = found.fingers()
    row.opening = opening_of(found)
    row.fingers = ((one.x, one.y), (other.x, other.y))
  }

  :grasp(row)
}

fn opening_of(found: Grasp) -> json.Number {
  (gripper, width) = (found.gripper, found.width())
  text = if gripper.opening_step == 0.0 {
    json.encode(gripper.opening(width))
  } else {
    gripper.opening_in_steps(width)?.text() else panic("the jaws open far enough for a grasp")
  }

  json.Number.of(text) else panic("an opening is a finite number")
}
