// Writes the table in the form that the cell loads.
import json { Json }
import ./grasp { Grasp, Gripper }
import ./parts { Part }
import ./survey

data Settings is Json { min_opening: F64, max_opening: F64, friction: F64 }

type Row = grasp(GraspRow) | ungraspable(UngraspableRow)

Row is Json { tag = :member("status") }

// The contacts and the width aren't rounded, so the cell gets the very numbers that were accepted.
data GraspRow {
  part: Text,
  score: F64,
  edges: (Int, Int),
  contacts: ((F64, F64), (F64, F64)),
  width: F64,
  offset: F64,
  tilt_degrees: F64,
}

data UngraspableRow { part: Text, reason: Text }

const no_pair_reason = "no contact pair fits the friction cone and the opening range"

// Returns one JSON object, with a line for each part. `entries` is in the same order as the parts.
pub fn render(gripper: Gripper, all_parts: [Part], entries: [Grasp?]) -> Text {
  // No row has another part's grasp, or one that was found for a gripper other than the table's.
  proved require survey.are_grasps_of(entries, gripper, all_parts)

  settings = Settings {
    min_opening: gripper.min_width,
    max_opening: gripper.max_width,
    friction: gripper.friction,
  }

  lines = rows(all_parts, entries).map(row => "\n{json.encode(row)}")
  `{"gripper":` + json.encode(settings) + `,"parts":[` + lines.join(",") + "\n]}\n"
}

fn rows(all_parts: [Part], entries: [Grasp?]) -> List<Row> {
  require entries.size == all_parts.size

  // Every part has one row, which is a grasp exactly when the part has one.
  claim result.size == all_parts.size
  claim every index, part in all_parts {
    match result[index] {
      :grasp(row) =>
        row.part == part.name and entries[index] is some(found) and describes(row, found)
      :ungraspable(row) => row.part == part.name and entries[index] is none
    }
  }

  List.filled_by(all_parts.size, index => row_of(all_parts[index], entries[index]))
}

// The cell acts on these numbers, so they have to be the very ones that were accepted.
spec fn describes(row: GraspRow, found: Grasp) -> Bool {
  (first, second) = (found.first, found.second)
  row.edges == (first.edge.number, second.edge.number)
    and identical(row.contacts.0, (first.point.x, first.point.y))
    and identical(row.contacts.1, (second.point.x, second.point.y))
    and identical(row.width, found.width)
    and identical(row.offset, found.offset)
    and identical(row.tilt_degrees, found.tilt.to_degrees())
    and identical(row.score, F64(found.score.millionths) / 1e6)
}

fn row_of(part: Part, entry: Grasp?) -> Row {
  found = entry else {
    reason: Text = match part.content {
      :usable(_) => no_pair_reason
      :unusable(why) => "unusable file: {why}"
    }

    return :ungraspable(UngraspableRow { part: part.name, reason })
  }

  (first, second) = (found.first.point, found.second.point)
  :grasp(GraspRow {
    part: part.name,
    score: found.score.value(),
    edges: found.edges(),
    contacts: ((first.x, first.y), (second.x, second.y)),
    width: found.width,
    offset: found.offset,
    tilt_degrees: found.tilt.to_degrees(),
  })
}
