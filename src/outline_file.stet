// Reads an outline's corners from the text of its file.
part of outline

// The geometry multiplies lengths together, and beyond this the products don't fit in a float.
const max_coordinate = 1e100

// Reads a corner from each line, as "x y" or "x,y". A # starts a comment. Blank lines split the
// corners into groups, and a group of three could be a loop of its own, such as a hole.
pub fn parse(text: Str) -> Outline {
  var corners = List<Vec2>(), group_size = 0, loop_count = 0
  for index, line in text.trim_prefix("\u{feff}").lines() {
    if line.is_blank() { group_size = 0 }
    (content, _) = line.cut('#')
    if content.is_blank() { continue }
    corners.push(parse_corner(content, index + 1))
    group_size += 1
    if group_size == 3 { loop_count += 1 }
  }

  if loop_count > 1 { fail Defect.several_loops }
  reach = corners.map(corner => corner.length()).max() else fail Defect.too_few_corners
  same_point_gap = rounding.same_point_gap(reach)
  merge_repeats(edit corners, same_point_gap)
  from_corners(corners, same_point_gap)
}

// Makes a corner that repeats its neighbour to within rounding repeat it exactly. An edge between
// the two would have a normal that's only noise, and a grip could be accepted on it.
fn merge_repeats(edit corners: [Vec2], same_point_gap: F64) {
  for index in 1..corners.size {
    before = corners[index - 1]
    if (corners[index] - before).length() <= same_point_gap { corners[index] = before }
  }

  for index in reverse 1..corners.size {
    if (corners[index] - corners[0]).length() > same_point_gap { break }
    corners[index] = corners[0]
  }
}

fn parse_corner(content: Str, line: Int) -> Vec2 {
  fields = if content.has(',') { content.split(',').list() } else { content.words().list() }
  [first, second] = fields else fail Defect.not_a_corner(line)
  x = first.trim().to_float() else fail Defect.not_a_corner(line)
  y = second.trim().to_float() else fail Defect.not_a_corner(line)
  if not (x.abs() <= max_coordinate and y.abs() <= max_coordinate) {
    fail Defect.out_of_range(line)
  }

  Vec2 { x, y }
}
