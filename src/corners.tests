import math { tau }
import ./outline
import ./samples

// Tries the contact that's `along` from the start of an edge.
fn is_clear_at(text: Str, number: Int, along: F64, margin: F64) -> Bool {
  shape = outline.parse(text)
  edge = shape.edges.first_where(each => each.number == number) else panic("no such edge")
  point = edge.start + (edge.end - edge.start).unit() * along
  is_clear(shape, Contact.at(edge, point) else panic("not on the edge"), margin)
}

test "a contact may be exactly the margin from an outer or an inner corner, and no nearer" {
  bracket = "0 0\n40 0\n40 10\n10 10\n10 40\n0 40"
  expect is_clear_at(bracket, 3, each(3.0, 27.0), 3.0)
  expect not is_clear_at(bracket, 3, each(2.999999999, 27.000000001), 3.0)
  expect is_clear_at(bracket, 3, each(0.0, 30.0), 0.0)
}

test "the margin is measured along the outline, past gentle bends and the file's first corner" {
  plate = "1 0\n1 0\n9 0\n10 0\n10 10\n0 10\n0 0"
  expect is_clear_at(plate, 2, each(2.0, 6.0), 3.0)
  expect not is_clear_at(plate, 2, each(1.99, 6.01), 3.0)
}

test "a bend of 25 degrees isn't a corner, and a sharper one is" {
  (degrees, is_allowed) = each((24.0, true), (25.0, true), (25.00001, false))
  rise = each(10.0, -10.0) * F64(degrees).to_radians().tan()
  expect is_clear_at("0 0\n10 0\n20 {rise}\n20 30\n0 30", 1, 10.0, 3.0) == is_allowed
}

test "a finely drawn curve is clear until its bends add up to 25 degrees" {
  disc = samples.disc(180, 10.0)
  side = 20.0 * (tau / 360.0).sin()
  number = each(1, 90, 180)
  expect is_clear_at(disc, number, side / 2.0, 12.49 * side)
  expect not is_clear_at(disc, number, side / 2.0, each(12.51 * side, 1e300))
}

test "a tiny chamfer or step can't be gripped, and still counts as a corner" {
  expect not is_clear_at("0 0\n9.9 0\n10 0.1\n10 10\n0 10", 2, 0.07, 1.0)
  expect not is_clear_at("0 0\n10 0\n10 0.001\n20 0.001\n20 10\n0 10", 1, 9.5, 1.0)
}
