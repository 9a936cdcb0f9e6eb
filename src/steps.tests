fn opening_of(width: F64, clearance: F64, step: F64) -> Opening {
  Opening.of(width, clearance, step, F64.max_value()) else panic("too wide")
}

test "an opening is rounded up to a step, and the fingers share the extra" {
  opening = opening_of(16.5, 2.0, 1.0)
  expect opening.text() == "21" and opening.travel == 2.25
  expect opening_of(19.788007909949656, 2.0, 0.5).text() == "24"
  expect opening_of(1.0, 0.0, 100.0).text() == "100"
}

test "a multiple stays as it is, whichever way its floats round" {
  (width, clearance, step, text) = each(
    (16.0, 2.0, 1.0, "20"),
    (0.1, 0.1, 0.1, "0.3"),
    (2.1, 0.0, 0.3, "2.1"),
    (0.07, 0.0, 0.01, "0.07"),
  )

  opening = opening_of(width, clearance, step)
  expect opening.text() == text and opening.travel == clearance
}

test "the least bit more takes another step, even if a sum of floats would lose it" {
  expect opening_of(16.000000000000004, 8.0, 1.0).text() == "33"
  expect opening_of(0.30000000000000004, 0.0, 0.1).text() == "0.4"
  expect opening_of(16.0, 5e-324, 1.0).text() == "17"
}

test "an opening keeps digits that a float hasn't room for" {
  expect opening_of(16.1, 0.0, 0.3333333333333333).text() == "16.3333333333333317"
  expect opening_of(1.0, 0.0, 3e-20).text() == "1.00000000000000000002"
  expect opening_of(1e100, 0.0, 5e-324).text() == "1" + "0".repeat(100)
}

test "the limit is included, to the last digit" {
  expect Opening.of(0.25, 0.0, 0.1, 0.3)?.text() == "0.3"
  expect Opening.of(0.25, 0.0, 0.1, 0.29999999999999993) is none
  expect Opening.of(1.0, 0.0, 3e-20, 1.0) is none
  expect Opening.of(1.0, 1e308, 1.0, F64.max_value()) is none
}

type Thousandths = Int where 0 <= it <= 9999

test "counting steps one at a time gives the same opening" (
  width: Thousandths,
  clearance: Thousandths,
  less_one: Thousandths,
) {
  step = less_one % 500 + 1
  var counted = 0
  while counted < width + 2 * clearance { counted += step }
  opening = opening_of(F64(width) / 1000.0, F64(clearance) / 1000.0, F64(step) / 1000.0)
  expect opening.text() == "{F64(counted) / 1000.0}"
  expect opening.travel == F64(counted - width) / 2000.0
}

test "the widest grip has an opening, and the next float hasn't" (a: F64, b: F64, c: F64) {
  (clearance, step, limit) = each((a.abs(), b.abs(), c.abs()), (a.abs() / 7.0, 0.1, 30.05))
  if step == 0.0 or not [clearance, step, limit].all(length => length.is_finite()) { return }
  width = widest(clearance, step, limit) else {
    expect Opening.of(0.0, clearance, step, limit) is none
    return
  }

  expect Opening.of(width, clearance, step, limit) is not none
  expect Opening.of(width.nextafter(F64.infinity()), clearance, step, limit) is none
}
