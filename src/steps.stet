// Rounds an opening up to a whole number of the gripper's steps.
//
// Three floats of 0.1 don't make 0.3, so each length is taken as the decimal that it prints as, and
// is counted exactly. A *unit* is 1 in the last decimal place that any of the lengths has.
import big { Integer }

pub type Opening {
  units: Integer,
  places: Size,
  pub readonly travel: F64,  // How far each finger moves from this opening to the grip's width.
}

// Returns the fewest whole steps that come to at least the width plus twice the clearance, or none
// if they come to more than `limit`.
pub fn Opening.of(width: F64, clearance: F64, step: F64, limit: F64) -> Opening? {
  claim if result is some(opening) { opening.is_next_step(width, clearance, step, limit) }

  places = places_for([width, clearance, step, limit])
  (closed, stride) = (try units_of(width, places), try units_of(step, places))
  needed = closed.add((try units_of(clearance, places)).mul_int(2))
  units = (try needed.div_rounded(stride, :ceiling)).mul(stride)
  if units.compare(try units_of(limit, places)) > 0 { return none }
  travel = try units.sub(closed).divide_to_float(power_of_ten(places).mul_int(2))
  Opening { units, places, travel }
}

// The opening is a whole number of steps, it leaves the clearance and one step fewer wouldn't, and
// the jaws can reach it.
pub spec fn Opening.is_next_step(self, width: F64, clearance: F64, step: F64, limit: F64) -> Bool {
  stride = exactly(step, @places) else return false
  closed = exactly(width, @places) else return false
  gap = exactly(clearance, @places) else return false
  most = exactly(limit, @places) else return false
  stride > 0
    and @units.value() % stride == 0
    and @units.value() - stride < closed + 2 * gap <= @units.value() <= most
}

// The decimal that a length prints as, with its point moved this many places to the right, if that
// makes it a whole number.
spec fn exactly(length: F64, places: Int) -> Int? {
  (digits, exponent) = length.decimal_digits() else return none
  if digits < 0 or exponent + places < 0 { none } else { digits * big.power(10, exponent + places) }
}

// Returns the greatest width that has an opening within `limit`, or none if no width has.
pub fn widest(clearance: F64, step: F64, limit: F64) -> F64? {
  places = places_for([clearance, step, limit])
  stride = try units_of(step, places)
  opening = (try (try units_of(limit, places)).div_rounded(stride, :floor)).mul(stride)
  exact = opening.sub((try units_of(clearance, places)).mul_int(2))
  if exact.negative { return none }

  // The nearest float may print as a little more.
  width = try exact.divide_to_float(power_of_ten(places))
  if Opening.of(width, clearance, step, limit) is none { width.nextafter(0.0) } else { width }
}

// Returns the opening as a decimal, with every digit that it has and no exponent.
pub fn Opening.text(self) -> Text {
  digits = @units.decimal().pad_start(@places + 1, '0')
  point = digits.size - @places
  var text = "{digits[..point]}.{digits[point..]}"
  while text.ends_with("0") { _ = text.pop() }
  text.trim_suffix(".")
}

// Returns enough decimal places for all of these lengths.
fn places_for(lengths: [F64]) -> Size {
  var places: Size = 0
  for length in lengths {
    if length.decimal_digits() is some((_, exponent)) { places = max(places, -exponent) }
  }

  places
}

// Returns none if the length is negative, or isn't a whole number of units.
fn units_of(length: F64, places: Size) -> Integer? {
  claim if result is some(units) {
    exactly(length, places) == units.value() and not units.negative
  }

  (digits, exponent) = try length.decimal_digits()
  if digits < 0 { return none }
  power_of_ten(try Size.of(exponent + places)).mul_int(digits)
}

fn power_of_ten(exponent: Size) -> Integer { Integer.from_int(10).pow(exponent) }
