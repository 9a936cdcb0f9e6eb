// Points and directions in the plane of a part.

pub data Vec2 { x: F64, y: F64 }

pub Vec2 is vector

pub fn Vec2.dot(self, other: Vec2) -> F64 { @x * other.x + @y * other.y }

// This is positive if `other` points to the left of this vector.
pub fn Vec2.cross(self, other: Vec2) -> F64 { @x * other.y - @y * other.x }

pub fn Vec2.length(self) -> F64 { @dot(self).sqrt() }

pub fn Vec2.unit(self) -> Vec2 { self / @length() }

// Returns this vector after a quarter turn counterclockwise.
pub fn Vec2.left(self) -> Vec2 { Vec2 { x: -@y, y: @x } }

// Returns this vector in axes whose x runs along a direction of length 1.
pub fn Vec2.seen_from(self, direction: Vec2) -> Vec2 {
  Vec2 { x: direction.dot(self), y: direction.cross(self) }
}

// Returns the angle between two directions, from 0 to pi.
pub fn Vec2.angle_to(self, other: Vec2) -> F64 { @cross(other).abs().atan2(@dot(other)) }

// Returns the point that's `fraction` of the way from this one to `other`.
pub fn Vec2.toward(self, other: Vec2, fraction: F64) -> Vec2 { self + (other - self) * fraction }

// Returns the distance from this point to the segment that runs for `length` from the origin, in
// a direction of length 1.
pub fn Vec2.distance_to_segment(self, direction: Vec2, length: F64) -> F64 {
  (self - direction * min(max(@dot(direction), 0.0), length)).length()
}

test "lengths, turns and angles" {
  v = Vec2 { x: 3.0, y: 4.0 }
  expect v.length() == 5.0
  expect v.unit() == Vec2 { x: 0.6, y: 0.8 }
  expect v.dot(v.left()) == 0.0
  expect v.cross(v.left()) == 25.0
  expect v.angle_to(v - v.left()).to_degrees().is_near(45.0, 1e-12)
  expect v.angle_to(-v).to_degrees().is_near(180.0, 1e-12)
  expect v.seen_from(Vec2 { x: 0.0, y: 1.0 }) == Vec2 { x: 4.0, y: -3.0 }
  expect v.toward(-v, 0.25) == v / 2
}
