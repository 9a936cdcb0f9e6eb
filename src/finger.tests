import math { tau }
import random
import ./models
import ./outline
import ./samples

// Tries one finger on a part. The answer has to be the same if they're mirrored, or are turned so
// that every number is rounded.
fn misses(corners: [(Int, Int)], closed: (F64, F64), down: (F64, F64), radius: F64) -> Bool {
  var answers = List<Bool>()
  for angle in [0.0, 0.3, 2.0, 4.4] {
    right = Vec2 { x: angle.cos(), y: angle.sin() }
    for up in [right.left(), -right.left()] {
      shape = samples.outline_of(corners.map(((x, y)) => right * F64(x) + up * F64(y)))
      ends = [closed, down].map(((x, y)) => right * x + up * y)
      path = ends[1] - ends[0]
      finger = Finger { closed: ends[0], outward: path.unit(), travel: path.length(), radius }
      answers.push(finger.misses(shape))
    }
  }

  expect answers.all(answer => answer == answers[0])
  answers[0]
}

// Its slot runs from x = 10 to 16, down to y = 10.
const fork = [(0, 0), (30, 0), (30, 30), (16, 30), (16, 10), (10, 10), (10, 30), (0, 30)]

test "a finger may touch the far wall of a slot, or its floor, but not overlap them" {
  expect misses(fork, (12.0, 12.0), (14.0, 12.0), 2.0)
  expect not misses(fork, (12.0, 12.0), (14.000000001, 12.0), 2.0)
  expect not misses(fork, (12.0, 11.999999999), (13.0, 13.0), 2.0)
}

test "a finger can't clip a corner on its way, though it's clear at both ends" {
  expect misses(fork, (12.0, 32.0), (40.0, 32.0), 2.0)
  expect not misses(fork, (12.0, 31.999999), (40.0, 31.999999), 2.0)
}

test "a finger can't come down inside the part, or beyond it" {
  radius = each(0.0, 1e-300, 0.5)
  expect misses(fork, (10.0 + radius, 20.0), (16.0 - radius, 20.0), radius)
  expect not misses(fork, (10.0 + radius, 20.0), (each(16.000000001, 23.0, 90.0), 20.0), radius)
}

test "a point may run along an edge from an inner corner, but not behind it" {
  expect misses(fork, (10.0, 10.0), (each(13.0, 16.0), 10.0), 0.0)
  expect not misses(fork, (10.0, 10.0), (13.0, 9.999999), 0.0)
  expect not misses(fork, (10.0, 10.0), (17.0, 10.0), 0.0)
}

test "a point may graze an outer corner, but not pass into the part through it" {
  expect misses(fork, (10.0, 24.0), (22.0, 36.0), 0.0)
  expect misses(fork, (10.0, 30.0), (40.0, 30.0), 0.0)
  arrow = [(0, 0), (30, 0), (20, 20), (10, 30), (30, 40), (0, 50), (0, 40), (5, 30), (0, 20)]
  expect misses(arrow, (0.0, 30.0), (5.0, 30.0), 0.0)
  expect not misses(arrow, (0.0, 30.0), (40.0, 30.0), 0.0)
  expect not misses(fork, (13.0, 33.0), (19.0, 27.0), 0.0)
}

test "two fingers can't meet round the tip of a wedge" {
  wedge = outline.parse("0 -30\n40 0\n0 30")
  (width, fits) = each((3.0, true), (2.0, true), (1.999999, false))
  contacts = [0, 1].map(index => {
    point = Vec2 { x: 40.0 - width / 1.5, y: width * (F64(index) - 0.5) }
    Contact.at(wedge.edges[index], point) else panic("not on the edge")
  })

  expect have_room(wedge, contacts[0], contacts[1], 10.0, 1.0) == fits
}

test "a finger misses the part if stepping along its path finds no overlap" (seed: Int) {
  var rng = random.new(seed)
  shape = samples.random_outline(edit rng, 20)
  for edge in shape.edges {
    radius = if rng.below(2) == 0 { 0.0 } else { rng.float() * 6.0 }
    angle = (rng.float() - 0.5) * tau / 2.0
    finger = Finger {
      closed: edge.start.toward(edge.end, rng.float()) - edge.normal * radius,
      outward: -edge.normal * angle.cos() + edge.normal.left() * angle.sin(),
      travel: rng.float() * 30.0,
      radius,
    }

    expect finger.misses(shape)
      == (models.deepest_overlap(shape, finger.closed, finger.down(), radius) < 1e-9)
  }
}

// Returns a random part with a slit toward its middle, from a hundredth wide to a billionth.
fn slit_outline(edit rng: random.Rng) -> Outline {
  edges = samples.random_outline(edit rng, 12).edges
  (mouth, width) = (edges[0], F64(10.0).pow(-3.0 - 5.0 * rng.float()))
  tip = mouth.start.toward(Vec2 { x: 200.0, y: -70.0 }, 0.5)
  corners =
    [mouth.start, tip, mouth.start.toward(mouth.end, width)] + edges[1..].map(edge => edge.start)
  samples.outline_of(corners)
}

// Returns a length that's about as small as rounding, or a little too large to be that.
fn near_rounding(edit rng: random.Rng, shape: Outline) -> F64 {
  rounding.part_blur(shape)
    * if rng.below(4) == 0 { F64(10.0).pow(rng.float() * 6.0) } else { rng.float() * 3.0 }
}

test "a finger that's let past a corner by a hair never gets into the part" (seed: Int) {
  var rng = random.new(seed)
  shape = slit_outline(edit rng)
  for edge in shape.edges {
    along = (edge.end - edge.start).unit()
    for _ in 0..30 {
      lead = along * min(near_rounding(edit rng, shape), edge.length())
      touch = [edge.start + lead, edge.end - lead, edge.middle()][rng.below(3)]
      radius = [0.0, near_rounding(edit rng, shape), rng.float() * 3.0][rng.below(3)]
      closed = touch - edge.normal * radius

      // It goes out any way at all, or very nearly along its edge, or just past some corner.
      aside = along.left() * near_rounding(edit rng, shape) + along * near_rounding(edit rng, shape)
      outward = [
        along * (rng.float() - 0.5) - edge.normal * rng.float() * 0.5,
        along * (rng.float() - 0.5) - edge.normal * F64(10.0).pow(-6.0 * rng.float()),
        shape.edges[rng.below(shape.edges.size)].start + aside - closed,
      ][rng.below(3)].unit()

      if not (edge.normal.dot(outward) < 0.0) { continue }
      finger = Finger { closed, outward, travel: rng.float() * rng.float() * 100.0, radius }
      if finger.misses(shape) {
        expect models.deepest_overlap(shape, closed, finger.down(), radius) < 1e-9
      }
    }
  }
}
