import random
import ./samples

const bracket = "0 0\n60 0\n60 20\n20 20\n20 60\n0 60\n"

fn point(x: F64, y: F64) -> Vec2 { Vec2 { x, y } }

fn fault_in(text: Str) -> Text? {
  _ = parse(text) catch e { return e.message() }
  none
}

test "the centre is that of the area, and not of the corners" {
  shape = parse(bracket)
  expect shape.centre == point(22.0, 22.0)
  expect shape.radius == point(38.0, 22.0).length()
}

test "normals point into the part, whichever way the corners go round" {
  shape = parse(each("0 0\n4 0\n4 2\n0 2", "0 0\n0 2\n4 2\n4 0"))
  for edge in shape.edges {
    expect edge.normal == (point(2.0, 1.0) - edge.start.toward(edge.end, 0.5)).unit()
  }
}

// A ray from a point inside crosses the outline an odd number of times.
fn is_inside(shape: Outline, p: Vec2) -> Bool {
  crossings = shape.edges.count(edge => {
    (a, b) = (edge.start, edge.end)
    (a.y > p.y) != (b.y > p.y) and p.x < a.x + (b.x - a.x) * (p.y - a.y) / (b.y - a.y)
  })

  crossings % 2 == 1
}

test "a step along a normal goes into the part, however concave it is" (seed: Int) {
  var rng = random.new(seed)
  shape = samples.random_outline(edit rng, 30)
  for edge in shape.edges {
    expect edge.normal.length().is_near(1.0, 1e-12)
    expect is_inside(shape, edge.middle() + edge.normal * 1e-6)
    expect not is_inside(shape, edge.middle() - edge.normal * 1e-6)
  }
}

test "a part balances on its centre, and its radius just reaches every corner" (seed: Int) {
  var rng = random.new(seed)
  shape = samples.random_outline(edit rng, 30)

  // By Green's theorem, these are the moments of the area about the centre.
  ends = shape.edges.map(edge => (edge.start - shape.centre, edge.end - shape.centre))
  expect ends.sum(((a, b)) => (b.y - a.y) * (a.x * a.x + a.x * b.x + b.x * b.x)).abs() < 1e-6
  expect ends.sum(((a, b)) => (b.x - a.x) * (a.y * a.y + a.y * b.y + b.y * b.y)).abs() < 1e-6
  reaches = ends.map(((a, _)) => a.x.hypot(a.y))
  expect reaches.all(reach => reach < shape.radius + 1e-9)
  expect reaches.any(reach => reach > shape.radius - 1e-9)
}

test "a part far from the origin keeps its precision" {
  shape = parse("1e9 1e9\n1000000004 1e9\n1000000004 1000000002\n1e9 1000000002")
  expect shape.centre == point(1000000002.0, 1000000001.0)
}
