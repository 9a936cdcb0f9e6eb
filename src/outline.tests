import random
import tasks
import ./samples

const bracket = "0 0\n60 0\n60 20\n20 20\n20 60\n0 60\n"

fn point(x: F64, y: F64) -> Vec2 { Vec2 { x, y } }

test "the centre is that of the area, and not of the corners" {
  shape = parse(bracket)
  expect shape.centre == point(22.0, 22.0)
  expect shape.radius == point(38.0, 22.0).length()
}

test "normals point into the part, whichever way the corners go round" {
  shape = parse(each("0 0\n4 0\n4 2\n0 2", "0 0\n0 2\n4 2\n4 0"))
  for edge in shape.edges {
    expect edge.normal == (point(2.0, 1.0) - edge.start.toward(edge.end, 0.5)).unit()
  }
}

// A ray from a point inside crosses the outline an odd number of times.
fn is_inside(shape: Outline, p: Vec2) -> Bool {
  crossings = shape.edges.count(edge => {
    (a, b) = (edge.start, edge.end)
    (a.y > p.y) != (b.y > p.y) and p.x < a.x + (b.x - a.x) * (p.y - a.y) / (b.y - a.y)
  })

  crossings % 2 == 1
}

test "a step along a normal goes into the part, however concave it is" (seed: Int) {
  var rng = random.new(seed)
  shape = samples.random_outline(edit rng, 30)
  for edge in shape.edges {
    expect edge.normal.length().is_near(1.0, 1e-12)
    expect is_inside(shape, edge.middle() + edge.normal * 1e-6)
    expect not is_inside(shape, edge.middle() - edge.normal * 1e-6)
  }
}

test "a part balances on its centre, and its radius just reaches every corner" (seed: Int) {
  var rng = random.new(seed)
  shape = samples.random_outline(edit rng, 30)

  // By Green's theorem, these are the moments of the area about the centre.
  ends = shape.edges.map(edge => (edge.start - shape.centre, edge.end - shape.centre))
  expect ends.sum(((a, b)) => (b.y - a.y) * (a.x * a.x + a.x * b.x + b.x * b.x)).abs() < 1e-6
  expect ends.sum(((a, b)) => (b.x - a.x) * (a.y * a.y + a.y * b.y + b.y * b.y)).abs() < 1e-6
  reaches = ends.map(((a, _)) => a.x.hypot(a.y))
  expect reaches.all(reach => reach < shape.radius + 1e-9)
  expect reaches.any(reach => reach > shape.radius - 1e-9)
}

test "a part far from the origin keeps its precision" {
  shape = parse("1e9 1e9\n1000000004 1e9\n1000000004 1000000002\n1e9 1000000002")
  expect shape.centre == point(1000000002.0, 1000000001.0)
}

test "comments, commas, blank lines, CR LF and a byte-order mark are accepted" {
  shape = parse("\u{feff}# a wedge\r\n0,0\r\n\r\n 6 ,\t0 # the tip\r\n-0.0\t3e0\r\n")
  expect shape.edges.map(edge => edge.start) == [point(0.0, 0.0), point(6.0, 0.0), point(0.0, 3.0)]
}

test "a repeated corner makes no edge, and the others keep their numbers" {
  expect parse("0 0\n4 0\n4 0\n0 3\n0 0").edges.map(edge => edge.number) == [1, 3, 4]
}

test "repeating corners to within rounding doesn't change a part's shape, at any scale" (
  seed: Int,
) {
  var rng = random.new(seed), noisy = List<Vec2>()
  drawn = samples.corners_of(samples.random_outline(edit rng, 12))
  scale = F64(10.0).powi(rng.below(161) - 80)
  origin = each(point(0.0, 0.0), drawn[0], point(1e6, 0.0))
  corners = drawn.map(corner => (corner - origin) * scale)
  noise = 1e-14 * (corners.map(corner => corner.length()).max() else panic("there are corners"))
  for index in 0..=corners.size {
    corner = corners[index % corners.size]
    if index < corners.size { noisy.push(corner) }
    for _ in 0..rng.below(3) {
      noisy.push(corner + point(rng.float() - 0.5, rng.float() - 0.5) * noise)
    }
  }

  (clean, repeated) = (samples.outline_of(corners), samples.outline_of(noisy))
  expect repeated.edges.map(edge => (edge.start, edge.end, edge.normal))
    == clean.edges.map(edge => (edge.start, edge.end, edge.normal))
}

test "a tiny edge that's more than rounding is kept" {
  expect parse("0 0\n40 0\n40 1e-10\n0 30").edges.size == 4
}

test "a corner may lie on a straight side" {
  expect parse("0 0\n1 0\n2 0\n3 0\n0 3").edges.size == 5
}

test "a bad line is refused by its number" {
  expect parse("0 0\n\n" + each("1", "1 2 3", "a b", "1,", "1,5 2,5")) fails :not_a_corner(3)
  expect parse("0 0\n" + each("1e101 0", "0 -1e101")) fails :out_of_range(2)
  expect parse("0 0\n" + each("nan 0", "0 inf", "1e999 0")) fails :not_a_corner(2)
}

test "what isn't a simple polygon is refused" {
  expect parse(each("", "1 1", "0 0\n1 1\n0 0", "1 1\n1 1\n1 1")) fails :too_few_corners
  expect parse(each("0 0\n1 1\n2 2", "0.1 0.3\n0.2 0.6\n0.7 2.1")) fails :no_area
  expect parse("0 0\n1e-110 0\n0 1e-110") fails :no_area
  expect parse("0 0\n4 4\n4 0\n0 4") fails :edges_meet(1, 3)
  expect parse("0 0\n4 0\n4 4\n2 0\n0 4") fails :edges_meet(1, 4)
  expect parse("0 0\n8 0\n4 0\n4 4") fails :edges_meet(1, 3)
}

fn fault_in(text: Str) -> Text? {
  _ = parse(text) catch e { return e.message() }
  none
}

type GroupSize = Int where 0 <= it <= 5

test "blank lines only matter if they leave two groups of three corners" (
  sizes: [GroupSize; 4],
  seed: Int,
) {
  // The corners are drawn anywhere, so they often have some other fault too.
  var rng = random.new(seed), spaced = "", joined = ""
  for size in sizes {
    for _ in 0..size {
      corner = "{rng.below(9)} {rng.below(9)}"
      joined.add("{corner}\n")
      spaced.add(corner + ["\n", "\r\n", " # a corner\n", "\n#\n", "\n \t# a note\n"][rng.below(5)])
    }

    spaced.add(["\n", " \t\r\n", "\n\n", "\u{a0}\n", "# a hole\n\n# of one\n"][rng.below(5)])
  }

  if sizes.count(size => size >= 3) >= 2 {
    expect fault_in(spaced) == "more than one loop of corners"
  } else {
    expect fault_in(spaced) == fault_in(joined)
  }

  // A line that can't be read comes first, though it's the last.
  expect parse(spaced + "1 one") fails :not_a_corner(_)
  expect parse(spaced + "1 1e101") fails :out_of_range(_)
}

type Small = Int where 0 <= it <= 4

// On a grid this small, two edges that meet do so at a fraction k / n along the first, with n
// <= 32.
fn share_a_point(a: (Int, Int), b: (Int, Int), c: (Int, Int), d: (Int, Int)) -> Bool {
  for n in 1..=32 {
    for k in 0..=n {
      (x, y) = (a.0 * n + (b.0 - a.0) * k, a.1 * n + (b.1 - a.1) * k)
      to_c = (c.0 * n - x, c.1 * n - y)
      to_d = (d.0 * n - x, d.1 * n - y)
      if to_c.0 * to_d.1 == to_c.1 * to_d.0 and to_c.0 * to_d.0 + to_c.1 * to_d.1 <= 0 {
        return true
      }
    }
  }

  false
}

test "edges are said to meet exactly when they do" (drawn: [(Small, Small); 5]) {
  corners: List<(Int, Int)> = drawn.map(((x, y)) => (Int(x), Int(y)))
  if Set.of(corners).size < 5 { return }
  expected = [0, 1, 2, 3, 4].any(i => {
    share_a_point(corners[i], corners[(i + 1) % 5], corners[(i + 2) % 5], corners[(i + 3) % 5])
  })

  text = samples.text_of(samples.points(corners))
  if expected { expect parse(text) fails :edges_meet(_, _) } else { _ = parse(text) }
}

test "an outline in decimals is usable just when its twin in whole numbers is" (seed: Int) {
  var rng = random.new(seed)
  for _ in 0..200 {
    var whole = "", decimal = ""
    (far, places) = (Int(10).pow(rng.below(8)), 1 + rng.below(4))
    (left, bottom) = (rng.below(far), rng.below(far))
    (wide, tall, lean) = (1 + rng.below(99), 1 + rng.below(99), rng.below(99))
    for _ in 0..3 + rng.below(5) {
      (x, y) = (rng.below(5), rng.below(5))
      whole.add("{x} {y}\n")
      decimal.add("{left + wide * x}e-{places} {bottom + tall * y + lean * x}e-{places}\n")
    }

    expect (decimal, fault_in(decimal) is none) == (decimal, fault_in(whole) is none)
  }
}

test "a corner touches an edge if it's within 1e-13 of the outline's reach" {
  // The farthest corner is 100 from the origin.
  notched = each("0 0\n80 0\n80 60\n40 GAP\n0 60", "0 0\n0 80\n60 80\nGAP 40\n60 0")
  expect parse(notched.replace("GAP", "0.99e-11")) fails :edges_meet(1, _)
  expect parse(notched.replace("GAP", "1.01e-11")).edges.size == 5
}

test "edges that cross are named before two that only nearly touch" {
  expect parse("0 0\n80 0\n90 70\n90 60\n80 70\n40 1e-12\n0 60") fails :edges_meet(2, 4)
}

test "a damaged file is read or refused" (position: u16, new_byte: u8?) {
  var input = copy bracket.bytes
  index = Int(position) % input.size
  if new_byte is some(byte) { input[index] = byte } else { input.truncate(index) }
  _ = tasks.isolated(limits: tasks.Limits { cpu: :total(1s), memory: 1 << 28 }, () => {
    shape = parse(input.utf8_lossy()) catch _ { return true }
    expect shape.radius > 0.0 and shape.radius.is_finite()
    true
  })
}
