import random
import tasks
import ./samples

test "comments, commas, blank lines, CR LF and a byte-order mark are accepted" {
  shape = parse("\u{feff}# a wedge\r\n0,0\r\n\r\n 6 ,\t0 # the tip\r\n-0.0\t3e0\r\n")
  expect shape.edges.map(edge => edge.start) == [point(0.0, 0.0), point(6.0, 0.0), point(0.0, 3.0)]
}

test "a repeated corner makes no edge, and the others keep their numbers" {
  expect parse("0 0\n4 0\n4 0\n0 3\n0 0").edges.map(edge => edge.number) == [1, 3, 4]
}

test "repeating corners to within rounding doesn't change a part's shape, at any scale" (
  seed: Int,
) {
  var rng = random.new(seed), noisy = List<Vec2>()
  drawn = samples.corners_of(samples.random_outline(edit rng, 12))
  scale = F64(10.0).powi(rng.below(161) - 80)
  origin = each(point(0.0, 0.0), drawn[0], point(1e6, 0.0))
  corners = drawn.map(corner => (corner - origin) * scale)
  noise = 1e-14 * (corners.map(corner => corner.length()).max() else panic("there are corners"))
  for index in 0..=corners.size {
    corner = corners[index % corners.size]
    if index < corners.size { noisy.push(corner) }
    for _ in 0..rng.below(3) {
      noisy.push(corner + point(rng.float() - 0.5, rng.float() - 0.5) * noise)
    }
  }

  (clean, repeated) = (samples.outline_of(corners), samples.outline_of(noisy))
  expect repeated.edges.map(edge => (edge.start, edge.end, edge.normal))
    == clean.edges.map(edge => (edge.start, edge.end, edge.normal))
}

test "a tiny edge that's more than rounding is kept" {
  expect parse("0 0\n40 0\n40 1e-10\n0 30").edges.size == 4
}

test "a bad line is refused by its number" {
  expect parse("0 0\n\n" + each("1", "1 2 3", "a b", "1,", "1,5 2,5")) fails :not_a_corner(3)
  expect parse("0 0\n" + each("1e101 0", "0 -1e101")) fails :out_of_range(2)
  expect parse("0 0\n" + each("nan 0", "0 inf", "1e999 0")) fails :not_a_corner(2)
}

type GroupSize = Int where 0 <= it <= 5

test "blank lines only matter if they leave two groups of three corners" (
  sizes: [GroupSize; 4],
  seed: Int,
) {
  // The corners are drawn anywhere, so they often have some other fault too.
  var rng = random.new(seed), spaced = "", joined = ""
  for size in sizes {
    for _ in 0..size {
      corner = "{rng.below(9)} {rng.below(9)}"
      joined.add("{corner}\n")
      spaced.add(corner + ["\n", "\r\n", " # a corner\n", "\n#\n", "\n \t# a note\n"][rng.below(5)])
    }

    spaced.add(["\n", " \t\r\n", "\n\n", "\u{a0}\n", "# a hole\n\n# of one\n"][rng.below(5)])
  }

  if sizes.count(size => size >= 3) >= 2 {
    expect fault_in(spaced) == "more than one loop of corners"
  } else {
    expect fault_in(spaced) == fault_in(joined)
  }

  // A line that can't be read comes first, though it's the last.
  expect parse(spaced + "1 one") fails :not_a_corner(_)
  expect parse(spaced + "1 1e101") fails :out_of_range(_)
}

test "a damaged file is read or refused" (position: u16, new_byte: u8?) {
  var input = copy bracket.bytes
  index = Int(position) % input.size
  if new_byte is some(byte) { input[index] = byte } else { input.truncate(index) }
  _ = tasks.isolated(limits: tasks.Limits { cpu: :total(1s), memory: 1 << 28 }, () => {
    shape = parse(input.utf8_lossy()) catch _ { return true }
    expect shape.radius > 0.0 and shape.radius.is_finite()
    true
  })
}
