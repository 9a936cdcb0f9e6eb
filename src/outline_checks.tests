import random
import ./samples

test "a corner may lie on a straight side" {
  expect parse("0 0\n1 0\n2 0\n3 0\n0 3").edges.size == 5
}

test "what isn't a simple polygon is refused" {
  expect parse(each("", "1 1", "0 0\n1 1\n0 0", "1 1\n1 1\n1 1")) fails :too_few_corners
  expect parse(each("0 0\n1 1\n2 2", "0.1 0.3\n0.2 0.6\n0.7 2.1")) fails :no_area
  expect parse("0 0\n1e-110 0\n0 1e-110") fails :no_area
  expect parse("0 0\n4 4\n4 0\n0 4") fails :edges_meet(1, 3)
  expect parse("0 0\n4 0\n4 4\n2 0\n0 4") fails :edges_meet(1, 4)
  expect parse("0 0\n8 0\n4 0\n4 4") fails :edges_meet(1, 3)
}

type Small = Int where 0 <= it <= 4

// On a grid this small, two edges that meet do so at a fraction k / n along the first, with n
// <= 32.
fn share_a_point(a: (Int, Int), b: (Int, Int), c: (Int, Int), d: (Int, Int)) -> Bool {
  for n in 1..=32 {
    for k in 0..=n {
      (x, y) = (a.0 * n + (b.0 - a.0) * k, a.1 * n + (b.1 - a.1) * k)
      to_c = (c.0 * n - x, c.1 * n - y)
      to_d = (d.0 * n - x, d.1 * n - y)
      if to_c.0 * to_d.1 == to_c.1 * to_d.0 and to_c.0 * to_d.0 + to_c.1 * to_d.1 <= 0 {
        return true
      }
    }
  }

  false
}

test "edges are said to meet exactly when they do" (drawn: [(Small, Small); 5]) {
  corners: List<(Int, Int)> = drawn.map(((x, y)) => (Int(x), Int(y)))
  if Set.of(corners).size < 5 { return }
  expected = [0, 1, 2, 3, 4].any(i => {
    share_a_point(corners[i], corners[(i + 1) % 5], corners[(i + 2) % 5], corners[(i + 3) % 5])
  })

  text = samples.text_of(samples.points(corners))
  if expected { expect parse(text) fails :edges_meet(_, _) } else { _ = parse(text) }
}

test "an outline in decimals is usable just when its twin in whole numbers is" (seed: Int) {
  var rng = random.new(seed)
  for _ in 0..200 {
    var whole = "", decimal = ""
    (far, places) = (Int(10).pow(rng.below(8)), 1 + rng.below(4))
    (left, bottom) = (rng.below(far), rng.below(far))
    (wide, tall, lean) = (1 + rng.below(99), 1 + rng.below(99), rng.below(99))
    for _ in 0..3 + rng.below(5) {
      (x, y) = (rng.below(5), rng.below(5))
      whole.add("{x} {y}\n")
      decimal.add("{left + wide * x}e-{places} {bottom + tall * y + lean * x}e-{places}\n")
    }

    expect (decimal, fault_in(decimal) is none) == (decimal, fault_in(whole) is none)
  }
}

test "a corner touches an edge if it's within 1e-13 of the outline's reach" {
  // The farthest corner is 100 from the origin.
  notched = each("0 0\n80 0\n80 60\n40 GAP\n0 60", "0 0\n0 80\n60 80\nGAP 40\n60 0")
  expect parse(notched.replace("GAP", "0.99e-11")) fails :edges_meet(1, _)
  expect parse(notched.replace("GAP", "1.01e-11")).edges.size == 5
}

test "edges that cross are named before two that only nearly touch" {
  expect parse("0 0\n80 0\n90 70\n90 60\n80 70\n40 1e-12\n0 60") fails :edges_meet(2, 4)
}
