import random
import ./outline
import ./samples

test "a point beside an edge, or past either of its ends, isn't a contact" {
  edge = outline.parse("0 0\n80 60\n0 60").edges[0]
  expect Contact.at(edge, edge.start.toward(edge.end, each(0.0, 0.3, 1.0))) is not none
  expect Contact.at(edge, edge.start.toward(edge.end, each(-1e-12, 1.0 + 1e-12))) is none
  expect Contact.at(edge, edge.middle() + edge.normal * each(-1e-11, 1e-11)) is none
  expect Contact.at(edge, Vec2 { x: F64.infinity() - F64.infinity(), y: 30.0 }) is none
}

// If one of these were refused, a grip would be lost without a word.
test "a point that's worked out as the search does is on its edge, at any scale" (seed: Int) {
  var rng = random.new(seed)
  size = F64(10.0).powi(rng.below(171) - 90)
  far = size * F64(10.0).powi(rng.below(12) - 2)
  origin = Vec2 { x: rng.float() - 0.5, y: rng.float() - 0.5 } * far
  corners = [(-1.0, -1.0), (1.0, -1.0), (1.0, 1.0), (-1.0, 1.0)].map(((x, y)) => {
    origin + Vec2 { x: x * (0.1 + rng.float()), y: y * (0.1 + rng.float()) } * size
  })

  for edge in samples.outline_of(corners).edges {
    for low in [0.0, rng.float(), 1.0] {
      for high in [0.0, rng.float(), 1.0] {
        (from, to) = (edge.start.toward(edge.end, low), edge.start.toward(edge.end, high))
        for fraction in [0.0, rng.float(), 1.0] {
          expect Contact.at(edge, from.toward(to, fraction)) is not none
        }
      }
    }
  }
}
