import random
import ./samples

test "the allowances keep their order, wherever a part is drawn" (seed: Int) {
  var rng = random.new(seed)
  shape = samples.outline_with_corners(edit rng, 8, around: (each(0.0, 200.0, 1e9), 0.0))
  reach = shape.edges.map(edge => edge.start.length()).max() else panic("there are edges")
  expect part_blur(shape) < touch_depth(shape, 1.0)
  expect part_blur(shape) < same_point_gap(reach) < 5.001 * part_blur(shape)
  for edge in shape.edges {
    expect 3.0 * edge_blur(edge) < part_blur(shape) and edge_blur(edge) < search_margin(shape)
  }
}
