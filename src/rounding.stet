// The allowances for rounding that modules share. A float's error grows with its size, so each
// length here grows with the part's distance from the origin. On a part that reaches 100 from
// there, they're about:
//
//   edge_blur       4e-13  how far a contact may be off its edge
//   part_blur       2e-12  the same for any point on the part; over three times any edge_blur
//   touch_depth     2e-12  how far a finger may overlap the part; part_blur, plus a finger's own
//   same_point_gap  1e-11  how near a file's points count as touching; up to five times part_blur
//   search_margin   1e-7   how far a search stays from a limit
//
// `edge_blur`, `touch_depth` and `same_point_gap` are in rules that NOTES.md gives, and spec
// functions repeat the first two. The rest only guide the searches.
import ./outline { Edge, Outline }

// Returns about twice the most that rounding can move a point that's worked out on this edge.
pub fn edge_blur(edge: Edge) -> F64 {
  2e-15 * (edge.start.x.abs() + edge.start.y.abs() + edge.end.x.abs() + edge.end.y.abs())
}

// Returns the same for a distance between contacts on these two edges.
pub fn pair_blur(first: Edge, second: Edge) -> F64 { edge_blur(first) + edge_blur(second) }

// Returns a few times the most that rounding can move any point that's worked out on this part.
pub fn part_blur(shape: Outline) -> F64 { 2e-14 * (shape.radius + shape.centre.length()) }

// Returns the deepest overlap that counts as touching, for a finger of this radius.
pub fn touch_depth(shape: Outline, radius: F64) -> F64 { part_blur(shape) + 2e-14 * radius }

// Returns the gap within which an outline's points differ only by the rounding of the program that
// wrote them, or of reading its decimals. `reach` is its farthest corner's distance from the
// origin.
pub fn same_point_gap(reach: F64) -> F64 { 1e-13 * reach }

// Returns a length that's too small to matter on this part. It's more than any edge's blur, and far
// more than the part's, unless the part is tiny beside its distance from the origin.
pub fn search_margin(shape: Outline) -> F64 { 1e-9 * shape.radius + 1e-14 * shape.centre.length() }

// This is the search's margin for an angle, in radians. It's far more than rounding changes one by.
pub const angle_margin = 1e-9

// At a sharp tip, a search keeps the contacts this many blurs apart, so that `grasp.accept` can
// tell the tip from a notch.
pub const blurs_apart = 8.0
