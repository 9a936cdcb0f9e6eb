// What an opening in steps adds to a fitting. A step can only lengthen the fingers' paths, so
// places are first found as if there were none, and are then split by their opening.
part of fitting

// Returns the best grip in a patch whose most centred chord has no room for a step's extra travel.
fn Fitting.best_in_steps(self, patch: Patch, turn: F64, floor: F64) -> Grasp? {
  claim @is_own(result)

  if @gripper.opening_step == 0.0 { return none }
  swing = @swing(Span { low: turn, high: turn })
  direction = swing.direction
  chord = try @loosest_chord(patch, swing)
  if not (@hope_for(chord, swing) > floor) { return none }

  // Rounding may put a chord just over a step. This pair tries moving it back.
  pair = Pair.new(@gripper, @shape, @pair.first, @pair.second)
  var best: Grasp? = none
  for piece in @split(patch, chord.width(direction), direction, direction) {
    if not (@hope_in(piece, swing) > max(floor, to_beat(best))) { continue }
    if @best_in(pair, piece, direction, max(floor, to_beat(best))) is some(found) { best = found }
  }

  best
}

// Splits a patch into the grips that have the same opening as this width, those that are narrower
// and those that are wider. Only the first are cut down to where the fingers have room from that
// opening. That's enough if the width is the most centred chord's: the others are then at their
// best on a step, where there's no extra travel.
fn Fitting.split(self, patch: Patch, width: F64, one: Vec2, other: Vec2) -> List<Patch> {
  // A width that's on a step, to within rounding, is left to the narrower piece.
  past = width + rounding.edge_blur(@pair.first) + rounding.edge_blur(@pair.second)
  low = past - @gripper.opening(past).floor_mod(@gripper.opening_step)
  high = low + @gripper.opening_step
  (opening, widths) = (@gripper.opening(high), patch.widths.overlap(Span { low, high }))
  on_first = @around.0.free_from(opening, @pair.second, [patch.one], -one, -other)
  on_second = @around.1.free_from(opening, @pair.first, [patch.other], one, other)
  var pieces = List<Patch>()
  for first in on_first {
    for second in on_second { pieces.push(Patch { one: first, other: second, widths }) }
  }

  pieces.push(Patch { ..patch, widths: Span { ..patch.widths, high: min(low, patch.widths.high) } })
  pieces.push(Patch { ..patch, widths: Span { ..patch.widths, low: max(high, patch.widths.low) } })
  pieces.retain(piece => piece.widths.low <= piece.widths.high)
  pieces
}
