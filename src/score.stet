// The order in which grips are ranked.

const millionths_per_unit = 1e6

// The edge numbers are part of a score, so two pairs on one part never tie. If they could, the one
// that finished first would stay in the table.
pub data Score { millionths: Int, first_edge: Int, second_edge: Int }

// Rounding lets the edge numbers, and not the last bits of a float, choose between equal grips.
pub fn Score.of(quality: F64, first_edge: Int, second_edge: Int) -> Score {
  millionths = (quality * millionths_per_unit).round().to_int() else panic("a quality is near 0..1")
  Score { millionths, first_edge, second_edge }
}

// Returns the rounded quality, from 0 to 1.
pub fn Score.value(self) -> F64 { F64(@millionths) / millionths_per_unit }

// Returns a quality that a grip on these edges has to exceed, to beat this score.
pub fn Score.quality_to_beat(self, first_edge: Int, second_edge: Int) -> F64 {
  wins_a_tie = (first_edge, second_edge) < (@first_edge, @second_edge)
  (F64(@millionths) + if wins_a_tie { -0.501 } else { 0.499 }) / millionths_per_unit
}

pub fn Score.beats(self, other: Score) -> Bool {
  // Edge numbers only settle ties.
  claim if @millionths != other.millionths { result == (@millionths > other.millionths) }

  if @millionths != other.millionths { return @millionths > other.millionths }
  (@first_edge, @second_edge) < (other.first_edge, other.second_edge)
}

// Of two different scores exactly one is better, no score beats itself, and there are no cycles.
pub proof fn scores_are_strictly_ordered(a: Score, b: Score, c: Score) {
  claim if a == b { not a.beats(b) } else { a.beats(b) != b.beats(a) }
  claim if a.beats(b) and b.beats(c) { a.beats(c) }
}

test "quality decides, and then the lower edge numbers" {
  expect Score.of(0.500001, 8, 9).beats(Score.of(0.5, 1, 2))
  expect Score.of(0.5, 1, 9).beats(Score.of(0.5000001, 2, 3))
  expect Score.of(0.5, 1, 3).beats(Score.of(0.5, 1, 4))
  expect Score.of(0.1234567, 1, 3).value() == 0.123457
}
