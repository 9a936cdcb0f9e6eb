// A range of numbers, such as places on an edge, widths of a grip or turns of a jaw line.

// It includes both of its ends, and is empty if `low` is above `high`.
pub data Span { low: F64, high: F64 }

// This is empty, and including a value in it leaves just that value.
pub const nowhere = Span { low: F64.infinity(), high: -F64.infinity() }

// Returns the span between two values, which may be in either order.
pub fn Span.between(one: F64, other: F64) -> Span {
  Span { low: min(one, other), high: max(one, other) }
}

// Returns the span that just covers these, which are in order.
pub fn hull(spans: [Span]) -> Span { Span { low: spans[0].low, high: spans[spans.size - 1].high } }

pub fn Span.length(self) -> F64 { @high - @low }
pub fn Span.middle(self) -> F64 { (@low + @high) / 2.0 }
pub fn Span.nearest(self, value: F64) -> F64 { min(max(value, @low), @high) }
pub fn Span.meets(self, other: Span) -> Bool { max(@low, other.low) <= min(@high, other.high) }
pub fn Span.widened(self, extra: F64) -> Span { Span { low: @low - extra, high: @high + extra } }

pub fn Span.overlap(self, other: Span) -> Span {
  Span { low: max(@low, other.low), high: min(@high, other.high) }
}

pub fn Span.halves(self) -> (Span, Span) {
  (Span { low: @low, high: @middle() }, Span { low: @middle(), high: @high })
}

// Returns the span that just covers both, and any gap between them.
pub fn Span.joined(self, other: Span) -> Span {
  Span { low: min(@low, other.low), high: max(@high, other.high) }
}

pub fn Span.include(edit self, value: F64) { (@low, @high) = (min(@low, value), max(@high, value)) }

test "spans include their ends" {
  (left, right) = (Span.between(2.0, 0.0), Span.between(2.0, 5.0))
  expect left.meets(right) and not left.meets(right.widened(-0.5))
  expect left.overlap(right) == Span { low: 2.0, high: 2.0 }
  expect left.joined(right) == hull([left, right]) and left.joined(right).length() == 5.0
  expect left.joined(nowhere) == left and not left.meets(nowhere)
  expect left.halves() == (Span.between(0.0, 1.0), Span.between(1.0, 2.0))
  expect [-1.0, 1.0, 3.0].map(value => left.nearest(value)) == [0.0, 1.0, 2.0]
}
