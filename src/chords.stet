// The geometry of lines from one edge to another, which both searches use.
//
// Among lines in one direction, a line's *level* is how far across that direction it lies.
import ./outline { Edge, Outline }
import ./rounding
import ./span { Span }
import ./vector { Vec2 }

// A point on each of two edges.
pub data Chord { first: Vec2, second: Vec2 }

pub fn Chord.middle(self) -> Vec2 { @first.toward(@second, 0.5) }
pub fn Chord.line(self) -> Vec2 { @second - @first }
pub fn Chord.width(self, direction: Vec2) -> F64 { @line().dot(direction) }

pub fn Chord.toward(self, other: Chord, fraction: F64) -> Chord {
  Chord {
    first: @first.toward(other.first, fraction),
    second: @second.toward(other.second, fraction),
  }
}

// A *shadow* is an edge as it's seen along a jaw line: the levels that it covers, and its point at
// each. This one is of a whole edge, and finds a point as a fraction of the way between its ends.
// `SpanShadow` measures along the edge instead. The two round differently, so using either for both
// searches would change the last digits of printed contacts.
pub type EdgeShadow { edge: Edge, start_level: F64, end_level: F64 }

pub fn EdgeShadow.of(edge: Edge, origin: Vec2, across: Vec2) -> EdgeShadow {
  EdgeShadow {
    edge,
    start_level: (edge.start - origin).dot(across),
    end_level: (edge.end - origin).dot(across),
  }
}

pub fn EdgeShadow.levels(self) -> Span { Span.between(@start_level, @end_level) }

pub fn EdgeShadow.point_at(self, level: F64) -> Vec2 {
  @edge.start.toward(@edge.end, (level - @start_level) / (@end_level - @start_level))
}

// The shadow of a span of distances from an edge's start, which may reach past the edge's ends.
type SpanShadow {
  start: Vec2,
  along: Vec2,
  span: Span,
  start_level: F64,
  rate: F64,  // How fast the level changes along the edge.
}

fn SpanShadow.of(edge: Edge, span: Span, origin: Vec2, across: Vec2) -> SpanShadow {
  along = (edge.end - edge.start).unit()
  start_level = (edge.start - origin).dot(across)
  SpanShadow { start: edge.start, along, span, start_level, rate: along.dot(across) }
}

fn SpanShadow.levels(self) -> Span {
  Span.between(@start_level + @rate * @span.low, @start_level + @rate * @span.high)
}

fn SpanShadow.point_at(self, level: F64) -> Vec2 {
  @start + @along * @span.nearest((level - @start_level) / @rate)
}

// The chords that have an end in a span of each of two edges, and one of these widths.
pub data Patch { one: Span, other: Span, widths: Span }

// Returns the patch's most centred chord in this direction, to within rounding. `one` is a span of
// `first`, and `other` of `second`. It's inlined to save copying the patch.
pub inline fn Patch.centred_chord(
  self,
  shape: Outline,
  first: Edge,
  second: Edge,
  direction: Vec2,
) -> Chord? {
  on_first = SpanShadow.of(first, @one, first.start, direction.left())
  on_second = SpanShadow.of(second, @other, first.start, direction.left())
  levels = on_first.levels().overlap(on_second.levels())
  if @one.low > @one.high or @other.low > @other.high { return none }
  if not (levels.low <= levels.high + rounding.part_blur(shape)) { return none }

  // As the level changes, the chord's middle and its width change evenly.
  at_low = Chord { first: on_first.point_at(levels.low), second: on_second.point_at(levels.low) }
  rate = Chord { first: on_first.along / on_first.rate, second: on_second.along / on_second.rate }
  to_centre = (shape.centre - at_low.middle()).dot(rate.middle()) / rate.middle().dot(rate.middle())
  var level = levels.nearest(levels.low + to_centre)

  // That may be too wide or too narrow, so slide to the nearest place that isn't.
  for _ in 0..2 {
    chord = Chord { first: on_first.point_at(level), second: on_second.point_at(level) }
    excess = chord.width(direction) - @widths.nearest(chord.width(direction))
    if excess.abs() <= rounding.pair_blur(first, second) { return chord }
    level = levels.nearest(level - excess / rate.width(direction))
  }

  none
}
