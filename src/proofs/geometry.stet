// Why a line between a swing and a rod keeps them apart at every instant.
part of geometry

// The span holds the offset of the point (x / scale, y / scale).
spec fn spans(span: Span, heading: Heading, x: Int, y: Int, scale: Int) -> Bool {
  span.low * scale <= heading.x * y - heading.y * x <= span.high * scale
}

spec fn spans_swing(span: Span, heading: Heading, rod: Rod, to: Square) -> Bool {
  spans(span, heading, rod.pivot, 0, 1)
    and spans(span, heading, rod.tip.column, rod.tip.row, 1)
    and spans(span, heading, to.column, to.row, 1)
}

// A span that holds two points holds every point between them.
proof fn spans_between(
  span: Span,
  heading: Heading,
  x0: Int,
  y0: Int,
  x1: Int,
  y1: Int,
  scale: Int,
  f: Fraction,
) {
  require is_proper(f), spans(span, heading, x0, y0, scale), spans(span, heading, x1, y1, scale)
  claim spans(span, heading, between(x0, x1, f), between(y0, y1, f), scale * f.bottom)
}

proof fn spans_scaled(span: Span, heading: Heading, x: Int, y: Int, scale: Int, factor: Int) {
  require factor >= 0, spans(span, heading, x, y, scale)
  claim spans(span, heading, x * factor, y * factor, scale * factor)
}

proof fn shared_point_overlaps(a: Span, b: Span, heading: Heading, x: Int, y: Int, scale: Int) {
  require scale > 0, spans(a, heading, x, y, scale), spans(b, heading, x, y, scale)
  claim a.low <= b.high and b.low <= a.high
}

// A point that both rods share would lie in both spans.
proof fn meeting_overlaps(
  heading: Heading,
  rod: Rod,
  to: Square,
  other: Rod,
  swing: Span,
  still: Span,
  time: Fraction,
  along: Fraction,
  along_other: Fraction,
) {
  require spans_swing(swing, heading, rod, to), spans_swing(still, heading, other, other.tip)
  require meets(rod, to, other, time, along, along_other)
  claim swing.low <= still.high and still.low <= swing.high

  // The gliding puppet stays in the swing's span, and so does each point between it and the pivot.
  spans_between(swing, heading, rod.tip.column, rod.tip.row, to.column, to.row, 1, time)
  tip_x = between(rod.tip.column, to.column, time)
  tip_y = between(rod.tip.row, to.row, time)
  spans_between(swing, heading, rod.pivot * time.bottom, 0, tip_x, tip_y, time.bottom, along)

  x = between(rod.pivot * time.bottom, tip_x, along)
  y = between(0, tip_y, along)
  scale = time.bottom * along.bottom
  spans_scaled(swing, heading, x, y, scale, along_other.bottom)

  // Each point of the other rod is in that rod's span.
  other_x = between(other.pivot, other.tip.column, along_other)
  other_y = between(0, other.tip.row, along_other)
  spans_between(still, heading, other.pivot, 0, other.tip.column, other.tip.row, 1, along_other)

  shared_point_overlaps(
    swing,
    still,
    heading,
    other_x * scale,
    other_y * scale,
    scale * along_other.bottom,
  )
}

proof fn disjoint_spans_never_touch(
  heading: Heading,
  rod: Rod,
  to: Square,
  other: Rod,
  swing: Span,
  still: Span,
) {
  require spans_swing(swing, heading, rod, to), spans_swing(still, heading, other, other.tip)
  require swing.high < still.low or still.high < swing.low
  claim never_touches(rod, to, other)

  prove every time: Fraction {
    every along: Fraction {
      every along_other: Fraction { not meets(rod, to, other, time, along, along_other) }
    }
  } by {
    if meets(rod, to, other, time, along, along_other) {
      meeting_overlaps(heading, rod, to, other, swing, still, time, along, along_other)
    }
  }
}

// The end of a swing is one of its instants.
proof fn ends_apart(rod: Rod, to: Square, other: Rod) {
  claim if never_touches(rod, to, other) { are_apart(Rod { pivot: rod.pivot, tip: to }, other) }
  claim if never_touches(rod, to, other) { are_apart(other, Rod { pivot: rod.pivot, tip: to }) }

  if never_touches(rod, to, other) {
    moved = Rod { pivot: rod.pivot, tip: to }
    prove every a: Fraction {
      every b: Fraction {
        not meets_at_rest(moved, other, a, b) and not meets_at_rest(other, moved, b, a)
      }
    } by {
      prove not meets(rod, to, other, Fraction { top: 1, bottom: 1 }, a, b)
    }
  }
}

// In a swing that goes nowhere, the time cancels out.
proof fn still_meeting(rod: Rod, other: Rod, time: Fraction, a: Fraction, b: Fraction) {
  require meets(rod, rod.tip, other, time, a, b)
  claim meets_at_rest(rod, other, a, b)
}

// Rods that are apart stay so while neither moves, and their puppets are on different squares.
proof fn apart_while_still(rod: Rod, other: Rod) {
  claim if are_apart(rod, other) { never_touches(rod, rod.tip, other) and rod.tip != other.tip }

  if not are_apart(rod, other) { return }
  whole = Fraction { top: 1, bottom: 1 }
  prove not meets_at_rest(rod, other, whole, whole)
  prove every time: Fraction {
    every a: Fraction {
      every b: Fraction { not meets(rod, rod.tip, other, time, a, b) }
    }
  } by {
    if meets(rod, rod.tip, other, time, a, b) { still_meeting(rod, other, time, a, b) }
  }
}

// The definitions aren't empty: they notice a cross at rest, and a touch that's only in mid-swing.
pub proof fn touches_are_noticed() {
  spec half = Fraction { top: 1, bottom: 2 }
  spec whole = Fraction { top: 1, bottom: 1 }
  spec left = Rod { pivot: 2, tip: Square { column: 4, row: 2 } }
  spec right = Rod { pivot: 4, tip: Square { column: 2, row: 2 } }
  spec swinging = Rod { pivot: 2, tip: Square { column: 3, row: 1 } }
  spec upright = Rod { pivot: 4, tip: Square { column: 4, row: 3 } }
  spec to = Square { column: 5, row: 5 }
  claim not are_apart(left, right)
  claim not never_touches(swinging, to, upright)

  // The first two cross at their middles, and the tips of the others meet halfway through the
  // swing.
  prove meets_at_rest(left, right, half, half)
  prove meets(swinging, to, upright, half, whole, whole)
}
