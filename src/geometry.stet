// Where rods lie, and whether one can swing without touching another.
//
// Squares are named by their centers. The screen runs along row 0, and a rod is the straight line
// from its pivot there to its puppet. It slides in and out through the pivot as the puppet moves.
part proofs/geometry, proofs/clear_swings

pub const column_count = 11
pub const row_count = 6

pub type Column = Int where 0 <= it < column_count
pub type Row = Int where 1 <= it <= row_count
pub data Square { column: Column, row: Row }
pub data Rod { pivot: Column, tip: Square }

pub const square_count = column_count * row_count

pub const all_squares: List<Square> =
  List.filled_by(square_count, i => Square { column: i % column_count, row: i / column_count + 1 })

pub fn column_letter(column: Column) -> Char { Char(u8('a' + column)) }

pub fn Square.name(self) -> Text { "{column_letter(@column)}{@row}" }

pub fn square_named(name: Str) -> Square? {
  all_squares.first_where(square => square.name() == name)
}

// A number from 0 to 1. Its Ints have no limit, so it can be any fraction.
pub spec data Fraction { top: Int, bottom: Int }

pub spec fn is_proper(f: Fraction) -> Bool { 0 <= f.top <= f.bottom and f.bottom > 0 }

// The value that's the fraction `f` of the way from `from` to `to`, multiplied by `f.bottom`.
spec fn between(from: Int, to: Int, f: Fraction) -> Int { from * (f.bottom - f.top) + to * f.top }

// When `rod`'s puppet is `time` of the way to `to`, is the point that's `along` the rod the same as
// the point that's `along_other` the other rod? Both sides are brought to one denominator.
pub spec fn meets(
  rod: Rod,
  to: Square,
  other: Rod,
  time: Fraction,
  along: Fraction,
  along_other: Fraction,
) -> Bool {
  x = between(rod.pivot * time.bottom, between(rod.tip.column, to.column, time), along)
  y = between(0, between(rod.tip.row, to.row, time), along)
  other_x = between(other.pivot, other.tip.column, along_other)
  other_y = between(0, other.tip.row, along_other)
  scale = time.bottom * along.bottom
  is_proper(time)
    and is_proper(along)
    and is_proper(along_other)
    and x * along_other.bottom == other_x * scale
    and y * along_other.bottom == other_y * scale
}

// At no instant of the swing, including its start and end, do the rods have a point in common.
pub spec fn never_touches(rod: Rod, to: Square, other: Rod) -> Bool {
  every time: Fraction {
    every along: Fraction {
      every along_other: Fraction { not meets(rod, to, other, time, along, along_other) }
    }
  }
}

// The two rods, at rest, have no point in common.
pub spec fn are_apart(a: Rod, b: Rod) -> Bool {
  every along_a: Fraction {
    every along_b: Fraction { not meets_at_rest(a, b, along_a, along_b) }
  }
}

spec fn meets_at_rest(a: Rod, b: Rod, along_a: Fraction, along_b: Fraction) -> Bool {
  is_proper(along_a)
    and is_proper(along_b)
    and between(a.pivot, a.tip.column, along_a) * along_b.bottom
      == between(b.pivot, b.tip.column, along_b) * along_a.bottom
    and between(0, a.tip.row, along_a) * along_b.bottom
      == between(0, b.tip.row, along_b) * along_a.bottom
}

// A direction across the pond.
data Heading { x: Step, y: Step }
type Step = Int where -column_count < it < column_count

// How far a point is to the left of the line through the origin, in units that depend on the
// heading.
fn Heading.offset(self, x: Column, y: Step) -> Int { @x * y - @y * x }

// The offsets of the corners of a swing's triangle, or of a rod's ends, lie from `low` to `high`.
data Span { low: Int, high: Int }

// Is there a line with this heading that has the whole swing on one side, and `other` on the other?
fn separates(heading: Heading, rod: Rod, to: Square, other: Rod) -> Bool {
  claim if result { never_touches(rod, to, other) }

  pivot = heading.offset(rod.pivot, 0)
  start = heading.offset(rod.tip.column, rod.tip.row)
  end = heading.offset(to.column, to.row)
  other_pivot = heading.offset(other.pivot, 0)
  other_tip = heading.offset(other.tip.column, other.tip.row)
  swing = Span { low: min(pivot, min(start, end)), high: max(pivot, max(start, end)) }
  still = Span { low: min(other_pivot, other_tip), high: max(other_pivot, other_tip) }
  if swing.low <= still.high and still.low <= swing.high { return false }

  proof disjoint_spans_never_touch(heading, rod, to, other, swing, still)
  true
}

fn Rod.heading(self) -> Heading { Heading { x: @tip.column - @pivot, y: @tip.row } }

// Can this rod's puppet glide straight to `to` without the rod touching `other`?
//
// The swing sweeps a triangle. If that misses the other rod, then some line runs between the two
// that's parallel to the other rod or to a side of the triangle, so only four headings need trying.
pub fn Rod.clears(self, to: Square, other: Rod) -> Bool {
  claim result == never_touches(self, to, other)
  claim if result { are_apart(Rod { pivot: @pivot, tip: to }, other) }
  claim if result { are_apart(other, Rod { pivot: @pivot, tip: to }) }

  proof ends_apart(self, to, other)
  proof some_heading_separates(self, to, other)
  path = Heading { x: to.column - @tip.column, y: to.row - @tip.row }
  separates(other.heading(), self, to, other)
    or separates(@heading(), self, to, other)
    or separates(Rod { pivot: @pivot, tip: to }.heading(), self, to, other)
    or separates(path, self, to, other)
}

// A rod at rest makes a swing that goes nowhere.
pub fn Rod.is_apart_from(self, other: Rod) -> Bool {
  claim result == are_apart(self, other)
  claim if result { @tip != other.tip }

  proof apart_while_still(self, other)
  @clears(@tip, other)
}
