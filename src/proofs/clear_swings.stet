// Why the four headings of `Rod.clears` are enough to find every swing that's clear.
part of geometry

// 1 if `other` is held to the right of `rod`, and -1 if it's to the left.
spec fn toward(rod: Rod, other: Rod) -> Int {
  if rod.pivot < other.pivot { 1 } else { -1 }
}

spec fn gap(rod: Rod, other: Rod) -> Int { toward(rod, other) * (other.pivot - rod.pivot) }

// How fast the two rods close on each other when `rod`'s puppet is at `tip`. Their lines meet at
// `gap * other.tip.row / closing` of the way along `rod`, and `gap * tip.row / closing` of `other`.
spec fn closing(rod: Rod, tip: Square, other: Rod) -> Int {
  toward(rod, other)
    * ((tip.column - rod.pivot) * other.tip.row - tip.row * (other.tip.column - other.pivot))
}

// With its puppet at `tip`, `rod` stops short of the other rod's line.
spec fn stops_short(rod: Rod, tip: Square, other: Rod) -> Bool {
  closing(rod, tip, other) < gap(rod, other) * other.tip.row
}

// With its puppet at `tip`, `rod` is on a line that the other rod stops short of.
spec fn leans_over(rod: Rod, tip: Square, other: Rod) -> Bool {
  closing(rod, tip, other) < gap(rod, other) * tip.row
}

// At each instant of a clear swing, one of the rods stops short of where their lines meet.
proof fn clear_at(rod: Rod, to: Square, other: Rod, time: Fraction) {
  require never_touches(rod, to, other), rod.pivot != other.pivot, is_proper(time)

  spec bottom = between(closing(rod, rod.tip, other), closing(rod, to, other), time)
  spec along = Fraction { top: gap(rod, other) * other.tip.row * time.bottom, bottom }
  spec along_other = Fraction { top: gap(rod, other) * between(rod.tip.row, to.row, time), bottom }
  claim bottom < along.top or bottom < along_other.top

  // Otherwise these two fractions would name a point that's on both rods.
  prove along.top > 0 and along_other.top > 0
  x = between(rod.pivot * time.bottom, between(rod.tip.column, to.column, time), along)
  prove x == between(other.pivot, other.tip.column, along_other) * time.bottom
  prove not meets(rod, to, other, time, along, along_other)
}

// The other rod lies wholly beyond whichever end of the swing is nearer to it.
proof fn over_all_the_way(rod: Rod, to: Square, other: Rod) {
  require rod.pivot != other.pivot, leans_over(rod, rod.tip, other), leans_over(rod, to, other)
  claim separates(rod.heading(), rod, to, other)
    or separates(Rod { pivot: rod.pivot, tip: to }.heading(), rod, to, other)
}

spec fn path_of(rod: Rod, to: Square) -> Heading {
  Heading { x: to.column - rod.tip.column, y: to.row - rod.tip.row }
}

// How far the point (x, y) is from the line through `near` and `far`, on the side that's away from
// the other rod's pivot. The units depend on the line.
spec fn beside(rod: Rod, other: Rod, near: Square, far: Square, x: Int, y: Int) -> Int {
  toward(rod, other)
    * ((far.column - near.column) * (y - near.row) - (far.row - near.row) * (x - near.column))
}

proof fn path_runs_between(rod: Rod, to: Square, other: Rod, near: Square, far: Square) {
  require (near == rod.tip and far == to) or (near == to and far == rod.tip)
  require beside(rod, other, near, far, rod.pivot, 0) > 0
  require beside(rod, other, near, far, other.pivot, 0) < 0
  require beside(rod, other, near, far, other.tip.column, other.tip.row) < 0
  claim separates(path_of(rod, to), rod, to, other)
}

// The puppet goes around the other's, between `near` in front of it and `far` behind it.
proof fn around_the_tip(rod: Rod, to: Square, other: Rod, near: Square, far: Square) {
  require never_touches(rod, to, other), rod.pivot != other.pivot
  require (near == rod.tip and far == to) or (near == to and far == rod.tip)
  require stops_short(rod, near, other), not leans_over(rod, near, other)
  require leans_over(rod, far, other), not stops_short(rod, far, other)
  claim separates(path_of(rod, to), rod, to, other)

  prove near.row < other.tip.row < far.row

  // The rods are apart at the instant when the two puppets are level.
  level = Fraction { top: (other.tip.row - rod.tip.row).abs(), bottom: far.row - near.row }
  clear_at(rod, to, other, level)
  closing_near = closing(rod, near, other)
  closing_far = closing(rod, far, other)
  width = gap(rod, other)
  row = other.tip.row
  closing_level = between(closing(rod, rod.tip, other), closing(rod, to, other), level)
  prove between(rod.tip.row, to.row, level) == row * level.bottom
  prove closing_level < width * row * level.bottom
  prove closing_level == closing_near * (far.row - row) + closing_far * (row - near.row)

  // So the path has this rod's pivot on one side, and both ends of the other rod on the other.
  pivot = beside(rod, other, near, far, rod.pivot, 0)
  other_pivot = beside(rod, other, near, far, other.pivot, 0)
  prove pivot * row == closing_near * far.row - closing_far * near.row
  prove closing_near * far.row >= width * near.row * far.row
  prove closing_far * near.row < width * far.row * near.row
  prove pivot > 0
  prove other_pivot * row
    == (closing_near - width * row) * far.row - (closing_far - width * row) * near.row
  path_runs_between(rod, to, other, near, far)
}

proof fn some_heading_separates(rod: Rod, to: Square, other: Rod) {
  claim if never_touches(rod, to, other) {
    separates(other.heading(), rod, to, other)
      or separates(rod.heading(), rod, to, other)
      or separates(Rod { pivot: rod.pivot, tip: to }.heading(), rod, to, other)
      or separates(path_of(rod, to), rod, to, other)
  }

  if not never_touches(rod, to, other) { return }
  start = Fraction { top: 0, bottom: 1 }
  clear_at(rod, to, other, start)
  clear_at(rod, to, other, Fraction { top: 1, bottom: 1 })
  if stops_short(rod, rod.tip, other) and stops_short(rod, to, other) {
    // The whole swing stays on its own side of the other rod's line.
    prove separates(other.heading(), rod, to, other)
  } else if leans_over(rod, rod.tip, other) and leans_over(rod, to, other) {
    over_all_the_way(rod, to, other)
  } else if stops_short(rod, rod.tip, other) {
    around_the_tip(rod, to, other, rod.tip, to)
  } else {
    around_the_tip(rod, to, other, to, rod.tip)
  }
}
