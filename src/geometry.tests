fn rod(pivot: Column, column: Column, row: Row) -> Rod {
  Rod { pivot, tip: Square { column, row } }
}

test "a rod swings over a short neighbor, but not through a long one" {
  expect rod(2, 2, 4).clears(Square { column: 5, row: 4 }, rod(4, 4, 1))
  expect not rod(2, 2, 4).clears(Square { column: 5, row: 4 }, rod(4, 4, 6))
}

test "a graze counts as a touch" {
  // The rod would come to rest on the other's puppet.
  expect not rod(2, 2, 4).clears(Square { column: 6, row: 4 }, rod(4, 4, 2))
  expect rod(2, 2, 4).clears(Square { column: 5, row: 4 }, rod(4, 4, 2))
}

test "a swing is blocked by what's only in its way halfway" {
  other = rod(4, 4, 3)
  expect rod(2, 3, 1).clears(Square { column: 3, row: 1 }, other)
  expect not rod(2, 3, 1).clears(Square { column: 5, row: 5 }, other)
  expect rod(2, 5, 5).clears(Square { column: 5, row: 5 }, other)
}

// The model works another way: a rod meets a triangle if it meets a side, or ends inside it.
data Point { x: Int, y: Int }

fn turn(a: Point, b: Point, c: Point) -> Int {
  ((b.x - a.x) * (c.y - a.y) - (b.y - a.y) * (c.x - a.x)).sign()
}

fn lies_on(p: Point, a: Point, b: Point) -> Bool {
  turn(a, b, p) == 0 and (p.x - a.x) * (p.x - b.x) + (p.y - a.y) * (p.y - b.y) <= 0
}

fn segments_meet(a: Point, b: Point, c: Point, d: Point) -> Bool {
  (turn(a, b, c) * turn(a, b, d) < 0 and turn(c, d, a) * turn(c, d, b) < 0)
    or lies_on(a, c, d)
    or lies_on(b, c, d)
    or lies_on(c, a, b)
    or lies_on(d, a, b)
}

fn model_clears(moving: Rod, to: Square, other: Rod) -> Bool {
  a = Point { x: moving.pivot, y: 0 }
  b = Point { x: moving.tip.column, y: moving.tip.row }
  c = Point { x: to.column, y: to.row }
  d = Point { x: other.pivot, y: 0 }
  e = Point { x: other.tip.column, y: other.tip.row }
  is_inside = (turn(a, b, e) + turn(b, c, e) + turn(c, a, e)).abs() == 3
  not (is_inside
    or segments_meet(a, b, d, e)
    or segments_meet(b, c, d, e)
    or segments_meet(c, a, d, e))
}

test "every swing past every rod agrees with the model" {
  set_time_limit(120s)
  pivot = each(0..column_count)
  for other_pivot in 0..column_count {
    if other_pivot == pivot { continue }
    for from in all_squares {
      for to in all_squares {
        moving = Rod { pivot, tip: from }
        disputed = all_squares.first_where(tip => {
          other = Rod { pivot: other_pivot, tip }
          moving.clears(to, other) != model_clears(moving, to, other)
        })

        expect disputed is none
      }
    }
  }
}
