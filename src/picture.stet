// Draws the pond as the audience would see it from above, with the screen at the bottom.
import ./canvas { Canvas, Ink, Spot }
import ./geometry { Column, Rod, Square, all_squares, column_count, column_letter, row_count }
import ./pond { Farmer, Move, Pond, Side }

const square_width = 5
const square_height = 2
const left_margin = 4
const pond_width = left_margin + column_count * square_width - 2
const key_width = 20

// Row 0 is the screen.
fn spot(column: Column, row: Int) -> Spot {
  Spot { x: left_margin + column * square_width, y: 1 + (row_count - row) * square_height }
}

table ink_of(side: Side) -> Ink {
  :human    => :human
  :computer => :computer
}

table rice_mark(side: Side) -> Str {
  :human    => "ψ"
  :computer => "#"
}

pub fn puppet_mark(farmer: Farmer) -> Text {
  if farmer.side == :human { "({farmer.label})" } else { "[{farmer.label}]" }
}

// A square shows its puppet, or else its rice, or else which of `side`'s farmers can reach it.
fn square_mark(pond: Pond, side: Side, square: Square) -> (Text, Ink)? {
  if Farmer.all.first_where(each => pond.rod(each).tip == square) is some(farmer) {
    return (puppet_mark(farmer), ink_of(farmer.side))
  }

  if pond.planter(square) is some(planter) { return (rice_mark(planter), ink_of(planter)) }
  reachers =
    Farmer.all.filter(farmer => farmer.side == side and pond.can_reach(Move { farmer, to: square }))
  if reachers.is_empty() { return none }
  (reachers.map(farmer => farmer.label).join(""), :reach)
}

fn draw_edges(edit canvas: Canvas) {
  for column in 0..column_count {
    canvas.write(Spot { x: spot(column, 0).x, y: 0 }, "{column_letter(column)}", :plain)
  }

  for row in 1..=row_count {
    canvas.write(Spot { x: 0, y: spot(0, row).y }, "{row}", :plain)
  }

  canvas.write(Spot { x: 2, y: spot(0, 0).y }, "═".repeat(pond_width - 2), :plain)
  for farmer in Farmer.all {
    canvas.write(spot(farmer.pivot, 0), farmer.label, ink_of(farmer.side))
  }
}

fn draw_key(edit canvas: Canvas, pond: Pond, side: Side) {
  x = pond_width + 3
  canvas.write(Spot { x, y: 1 }, "{rice_mark(:human)} your rice: {pond.score(:human)}", :human)
  canvas.write(
    Spot { x, y: 2 },
    "{rice_mark(:computer)} its rice:  {pond.score(:computer)}",
    :computer,
  )
  example: Farmer = if side == :human { :two } else { :y }
  canvas.write(Spot { x, y: 4 }, "{example.label} in reach of {puppet_mark(example)}", :reach)
  canvas.write(Spot { x, y: 5 }, "· out of reach", :water)
  canvas.write(Spot { x, y: spot(0, 0).y }, "the screen", :plain)
}

fn draw_rod(edit canvas: Canvas, rod: Rod, side: Side) {
  canvas.draw_line(spot(rod.pivot, 0), spot(rod.tip.column, rod.tip.row), ink_of(side))
}

// Marks the squares that are in reach of `side`.
pub fn draw(pond: Pond, side: Side, has_color: Bool) -> List<Text> {
  var canvas = Canvas.new(pond_width + key_width, spot(0, 0).y + 1)
  draw_edges(edit canvas)
  draw_key(edit canvas, pond, side)
  for square in all_squares {
    (mark, ink) = square_mark(pond, side, square) else continue
    center = spot(square.column, square.row)
    canvas.write(Spot { x: center.x - mark.char_count() / 2, y: center.y }, mark, ink)
  }

  for farmer in Farmer.all { draw_rod(edit canvas, pond.rod(farmer), farmer.side) }

  // Open water comes last, so that it doesn't break up the rods.
  for square in all_squares {
    center = spot(square.column, square.row)
    if canvas.is_blank_at(center) { canvas.write(center, "·", :water) }
  }

  canvas.lines(has_color)
}
