// A grid of characters that holds text, and lines that are drawn in braille dots.

pub table Ink | color_code: Str {
  plain       | "0"
  water       | "34"
  human       | "32"
  computer    | "31"
  reach       | "1;33"
}

// A place on the canvas, counted in characters from the top left.
pub data Spot { x: Int, y: Int }

// A letter hides any dots in its cell.
data Cell { letter: Char?, dots: u8, ink: Ink }

pub type Canvas { rows: List<List<Cell>> }

// A braille character is two dots wide and four tall. These are its bits, by row and then column.
const dot_bits: [[u8; 2]; 4] = [[0x01, 0x08], [0x02, 0x10], [0x04, 0x20], [0x40, 0x80]]
const blank_braille: u32 = 0x2800

pub fn Canvas.new(width: Size, height: Size) -> Canvas {
  Canvas {
    rows: List.filled(height, List.filled(width, Cell { letter: none, dots: 0, ink: :plain })),
  }
}

pub fn Canvas.write(edit self, start: Spot, text: Str, ink: Ink) {
  for i, letter in text.char_list() { @rows[start.y][start.x + i] = Cell { letter, dots: 0, ink } }
}

pub fn Canvas.is_blank_at(self, spot: Spot) -> Bool { @rows[spot.y][spot.x].glyph() == ' ' }

// Draws a line between the middles of two cells.
pub fn Canvas.draw_line(edit self, from: Spot, to: Spot, ink: Ink) {
  across = (to.x - from.x) * 2
  down = (to.y - from.y) * 4
  steps = max(max(across.abs(), down.abs()), 1)
  for step in 0..steps {
    // Sampling the middle of each step keeps the line off the edges between dots.
    x = from.x * 2 + 1 + (across * (2 * step + 1)).floor_div(2 * steps)
    y = from.y * 4 + 2 + (down * (2 * step + 1)).floor_div(2 * steps)
    edit cell = @rows[y / 4][x / 2]
    if cell.letter is none {
      cell.dots |= dot_bits[y % 4][x % 2]
      cell.ink = ink
    }
  }
}

fn Cell.glyph(self) -> Char {
  if @letter is some(letter) { return letter }
  if @dots == 0 { return ' ' }
  Char.of(blank_braille + u32(@dots)) else panic("every braille pattern is a character")
}

pub fn Canvas.lines(self, has_color: Bool) -> List<Text> {
  @rows.map(row => {
    var line = "", ink = Ink.plain
    for cell in row {
      if has_color and cell.ink != ink {
        ink = cell.ink
        line.add("\u{1b}[0;{ink.color_code}m")
      }

      line.push_char(cell.glyph())
    }

    if ink != :plain { line.add("\u{1b}[0m") }
    copy line.trim_end()
  })
}
