import ./helpers { played, wander }

test "the picture shows rods, rice and reach" {
  expect draw(played("2e3 Yg4 2b6 Xb2 3k3 Yf5 3k6"), :human, false) == [
    "    a    b    c    d    e    f    g    h    i    j    k",
    "6   2   (2)   2    2    2    ·    ·    3    3    3   (3)    ψ your rice: 13",
    "          ⠱⡀                                         ⡸      # its rice:  8",
    "5   2    2 ⠘⡄ ψ    ·    ·   [Y]   ·    ·    ·    3  ⢰⠁ψ",
    "            ⠈⢆               ⠘⡄                    ⢠⠃       2 in reach of (2)",
    "4   1    2    ⢣    ψ    ·    ·⢣   #    ·    3    ·⢀⠇  ψ     · out of reach",
    "               ⠱⡀             ⠘⡄                  ⡎",
    "3   1    2    · ⠘⡄ ·    ψ    · ⢣  #    3    ·    ⡜    ψ",
    "                 ⠈⢆            ⠘⡄               ⡸",
    "2   1   [X]   ·    ⢣    ψ    ·  ⢣ #    ·    ·  ⢰⠁ψ    ·",
    "          ⠱⡀        ⠱⡀          ⠘⡄            ⢠⠃",
    "1  (1)   1 ⠘⡄ #    · ⠘⡄ ψ    ·   ⢣#    ·    ψ⢀⠇  ·   [Z]",
    "    ⢸       ⠈⢆        ⠈⢆         ⠘⡄          ⡎        ⢸",
    "  ══1═════════X═════════2═════════Y═════════3═════════Z══   the screen",
  ]
}

test "each square is marked with its puppet, its rice, or just the farmers that can move to it" (
  choices: List<u8>,
  side: Side,
) {
  pond = wander(choices)
  lines = draw(pond, side, false)
  expect lines[4].ends_with(
    if side == :human { " 2 in reach of (2)" } else { " Y in reach of [Y]" }
  )
  for square in all_squares {
    around = lines[13 - 2 * square.row].pad_end(80)
      .char_list()[3 + 5 * square.column..6 + 5 * square.column]
    shown = around.filter(c => Int(c) < 0x2800 and c is not ' ' | '·').map(c => "{c}").join("")
    var expected = match pond.planter(square) {
      some(:human) => "ψ"
      some(:computer) => "#"
      none => ""
    }

    for farmer in Farmer.all {
      var scratch = copy pond
      is_playable = {
        scratch.play(Move { farmer, to: square })
        true
      } catch _ {
        false
      }

      if farmer.side == side and is_playable { expected.add(farmer.label) }
      if pond.rod(farmer).tip == square { expected = puppet_mark(farmer) }
    }

    expect shown == expected
  }
}

test "color changes nothing else, and ends with its line" (choices: List<u8>) {
  pond = wander(choices)
  plain = draw(pond, :human, false)
  for i, line in draw(pond, :human, true) {
    var bare = copy line, last_code = "0m"
    for ink in Ink.all { bare = bare.replace("\u{1b}[0;{ink.color_code}m", "") }
    expect bare.replace("\u{1b}[0m", "").trim_end() == plain[i]
    if line.cut_last('\u{1b}') is (_, some(rest)) {
      last_code = rest.trim_prefix("[").trim_prefix("0;")
    }

    expect last_code.starts_with("0m")
    expect plain[i].char_count() < 80
  }
}

// The tests below read the printed picture back, and use none of the drawing code to do it.

// A character on the screen, and the color that a terminal would show it in.
data Glyph { char: Char, color: Text }

const side_colors: [Str; 2] = ["32", "31"]

fn read_glyphs(line: Str) -> List<Glyph> {
  var glyphs = List<Glyph>()
  for i, run in line.split('\u{1b}').list() {
    (code, rest) = if i == 0 { ("", run) } else { run.cut('m') }
    text = rest else panic("a color code has no end")
    for char in text.chars { glyphs.push(Glyph { char, color: code.trim_prefix("[0;") }) }
  }

  glyphs.grow_to(80, Glyph { char: ' ', color: "" })
  glyphs
}

// A braille dot, counted from the top left. A character is two dots wide and four tall.
data Dot { x: Int, y: Int }

// Unicode numbers a character's dots down the left, down the right, and then along the bottom.
const braille_order: [(Int, Int); 8] = [
  (0, 0),
  (0, 1),
  (0, 2),
  (1, 0),
  (1, 1),
  (1, 2),
  (0, 3),
  (1, 3),
]

fn dots_of(char: Char, x: Int, y: Int) -> List<Dot> {
  var dots = List<Dot>()
  if char is not '\u{2800}'..='\u{28ff}' { return dots }
  for bit, (right, down) in braille_order {
    if ((Int(char) >> bit) & 1) == 1 { dots.push(Dot { x: 2 * x + right, y: 4 * y + down }) }
  }

  dots
}

// For each row of dots that a steep rod passes, or each column that a shallow one does, lists the
// dots whose middles are within half a dot of it. There are two if it runs just between them.
fn course_of(rod: Rod) -> List<List<Dot>> {
  // These count half dots, so that the middles of characters and of dots are all whole numbers.
  (x0, y0) = (18 + 20 * rod.pivot, 108)
  (wide, tall) = (20 * (rod.tip.column - rod.pivot), 16 * rod.tip.row)
  is_steep = tall >= wide.abs()
  length = max(tall, wide.abs())
  var course = List<List<Dot>>()
  for along in 1..length by 2 {
    x = (x0 + wide * along / length) / 2
    y = (y0 - tall * along / length) / 2
    nearby = [-1, 0, 1].map(shift => if is_steep {
      Dot { x: x + shift, y }
    } else {
      Dot { x, y: y + shift }
    })

    course.push(
      nearby.filter(
        dot => ((2 * dot.x + 1 - x0) * tall + (2 * dot.y + 1 - y0) * wide).abs() <= length
      )
    )
  }

  course
}

// A rod may pass behind the screen, or what's shown on a square, but not behind open water.
fn is_behind_a_mark(glyphs: [List<Glyph>], dot: Dot) -> Bool {
  (x, y) = (dot.x / 2, dot.y / 4)
  is_on_a_square = y % 2 == 1 and x % 5 is 3 | 4 | 0
  (y == 13 or is_on_a_square) and glyphs[y][x].char is not ' ' | '·' | '\u{2800}'..='\u{28ff}'
}

// Each rod runs unbroken from its pivot to its puppet, in its side's color, and there are no other
// dots.
fn expect_rods(lines: [Text], rods: [(Rod, Side)]) {
  glyphs = lines.map(line => read_glyphs(line))
  var drawn = Set<Dot>(), allowed = Set<(Dot, Text)>(), on_course = Set<Dot>()
  for (rod, side) in rods {
    for dot in course_of(rod).flat_map(dots => copy dots) {
      on_course.add(dot)
      allowed.add((dot, side_colors[Int(side)]))
    }
  }

  for y, row in glyphs {
    for x, glyph in row {
      dots = dots_of(glyph.char, x, y)
      expect dots.all(dot => on_course.has(dot))

      // Where two rods share a character, it can only have the color of one.
      expect dots.is_empty() or dots.any(dot => allowed.has((dot, glyph.color)))
      drawn.extend(dots)
    }
  }

  for (rod, _) in rods {
    for dots in course_of(rod) {
      expect dots.any(dot => drawn.has(dot) or is_behind_a_mark(glyphs, dot))
    }
  }
}

test "every rod that there could be is drawn from its pivot to its puppet" {
  farmer = each(Farmer.all)
  for tip in all_squares {
    rod = Rod { pivot: farmer.pivot, tip }
    var canvas = Canvas.new(80, 14)
    draw_rod(edit canvas, rod, farmer.side)
    expect_rods(canvas.lines(true), [(rod, farmer.side)])
  }
}

test "the six rods and the score are shown as they are, all through a game" (choices: [u8; 40]) {
  for length in 0..=choices.size by 4 {
    pond = wander(choices[..length])
    expect_rods(draw(pond, :human, true), Farmer.all.map(farmer => (pond.rod(farmer), farmer.side)))

    lines = draw(pond, :human, false)
    yours = all_squares.count(square => pond.planter(square) == :human)
    its = all_squares.count(square => pond.planter(square) == :computer)
    expect lines[1].ends_with(" ψ your rice: {yours}")
    expect lines[2].ends_with(" # its rice:  {its}")
    expect lines[13] == "  ══1═════════X═════════2═════════Y═════════3═════════Z══   the screen"
  }
}

test "rice and puppets are in their side's color" (choices: List<u8>) {
  pond = wander(choices)
  glyphs = draw(pond, :human, true).map(line => read_glyphs(line))
  for square in all_squares {
    standing_here = Farmer.all.first_where(farmer => pond.rod(farmer).tip == square)
    side = (standing_here?.side else pond.planter(square)) else continue
    expect glyphs[13 - 2 * square.row][4 + 5 * square.column].color == side_colors[Int(side)]
  }
}
