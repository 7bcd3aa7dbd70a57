import ./helpers { at }

fn plain(command: Command) -> Typed { Typed { command } }

fn tried(command: Command) -> Typed { Typed { command, has_try: true } }

expect parse("2 e3") == plain(:move(:two, at("e3")))
expect parse(" 3\tK6 ") == plain(:move(:three, at("k6")))
expect parse("X c2") == plain(:move(:x, at("c2")))
expect parse("a1") == plain(:move(none, at("a1")))
expect parse(each("", " \t", "look", "LO ok")) == plain(:look)
expect parse(each("Help", "?")) == plain(:help)
expect parse(each("q", "Q", "quit ")) == plain(:quit)

expect parse(each("2", "e", "e0", "e7", "l1", "4 e3", "2 e33", "2 e3 e4", "é3", "2 e+3"))
  == plain(:unknown)

expect parse(each("try", " TRY ")) == tried(:look)
expect parse(each("try e3", "TryE3")) == tried(:move(none, at("e3")))
expect parse("hint") == plain(:hint)
expect parse("back") == plain(:back)
expect parse("keep") == plain(:keep)
expect parse("Drop") == plain(:drop)
expect parse(each("try 2", "try 2 e9", "try try e3", "try look", "try hint")) == tried(:unknown)
expect parse(each(" T ry (2) e3", "try quit", "trying", "t\u{a0}rY é")) == tried(:unknown)
expect parse(each("2 e3 try", "tyr 2 e3", "tr")) == plain(:unknown)

test "every move reads back" (farmer: Farmer, to: Square) {
  expect parse("try {farmer.label} {to.name()}") == tried(:move(farmer, to))
  expect parse("{farmer.label} {to.name()}") == plain(:move(farmer, to))
}

test "case and spaces don't matter" (farmer: Farmer?, to: Square, spaces: [Bool; 3]) {
  var line = ""
  for i, letter in "{farmer?.label else ""}{to.name()}".upper_ascii().char_list() {
    line.add(if spaces[i] { " {letter}" } else { "{letter}" })
  }

  expect parse(line) == plain(:move(farmer, to))
}

// Some keyboards and input methods type a no-break or an ideographic space, and pasted text has
// them.
test "every kind of space is a space" {
  for code in 0..=0x3000 {
    space = Char.of(u32(code)) else panic("surrogates start at 0xd800")
    if not space.is_space() { continue }
    expect parse("{space}2{space}e{space}3{space}") == plain(:move(:two, at("e3")))
    expect parse("quit{space}") == plain(:quit)
    expect parse("{space}") == plain(:look)
  }
}
