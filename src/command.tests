import ./helpers { at }

expect parse("2 e3") == :move(:two, at("e3"))
expect parse(" 3\tK6 ") == :move(:three, at("k6"))
expect parse("X c2") == :move(:x, at("c2"))
expect parse("a1") == :move(none, at("a1"))
expect parse(each("", " \t", "look", "LO ok")) == :look
expect parse(each("Help", "?")) == :help
expect parse(each("q", "Q", "quit ")) == :quit
expect parse(each("2", "e", "e0", "e7", "l1", "4 e3", "2 e33", "2 e3 e4", "é3", "2 e+3")) is none

expect parse(each("try", " TRY ")) == :trial
expect parse(each("try e3", "TryE3")) == :try_move(none, at("e3"))
expect parse("hint") == :hint
expect parse("back") == :back
expect parse("keep") == :keep
expect parse("Drop") == :drop
expect parse(each("try 2", "try 2 e9", "try try e3", "try look", "try hint")) == :bad_try
expect parse(each(" T ry (2) e3", "try quit", "trying", "t\u{a0}rY é")) == :bad_try
expect parse(each("2 e3 try", "tyr 2 e3", "tr")) is none

test "every move reads back" (farmer: Farmer, to: Square) {
  expect parse("try {farmer.label} {to.name()}") == :try_move(farmer, to)
  expect parse("{farmer.label} {to.name()}") == :move(farmer, to)
}

test "case and spaces don't matter" (farmer: Farmer?, to: Square, spaces: [Bool; 3]) {
  var line = ""
  for i, letter in "{farmer?.label else ""}{to.name()}".upper_ascii().char_list() {
    line.add(if spaces[i] { " {letter}" } else { "{letter}" })
  }

  expect parse(line) == :move(farmer, to)
}

// Some keyboards and input methods type a no-break or an ideographic space, and pasted text has
// them.
test "every kind of space is a space" {
  for code in 0..=0x3000 {
    space = Char.of(u32(code)) else panic("surrogates start at 0xd800")
    if not space.is_space() { continue }
    expect parse("{space}2{space}e{space}3{space}") == :move(:two, at("e3"))
    expect parse("quit{space}") == :quit
    expect parse("{space}") == :look
  }
}

expect parse(each("2\u{a0}e3", "2\u{3000}e3")) == :move(:two, at("e3"))
