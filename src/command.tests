import ./helpers { at }

expect parse("2 e3") == :move(:two, at("e3"))
expect parse(" 3\tK6 ") == :move(:three, at("k6"))
expect parse("X c2") == :move(:x, at("c2"))
expect parse("a1") == :move(none, at("a1"))
expect parse("") == :look
expect parse("Help") == :help
expect parse("q") == :quit
expect parse(each("2", "e", "e0", "e7", "l1", "4 e3", "2 e33", "2 e3 e4", "é3", "2 e+3")) is none

test "every move reads back" (farmer: Farmer, to: Square) {
  expect parse("{farmer.label} {to.name()}") == :move(farmer, to)
}
