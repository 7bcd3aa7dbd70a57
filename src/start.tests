import random
import ./geometry { Square }
import ./helpers { placed }

expect first_pond([]) == Pond.new()
expect first_pond(["1a1,Xc1,2e1,Yg1,3i1,Zk1"]) == Pond.new()

expect first_pond([each("2e3,Xc4", "xC4,2E3", " 2 e 3\t,\u{a0}X\nc4 ")])
  == Pond.new(placed("2e3 Xc4"))

expect first_pond(["2e3", "Xc4"]) == Pond.new(placed("2e3 Xc4"))

expect first_pond([each("", " \t")]) fails :empty
expect first_pond(["2e3", ""]) fails :empty
expect first_pond([each(",", "2e3,", ",2e3", "2e3, ,Xc4")]) fails :bad_item("")

expect first_pond([
  each("e3", "2", "4e3", "2e0", "2e7", "2l1", "2e3 Xc4", "try 2e3"),
]) fails :bad_item(_)

expect first_pond([each("Xc2,Xc3", "Xc2,2e3,xc2")]) fails :named_twice(:x)
expect first_pond(["2e3", "2e4"]) fails :named_twice(:two)

test "a farmer can start on another's usual square, or behind it, only if that one is elsewhere" {
  expect first_pond(["1c1"]) fails :clash(:same_square(:one, :x, _))
  expect first_pond(["1e2"]) fails :clash(:rods_touch(:one, :x))
  expect first_pond([each("1c1,Xd1", "Xd1,1c1")]) == Pond.new(placed("1c1 Xd1"))
  expect first_pond([each("1e2,Xd1", "Xd1,1e2")]) == Pond.new(placed("1e2 Xd1"))
}

test "every list reads back, in any order" (squares: [Square?; 6], seed: u8) {
  var items = List<Text>(), start = Start(), rng = random.new(seed)
  for at, farmer in Farmer.all {
    square = squares[at] else continue
    items.push("{farmer.label}{square.name()}")
    start[farmer] = square
  }

  rng.shuffle(edit items)
  expect parse(items) == start
}
