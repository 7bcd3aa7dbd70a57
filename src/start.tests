import random
import ./helpers { at, move, placed }

test "the pond starts level" {
  pond = starting_pond()
  expect pond.score(:human) == 3 and pond.score(:computer) == 3
  expect pond.rod(:y) == Rod { pivot: 6, tip: at("g1") }
  expect pond.planter(at("g1")) == :computer
  expect pond.moves(:human).size == pond.moves(:computer).size
}

test "a farmer that's put on a square has planted just that square" {
  pond = starting_pond(placed("2h6 Xe1"))
  expect pond.rod(:two) == Rod { pivot: 4, tip: at("h6") }
  expect pond.planter(at("h6")) == :human and pond.planter(at("e1")) == :computer
  expect pond.planter(at("c1")) is none
  expect pond.score(:human) == 3 and pond.score(:computer) == 3
  expect pond.refusal(move("2h3")) == :too_far(2)
}

test "a start is refused if rods cross or touch, even those of farmers that it doesn't name" {
  expect starting_pond(placed("2e3 Xe3")) fails :same_square(:x, :two, _)
  expect starting_pond(placed("3k1")) fails :same_square(:three, :z, _)
  expect starting_pond(placed("Xe2 2c2")) fails :rods_touch(:x, :two)
  expect starting_pond(placed("1e2")) fails :rods_touch(:one, :x)
  expect starting_pond(placed("1k1")) fails :rods_touch(:one, :x)
}

expect requested_pond([]) == starting_pond()
expect requested_pond(["1a1,Xc1,2e1,Yg1,3i1,Zk1"]) == starting_pond()

expect requested_pond([each("2e3,Xc4", "xC4,2E3", " 2 e 3\t,\u{a0}X\nc4 ")])
  == starting_pond(placed("2e3 Xc4"))

expect requested_pond(["2e3", "Xc4"]) == starting_pond(placed("2e3 Xc4"))

expect requested_pond([each("", " \t")]) fails :empty
expect requested_pond(["2e3", ""]) fails :empty
expect requested_pond([each(",", "2e3,", ",2e3", "2e3, ,Xc4")]) fails :bad_item("")

expect requested_pond([
  each("e3", "2", "4e3", "2e0", "2e7", "2l1", "2e3 Xc4", "try 2e3"),
]) fails :bad_item(_)

expect requested_pond([each("Xc2,Xc3", "Xc2,2e3,xc2")]) fails :named_twice(:x)
expect requested_pond(["2e3", "2e4"]) fails :named_twice(:two)

test "a farmer can start on another's usual square, or behind it, only if that one is elsewhere" {
  expect requested_pond(["1c1"]) fails :clash(:same_square(:one, :x, _))
  expect requested_pond(["1e2"]) fails :clash(:rods_touch(:one, :x))
  expect requested_pond([each("1c1,Xd1", "Xd1,1c1")]) == starting_pond(placed("1c1 Xd1"))
  expect requested_pond([each("1e2,Xd1", "Xd1,1e2")]) == starting_pond(placed("1e2 Xd1"))
}

test "every list reads back, in any order" (squares: [Square?; 6], seed: u8) {
  var items = List<Text>(), start = Start(), rng = random.new(seed)
  for i, farmer in Farmer.all {
    square = squares[i] else continue
    items.push("{farmer.label}{square.name()}")
    start[farmer] = square
  }

  rng.shuffle(edit items)
  expect parse(items) == start
}
