import ./helpers { move, played }

fn narrate(earlier: Str, last: Str) -> List<Text> {
  describe_move(played(earlier), move(last), played("{earlier} {last}"))
}

test "a move is told with whom it pins, frees or strands" {
  expect narrate("", "2e3") == ["Your 2 glides from e1 to e3, and plants 2 squares."]
  expect narrate("Xb1", "Xa2")
    == ["The computer's X glides from b1 to a2, and plants 1 square.", "  Your 1 is pinned!"]
  expect narrate("Xb1 Xa2", "Xc4")[1..] == ["  Your 1 is free again."]
  expect narrate("Xd1 Xb1 Xb2 Xd4 Xa4", "Xa2")[1..] == ["  Your 1 is stranded in the rice."]
}

test "the reach of each of the human's farmers" {
  expect describe_reach(Pond.new()) == [
    "(1) at a1 can reach a2 a3 b1 b2 c3",
    "(2) at e1 can reach c3 d1 d2 e2 e3 f1 f2 g3",
    "(3) at i1 can reach g3 h1 h2 i2 i3 j1 j2 k3",
  ]
  expect describe_reach(played("Xb1 Xa2"))[0] == "(1) at a1 is pinned"
  expect describe_reach(played("Xd1 Xb1 Xb2 Xd4 Xa4 Xa2"))[0] == "(1) at a1 is stranded"
}

expect describe_result(played("2e3")).ends_with("You win, 5 to 3!")
expect describe_result(played("Xc2")).ends_with("The computer wins, 4 to 3.")
expect describe_result(Pond.new()).ends_with("It's a draw, at 3 each.")
