import ./helpers { drawn_moves, move, played, ponds_along }
import ./start { starting_pond }

fn narrate(earlier: Str, last: Str) -> List<Text> {
  describe_move(played(earlier), move(last), played("{earlier} {last}"))
}

test "a move is told with whom it pins, frees or strands" {
  expect narrate("", "2e3") == ["Your 2 glides from e1 to e3, and plants 2 squares."]
  expect narrate("Xb1", "Xa2")
    == ["The computer's X glides from b1 to a2, and plants 1 square.", "  Your 1 is pinned!"]
  expect narrate("Xb1 Xa2", "Xc4")[1..] == ["  Your 1 is free again."]
  expect narrate("Xd1 Xb1 Xb2 Xd4 Xa4", "Xa2")[1..] == ["  Your 1 is stranded in the rice."]
}

test "the computer's farmers are announced as the player's are" {
  expect narrate("3j2", "3k2")[1..] == ["  The computer's Z is pinned!"]
  expect narrate("3j2 3k2", "3k5")[1..] == ["  The computer's Z is free again."]
  expect narrate("3i3 Xf4 3i6 3k4 3k5 3h2 3h5 Zk3 Xh6 3j3", "Xk6")[1..]
    == ["  The computer's X is stranded in the rice."]
}

test "a pinned farmer is announced again when its last bare square is planted" {
  yours = "3g3 3d3 3c4 3c5 3a5 3b4 3d6 3a6"
  expect played(yours).standing(:three) == :pinned
  expect narrate(yours, "1a4")[1..] == ["  Your 3 is stranded in the rice."]

  its = "1b1 2f1 2f3 1e4 1f4 1d2 2e2 1a5 2d1 1a4 1c4 1d4 1b2"
  expect played(its).standing(:x) == :pinned
  expect narrate(its, "1a3")[1..] == ["  The computer's X is stranded in the rice."]
}

test "one move can change the standing of farmers on both sides" {
  expect narrate("3j1 Yg2 Yj2 2h4 Xe3 Yk3 2i3", "Zk2")[1..]
    == ["  Your 3 is pinned!", "  The computer's Z is pinned!"]
}

test "in a whole game, each change of standing is told once, and nothing else is" (
  choices: [u8; 60],
) {
  moves = drawn_moves(choices)
  ponds = ponds_along(moves)
  for at, next in moves {
    (before, pond) = (ponds[at], ponds[at + 1])
    changed = Farmer.all.filter(farmer => pond.standing(farmer) != before.standing(farmer))
    expect describe_move(before, next, pond)[1..] == changed.map(farmer => {
      owner = if farmer is :one | :two | :three { "Your" } else { "The computer's" }
      match pond.standing(farmer) {
        :free => "  {owner} {farmer.label} is free again."
        :pinned => "  {owner} {farmer.label} is pinned!"
        :stranded => "  {owner} {farmer.label} is stranded in the rice."
      }
    })
  }
}

test "the reach of each of the human's farmers" {
  expect describe_reach(starting_pond(), :human) == [
    "(1) at a1 can reach a2 a3 b1 b2 c3",
    "(2) at e1 can reach c3 d1 d2 e2 e3 f1 f2 g3",
    "(3) at i1 can reach g3 h1 h2 i2 i3 j1 j2 k3",
  ]
  expect describe_reach(played("Xb1 Xa2"), :human)[0] == "(1) at a1 is pinned by X"
  expect describe_reach(played("Xd1 Xb1 Xb2 Xd4 Xa4 Xa2"), :human)[0] == "(1) at a1 is stranded"
}

test "the computer's reach is listed as if it moved next, even under the first move's limit" {
  expect describe_reach(starting_pond(), :computer) == [
    "[X] at c1 can reach a3 b1 b2 c2 c3 d1 d2 e3",
    "[Y] at g1 can reach e3 f1 f2 g2 g3 h1 h2 i3",
    "[Z] at k1 can reach i3 j1 j2 k2 k3",
  ]
  expect describe_reach(played("3j2 3k2"), :computer)[2] == "[Z] at k1 is pinned by 3"
}

test "a pin names each rod that bars a move, on either side, in the screen's order" {
  expect describe_reach(played("2d1 Zh4 2a4 Yd4 1a3 Xb2"), :human)[0]
    == "(1) at a3 is pinned by X, 2"

  expect describe_reach(played("3k3 Xf4 2h4 Yj4 1d4 Xg4 3k6 Yj6 2i5 Xi6"), :human)[1..]
    == ["(2) at i5 is pinned by X, Y", "(3) at k6 is pinned by X, 2, Y"]
}

expect describe_result(played("2e3")).ends_with("You win, 5 to 3!")
expect describe_result(played("Xc2")).ends_with("The computer wins, 4 to 3.")
expect describe_result(starting_pond()).ends_with("It's a draw, at 3 each.")
