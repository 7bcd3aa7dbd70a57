import ./geometry { square_count }
import ./helpers { drawn_moves, move, placed }
import ./start { starting_pond }

test "the sides take turns" {
  var game = Game.new(:human, starting_pond())
  expect game.play(move("Xc2")) fails OutOfTurn {}
  game.play(move("2e3"))
  expect game.position.turn == :computer
  expect game.play(move("2e4")) fails OutOfTurn {}
  expect Game.new(:computer, starting_pond()).position.turn == :computer
}

test "an opener with no move is passed over, and its rival gets the short move" {
  var game = Game.new(:computer, starting_pond(placed("1f1 Xg1 2k2 Yi1 3j1")))
  expect game.position.turn == :human
  expect game.play(move("1f4")) fails :too_far(2)
}

test "any game ends, and a side only moves twice if its rival is stuck" (
  first: Side,
  choices: [u8; 60],
) {
  var game = Game.new(first, starting_pond())
  for next in drawn_moves(choices, first) {
    side = next.farmer.side
    game.play(next)
    expect (game.position.turn == side.rival())
      == not game.position.pond.moves(side.rival()).is_empty()
  }

  expect game.position.turn is none
  expect game.position.pond.moves(:human).is_empty()
    and game.position.pond.moves(:computer).is_empty()
  expect game.position.pond.score(:human) + game.position.pond.score(:computer) <= square_count
}
