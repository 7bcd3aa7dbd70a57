import ./geometry { square_count }
import ./helpers { move }

test "the sides take turns" {
  var game = Game.new(:human)
  expect game.play(move("Xc2")) fails OutOfTurn {}
  game.play(move("2e3"))
  expect game.turn == :computer
  expect game.play(move("2e4")) fails OutOfTurn {}
  expect Game.new(:computer).turn == :computer
}

test "any game ends, and a side only moves twice if its rival is stuck" (
  first: Side,
  choices: [u8; 60],
) {
  var game = Game.new(first)
  for choice in choices {
    side = game.turn else break
    moves = game.pond.moves(side)
    game.play(moves[Int(choice) % moves.size])
    expect (game.turn == side.rival()) == not game.pond.moves(side.rival()).is_empty()
  }

  expect game.turn is none
  expect game.pond.moves(:human).is_empty() and game.pond.moves(:computer).is_empty()
  expect game.pond.score(:human) + game.pond.score(:computer) <= square_count
}
