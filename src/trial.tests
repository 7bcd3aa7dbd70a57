import ./game { Game, OutOfTurn }
import ./helpers { move }
import ./pond { Pond, Side }

fn tried(moves: Str) -> Trial {
  var trial = Trial.new(Game.new(:human, Pond.new()).position)
  for word in moves.words() { trial.play(move(word)) }
  trial
}

test "the sides take turns" {
  var trial = tried("2e3")
  expect trial.play(move("2e4")) fails OutOfTurn {}
  trial.play(move("Xc4"))
  expect trial.position().turn == :human
}

test "taking back the first move brings back its limit" {
  var trial = tried("2e3")
  expect trial.take_back()
  expect trial.play(move("2e4")) fails :too_far(2)
  expect not trial.take_back()
  expect trial == tried("")
}

test "the moves to keep are the player's, up to the computer's first" {
  expect tried("").moves_to_keep().is_empty()
  expect tried(each("2e3", "2e3 Yg3", "2e3 Yg3 3k3")).moves_to_keep() == [move("2e3")]
}

test "a trial goes as a real game does to its end, and can be taken back all the way" (
  first: Side,
  choices: [u8; 60],
) {
  var game = Game.new(first, Pond.new()), trial = Trial.new(game.position), earlier = List<Trial>()
  for choice in choices {
    side = game.position.turn else break
    moves = game.position.pond.moves(side)
    next = moves[Int(choice) % moves.size]
    earlier.push(trial)
    game.play(next)
    trial.play(next)
    expect trial.position() == game.position
  }

  for was in earlier.reversed() { expect trial.take_back() and trial == was }
  expect not trial.take_back()
}
