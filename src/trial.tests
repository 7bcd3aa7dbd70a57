import ./game { Game, OutOfTurn }
import ./helpers { drawn_moves, move }
import ./pond { Side }
import ./start { starting_pond }

const any_rng = random.new(0)

fn tried(moves: Str) -> Trial {
  var trial = Trial.new(Game.new(:human, starting_pond()).position, any_rng)
  for word in moves.words() { trial.play(move(word)) }
  trial
}

// Generators have no `==`, so they're compared by the number that they'd give next.
fn next_number(take rng: random.Rng) -> u64 { rng.next() }

fn Trial.history(self) -> (List<Position>, List<u64>, List<Move>) {
  states = [@first] + @steps.map(step => step.after)
  (states.map(state => state.position), states.map(state => next_number(state.rng)), @moves())
}

test "the sides take turns" {
  var trial = tried("2e3")
  expect trial.play(move("2e4")) fails OutOfTurn {}
  trial.play(move("Xc4"))
  expect trial.position().turn == :human
}

test "taking back the first move brings back its limit" {
  var trial = tried("2e3")
  expect trial.take_back()
  expect trial.play(move("2e4")) fails :too_far(2)
  expect not trial.take_back()
  expect trial.history() == tried("").history()
}

test "the moves to keep are the player's, up to the computer's first" {
  expect tried("").moves_to_keep().is_empty()
  expect tried(each("2e3", "2e3 Yg3", "2e3 Yg3 3k3")).moves_to_keep() == [move("2e3")]
}

test "only a hint for the computer uses up random numbers" {
  var trial = tried("2e3 Xc4")
  expect trial.play_hint(:easy)?.farmer.side == :human
  expect next_number(trial.rng()) == next_number(any_rng)
  expect trial.play_hint(:easy)?.farmer.side == :computer
  expect next_number(trial.rng()) != next_number(any_rng)
}

test "a trial goes as a real game does to its end, and can be taken back all the way" (
  first: Side,
  choices: [u8; 60],
) {
  var game = Game.new(first, starting_pond())
  var trial = Trial.new(game.position, any_rng)
  var earlier = List<Trial>()
  for at, next in drawn_moves(choices, first) {
    rng = random.new(choices[at])
    earlier.push(trial)
    game.play(next)
    trial.add_step(next, rng)
    expect trial.position() == game.position
    expect next_number(trial.rng()) == next_number(rng)
  }

  for was in earlier.reversed() {
    expect trial.take_back() and trial.history() == was.history()
  }

  expect not trial.take_back()
}
