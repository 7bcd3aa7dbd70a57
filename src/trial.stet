// A copy of the game in which the player moves both sides, and can take moves back.
//
// A trial carries a copy of the computer's random numbers, so that hints come true. As in the real
// game, only the computer's own choices use them up, so each hint for it draws on just the numbers
// that its real move would.
import random
import ./game { Position, allows_all }
import ./opponent { Level }
import ./pond { Move }

// How a trial stands between moves. `rng` is the computer's random numbers.
data State { position: Position, rng: random.Rng }

// A tried move, and what it led to.
data Step { move: Move, after: State }

pub type Trial { first: State, steps: List<Step> }
  // Each move is one that the real game would allow there, and has the result that it would have.
  claim every at, step in @steps {
    before = state_after(@first, @steps[..at]).position
    before.allows(step.move) and step.after.position == before.after(step.move)
  }

  claim every method { @first == old @first }

fn state_after(first: State, steps: [Step]) -> State { steps.last()?.after else first }

pub fn Trial.new(start: Position, rng: random.Rng) -> Trial {
  claim result.start() == start and result.position() == start and result.moves().is_empty()
  claim result.rng() == rng

  Trial { first: State { position: start, rng }, steps: [] }
}

pub fn Trial.start(self) -> Position { @first.position }

pub fn Trial.position(self) -> Position { state_after(@first, @steps).position }

pub fn Trial.rng(self) -> random.Rng { state_after(@first, @steps).rng }

pub fn Trial.moves(self) -> List<Move> { @steps.map(step => step.move) }

pub fn Trial.move_count(self) -> Int { @steps.size }

// `rng` is the computer's random numbers, as this move leaves them.
fn Trial.add_step(edit self, move: Move, rng: random.Rng) {
  claim succeeds == (old self).position().allows(move)
  claim if fails { self == old self }
  claim if succeeds {
    position = (old self).position().after(move)
    @steps == old @steps + [Step { move, after: State { position, rng } }]
  }

  @steps.push(Step { move, after: State { position: @position().after(move), rng } })
}

// Tries a move that the player chose, for either side. It uses up no random numbers.
pub fn Trial.play(edit self, move: Move) {
  claim succeeds == (old self).position().allows(move)
  claim if fails { self == old self }
  claim if succeeds {
    @position() == (old self).position().after(move) and @moves() == (old self).moves() + [move]
  }

  claim identical(@rng(), (old self).rng())

  @add_step(move, @rng())
}

// Tries the computer's choice for the side that's due, and returns it. Returns none if nobody can
// move.
pub fn Trial.play_hint(edit self, level: Level) -> Move? {
  // A hint is the move that the computer's search chose, for the trial's pond.
  claim before Trial.add_step(tried, move, _) {
    last opponent.choose(tried.position().pond) returned some(chosen) and chosen == move
  }

  claim Trial.add_step never failed

  // It draws on the trial's random numbers, and uses up just those that a real move would.
  claim before opponent.choose(_, _, _, drawn) { identical(drawn, (old self).rng()) }
  claim if (old self).position().turn == :computer {
    last opponent.choose(rng: left) returned _ and identical(@rng(), left)
  } else {
    identical(@rng(), (old self).rng())
  }

  side = try @position().turn
  var rng = @rng()
  move = opponent.choose_in_turn(@position().pond, side, level, edit rng)
  @add_step(move, if side == :computer { rng } else { @rng() }) catch _ {
    panic("the search only chooses legal moves")
  }

  move
}

// Returns false if there's no move to take back.
pub fn Trial.take_back(edit self) -> Bool {
  claim result == not (old @steps).is_empty()
  claim result or self == old self

  // All is as it was before the last move.
  claim if result { @steps == (old @steps)[..(old @steps).size - 1] }

  @steps.pop() is not none
}

// The player's moves that come before the computer's first.
pub fn Trial.moves_to_keep(self) -> List<Move> {
  claim result.size <= @moves().size and result == @moves()[..result.size]
  claim every move in result { move.farmer.side == :human }
  claim result.size == @moves().size or @moves()[result.size].farmer.side == :computer
  claim allows_all(@start(), result)

  moves = @moves()
  count = moves.find_where(move => move.farmer.side == :computer) else moves.size
  proof can_be_replayed(self, 0, count)
  moves[..count]
}

proof fn can_be_replayed(trial: Trial, from: Int, to: Int) {
  require 0 <= from <= to <= trial.steps.size
  decreases to - from
  claim allows_all(state_after(trial.first, trial.steps[..from]).position, trial.moves()[from..to])

  if from < to { can_be_replayed(trial, from + 1, to) }
}
