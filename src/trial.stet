// A copy of the game in which the player moves both sides, and can take moves back.
import random
import ./game { Position, allows_all }
import ./pond { Move }

// How a trial stands between moves. `rng` is the computer's random numbers.
data State { position: Position, rng: random.Rng }

// A tried move, and what it led to.
data Step { move: Move, after: State }

pub type Trial { first: State, steps: List<Step> }
  // Each move is one that the real game would allow there, and has the result that it would have.
  claim every at, step in @steps {
    before = state_after(@first, @steps[..at]).position
    before.allows(step.move) and step.after.position == before.after(step.move)
  }

  claim every method { @first == old @first }

fn state_after(first: State, steps: [Step]) -> State { steps.last()?.after else first }

pub fn Trial.new(start: Position, rng: random.Rng) -> Trial {
  claim result.start() == start and result.position() == start and result.moves().is_empty()
  claim result.rng() == rng

  Trial { first: State { position: start, rng }, steps: [] }
}

pub fn Trial.start(self) -> Position { @first.position }

pub fn Trial.position(self) -> Position { state_after(@first, @steps).position }

pub fn Trial.rng(self) -> random.Rng { state_after(@first, @steps).rng }

pub fn Trial.moves(self) -> List<Move> { @steps.map(step => step.move) }

// `rng` is the computer's random numbers, as this move leaves them.
pub fn Trial.play(edit self, move: Move, rng: random.Rng) {
  claim succeeds == (old self).position().allows(move)
  claim if fails { self == old self }
  claim if succeeds {
    position = (old self).position().after(move)
    @steps == old @steps + [Step { move, after: State { position, rng } }]
  }

  @steps.push(Step { move, after: State { position: @position().after(move), rng } })
}

// Returns false if there's no move to take back.
pub fn Trial.take_back(edit self) -> Bool {
  claim result == not (old @steps).is_empty()
  claim result or self == old self

  // All is as it was before the last move.
  claim if result { @steps == (old @steps)[..(old @steps).size - 1] }

  @steps.pop() is not none
}

// The player's moves that come before the computer's first.
pub fn Trial.moves_to_keep(self) -> List<Move> {
  claim result.size <= @moves().size and result == @moves()[..result.size]
  claim every move in result { move.farmer.side == :human }
  claim result.size == @moves().size or @moves()[result.size].farmer.side == :computer
  claim allows_all(@start(), result)

  moves = @moves()
  count = moves.find_where(move => move.farmer.side == :computer) else moves.size
  proof can_be_replayed(self, 0, count)
  moves[..count]
}

proof fn can_be_replayed(trial: Trial, from: Int, to: Int) {
  require 0 <= from <= to <= trial.steps.size
  decreases to - from
  claim allows_all(state_after(trial.first, trial.steps[..from]).position, trial.moves()[from..to])

  if from < to { can_be_replayed(trial, from + 1, to) }
}
