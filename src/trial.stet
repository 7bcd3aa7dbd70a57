// A copy of the game in which the player moves both sides, and can take moves back.
import random
import ./game { Position, allows_all }
import ./pond { Move }

// `positions` has the one that the trial began from, and then the one after each move. `rngs` has
// the computer's random numbers in each of those positions.
pub type Trial { positions: List<Position>, rngs: List<random.Rng>, pub readonly moves: List<Move> }
  claim @positions.size == @moves.size + 1 and @rngs.size == @positions.size

  // Each move is one that the real game would allow there, and has the result that it would have.
  claim every at, move in @moves {
    @positions[at].allows(move) and @positions[at + 1] == @positions[at].after(move)
  }

  claim every method { @start() == (old self).start() }

pub fn Trial.new(start: Position, rng: random.Rng) -> Trial {
  claim result.start() == start and result.position() == start and result.moves.is_empty()
  claim result.rng() == rng

  Trial { positions: [start], rngs: [rng], moves: [] }
}

pub fn Trial.start(self) -> Position { @positions[0] }

pub fn Trial.position(self) -> Position { @positions[@moves.size] }

pub fn Trial.rng(self) -> random.Rng { @rngs[@moves.size] }

// `rng` is the computer's random numbers, as this move leaves them.
pub fn Trial.play(edit self, move: Move, rng: random.Rng) {
  claim succeeds == (old self).position().allows(move)
  claim if fails { self == old self }
  claim if succeeds {
    @position() == (old self).position().after(move) and @moves == old @moves + [move]
  }

  claim if succeeds { @rngs == old @rngs + [rng] }

  @positions.push(@position().after(move))
  @rngs.push(rng)
  @moves.push(move)
}

// Returns false if there's no move to take back.
pub fn Trial.take_back(edit self) -> Bool {
  claim result == not (old @moves).is_empty()
  claim result or self == old self

  // All is as it was before the last move.
  claim if result {
    @moves == (old @moves)[..@moves.size]
      and @moves.size == (old @moves).size - 1
      and @positions == (old @positions)[..@positions.size]
      and @rngs == (old @rngs)[..@rngs.size]
  }

  if @moves.pop() is none { return false }
  _ = @positions.pop()
  _ = @rngs.pop()
  true
}

// The player's moves that come before the computer's first.
pub fn Trial.moves_to_keep(self) -> List<Move> {
  claim result.size <= @moves.size and result == @moves[..result.size]
  claim every move in result { move.farmer.side == :human }
  claim result.size == @moves.size or @moves[result.size].farmer.side == :computer
  claim allows_all(@start(), result)

  count = @moves.find_where(move => move.farmer.side == :computer) else @moves.size
  proof can_be_replayed(self, 0, count)
  @moves[..count]
}

proof fn can_be_replayed(trial: Trial, from: Int, to: Int) {
  require 0 <= from <= to <= trial.moves.size
  decreases to - from
  claim allows_all(trial.positions[from], trial.moves[from..to])

  if from < to { can_be_replayed(trial, from + 1, to) }
}
