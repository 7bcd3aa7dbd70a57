// A copy of the game in which the player moves both sides, and can take moves back.
import ./game { Position, allows_all }
import ./pond { Move }

// `positions` has the one that the trial began from, and then the one after each move.
pub type Trial { positions: List<Position>, pub readonly moves: List<Move> }
  claim @positions.size == @moves.size + 1

  // Each move is one that the real game would allow there, and has the result that it would have.
  claim every at, move in @moves {
    @positions[at].allows(move) and @positions[at + 1] == @positions[at].after(move)
  }

  claim every method { @start() == (old self).start() }

pub fn Trial.new(start: Position) -> Trial {
  claim result.start() == start and result.position() == start and result.moves.is_empty()

  Trial { positions: [start], moves: [] }
}

pub fn Trial.start(self) -> Position { @positions[0] }

pub fn Trial.position(self) -> Position { @positions[@moves.size] }

pub fn Trial.play(edit self, move: Move) {
  claim succeeds == (old self).position().allows(move)
  claim if fails { self == old self }
  claim if succeeds {
    @position() == (old self).position().after(move) and @moves == old @moves + [move]
  }

  @positions.push(@position().after(move))
  @moves.push(move)
}

// Returns false if there's no move to take back.
pub fn Trial.take_back(edit self) -> Bool {
  claim result == not (old @moves).is_empty()
  claim result or self == old self

  // All is as it was before the last move.
  claim if result {
    @moves == (old @moves)[..@moves.size]
      and @moves.size == (old @moves).size - 1
      and @positions == (old @positions)[..@positions.size]
  }

  if @moves.pop() is none { return false }
  _ = @positions.pop()
  true
}

// The player's moves that come before the computer's first.
pub fn Trial.moves_to_keep(self) -> List<Move> {
  claim result.size <= @moves.size and result == @moves[..result.size]
  claim every move in result { move.farmer.side == :human }
  claim result.size == @moves.size or @moves[result.size].farmer.side == :computer
  claim allows_all(@start(), result)

  count = @moves.find_where(move => move.farmer.side == :computer) else @moves.size
  proof can_be_replayed(self, 0, count)
  @moves[..count]
}

proof fn can_be_replayed(trial: Trial, from: Int, to: Int) {
  require 0 <= from <= to <= trial.moves.size
  decreases to - from
  claim allows_all(trial.positions[from], trial.moves[from..to])

  if from < to { can_be_replayed(trial, from + 1, to) }
}
