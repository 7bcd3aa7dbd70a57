// Whose turn it is, and when the game is over.
import ./geometry { Square, never_touches }
import ./pond { Farmer, Move, Pond, Side, is_outcome, keeps_stranded, stranded_for_good }

// How a game stands between moves. `turn` is none once it's over.
pub type Position { pub readonly pond: Pond, pub readonly turn: Side? }
  // Nobody is asked for a move that doesn't exist, and the game only ends when there are none.
  claim if @turn is some(side) { has_move(@pond, side) }
  claim if @turn is none {
    not has_move(@pond, :human) and not has_move(@pond, :computer)
  }

// The real game. Unlike a Position it can't be copied, so it can't be put back as it was.
pub unique type Game { pub readonly position: Position }
  // Rice is never replanted, taken over or cleared, by `play` or by any method that's added later.
  claim every method { keeps_rice(old @position.pond, @position.pond) }

  // A farmer that's called stranded is so for good, and stays where it is.
  claim every method { keeps_stranded(old @position.pond, @position.pond) }

spec fn keeps_rice(before: Pond, after: Pond) -> Bool {
  every square: Square {
    before.planter(square) is none or after.planter(square) == before.planter(square)
  }
}

pub type OutOfTurn {}

pub spec fn has_move(pond: Pond, side: Side) -> Bool {
  any move: Move { move.farmer.side == side and pond.can_reach(move) }
}

fn can_move(pond: Pond, side: Side) -> Bool {
  claim result == has_move(pond, side)

  pond.moves(side).first() is not none
}

// A side with no move is passed over.
fn next_turn(pond: Pond, due: Side) -> Side? {
  if can_move(pond, due) { due } else if can_move(pond, due.rival()) { due.rival() } else { none }
}

pub fn Position.allows(self, move: Move) -> Bool {
  @turn == move.farmer.side and @pond.can_reach(move)
}

// The position that a move leads to.
pub fn Position.after(self, move: Move) -> Position {
  claim succeeds == (@turn == move.farmer.side and @pond.can_reach(move))

  // The pond is changed by this one move, and by nothing else.
  claim if succeeds { is_outcome(@pond, move, result.pond) }
  claim every other: Farmer {
    if succeeds and other != move.farmer {
      never_touches(@pond.rod(move.farmer), move.to, result.pond.rod(other))
    }
  }

  claim if succeeds and has_move(result.pond, move.farmer.side.rival()) {
    result.turn == move.farmer.side.rival()
  }

  if @turn != move.farmer.side { fail OutOfTurn {} }
  var pond = @pond
  pond.play(move)
  Position { pond, turn: next_turn(pond, move.farmer.side.rival()) }
}

// A game could make these moves, one after another.
pub spec fn allows_all(position: Position, moves: [Move]) -> Bool {
  decreases moves.size

  first = moves.first() else return true
  next = position.after(first) catch _ { return false }
  allows_all(next, moves[1..])
}

pub fn Game.new(first: Side, pond: Pond) -> Game {
  claim result.position.pond == pond
  claim (result.position.turn == first) == has_move(pond, first)

  Game { position: Position { pond, turn: next_turn(pond, first) } }
}

pub fn Game.play(edit self, move: Move) {
  claim succeeds == (old @position).allows(move)
  claim if fails { identical(self, old self) }
  claim if succeeds { @position == (old @position).after(move) }

  @position = @position.after(move)
  proof stranded_for_good(old @position.pond, move, @position.pond)
}
