// Whose turn it is, and when the game is over.
import ./geometry { Square, never_touches }
import ./pond { Farmer, Move, Pond, Side, is_outcome, keeps_stranded, stranded_for_good }

// `turn` is none once the game is over. A Game can't be copied, so it can't be put back as it was.
pub unique type Game { pub readonly pond: Pond, pub readonly turn: Side? }
  // Nobody is asked for a move that doesn't exist, and the game only ends when there are none.
  claim if @turn is some(side) { has_move(@pond, side) }
  claim if @turn is none {
    not has_move(@pond, :human) and not has_move(@pond, :computer)
  }

  // Rice is never replanted, taken over or cleared, by `play` or by any method that's added later.
  claim every method { keeps_rice(old @pond, @pond) }

  // A farmer that's called stranded is so for good, and stays where it is.
  claim every method { keeps_stranded(old @pond, @pond) }

spec fn keeps_rice(before: Pond, after: Pond) -> Bool {
  every square: Square {
    before.planter(square) is none or after.planter(square) == before.planter(square)
  }
}

pub type OutOfTurn {}

pub spec fn has_move(pond: Pond, side: Side) -> Bool {
  any move: Move { move.farmer.side == side and pond.can_reach(move) }
}

fn can_move(pond: Pond, side: Side) -> Bool {
  claim result == has_move(pond, side)

  pond.moves(side).first() is not none
}

// A side with no move is passed over.
fn next_turn(pond: Pond, due: Side) -> Side? {
  if can_move(pond, due) { due } else if can_move(pond, due.rival()) { due.rival() } else { none }
}

pub fn Game.new(first: Side) -> Game {
  claim result.pond == Pond.new() and result.turn == first

  pond = Pond.new()

  // Each side has a move, which is to step straight out.
  prove pond.can_reach(Move { farmer: :one, to: Square { column: 0, row: 2 } })
  prove pond.can_reach(Move { farmer: :x, to: Square { column: 2, row: 2 } })
  Game { pond, turn: next_turn(pond, first) }
}

pub fn Game.play(edit self, move: Move) {
  claim succeeds == (old @turn == move.farmer.side and (old @pond).can_reach(move))
  claim if fails { identical(self, old self) }

  // The pond is changed by this one move, and by nothing else.
  claim if succeeds { is_outcome(old @pond, move, @pond) }
  claim every other: Farmer {
    if succeeds and other != move.farmer {
      never_touches((old @pond).rod(move.farmer), move.to, @pond.rod(other))
    }
  }

  claim if succeeds and has_move(@pond, move.farmer.side.rival()) {
    @turn == move.farmer.side.rival()
  }

  if @turn != move.farmer.side { fail OutOfTurn {} }
  @pond.play(move)
  proof stranded_for_good(old @pond, move, @pond)
  @turn = next_turn(@pond, move.farmer.side.rival())
}
