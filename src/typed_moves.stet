// Judges a move that the player typed, in the real game or in a trial.
import ./geometry { Square }
import ./pond { Farmer, Move, Pond, Refusal, Side }

// Why a typed move can't be made.
pub type Objection =
  | none_in_reach(Side, Square)
  | several_in_reach(List<Farmer>, Square)
  | wrong_side(Farmer)
  | refused(Move, Refusal)

fn only_farmer_in_reach(pond: Pond, side: Side, to: Square) -> Farmer {
  able = Farmer.all.filter(farmer => farmer.side == side and pond.can_reach(Move { farmer, to }))
  if able is [farmer] { return farmer }
  if able.is_empty() { fail Objection.none_in_reach(side, to) }
  fail Objection.several_in_reach(able, to)
}

// A square alone makes a move exactly when just one of the side's farmers can reach it.
pub spec fn is_playable(pond: Pond, side: Side, named: Farmer?, to: Square) -> Bool {
  if named is some(farmer) {
    return farmer.side == side and pond.can_reach(Move { farmer, to })
  }

  Farmer.all.count(farmer => farmer.side == side and pond.can_reach(Move { farmer, to })) == 1
}

// The move that the player typed for `side`. `named` is none if they typed only the square.
pub fn typed_move(pond: Pond, side: Side, named: Farmer?, to: Square) -> Move {
  claim if succeeds {
    result.farmer.side == side and result.to == to and pond.can_reach(result)
  }

  claim succeeds == is_playable(pond, side, named, to)
  claim if succeeds and named is some(farmer) { result.farmer == farmer }

  move = Move { farmer: named else only_farmer_in_reach(pond, side, to), to }
  if move.farmer.side != side { fail Objection.wrong_side(move.farmer) }
  if pond.refusal(move) is some(reason) { fail Objection.refused(move, reason) }
  move
}
