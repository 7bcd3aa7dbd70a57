// The computer player. It looks ahead by alpha-beta search, and values rice, room to move and pins.
import random
import ./game { has_move }
import ./geometry { square_count }
import ./pond { Farmer, Move, Pond, Side }

// `depth` is how many moves ahead it looks, counting both sides' moves and passes.
pub table Level | depth: Int {
  easy          | 1
  normal        | 3
  hard          | 6
}

const rice_value = 10
const open_move_value = 3
const pin_value = 15

// Each square of a final lead outweighs anything that an unfinished game can be worth.
const final_rice_value = 10_000
const beyond_any_value = 100 * final_rice_value

// Each move gets a random bonus that's worth less than one square of rice, so that games differ.
const whim_limit = 8

fn lead(pond: Pond, side: Side) -> Int { pond.score(side) - pond.score(side.rival()) }

// How good the pond is for `side`, without looking ahead.
fn appraise(pond: Pond, side: Side) -> Int {
  claim result.abs() <= square_count * final_rice_value
  claim never panics

  var value = lead(pond, side) * rice_value, is_over = true
  for farmer in Farmer.all {
    room = pond.reachable(farmer).size
    if room > 0 { is_over = false }
    worth = if room == 0 and pond.standing(farmer) == :pinned {
      -pin_value
    } else {
      room * open_move_value
    }

    value += if farmer.side == side { worth } else { -worth }
  }

  if is_over { lead(pond, side) * final_rice_value } else { value }
}

fn after(take pond: Pond, move: Move) -> Pond {
  proved require pond.can_reach(move)
  claim never panics

  pond.play(move) catch _ { panic("the search only tries moves that the pond offered") }
  pond
}

// The pond's value to `side`, whose move is due, if both play their best for `depth` moves.
spec fn minimax(pond: Pond, side: Side, depth: Int) -> Int {
  decreases depth
  claim result.abs() <= square_count * final_rice_value

  if depth <= 0 { return appraise(pond, side) }
  outcomes = pond.moves(side).map(move => after(pond, move))
  outcomes.map(outcome => -minimax(outcome, side.rival(), depth - 1)).max()
    else -minimax(pond, side.rival(), depth - 1)
}

// Works out `minimax` without trying every move. A value outside `floor..ceiling` is reported as
// the bound that it passed.
fn search(pond: Pond, side: Side, depth: Int, floor: Int, ceiling: Int) -> Int {
  proved require depth >= 0 and floor <= ceiling
  claim result == min(max(minimax(pond, side, depth), floor), ceiling)

  if depth == 0 { return appraise(pond, side).clamp(floor, ceiling) }
  var outcomes = pond.moves(side).map(move => after(pond, move))

  // A pass uses up depth too. Otherwise a stuck side would leave its rival a run of moves in which
  // nothing can be skipped, and the search could take minutes.
  if outcomes.is_empty() {
    return -search(pond, side.rival(), depth - 1, -ceiling, -floor)
  }

  // Trying the greediest moves first lets more of the others be skipped.
  outcomes.sort_by_int(outcome => -outcome.score(side))
  var best = floor
  for at, outcome in outcomes {
    invariant floor <= best <= ceiling
    invariant every tried in outcomes[..at] {
      min(-minimax(tried, side.rival(), depth - 1), ceiling) <= best
    }

    invariant best == floor or best <= minimax(pond, side, depth)

    best = max(best, -search(outcome, side.rival(), depth - 1, -ceiling, -best))
    if best == ceiling { break }
  }

  best
}

// What the move is worth to its side, looking as far as the level does.
spec fn move_value(pond: Pond, move: Move, level: Level) -> Int {
  require pond.can_reach(move)

  -minimax(after(pond, move), move.farmer.side.rival(), level.depth - 1)
}

// Returns none if `side` has no move.
pub fn choose(pond: Pond, side: Side, level: Level, edit rng: random.Rng) -> Move? {
  claim if result is some(move) { move.farmer.side == side and pond.can_reach(move) }
  claim if result is none {
    every move: Move { not (move.farmer.side == side and pond.can_reach(move)) }
  }

  // No other move is better by as much as a square of rice.
  claim if result is some(move) {
    every other in pond.moves(side) {
      move_value(pond, other, level) < move_value(pond, move, level) + rice_value
    }
  }

  moves = pond.moves(side)
  var chosen = try moves.first(), best = -beyond_any_value
  for at, move in moves {
    invariant if at == 0 {
      best == -beyond_any_value
    } else {
      best < move_value(pond, chosen, level) + whim_limit
    }

    invariant every tried in moves[..at] { move_value(pond, tried, level) <= best }

    whim = rng.below(whim_limit)
    value = whim
      - search(after(pond, move), side.rival(), level.depth - 1, -beyond_any_value, whim - best)
    if value > best { (chosen, best) = (move, value) }
  }

  chosen
}

// The choice for a side whose turn it is, and which therefore has a move.
pub fn choose_in_turn(pond: Pond, side: Side, level: Level, edit rng: random.Rng) -> Move {
  proved require has_move(pond, side)

  choose(pond, side, level, edit rng) else panic("a side only gets a turn if it has a move")
}
