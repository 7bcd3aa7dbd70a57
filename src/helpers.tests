import ./geometry { Square, square_named }
import ./pond { Farmer, Move, Pond, Side }
import ./start { Start, starting_pond }

pub fn at(name: Str) -> Square { square_named(name) else panic("there's no square {name}") }

// Reads a move such as "2e3".
pub fn move(text: Str) -> Move {
  farmer =
    Farmer.all.first_where(each => text.starts_with(each.label)) else panic("no farmer in {text}")
  Move { farmer, to: at(text[1..]) }
}

// Reads a start such as "2e3 Xc4".
pub fn placed(items: Str) -> Start {
  Map.of(items.words().map(word => move(word)), item => (item.farmer, item.to))
}

pub fn all_moves(pond: Pond) -> List<Move> { pond.moves(:human) + pond.moves(:computer) }

// Legal moves from the usual start, each picked by one of the choices, until nobody can move. With
// an opener, the sides take turns while both can. Without one, either side may move at any time.
pub fn drawn_moves(choices: [u8], opener: Side? = none) -> List<Move> {
  var pond = starting_pond(), due = opener, drawn = List<Move>()
  for choice in choices {
    var moves = all_moves(pond)
    if moves.is_empty() { break }
    if moves.any(each => each.farmer.side == due) { moves.retain(each => each.farmer.side == due) }
    next = moves[Int(choice) % moves.size]
    pond.play(next)
    drawn.push(next)
    if opener is not none { due = next.farmer.side.rival() }
  }

  drawn
}

// The usual start, and then the pond after each of the moves.
pub fn ponds_along(moves: [Move]) -> List<Pond> {
  var pond = starting_pond()
  var ponds: List<Pond> = [pond]
  for next in moves {
    pond.play(next)
    ponds.push(pond)
  }

  ponds
}

fn pond_after(moves: [Move]) -> Pond { ponds_along(moves)[moves.size] }

// The pond after these moves, which needn't alternate between the sides.
pub fn played(moves: Str) -> Pond { pond_after(moves.words().map(word => move(word))) }

pub fn wander(choices: [u8]) -> Pond { pond_after(drawn_moves(choices)) }
