import ./geometry { Square, square_named }
import ./pond { Farmer, Move, Pond }
import ./start { Start, starting_pond }

pub fn at(name: Str) -> Square { square_named(name) else panic("there's no square {name}") }

// Reads a move such as "2e3".
pub fn move(text: Str) -> Move {
  farmer =
    Farmer.all.first_where(each => text.starts_with(each.label)) else panic("no farmer in {text}")
  Move { farmer, to: at(text[1..]) }
}

// Reads a start such as "2e3 Xc4".
pub fn placed(items: Str) -> Start {
  Map.of(items.words().map(word => move(word)), item => (item.farmer, item.to))
}

// The pond after these moves, which needn't alternate between the sides.
pub fn played(moves: Str) -> Pond {
  var pond = starting_pond()
  for word in moves.words() { pond.play(move(word)) }
  pond
}

// The pond after some legal moves, each picked by one of the choices.
pub fn wander(choices: [u8]) -> Pond {
  var pond = starting_pond()
  for choice in choices {
    moves = pond.moves(:human) + pond.moves(:computer)
    if moves.is_empty() { break }
    pond.play(moves[Int(choice) % moves.size])
  }

  pond
}
