// Prints the pond, with the lists of reach that go below it.
import ./game { Position }
import ./narration
import ./picture
import ./pond { Move, Pond, Side }

pub fn print_all(lines: [Text]) {
  for line in lines { Console.print(line) }
}

fn wants_color() -> Bool {
  Terminal.is_terminal(:output)
    and (Env.get("NO_COLOR")?.is_empty() else true)
    and Env.get("TERM") != "dumb"
}

// Marks the squares that are in reach of `side`.
pub fn show_pond(pond: Pond, side: Side) {
  Console.print("")
  print_all(picture.draw(pond, side, wants_color()))
  Console.print("")
}

pub fn show_choices(pond: Pond) {
  show_pond(pond, :human)
  print_all(narration.describe_reach(pond, :human))
}

pub fn show_trial(position: Position) {
  show_pond(position.pond, position.turn else :human)
  print_all(narration.describe_reach(position.pond, :human))
  print_all(narration.describe_reach(position.pond, :computer))
}

pub fn show_tried_move(before: Pond, move: Move, after: Position) {
  Console.print(narration.describe_tried_move(before, move, after.pond))
  show_trial(after)
}
