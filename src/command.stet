// Reads a line that the player typed.
import unicode
import ./geometry { Square, square_named }
import ./pond { Farmer }

pub type Command =
  | move(Farmer?, Square)  // The farmer is none if the player named only the square.
  | look
  | help
  | quit

// Case and spaces don't matter.
pub fn parse(line: Str) -> Command? {
  text = unicode.words(line).join("").lower_ascii()
  match text[..] {
    "" | "look" => return :look
    "help" | "?" => return :help
    "quit" | "q" => return :quit
    else => {}
  }

  for farmer in Farmer.all {
    if text.strip_prefix(farmer.label.lower_ascii()) is some(rest) {
      return :move(farmer, try square_named(rest))
    }
  }

  :move(none, try square_named(text))
}
