// Reads a line that the player typed.
import unicode
import ./geometry { Square, square_named }
import ./pond { Farmer }

pub type Command =
  | move(Farmer?, Square)  // The farmer is none if the player named only the square.
  | try_move(Farmer?, Square)
  | bad_try  // It begins with try, but the rest isn't understood.
  | trial
  | hint
  | back
  | keep
  | drop
  | look
  | help
  | quit

pub fn without_spaces(text: Str) -> Text { unicode.words(text).join("") }

// Reads a square, with or without a farmer before it, from text that has no spaces.
pub fn parse_move(typed: Str) -> (Farmer?, Square)? {
  text = typed.lower_ascii()
  for farmer in Farmer.all {
    if text.strip_prefix(farmer.label.lower_ascii()) is some(rest) {
      return (farmer, try square_named(rest))
    }
  }

  (none, try square_named(text))
}

pub spec fn begins_with_try(line: Str) -> Bool {
  without_spaces(line).lower_ascii().starts_with("try")
}

// Case and spaces don't matter.
pub fn parse(line: Str) -> Command? {
  claim begins_with_try(line) == (result is some(:trial | :try_move(_, _) | :bad_try))

  text = without_spaces(line).lower_ascii()
  match text[..] {
    "try" => :trial
    "hint" => :hint
    "back" => :back
    "keep" => :keep
    "drop" => :drop
    "" | "look" => :look
    "help" | "?" => :help
    "quit" | "q" => :quit
    else => if text.strip_prefix("try") is some(rest) {
      (named, to) = parse_move(rest) else return :bad_try
      :try_move(named, to)
    } else {
      (named, to) = try parse_move(text)
      :move(named, to)
    }
  }
}
