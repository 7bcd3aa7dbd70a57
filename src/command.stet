// Reads a line that the player typed.
import unicode
import ./geometry { Square, square_named }
import ./pond { Farmer }

pub type Command =
  | move(Farmer?, Square)  // The farmer is none if the player named only the square.
  | hint
  | back
  | keep
  | drop
  | look
  | help
  | quit
  | unknown

// A line is a command, with or without `try` before it.
pub data Typed { command: Command, has_try: Bool = false }

pub fn without_spaces(text: Str) -> Text { unicode.words(text).join("") }

// Reads a square, with or without a farmer before it, from text that has no spaces.
pub fn parse_move(typed: Str) -> (Farmer?, Square)? {
  text = typed.lower_ascii()
  for farmer in Farmer.all {
    if text.strip_prefix(farmer.label.lower_ascii()) is some(rest) {
      return (farmer, try square_named(rest))
    }
  }

  (none, try square_named(text))
}

pub spec fn begins_with_try(line: Str) -> Bool {
  without_spaces(line).lower_ascii().starts_with("try")
}

fn move_or_unknown(text: Str) -> Command {
  (named, to) = parse_move(text) else return :unknown
  :move(named, to)
}

fn command_named(text: Str) -> Command {
  match text {
    "hint" => :hint
    "back" => :back
    "keep" => :keep
    "drop" => :drop
    "" | "look" => :look
    "help" | "?" => :help
    "quit" | "q" => :quit
    else => move_or_unknown(text)
  }
}

// Case and spaces don't matter.
pub fn parse(line: Str) -> Typed {
  claim result.has_try == begins_with_try(line)
  claim if result.has_try { result.command is :look | :move(_, _) | :unknown }

  text = without_spaces(line).lower_ascii()
  rest = text.strip_prefix("try") else return Typed { command: command_named(text) }

  // Only a move is understood after `try`, which by itself shows the trial.
  Typed { command: if rest.is_empty() { :look } else { move_or_unknown(rest) }, has_try: true }
}
