import cli
import io
import random
import ./command
import ./game { Game, has_move }
import ./geometry { Square }
import ./narration
import ./opponent { Level }
import ./picture
import ./pond { Farmer, Move, Pond, Side, is_outcome }

// Rods Beneath the Pond: a rice-planting contest for water puppets.
data Options {
  level: Level = :normal,  // how far the computer looks ahead
  second: Bool,            // let the computer move first
  seed: Int?,              // make the computer's choices repeatable
}

Options is cli.Cli { level as "--level", seed as "--seed N" }

// There's one game, which is never started over.
claim before Game.new(_) { Game.new never called }

// The player opens it, unless the command line says --second.
claim before Game.new(first) {
  any cli.read<Options>(_, _, _, _, _) returned options { (first == :computer) == options.second }
}

// The computer plays at the level that the command line asks for.
claim before opponent.choose(_, _, level, _) {
  any cli.read<Options>(_, _, _, _, _) returned options { level == options.level }
}

// The player's farmers only make the moves that the player asks for.
claim before Game.play(_, move) {
  if move.farmer.side == :human { last ask_for_move returned some(asked) and asked == move }
}

// The computer's farmers only make the moves that its search chose, for the pond as it is.
claim before Game.play(game, move) {
  if move.farmer.side == :computer {
    last opponent.choose(game.position.pond) returned some(chosen) and chosen == move
  }
}

// No result is announced while either side has a move.
claim before narration.describe_result(pond) {
  not has_move(pond, :human) and not has_move(pond, :computer)
}

const help: Str = embed "help.txt"
const how_to_move = "Type a farmer and a square, as in 2 e3, or else look, help or quit."

// Why a typed move can't be made.
type Objection { message: Text }

fn print_all(lines: [Text]) {
  for line in lines { Console.print(line) }
}

fn show_pond(pond: Pond, side: Side, has_color: Bool) {
  Console.print("")
  print_all(picture.draw(pond, side, has_color))
  Console.print("")
}

fn only_farmer_in_reach(pond: Pond, to: Square) -> Farmer {
  able = Farmer.all.filter(farmer => farmer.side == :human and pond.can_reach(Move { farmer, to }))
  if able is [farmer] { return farmer }
  if able.is_empty() {
    fail Objection { message: "None of your farmers can reach {to.name()}." }
  }

  choices = able.map(farmer => "{farmer.label} {to.name()}").join(" or ")
  fail Objection { message: "Which farmer? Type {choices}." }
}

// A square alone makes a move exactly when just one of the player's farmers can reach it.
spec fn is_playable(pond: Pond, named: Farmer?, to: Square) -> Bool {
  if named is some(farmer) {
    return farmer.side == :human and pond.can_reach(Move { farmer, to })
  }

  Farmer.all.count(farmer => farmer.side == :human and pond.can_reach(Move { farmer, to })) == 1
}

fn human_move(pond: Pond, named: Farmer?, to: Square) -> Move {
  claim if succeeds {
    result.farmer.side == :human and result.to == to and pond.can_reach(result)
  }

  claim succeeds == is_playable(pond, named, to)
  claim if succeeds and named is some(farmer) { result.farmer == farmer }

  move = Move { farmer: named else only_farmer_in_reach(pond, to), to }
  if move.farmer.side != :human {
    fail Objection {
      message: "{move.farmer.label} is the computer's farmer. Yours are 1, 2 and 3.",
    }
  }

  if pond.refusal(move) is some(reason) {
    fail Objection { message: narration.describe_refusal(move, reason) }
  }

  move
}

fn show_choices(pond: Pond, has_color: Bool) {
  show_pond(pond, :human, has_color)
  print_all(narration.describe_reach(pond, :human))
}

// Asks until it gets a legal move. Returns none if the player quits or the input ends.
fn ask_for_move(pond: Pond, edit input: io.Reader, has_color: Bool) -> Move? {
  claim if succeeds and result is some(move) { move.farmer.side == :human and pond.can_reach(move) }

  // The move is the one that was typed last.
  claim if succeeds and result is some(move) {
    last command.parse returned some(:move(named, to))
      and move.to == to
      and (named is none or named == move.farmer)
  }

  // It never asks again after a good move.
  claim before io.Reader.read_line(_, _) {
    not (last command.parse returned some(:move(named, to)) and is_playable(pond, named, to))
  }

  // The player only leaves by quitting, or by ending the input.
  claim if succeeds and result is none {
    last command.parse returned some(:quit) or last io.Reader.read_line returned none
  }

  show_choices(pond, has_color)
  loop {
    Console.print("Your move?")
    line = try input.read_line()
    match command.parse(line.utf8_lossy()) {
      some(:move(named, to)) => {
        return human_move(pond, named, to) catch Objection { message } {
          Console.print(message)
          continue
        }
      }
      some(:look) => show_choices(pond, has_color)
      some(:help) => Console.print(help)
      some(:quit) => return none
      none => Console.print(how_to_move)
    }
  }
}

fn play(options: Options, has_color: Bool) {
  claim Game.new called

  // It's played through to its result, unless the player leaves.
  claim if succeeds {
    narration.describe_result called or last ask_for_move returned none
  }

  // Both players' moves are legal, so the game never refuses one.
  claim Game.play never failed

  // What's announced is what a move really did.
  claim before narration.describe_move(was, told, now) { is_outcome(was, told, now) }

  var game = Game.new(if options.second { :computer } else { :human })
  var rng = random.new(options.seed else Random.below(Int.max_value()))
  var input = io.stdin(), last_side: Side? = none
  while game.position.turn is some(side) {
    move = match side {
      :human => ask_for_move(game.position.pond, edit input, has_color) else {
        Console.print("You leave the rehearsal, with the game unfinished.")
        return
      }
      :computer => opponent.choose(game.position.pond, side, options.level, edit rng)
        else panic("a side only gets a turn if it has a move")
    }

    before = copy game.position.pond
    game.play(move) catch _ { panic("both players' moves have passed the reach test") }
    print_all(narration.describe_move(before, move, game.position.pond))
    if game.position.turn == side and last_side != side {
      Console.print(narration.describe_pass(side.rival()))
    }

    last_side = side
  }

  show_pond(game.position.pond, :human, has_color)
  Console.print(narration.describe_result(game.position.pond))
}

fn main() -> u8 {
  options = cli.read<Options>("rods") catch e { return cli.report(e) }
  has_color = Terminal.is_terminal(:output)
    and (Env.get("NO_COLOR")?.is_empty() else true)
    and Env.get("TERM") != "dumb"
  Console.print(
    "RODS BENEATH THE POND\nPlant more rice than the computer. No rod may touch another, even as it swings."
  )
  Console.print(how_to_move)
  play(options, has_color) catch e { return io.report(1, "rods: {e}") }
  0
}
