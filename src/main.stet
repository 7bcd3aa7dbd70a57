import cli
import io
import random
import ./display { print_all, show_pond }
import ./game { Game, Position, allows_all, has_move }
import ./narration
import ./opponent { Level }
import ./player_turn { take_turn }
import ./pond { Move, Pond, Side, is_outcome }
import ./start { first_pond }
import ./trial { Trial }
import ./trial_dialogue { run_trial }

// Rods Beneath the Pond: a rice-planting contest for water puppets.
data Options {
  level: Level = :normal,  // how far the computer looks ahead
  second: Bool,            // let the computer move first
  seed: Int?,              // make the computer's choices repeatable
  start: List<Text>,       // start farmers on other squares, as in 2e3,Xc4
}

Options is cli.Cli {
  level as "--level", seed as "--seed N", start as "--start LIST"
}

// There's one game, which is never started over.
claim before Game.new(_, _) { Game.new never called }

// It begins with the pond that the command line asks for.
claim before Game.new(_, pond) {
  any cli.read<Options>(_, _, _, _, _) returned options {
    last first_pond(options.start) returned asked and pond == asked
  }
}

// The player is due to open it, unless the command line says --second.
claim before Game.new(first, _) {
  any cli.read<Options>(_, _, _, _, _) returned options { (first == :computer) == options.second }
}

// The computer plays at the level that the command line asks for.
claim before opponent.choose(_, _, level, _) {
  any cli.read<Options>(_, _, _, _, _) returned options { level == options.level }
}

// The player's farmers only make the moves that the player asks for, or keeps from a trial.
claim before Game.play(_, move) {
  if move.farmer.side == :human {
    (last player_turn.ask_for_move returned some(:real_move(asked)) and asked == move)
      or (last player_turn.ask_for_move returned some(:begin_trial(_))
        and last run_trial returned some(kept)
        and kept.has(move))
  }
}

// The computer's farmers only make the moves that its search chose, for the pond as it is.
claim before Game.play(game, move) {
  if move.farmer.side == :computer {
    last opponent.choose(game.position.pond) returned some(chosen)
      and chosen == move
      and last real_reply returned reply
      and reply == move
  }
}

// The computer's random numbers, as its real moves have left them.
spec fn is_real_rng(rng: random.Rng) -> Bool {
  (real_reply never called and last random.new returned fresh and identical(rng, fresh))
    or (last real_reply(rng: left) returned _ and identical(rng, left))
}

// Only the computer's real moves use up its random numbers, so no trial or hint can change them.
claim before real_reply(_, _, rng) { is_real_rng(rng) }

// A trial begins with the random numbers that the computer's next real move will draw on.
claim before Trial.new(_, rng) { is_real_rng(rng) }

// No result is announced while either side has a move.
claim before narration.describe_result(pond) {
  not has_move(pond, :human) and not has_move(pond, :computer)
}

fn real_reply(pond: Pond, level: Level, edit rng: random.Rng) -> Move {
  // Only the search draws on the random numbers, as in a hint.
  claim before opponent.choose(_, _, _, drawn) { identical(drawn, old rng) }
  claim last opponent.choose(rng: left) returned _ and identical(rng, left)

  opponent.choose_in_turn(pond, :computer, level, edit rng)
}

// If `due` has just been passed over, says so, but only once for each run of its rival's moves.
// `passed_over` is the side, if any, that was passed over the time before.
fn announce_pass(position: Position, due: Side, edit passed_over: Side?) {
  is_passed_over = position.turn == due.rival()
  if is_passed_over and passed_over != due { Console.print(narration.describe_pass(due)) }
  passed_over = if is_passed_over { due } else { none }
}

fn play(options: Options, pond: Pond) {
  claim Game.new called

  // It's played through to its result, unless the player leaves.
  claim if succeeds {
    narration.describe_result called
      or last player_turn.ask_for_move returned none
      or last run_trial returned none
  }

  // Both players' moves are legal, so the game never refuses one.
  claim Game.play never failed

  // What's announced is what a move really did.
  claim before narration.describe_move(was, told, now) { is_outcome(was, told, now) }

  opener: Side = if options.second { :computer } else { :human }
  var game = Game.new(opener, pond)
  var rng = random.new(options.seed else Random.below(Int.max_value()))
  var input = io.stdin(), passed_over: Side? = none
  announce_pass(game.position, opener, edit passed_over)
  while game.position.turn is some(side) {
    moves: List<Move> = match side {
      :human => take_turn(game.position, options.level, rng, edit input) else {
        Console.print(narration.farewell)
        return
      }
      :computer => [real_reply(game.position.pond, options.level, edit rng)]
    }

    for at, move in moves {
      invariant allows_all(game.position, moves[at..])

      before = copy game.position.pond
      game.play(move) catch _ { panic("both players' moves have passed the reach test") }
      print_all(narration.describe_move(before, move, game.position.pond))
      announce_pass(game.position, side.rival(), edit passed_over)
    }
  }

  show_pond(game.position.pond, :human)
  Console.print(narration.describe_result(game.position.pond))
}

fn refuse(problem: LogLine) -> u8 { cli.report(cli.invalid("rods", problem)) }

fn main() -> u8 {
  options = cli.read<Options>("rods") catch e {
    if e.reason is :no_operands { return refuse(narration.needs_quotes) }
    return cli.report(e)
  }

  pond = first_pond(options.start) catch e { return refuse(narration.describe_bad_start(e)) }
  Console.print(narration.greeting)
  Console.print(narration.how_to_move)
  play(options, pond) catch e { return io.report(1, "rods: {e}") }
  0
}
