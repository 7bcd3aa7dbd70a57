// The command line, and the claims that are about the whole program.
import cli
import io
import random
import ./game { Game, has_move }
import ./game_loop
import ./narration
import ./opponent { Level }
import ./player_turn
import ./pond { Side }
import ./start { requested_pond }
import ./trial { Trial }
import ./trial_dialogue

// Rods Beneath the Pond: a rice-planting contest for water puppets.
data Options {
  level: Level = :normal,  // how far the computer looks ahead
  second: Bool,            // let the computer move first
  seed: Int?,              // make the computer's choices repeatable
  start: List<Text>,       // start farmers on other squares, as in 2e3,Xc4
}

Options is cli.Cli {
  level as "--level", seed as "--seed N", start as "--start LIST"
}

// There's one game, which is never started over.
claim before Game.new(_, _) { Game.new never called }

// It begins with the pond that the command line asks for.
claim before Game.new(_, pond) {
  any cli.read<Options>(_, _, _, _, _) returned options {
    last requested_pond(options.start) returned asked and pond == asked
  }
}

// The player is due to open it, unless the command line says --second.
claim before Game.new(first, _) {
  any cli.read<Options>(_, _, _, _, _) returned options { (first == :computer) == options.second }
}

// The computer plays at the level that the command line asks for.
claim before opponent.choose(_, _, level, _) {
  any cli.read<Options>(_, _, _, _, _) returned options { level == options.level }
}

// The player's farmers only make the moves that the player asks for, or keeps from a trial.
claim before Game.play(_, move) {
  if move.farmer.side == :human {
    (last player_turn.ask_for_move returned some(:real_move(asked)) and asked == move)
      or (last player_turn.ask_for_move returned some(:begin_trial(_))
        and last trial_dialogue.run_trial returned some(kept)
        and kept.has(move))
  }
}

// The computer's farmers only make the moves that its search chose, for the pond as it is.
claim before Game.play(game, move) {
  if move.farmer.side == :computer {
    last opponent.choose(game.position.pond) returned some(chosen)
      and chosen == move
      and last game_loop.real_reply returned reply
      and reply == move
  }
}

// The computer's random numbers, as its real moves have left them.
spec fn is_real_rng(rng: random.Rng) -> Bool {
  (game_loop.real_reply never called and last random.new returned fresh and identical(rng, fresh))
    or (last game_loop.real_reply(rng: left) returned _ and identical(rng, left))
}

// Only the computer's real moves use up its random numbers, so no trial or hint can change them.
claim before game_loop.real_reply(_, _, rng) { is_real_rng(rng) }

// A trial begins with the random numbers that the computer's next real move will draw on.
claim before Trial.new(_, rng) { is_real_rng(rng) }

// No result is announced while either side has a move.
claim before narration.describe_result(pond) {
  not has_move(pond, :human) and not has_move(pond, :computer)
}

fn refuse(problem: LogLine) -> u8 { cli.report(cli.invalid("rods", problem)) }

fn main() -> u8 {
  options = cli.read<Options>("rods") catch e {
    if e.reason is :no_operands { return refuse(narration.needs_quotes) }
    return cli.report(e)
  }

  pond = requested_pond(options.start) catch e { return refuse(narration.describe_bad_start(e)) }
  opener: Side = if options.second { :computer } else { :human }
  seed = options.seed else Random.below(Int.max_value())

  Console.print(narration.greeting)
  Console.print(narration.how_to_move)
  game_loop.play(opener, pond, options.level, seed) catch e { return io.report(1, "rods: {e}") }
  0
}
