// Plays one game between the player and the computer, and announces what happens in it.
import io
import random
import ./display { print_all, show_pond }
import ./game { Game, Position, allows_all, has_move }
import ./narration
import ./opponent { Level }
import ./player_turn { take_turn }
import ./pond { Move, Pond, Side, is_outcome }
import ./trial_dialogue

// The claims in main.stet tell the computer's real moves from hints by this call.
fn real_reply(pond: Pond, level: Level, edit rng: random.Rng) -> Move {
  proved require has_move(pond, :computer)

  // Only the search draws on the random numbers, as in a hint.
  claim before opponent.choose(_, _, _, drawn) { identical(drawn, old rng) }
  claim last opponent.choose(rng: left) returned _ and identical(rng, left)

  opponent.choose_in_turn(pond, :computer, level, edit rng)
}

// If `due` has just been passed over, says so, but only once for each run of its rival's moves.
// `passed_over` is the side, if any, that was passed over the time before.
fn announce_pass(position: Position, due: Side, edit passed_over: Side?) {
  is_passed_over = position.turn == due.rival()
  if is_passed_over and passed_over != due { Console.print(narration.describe_pass(due)) }
  passed_over = if is_passed_over { due } else { none }
}

pub fn play(opener: Side, pond: Pond, level: Level, seed: Int) {
  claim Game.new called

  // It's played through to its result, unless the player leaves.
  claim if succeeds {
    narration.describe_result called
      or last player_turn.ask_for_move returned none
      or last trial_dialogue.run_trial returned none
  }

  // Both players' moves are legal, so the game never refuses one.
  claim Game.play never failed

  // What's announced is what a move really did.
  claim before narration.describe_move(was, told, now) { is_outcome(was, told, now) }

  var game = Game.new(opener, pond), rng = random.new(seed)
  var input = io.stdin(), passed_over: Side? = none
  announce_pass(game.position, opener, edit passed_over)
  while game.position.turn is some(side) {
    moves: List<Move> = match side {
      :human => take_turn(game.position, level, rng, edit input) else {
        Console.print(narration.farewell)
        return
      }
      :computer => [real_reply(game.position.pond, level, edit rng)]
    }

    for at, move in moves {
      invariant allows_all(game.position, moves[at..])

      before = copy game.position.pond
      game.play(move) catch _ { panic("both players' moves have passed the reach test") }
      print_all(narration.describe_move(before, move, game.position.pond))
      announce_pass(game.position, side.rival(), edit passed_over)
    }
  }

  show_pond(game.position.pond, :human)
  Console.print(narration.describe_result(game.position.pond))
}
