// Reads and answers the player's commands during a trial.
import io
import random
import ./command { Command }
import ./display { show_trial, show_tried_move }
import ./game { Position, allows_all }
import ./geometry { Square }
import ./narration
import ./opponent { Level }
import ./pond { Farmer, Move }
import ./trial { Trial }
import ./typed_moves { is_playable, typed_move }

fn try_typed_move(edit trial: Trial, named: Farmer?, to: Square) {
  // It's accepted on the same terms as in the real game. If not, the trial stays as it was.
  spec was = old trial.position()
  claim if was.turn is some(side) and is_playable(was.pond, side, named, to) {
    trial.moves().last() is some(move)
      and trial.moves() == old trial.moves() + [move]
      and move.to == to
      and (named is none or named == move.farmer)
      and identical(trial.rng(), old trial.rng())
  } else {
    trial == old trial
  }

  claim Trial.play never failed

  side = trial.position().turn else return
  pond = trial.position().pond
  move = typed_move(pond, side, named, to) catch objection {
    Console.print(narration.describe_objection(objection))
    return
  }

  trial.play(move) catch _ { panic("the move has passed the reach test") }
  show_tried_move(pond, move, trial.position())
}

fn try_hint(edit trial: Trial, level: Level) {
  claim Trial.play_hint.calls.size == 1

  pond = trial.position().pond
  move = trial.play_hint(level) else return
  show_tried_move(pond, move, trial.position())

  // In a small window, the picture has pushed the `Tried: ` line out of sight.
  Console.print(narration.describe_hint(move))
}

// `wanted` is the latest command of a trial that began with `first`.
spec fn is_latest(first: Command, wanted: Command) -> Bool {
  (command.parse never called and first == wanted)
    or (last command.parse returned typed and typed.command == wanted)
}

// Runs a trial, from the command that began it, and returns the moves to make in the real game.
// Returns none if the input ends.
pub fn run_trial(
  start: Position,
  first: Command,
  level: Level,
  rng: random.Rng,
  edit input: io.Reader,
) -> List<Move>? {
  claim if succeeds and result is some(kept) {
    allows_all(start, kept) and every move in kept { move.farmer.side == :human }
  }

  // A move is only tried if it was just typed, or a hint was just asked for.
  claim never uses Trial.add_step except [try_typed_move, Trial.play_hint]
  claim before Trial.play_hint(_, _) { is_latest(first, :hint) }
  claim before try_typed_move(_, named, to) { is_latest(first, :move(named, to)) }

  // Moves are only kept by `keep`, which passes on all that the trial has to keep.
  claim if succeeds and result is some(kept) {
    (is_latest(first, :keep) and last Trial.moves_to_keep returned moves and moves == kept)
      or (is_latest(first, :drop) and kept.is_empty())
  }

  // No line that's typed in a trial leaves the game.
  claim if succeeds and result is none { last io.Reader.read_line returned none }

  var trial = Trial.new(start, rng), latest = first
  loop {
    invariant is_latest(first, latest)

    match latest {
      :move(named, to) => try_typed_move(edit trial, named, to)
      :hint => try_hint(edit trial, level)
      :back => if trial.take_back() {
        show_trial(trial.position())
      } else {
        Console.print(narration.nothing_to_take_back)
      }
      :keep => return trial.moves_to_keep()
      :drop => return List<Move>()
      :look => show_trial(trial.position())
      :help => Console.print(narration.help)
      :quit => Console.print(narration.drop_before_quitting)
      :unknown => Console.print(narration.how_to_move)
    }

    Console.print(narration.trial_prompt(trial.move_count(), trial.position().turn))
    line = try input.read_line()
    latest = command.parse(line.utf8_lossy()).command  // Within a trial, `try` adds nothing.
  }
}
