// The player's turn in the real game: the prompt, and any trial that begins there.
import io
import random
import ./command { Command, Typed, begins_with_try }
import ./display { show_choices }
import ./game { Position }
import ./narration
import ./opponent { Level }
import ./pond { Move, Pond }
import ./trial_dialogue { run_trial }
import ./typed_moves { is_playable, typed_move }

// What the player asks for at the real prompt.
type Answer = real_move(Move) | begin_trial(first: Command)

// Asks until it gets a legal move or a trial. Returns none if the player quits or the input ends.
fn ask_for_move(pond: Pond, edit input: io.Reader) -> Answer? {
  claim if succeeds and result is some(:real_move(move)) {
    move.farmer.side == :human and pond.can_reach(move)
  }

  // The move is the one that was typed last.
  claim if succeeds and result is some(:real_move(move)) {
    last command.parse returned Typed { command: :move(named, to), has_try: false }
      and move.to == to
      and (named is none or named == move.farmer)
  }

  // A trial only begins with the command that was typed last, and only after `try` or for a hint.
  claim if succeeds and result is some(:begin_trial(first)) {
    last command.parse returned typed
      and typed.command == first
      and (typed.has_try or first is :hint)
  }

  // It never asks again after a good move.
  claim before io.Reader.read_line(_, _) {
    not (last command.parse returned Typed { command: :move(named, to), .. }
      and is_playable(pond, :human, named, to))
  }

  // The player only leaves by quitting, or by ending the input.
  claim if succeeds and result is none {
    last command.parse returned Typed { command: :quit, has_try: false }
      or last io.Reader.read_line returned none
  }

  show_choices(pond)
  loop {
    Console.print(narration.real_prompt)
    line = try input.read_line()
    typed = command.parse(line.utf8_lossy())
    if typed.has_try { return :begin_trial(typed.command) }

    match typed.command {
      :move(named, to) => {
        move = typed_move(pond, :human, named, to) catch objection {
          Console.print(narration.describe_objection(objection))
          continue
        }

        return :real_move(move)
      }
      :hint => return :begin_trial(:hint)
      :back | :keep | :drop => Console.print(narration.no_trial)
      :look => show_choices(pond)
      :help => Console.print(narration.help)
      :quit => return none
      :unknown => Console.print(narration.how_to_move)
    }
  }
}

spec fn has_typed_try() -> Bool {
  any command.parse(line) returned _ { begins_with_try(line) }
}

// The moves that the player really makes. There are none if a trial ends with nothing kept, and
// several if it's kept while the computer is being passed over. Returns none if the player leaves.
pub fn take_turn(
  position: Position,
  level: Level,
  rng: random.Rng,
  edit input: io.Reader,
) -> List<Move>? {
  // After any line that begins with `try`, only `keep` or `drop` leads back to the real game.
  claim if succeeds and result is not none {
    not has_typed_try() or last command.parse returned Typed { command: :keep | :drop, .. }
  }

  // Until then, only the end of the input leaves it.
  claim if succeeds and result is none {
    not has_typed_try() or last io.Reader.read_line returned none
  }

  match try ask_for_move(position.pond, edit input) {
    :real_move(move) => [move]
    :begin_trial(first) => run_trial(position, first, level, rng, edit input)
  }
}
