#!/usr/bin/env python3
"""Tries whole games in the built program, with hints for the computer, and then really makes the
player's moves. The computer has to answer as the hints showed.
"""
import random
import re

from program import COMPUTER, HUMAN, Program, game_arguments, player_input, told_moves

REACH = re.compile(r"(\w). at \w\d can reach (.*)")


class Trial:
    """A trial that knows nothing of the rules, and goes by what the program shows."""

    def __init__(self, program, rng):
        self.program, self.rng = program, rng
        program.read_to_prompt()
        self.enter("try")

    def enter(self, line):
        self.program.type(line)
        *shown, prompt = self.program.read_to_prompt()
        self.screen = "\n".join(shown)
        self.due = (HUMAN if "Your move" in prompt
                    else COMPUTER if "computer's move" in prompt else None)

    def try_move(self, is_hint):
        moves = [farmer + to for farmer, squares in REACH.findall(self.screen)
                 for to in squares.split() if farmer in self.due]
        self.enter("hint" if is_hint else self.rng.choice(moves))
        [move] = told_moves(self.screen)
        return move

    def stray(self):
        """May try some moves, typed or hinted for either side, and takes them all back."""
        if self.due and self.rng.random() < 0.3:
            self.try_move(is_hint=self.rng.random() < 0.5)
            self.stray()
            self.enter("back")


def foresee_game(arguments):
    """Returns the game's moves, from the player's first."""
    program, rng, tried = Program(arguments), random.Random(" ".join(arguments)), []
    trial = Trial(program, rng)
    while trial.due:
        trial.stray()
        tried.append(trial.try_move(is_hint=trial.due == COMPUTER or rng.random() < 0.3))

    played = told_moves(program.finish("drop\n" + player_input(tried)))
    assert played == tried, f"with {arguments}, the hints showed {tried}, but it went {played}"
    return played


games = [foresee_game(game_arguments(level, seed))
         for level, game_count in [("easy", 30), ("normal", 20), ("hard", 1)]
         for seed in range(game_count)]

# The games have to include a run of the computer's moves.
assert any(a in COMPUTER and b in COMPUTER
           for moves in games for (a, _), (b, _) in zip(moves, moves[1:]))

for level in ["easy", "normal"]:
    foresee_game(["--level", level])
