#!/usr/bin/env python3
"""Tries whole games in the built program, with hints for the computer, and then really makes the
player's moves. The computer has to answer as the hints showed.
"""
import os
import random
import re
import subprocess

HUMAN, COMPUTER = "123", "XYZ"
TOLD_MOVE = re.compile(r"(\w) glides from \w\d to (\w\d)")
REACH = re.compile(r"(\w). at \w\d can reach (.*)")


class Session:
    def __init__(self, arguments, rng):
        self.process = subprocess.Popen([os.environ["PROGRAM"], *arguments], encoding="utf-8",
                                        stdin=subprocess.PIPE, stdout=subprocess.PIPE)
        self.rng = rng
        self.read_to_prompt()

    def read_to_prompt(self):
        self.screen = ""
        while not self.screen.endswith("?\n"):
            line = self.process.stdout.readline()
            assert line, "the output ended early"
            self.screen += line
        self.due = HUMAN if "Your move" in line else COMPUTER if "computer's move" in line else None

    def type(self, line):
        print(line, file=self.process.stdin, flush=True)
        self.read_to_prompt()

    def try_move(self, is_hint):
        moves = [farmer + to for farmer, squares in REACH.findall(self.screen)
                 for to in squares.split() if farmer in self.due]
        self.type("hint" if is_hint else self.rng.choice(moves))
        [move] = TOLD_MOVE.findall(self.screen)
        return move

    def stray(self):
        """May try some moves, typed or hinted for either side, and takes them all back."""
        if self.due and self.rng.random() < 0.3:
            self.try_move(is_hint=self.rng.random() < 0.5)
            self.stray()
            self.type("back")


def foresee_game(arguments):
    """Returns the game's moves, from the player's first."""
    rng, tried = random.Random(" ".join(arguments)), []
    session = Session(arguments, rng)
    session.type("try")
    while session.due:
        session.stray()
        tried.append(session.try_move(is_hint=session.due == COMPUTER or rng.random() < 0.3))

    typed = "".join(f"{farmer} {to}\n" for farmer, to in tried if farmer in HUMAN)
    played = TOLD_MOVE.findall(session.process.communicate("drop\n" + typed)[0])
    assert played == tried, f"with {arguments}, the hints showed {tried}, but it went {played}"
    return played


games = [foresee_game(["--level", level, "--seed", str(seed)] + ["--second"] * (seed % 2))
         for level, game_count in [("easy", 30), ("normal", 20), ("hard", 1)]
         for seed in range(game_count)]

# The games have to include a run of the computer's moves.
assert any(a in COMPUTER and b in COMPUTER
           for moves in games for (a, _), (b, _) in zip(moves, moves[1:]))

for level in ["easy", "normal"]:
    foresee_game(["--level", level])
