#!/usr/bin/env python3
"""Plays whole games against the built program through pipes, and referees both sides.

The referee follows README.md's rules with geometry of its own: it stops each swing at the instants
when the order of two rods could first change, and compares their positions in exact fractions.
"""
import os
import random
import re
import subprocess
import time
from fractions import Fraction
from itertools import groupby

PROGRAM = os.environ["PROGRAM"]
PIVOTS = dict(zip("1X2Y3Z", range(0, 11, 2)))
HUMAN, COMPUTER = "123", "XYZ"
DIRECTIONS = [(x, y) for x in (-1, 0, 1) for y in (-1, 0, 1) if x or y]


def name(square):
    return "abcdefghijk"[square[0]] + str(square[1])


def touch(pivot, tip, other_pivot, other_tip):
    """Rods touch unless they're still in their pivots' order where the shorter one ends."""
    row = Fraction(min(tip[1], other_tip[1]))
    x = pivot + (tip[0] - pivot) * row / tip[1]
    other_x = other_pivot + (other_tip[0] - other_pivot) * row / other_tip[1]
    return (x - other_x) * (pivot - other_pivot) <= 0


class Referee:
    def __init__(self):
        self.tips = {farmer: (pivot, 1) for farmer, pivot in PIVOTS.items()}
        self.rice = {tip: farmer for farmer, tip in self.tips.items()}
        self.longest = 2

    def paths(self, farmer):
        """Maps the name of each square in reach to the squares on the way there."""
        found = {}
        x, y = self.tips[farmer]
        for dx, dy in DIRECTIONS:
            path = []
            # The tips only draw level at whole steps, so those are the instants to look at.
            for step in range(1, self.longest + 1):
                at = (x + dx * step, y + dy * step)
                if not (0 <= at[0] <= 10 and 1 <= at[1] <= 6) or self.is_touching(farmer, at):
                    break
                path = path + [at]
                if at not in self.rice:
                    found[name(at)] = path
        return found

    def is_touching(self, farmer, at):
        others = (other for other in PIVOTS if other != farmer)
        return any(touch(PIVOTS[farmer], at, PIVOTS[other], self.tips[other]) for other in others)

    def moves(self, side):
        return [(farmer, to) for farmer in side for to in sorted(self.paths(farmer))]

    def play(self, farmer, to):
        path = self.paths(farmer)[to]
        bare = [square for square in path if square not in self.rice]
        self.rice.update((square, farmer) for square in bare)
        self.tips[farmer] = path[-1]
        self.longest = 3
        return len(bare)

    def score(self, side):
        return sum(farmer in side for farmer in self.rice.values())


def play_game(level, seed):
    """Returns the longest wait for a prompt, in seconds."""
    rng, referee = random.Random(seed), Referee()
    due = COMPUTER if seed % 2 else HUMAN
    arguments = ["--level", level, "--seed", str(seed)] + ["--second"] * (due == COMPUTER)
    process = subprocess.Popen(
        [PROGRAM, *arguments], stdin=subprocess.PIPE, stdout=subprocess.PIPE, encoding="utf-8")
    asked, longest_wait, sent = time.monotonic(), 0, None
    movers, notices = [], []
    for line in process.stdout:
        if told := re.search(r"(\w) glides from (\w\d) to (\w\d), and plants (\d)", line):
            farmer, start, to, count = told.groups()
            assert farmer in due and start == name(referee.tips[farmer]), line
            assert due == COMPUTER or (farmer, to) == sent, line
            assert referee.play(farmer, to) == int(count), line
            movers.append(due)
            rival = HUMAN if due == COMPUTER else COMPUTER
            due = rival if referee.moves(rival) else due
        elif "no move" in line:
            notices.append(COMPUTER if line.startswith("You have") else HUMAN)
        elif offered := re.match(r"\((\d)\) at \w\d (?:can reach (.*)|is \w+)", line):
            assert (offered[2] or "").split() == sorted(referee.paths(offered[1])), line
        elif line == "Your move?\n":
            assert due == HUMAN
            longest_wait = max(longest_wait, time.monotonic() - asked)
            sent = rng.choice(referee.moves(HUMAN))
            print(*sent, file=process.stdin, flush=True)
            asked = time.monotonic()

    assert process.wait() == 0
    assert not referee.moves(HUMAN + COMPUTER)
    # Each run of moves by one side is announced once.
    assert notices == [side for side, run in groupby(movers) if len(list(run)) > 1]
    yours, its = referee.score(HUMAN), referee.score(COMPUTER)
    verdict = (f"You win, {yours} to {its}!" if yours > its
               else f"The computer wins, {its} to {yours}." if yours < its
               else f"It's a draw, at {yours} each.")
    assert line.endswith(verdict + "\n"), line
    return longest_wait


for level, game_count in [("easy", 20), ("normal", 10), ("hard", 2)]:
    wait = max(play_game(level, seed) for seed in range(game_count))
    print(f"{level}: {game_count} games, and the longest wait was {wait:.2f} s")

# A huge line is just one more line that isn't understood.
run = subprocess.run([PROGRAM], input=b"2 e3 " * 2_000_000 + b"\nquit\n", capture_output=True)
assert run.returncode == 0 and run.stdout.count(b"Your move?") == 2 and b"glides" not in run.stdout
