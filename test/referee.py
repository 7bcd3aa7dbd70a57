#!/usr/bin/env python3
"""Plays whole games against the built program through pipes, and referees both sides.

The referee follows README.md's rules with geometry of its own: it stops each swing at the instants
when the order of two rods could first change, and compares their positions in exact fractions.
It works out each line that should come next, so a line that's missing or extra fails too.
"""
import os
import random
import re
import subprocess
import time
from fractions import Fraction
from functools import cache

PROGRAM = os.environ["PROGRAM"]
PIVOTS = dict(zip("1X2Y3Z", range(0, 11, 2)))
HUMAN, COMPUTER = "123", "XYZ"
DIRECTIONS = [(x, y) for x in (-1, 0, 1) for y in (-1, 0, 1) if x or y]
SQUARES = [(x, y) for x in range(11) for y in range(1, 7)]
NEWS = {"free": "is free again.", "pinned": "is pinned!", "stranded": "is stranded in the rice."}
HOW_TO_MOVE = "Type a farmer and a square, as in 2 e3, or else try 2 e3, look, help or quit."

changes_seen, reasons_seen = set(), set()


def name(square):
    return "abcdefghijk"[square[0]] + str(square[1])


def title(farmer):
    return ("Your " if farmer in HUMAN else "The computer's ") + farmer


@cache
def touch(pivot, tip, other_pivot, other_tip):
    """Rods touch unless they're still in their pivots' order where the shorter one ends."""
    row = Fraction(min(tip[1], other_tip[1]))
    x = pivot + (tip[0] - pivot) * row / tip[1]
    other_x = other_pivot + (other_tip[0] - other_pivot) * row / other_tip[1]
    return (x - other_x) * (pivot - other_pivot) <= 0


class Referee:
    def __init__(self):
        self.tips = {farmer: (pivot, 1) for farmer, pivot in PIVOTS.items()}
        self.rice = {tip: farmer for farmer, tip in self.tips.items()}
        self.longest = 2
        self.standings = {farmer: "free" for farmer in PIVOTS}

    def paths(self, farmer):
        """Maps the name of each square in reach to the squares on the way there."""
        found = {}
        x, y = self.tips[farmer]
        for dx, dy in DIRECTIONS:
            path = []
            # The tips only draw level at whole steps, so those are the instants to look at.
            for step in range(1, self.longest + 1):
                at = (x + dx * step, y + dy * step)
                if not (0 <= at[0] <= 10 and 1 <= at[1] <= 6) or self.touched(farmer, at):
                    break
                path = path + [at]
                if at not in self.rice:
                    found[name(at)] = path
        return found

    def touched(self, farmer, at):
        """Lists the farmers whose rods this one's would touch if its puppet were there."""
        return [other for other in PIVOTS
                if other != farmer and touch(PIVOTS[farmer], at, PIVOTS[other], self.tips[other])]

    def reasons(self, farmer, square):
        """Lists what may be said against a move. There's a choice only if several rods bar it."""
        x, y = self.tips[farmer]
        across, out = square[0] - x, square[1] - y
        steps = max(abs(across), abs(out))
        if square in self.rice:
            return ["it's already planted"]
        if across and out and abs(across) != abs(out):
            return ["farmers glide along a row, a column or a diagonal"]
        if steps > self.longest:
            return [f"this move can be at most {self.longest} squares long"]
        path = [(x + across // steps * step, y + out // steps * step)
                for step in range(1, steps + 1)]
        return [f"the rod of {other} is in the way"
                for at in path for other in self.touched(farmer, at)]

    def standing(self, farmer):
        x, y = self.tips[farmer]
        near = {(x + dx * step, y + dy * step)
                for dx, dy in DIRECTIONS for step in range(1, self.longest + 1)}
        has_bare_square = any(square in near and square not in self.rice for square in SQUARES)
        return "free" if self.paths(farmer) else "pinned" if has_bare_square else "stranded"

    def describe_reach(self, farmer):
        reasons = {why for square in SQUARES for why in self.reasons(farmer, square)}
        blockers = [other for other in PIVOTS if f"the rod of {other} is in the way" in reasons]
        options = {"free": "can reach " + " ".join(sorted(self.paths(farmer))),
                   "pinned": "is pinned by " + ", ".join(blockers),
                   "stranded": "is stranded"}[self.standings[farmer]]
        return f"({farmer}) at {name(self.tips[farmer])} {options}"

    def moves(self, side):
        return [(farmer, to) for farmer in side for to in sorted(self.paths(farmer))]

    def play(self, farmer, to):
        """Makes the move, which has to be legal, and returns the lines that should tell it."""
        start, path = self.tips[farmer], self.paths(farmer)[to]
        bare = [square for square in path if square not in self.rice]
        self.rice.update((square, farmer) for square in bare)
        self.tips[farmer] = path[-1]
        self.longest = 3
        before, self.standings = self.standings, {each: self.standing(each) for each in PIVOTS}
        changed = [each for each in PIVOTS if self.standings[each] != before[each]]
        assert all(before[each] != "stranded" for each in changed)
        changes_seen.update(
            (each in HUMAN, before[each], self.standings[each]) for each in changed)
        planted = "1 square" if len(bare) == 1 else f"{len(bare)} squares"
        return [f"{title(farmer)} glides from {name(start)} to {to}, and plants {planted}.",
                *(f"  {title(each)} {NEWS[self.standings[each]]}" for each in changed)]

    def score(self, side):
        return sum(farmer in side for farmer in self.rice.values())

    def marks(self):
        """Maps each square that isn't open water to what the picture should show there."""
        reach = {farmer: self.paths(farmer) for farmer in HUMAN}
        marks = {square: "".join(farmer for farmer in HUMAN if name(square) in reach[farmer])
                 for square in SQUARES}
        marks.update((at, "ψ" if farmer in HUMAN else "#") for at, farmer in self.rice.items())
        marks.update((at, f"({farmer})" if farmer in HUMAN else f"[{farmer}]")
                     for farmer, at in self.tips.items())
        return {square: mark for square, mark in marks.items() if mark}

    def verdict(self):
        yours, its = self.score(HUMAN), self.score(COMPUTER)
        return (f"You win, {yours} to {its}!" if yours > its
                else f"The computer wins, {its} to {yours}." if yours < its
                else f"It's a draw, at {yours} each.")


class Program:
    def __init__(self, arguments):
        self.process = subprocess.Popen(
            [PROGRAM, *arguments], stdin=subprocess.PIPE, stdout=subprocess.PIPE, encoding="utf-8")
        self.longest_wait, self.typed_at = 0, time.monotonic()

    def read(self):
        line = self.process.stdout.readline()
        assert line, "the output ended early"
        return line.removesuffix("\n")

    def expect(self, *lines):
        for expected in lines:
            line = self.read()
            assert line == expected, f"expected {expected!r}, but got {line!r}"

    def answer(self, line):
        self.expect("Your move?")
        self.longest_wait = max(self.longest_wait, time.monotonic() - self.typed_at)
        print(line, file=self.process.stdin, flush=True)
        self.typed_at = time.monotonic()


def expect_picture(program, referee):
    """Checks the squares, their labels and the score. src/picture.tests checks the rods."""
    program.expect("")
    lines = [program.read() for _ in range(14)]
    program.expect("")
    shown = {(x, y): re.sub("[ ·\u2800-\u28ff]", "", lines[13 - 2 * y][3 + 5 * x:6 + 5 * x])
             for x, y in SQUARES}
    assert {square: mark for square, mark in shown.items() if mark} == referee.marks(), lines
    assert lines[0] == "    " + "    ".join("abcdefghijk"), lines
    assert [line[:1] for line in lines[11:0:-2]] == list("123456"), lines
    assert lines[1].endswith(f"your rice: {referee.score(HUMAN)}"), lines
    assert lines[2].endswith(f"its rice:  {referee.score(COMPUTER)}"), lines


def expect_choices(program, referee):
    expect_picture(program, referee)
    program.expect(*map(referee.describe_reach, HUMAN))


def take_human_turn(program, referee, rng):
    """Sometimes looks again or makes mistakes first, none of which may change the game."""
    expect_choices(program, referee)
    moves = referee.moves(HUMAN)
    for _ in range(rng.randrange(6)):
        farmer, square = rng.choice(HUMAN), rng.choice(SQUARES)
        to = name(square)
        if (farmer, to) not in moves:
            program.answer(f"{farmer} {to}")
            replies = {f"{farmer} can't move to {to}: {why}.": why
                       for why in referee.reasons(farmer, square)}
            line = program.read()
            assert line in replies, (line, replies)
            reasons_seen.add(replies[line])
    if rng.random() < 0.2:
        program.answer("pass")
        program.expect(HOW_TO_MOVE)
        program.answer("look")
        expect_choices(program, referee)

    farmer, to = rng.choice(moves)
    able = [f"{each} {to}" for each, square in moves if square == to]
    if rng.random() < 0.5:
        program.answer(f"{farmer} {to}")
    else:
        program.answer(to)
        if len(able) > 1:
            program.expect(f"Which farmer? Type {' or '.join(able)}.")
            program.answer(f"{farmer} {to}")
    program.expect(*referee.play(farmer, to))


def take_computer_turn(program, referee):
    line = program.read()
    told = re.match(r"The computer's (\w) glides from \w\d to (\w\d)", line)
    assert told and told.groups() in referee.moves(COMPUTER), line
    first, *news = referee.play(*told.groups())
    assert line == first, line
    program.expect(*news)


def play_game(level, seed):
    """Returns the longest wait for a prompt, in seconds."""
    rng, referee = random.Random(seed), Referee()
    due, last = COMPUTER if seed % 2 else HUMAN, None
    program = Program(["--level", level, "--seed", str(seed)] + ["--second"] * (due == COMPUTER))
    program.expect(
        "RODS BENEATH THE POND",
        "Plant more rice than the computer. No rod may touch another, even as it swings.",
        HOW_TO_MOVE)
    while referee.moves(due):
        if due == HUMAN:
            take_human_turn(program, referee, rng)
        else:
            take_computer_turn(program, referee)

        rival = HUMAN if due == COMPUTER else COMPUTER
        starts_a_run, last = last != due, due
        if referee.moves(rival):
            due = rival
        elif starts_a_run and referee.moves(due):
            # Each run of moves by one side is announced once.
            program.expect(
                "You have no move, so the computer plays on until you do." if due == COMPUTER
                else "The computer has no move, so you play on until it does.")

    expect_picture(program, referee)
    program.expect(f"Nobody can move, and the drums stop. {referee.verdict()}")
    assert program.process.stdout.read() == "" and program.process.wait() == 0
    return program.longest_wait


for level, game_count in [("easy", 20), ("normal", 10), ("hard", 2)]:
    wait = max(play_game(level, seed) for seed in range(game_count))
    print(f"{level}: {game_count} games, and the longest wait was {wait:.2f} s")

# The games have to show all four changes of standing, on both sides.
assert len(changes_seen) == 8, changes_seen

# They also have to show each reason for a refusal, with both limits and rods of both sides.
blockers = {why.split()[3] for why in reasons_seen if why.startswith("the rod of")}
assert len(reasons_seen) - len(blockers) == 4, reasons_seen
assert blockers & set(HUMAN) and blockers & set(COMPUTER), reasons_seen

# A huge line is just one more line that isn't understood.
run = subprocess.run([PROGRAM], input=b"2 e3 " * 2_000_000 + b"\nquit\n", capture_output=True)
assert run.returncode == 0 and run.stdout.count(b"Your move?") == 2 and b"glides" not in run.stdout
