#!/usr/bin/env python3
"""Plays whole games against the built program through pipes, and referees both sides.

The referee follows README.md's rules with geometry of its own: it stops each swing at the instants
when the order of two rods could first change, and compares their positions in exact fractions.
It works out each line that should come next, so a line that's missing or extra fails too.
It also holds trials between its moves, and then plays each game again without them.
Some games begin where --start puts the farmers.
"""
import copy
import random
import re
from fractions import Fraction
from functools import cache
from itertools import takewhile

from program import (COMPUTER, HUMAN, REAL_PROMPT, Program, game_arguments, player_input, run,
                     told_moves)

PIVOTS = dict(zip("1X2Y3Z", range(0, 11, 2)))
DIRECTIONS = [(x, y) for x in (-1, 0, 1) for y in (-1, 0, 1) if x or y]
SQUARES = [(x, y) for x in range(11) for y in range(1, 7)]
NEWS = {"free": "is free again.", "pinned": "is pinned!", "stranded": "is stranded in the rice."}
PASSES = {HUMAN: "You have no move, so the computer plays on until you do.",
          COMPUTER: "The computer has no move, so you play on until it does."}
TRIAL_QUESTIONS = {HUMAN: "Your move, or hint, back, keep or drop?",
                   COMPUTER: "The computer's move, or hint, back, keep or drop?",
                   None: "Nobody can move. Back, keep or drop?"}
HOW_TO_MOVE = "Type a farmer and a square, as in 2 e3, or else try 2 e3, look, help or quit."

# What the games have shown so far, for check_coverage.
changes_seen, reasons_seen, trials_seen = set(), set(), set()


def name(square):
    return "abcdefghijk"[square[0]] + str(square[1])


def title(farmer):
    return ("Your " if farmer in HUMAN else "The computer's ") + farmer


def puppet(farmer):
    return f"({farmer})" if farmer in HUMAN else f"[{farmer}]"


def side_of(farmer):
    return HUMAN if farmer in HUMAN else COMPUTER


def rival_of(side):
    return HUMAN if side == COMPUTER else COMPUTER


@cache
def touch(pivot, tip, other_pivot, other_tip):
    """Rods touch unless they're still in their pivots' order where the shorter one ends."""
    row = Fraction(min(tip[1], other_tip[1]))
    x = pivot + (tip[0] - pivot) * row / tip[1]
    other_x = other_pivot + (other_tip[0] - other_pivot) * row / other_tip[1]
    return (x - other_x) * (pivot - other_pivot) <= 0


class Referee:
    def __init__(self, start):
        self.tips = {farmer: start.get(farmer, (pivot, 1)) for farmer, pivot in PIVOTS.items()}
        self.rice = {tip: farmer for farmer, tip in self.tips.items()}
        self.longest = 2
        self.standings = {farmer: self.standing(farmer) for farmer in PIVOTS}

    def rods_are_apart(self):
        return not any(self.touched(farmer, tip) for farmer, tip in self.tips.items())

    def paths(self, farmer):
        """Maps the name of each square in reach to the squares on the way there."""
        found = {}
        x, y = self.tips[farmer]
        for dx, dy in DIRECTIONS:
            path = []
            # The tips only draw level at whole steps, so those are the instants to look at.
            for step in range(1, self.longest + 1):
                at = (x + dx * step, y + dy * step)
                if not (0 <= at[0] <= 10 and 1 <= at[1] <= 6) or self.touched(farmer, at):
                    break
                path = path + [at]
                if at not in self.rice:
                    found[name(at)] = path
        return found

    def touched(self, farmer, at):
        """Lists the farmers whose rods this one's would touch if its puppet were there."""
        return [other for other in PIVOTS
                if other != farmer and touch(PIVOTS[farmer], at, PIVOTS[other], self.tips[other])]

    def reasons(self, farmer, square):
        """Lists what may be said against a move. There's a choice only if several rods bar it."""
        x, y = self.tips[farmer]
        across, out = square[0] - x, square[1] - y
        steps = max(abs(across), abs(out))
        if square in self.rice:
            return ["it's already planted"]
        if across and out and abs(across) != abs(out):
            return ["farmers glide along a row, a column or a diagonal"]
        if steps > self.longest:
            return [f"this move can be at most {self.longest} squares long"]
        path = [(x + across // steps * step, y + out // steps * step)
                for step in range(1, steps + 1)]
        return [f"the rod of {other} is in the way"
                for at in path for other in self.touched(farmer, at)]

    def standing(self, farmer):
        x, y = self.tips[farmer]
        near = {(x + dx * step, y + dy * step)
                for dx, dy in DIRECTIONS for step in range(1, self.longest + 1)}
        has_bare_square = any(square in near and square not in self.rice for square in SQUARES)
        return "free" if self.paths(farmer) else "pinned" if has_bare_square else "stranded"

    def describe_reach(self, farmer):
        reasons = {why for square in SQUARES for why in self.reasons(farmer, square)}
        blockers = [other for other in PIVOTS if f"the rod of {other} is in the way" in reasons]
        options = {"free": "can reach " + " ".join(sorted(self.paths(farmer))),
                   "pinned": "is pinned by " + ", ".join(blockers),
                   "stranded": "is stranded"}[self.standings[farmer]]
        return f"{puppet(farmer)} at {name(self.tips[farmer])} {options}"

    def moves(self, side):
        return [(farmer, to) for farmer in side for to in sorted(self.paths(farmer))]

    def due_after(self, side):
        """A side with no move is passed over. It's None if nobody can move."""
        return next((due for due in (rival_of(side), side) if self.moves(due)), None)

    def play(self, farmer, to):
        """Makes the move, which has to be legal, and returns the lines that should tell it."""
        start, path = self.tips[farmer], self.paths(farmer)[to]
        bare = [square for square in path if square not in self.rice]
        self.rice.update((square, farmer) for square in bare)
        self.tips[farmer] = path[-1]
        self.longest = 3
        before, self.standings = self.standings, {each: self.standing(each) for each in PIVOTS}
        changed = [each for each in PIVOTS if self.standings[each] != before[each]]
        assert all(before[each] != "stranded" for each in changed)
        changes_seen.update(
            (side_of(each), before[each], self.standings[each]) for each in changed)
        planted = "1 square" if len(bare) == 1 else f"{len(bare)} squares"
        return [f"{title(farmer)} glides from {name(start)} to {to}, and plants {planted}.",
                *(f"  {title(each)} {NEWS[self.standings[each]]}" for each in changed)]

    def score(self, side):
        return sum(farmer in side for farmer in self.rice.values())

    def marks(self, side):
        """Maps each square that isn't open water to what the picture should show there."""
        reach = {farmer: self.paths(farmer) for farmer in side}
        marks = {square: "".join(farmer for farmer in side if name(square) in reach[farmer])
                 for square in SQUARES}
        marks.update((at, "ψ" if farmer in HUMAN else "#") for at, farmer in self.rice.items())
        marks.update((at, puppet(farmer)) for farmer, at in self.tips.items())
        return {square: mark for square, mark in marks.items() if mark}

    def verdict(self):
        yours, its = self.score(HUMAN), self.score(COMPUTER)
        return (f"You win, {yours} to {its}!" if yours > its
                else f"The computer wins, {its} to {yours}." if yours < its
                else f"It's a draw, at {yours} each.")


def expect_picture(program, referee, side=HUMAN):
    """Checks the squares, their labels and the score. src/picture.tests checks the rods."""
    program.expect("")
    lines = [program.read() for _ in range(14)]
    program.expect("")
    shown = {(x, y): re.sub("[ ·\u2800-\u28ff]", "", lines[13 - 2 * y][3 + 5 * x:6 + 5 * x])
             for x, y in SQUARES}
    assert {square: mark for square, mark in shown.items() if mark} == referee.marks(side), lines
    assert lines[0] == "    " + "    ".join("abcdefghijk"), lines
    assert [line[:1] for line in lines[11:0:-2]] == list("123456"), lines
    assert lines[1].endswith(f"your rice: {referee.score(HUMAN)}"), lines
    assert lines[2].endswith(f"its rice:  {referee.score(COMPUTER)}"), lines
    assert lines[4].endswith("2 in reach of (2)" if side == HUMAN else "Y in reach of [Y]"), lines


def expect_choices(program, referee):
    expect_picture(program, referee)
    program.expect(*map(referee.describe_reach, HUMAN))


def expect_chosen_move(program, referee, side, prefix=""):
    """Takes any legal move of the side's that the program tells, and returns it."""
    line = program.read()
    told = told_moves(line)
    assert told and told[0] in referee.moves(side), line
    first, *news = referee.play(*told[0])
    assert line == prefix + first, line
    program.expect(*news)
    return told[0]


def expect_refusal(program, referee, side, farmer, square):
    to, line = name(square), program.read()
    if farmer not in side:
        assert line == (f"{farmer} is your farmer. The computer's are X, Y and Z." if farmer in HUMAN
                        else f"{farmer} is the computer's farmer. Yours are 1, 2 and 3."), line
        return
    replies = {f"{farmer} can't move to {to}: {why}.": why for why in referee.reasons(farmer, square)}
    assert line in replies, (line, replies)
    reasons_seen.add(replies[line])


def pick_mistake(referee, rng):
    """Few squares are refused for a rod, so half the time it aims for one that is."""
    farmer = rng.choice(list(PIVOTS))
    barred = [square for square in SQUARES
              if any(why.startswith("the rod of") for why in referee.reasons(farmer, square))]
    return farmer, rng.choice(barred if barred and rng.random() < 0.5 else SQUARES)


class Trial:
    """Has a method for each kind of command, which types it and checks all that's printed.
    A `prefix` is "try " or nothing."""

    def __init__(self, program, real):
        self.program, self.has_begun = program, False
        self.referee, self.due = real, HUMAN
        self.history = []  # Each tried move, with the referee and the due side from before it.

    def answer(self, line):
        count = len(self.history)
        prompt = f"Trial after {count} move{'s' * (count != 1)}. {TRIAL_QUESTIONS[self.due]}"
        self.program.answer(line, prompt if self.has_begun else REAL_PROMPT)
        self.has_begun = True

    def expect_pond(self):
        expect_picture(self.program, self.referee, self.due or HUMAN)
        self.program.expect(*map(self.referee.describe_reach, HUMAN + COMPUTER))

    def advance(self, move, after):
        """`after` is a referee that has made the move."""
        due = after.due_after(self.due)
        if due == self.due:
            trials_seen.add(f"{due} moves again")
        self.history.append((move, self.referee, self.due))
        self.referee, self.due = after, due
        self.expect_pond()

    def look(self, prefix):
        self.answer(prefix or "look")
        self.expect_pond()

    def back(self):
        self.answer("back")
        if self.history:
            _, self.referee, self.due = self.history.pop()
            self.expect_pond()
        else:
            self.program.expect("There's nothing to take back.")

    def move(self, line, move):
        self.answer(line)
        after = copy.deepcopy(self.referee)
        first, *news = after.play(*move)
        self.program.expect("Tried: " + first, *news)
        self.advance(move, after)

    def hint(self):
        self.answer("hint")
        after = copy.deepcopy(self.referee)
        move = expect_chosen_move(self.program, after, self.due, "Tried: ")
        self.advance(move, after)
        self.program.expect(f"The hint was {' '.join(move)}.")

    def mistake(self, prefix, farmer, square):
        self.answer(f"{prefix}{farmer} {name(square)}")
        expect_refusal(self.program, self.referee, self.due, farmer, square)

    def move_after_the_end(self, line):
        """Nothing is printed but the next prompt."""
        self.answer(line)
        trials_seen.add("nobody can move")

    def end(self, ending):
        """Returns the moves that are kept."""
        self.answer(ending)
        tried = [move for move, _, _ in self.history]
        kept = list(takewhile(lambda move: move[0] in HUMAN, tried)) if ending == "keep" else []
        trials_seen.add("several kept" if len(kept) > 1 else "one kept" if kept else "none kept")
        return kept


def give_random_command(trial, step, rng):
    """The command at step 0 has to be one that begins a trial."""
    action = rng.choice(["move"] * 4 + ["hint", "mistake", "look"] + ["back"] * 2 * (step > 0))
    prefix = "try " if step == 0 else rng.choice(["", "try "])
    farmer, square = pick_mistake(trial.referee, rng)
    moves = trial.referee.moves(trial.due) if trial.due else []
    if action == "look":
        trial.look(prefix)
    elif action == "back":
        trial.back()
    elif not moves:
        trial.move_after_the_end("hint" if action == "hint" else farmer + name(square))
    elif action == "hint":
        trial.hint()
    elif action == "mistake" and (farmer, name(square)) not in moves:
        trial.mistake(prefix, farmer, square)
    else:
        move = rng.choice(moves)
        is_alone = [to for _, to in moves].count(move[1]) == 1
        trial.move(prefix + (move[1] if is_alone and step % 2 else " ".join(move)), move)


def hold_trial(program, real, rng):
    """Tries moves, hints and mistakes, and takes some back. Returns the moves that it keeps."""
    trial = Trial(program, real)
    for step in range(rng.choice([1, 3, 8, 15])):
        give_random_command(trial, step, rng)
    return trial.end(rng.choice(["keep", "drop"]))


def take_human_turn(program, referee, rng):
    """Sometimes looks again, errs or holds trials first. Returns the moves that it really makes."""
    expect_choices(program, referee)
    # Only while the computer is stuck can a trial keep several moves, so it holds more of them then.
    while rng.random() < (0.3 if referee.moves(COMPUTER) else 0.8):
        if kept := hold_trial(program, referee, rng):
            return kept
        expect_choices(program, referee)

    moves = referee.moves(HUMAN)
    for _ in range(rng.randrange(6)):
        farmer, square = rng.choice(HUMAN), rng.choice(SQUARES)
        to = name(square)
        if (farmer, to) not in moves:
            program.answer(f"{farmer} {to}")
            expect_refusal(program, referee, HUMAN, farmer, square)
    if rng.random() < 0.2:
        program.answer("pass")
        program.expect(HOW_TO_MOVE)
        program.answer("look")
        expect_choices(program, referee)

    farmer, to = rng.choice(moves)
    able = [f"{each} {to}" for each, square in moves if square == to]
    if rng.random() < 0.5:
        program.answer(f"{farmer} {to}")
    else:
        program.answer(to)
        if len(able) > 1:
            program.expect(f"Which farmer? Type {' or '.join(able)}.")
            program.answer(f"{farmer} {to}")
    return [(farmer, to)]


def start_option(start):
    return ["--start", ",".join(farmer + name(at) for farmer, at in start.items())] if start else []


def pick_start(rng):
    """Puts some of the farmers anywhere, until their rods are apart. Each start that it turns down
    on the way has to be refused, for two farmers whose rods really do meet."""
    farmers = rng.sample(list(PIVOTS), rng.randint(1, 6))
    while True:
        start = {farmer: rng.choice(SQUARES) for farmer in farmers}
        referee = Referee(start)
        if referee.rods_are_apart():
            return start
        refusal = run(start_option(start))
        a, b = next((farmer, other) for farmer, tip in referee.tips.items()
                    for other in referee.touched(farmer, tip))
        problem = (f"have both {a} and {b} on {name(referee.tips[a])}"
                   if referee.tips[a] == referee.tips[b]
                   else f"make the rods of {a} and {b} cross or touch")
        assert (refusal.returncode, refusal.stdout) == (2, ""), refusal
        assert refusal.stderr == f"rods: --start would {problem} (see --help)\n", refusal


def play_game(level, seed, start):
    """Returns the longest wait for a prompt, in seconds."""
    rng, referee = random.Random(seed), Referee(start)
    arguments = game_arguments(level, seed) + start_option(start)
    opener, last, kept, played = COMPUTER if "--second" in arguments else HUMAN, None, [], []
    program = Program(arguments)
    program.expect(
        "RODS BENEATH THE POND",
        "Plant more rice than the computer. No rod may touch another, even as it swings.",
        HOW_TO_MOVE)
    assert "stranded" not in referee.standings.values()
    due = referee.due_after(rival_of(opener))
    if due == rival_of(opener):
        program.expect(PASSES[opener])
        last = due

    while due:
        if due == HUMAN:
            move, *kept = kept or take_human_turn(program, referee, rng)
            program.expect(*referee.play(*move))
        else:
            move = expect_chosen_move(program, referee, COMPUTER)

        played.append(move)
        starts_a_run, last, due = last != due, due, referee.due_after(due)
        if starts_a_run and due == last:
            # Each run of moves by one side is announced once.
            program.expect(PASSES[rival_of(due)])

    expect_picture(program, referee)
    program.expect(f"Nobody can move, and the drums stop. {referee.verdict()}")
    assert program.finish() == ""

    # The same real moves give the same game without the trials.
    assert told_moves(run(arguments, player_input(played)).stdout) == played
    return program.longest_wait


def play_usual_starts():
    for level, game_count in [("easy", 20), ("normal", 10), ("hard", 2)]:
        wait = max(play_game(level, seed, {}) for seed in range(game_count))
        print(f"{level}: {game_count} games, and the longest wait was {wait:.2f} s")


def play_random_starts():
    for level, game_count in [("easy", 10), ("normal", 4), ("hard", 2)]:
        wait = max(play_game(level, seed, pick_start(random.Random(f"{level} {seed}")))
                   for seed in range(game_count))
        print(f"{level}: {game_count} games with --start, and the longest wait was {wait:.2f} s")


def play_stuck_starts():
    """Few starts leave a side with no move. Here's one for each side, which either side may open."""
    starts = {HUMAN: {"X": (1, 1), "2": (0, 2), "Y": (1, 2), "3": (0, 3), "Z": (1, 3)},
              COMPUTER: {"1": (9, 2), "X": (10, 2), "2": (7, 1), "Y": (8, 1), "3": (9, 1)}}
    for stuck, start in starts.items():
        assert not Referee(start).moves(stuck)
        for seed in range(2):
            play_game("easy", seed, start)


def expect_seen(seen, expected):
    assert seen == expected, f"never seen: {expected - seen}, and not expected: {seen - expected}"


def check_coverage():
    """The games are random, so this checks that they came upon each of the rarer things."""
    changes = [("free", "pinned"), ("pinned", "free"), ("free", "stranded"), ("pinned", "stranded")]
    expect_seen(changes_seen, {(side, *change) for side in (HUMAN, COMPUTER) for change in changes})

    blockers = {why.split()[3] for why in reasons_seen if why.startswith("the rod of")}
    for side in HUMAN, COMPUTER:
        assert blockers & set(side), f"no move was refused for a rod of {side}"
    expect_seen({why for why in reasons_seen if not why.startswith("the rod of")},
                {"it's already planted",
                 "farmers glide along a row, a column or a diagonal",
                 "this move can be at most 2 squares long",
                 "this move can be at most 3 squares long"})

    expect_seen(trials_seen, {f"{HUMAN} moves again", f"{COMPUTER} moves again", "nobody can move",
                              "none kept", "one kept", "several kept"})


play_usual_starts()
play_random_starts()
play_stuck_starts()
check_coverage()
