"""What the scripts in this folder share, to drive the built program and read its moves."""
import os
import re
import subprocess
import time

PROGRAM = os.environ["PROGRAM"]
HUMAN, COMPUTER = "123", "XYZ"
REAL_PROMPT = "Your move?"


def game_arguments(level, seed):
    """The computer opens the games with odd seeds."""
    return ["--level", level, "--seed", str(seed)] + ["--second"] * (seed % 2)


def told_moves(output):
    """Lists the farmer and the square of each move that's announced, real or tried."""
    return re.findall(r"(\w) glides from \w\d to (\w\d)", output)


def player_input(moves):
    """The lines that make the player's share of these moves."""
    return "".join(f"{farmer} {to}\n" for farmer, to in moves if farmer in HUMAN)


def run(arguments, typed=""):
    """Runs the program to its end, with all of its input given at once."""
    return subprocess.run([PROGRAM, *arguments], input=typed, capture_output=True, encoding="utf-8")


class Program:
    """A running program, which is answered a line at a time."""

    def __init__(self, arguments):
        self.process = subprocess.Popen(
            [PROGRAM, *arguments], stdin=subprocess.PIPE, stdout=subprocess.PIPE, encoding="utf-8")
        self.longest_wait, self.typed_at = 0, time.monotonic()

    def read(self):
        line = self.process.stdout.readline()
        assert line, "the output ended early"
        return line.removesuffix("\n")

    def read_to_prompt(self):
        lines = [self.read()]
        while not lines[-1].endswith("?"):
            lines.append(self.read())
        return lines

    def expect(self, *lines):
        for expected in lines:
            line = self.read()
            assert line == expected, f"expected {expected!r}, but got {line!r}"

    def type(self, line):
        self.longest_wait = max(self.longest_wait, time.monotonic() - self.typed_at)
        print(line, file=self.process.stdin, flush=True)
        self.typed_at = time.monotonic()

    def answer(self, line, prompt=REAL_PROMPT):
        self.expect(prompt)
        self.type(line)

    def finish(self, typed=""):
        """Ends the input with these lines, and returns the rest of the output of a clean exit."""
        self.process.stdin.write(typed)
        self.process.stdin.close()
        rest = self.process.stdout.read()
        assert self.process.wait() == 0, f"it exited with {self.process.returncode}"
        return rest
