#!/usr/bin/env python3
"""Gives the built program a huge line, and the longest --start list that the system will pass."""
from program import REAL_PROMPT, run


def check_huge_line():
    """It's just one more line that isn't understood."""
    game = run([], "2 e3 " * 2_000_000 + "\nquit\n")
    assert game.returncode == 0, game.stderr
    assert game.stdout.count(REAL_PROMPT) == 2 and "glides" not in game.stdout, game.stdout


def check_longest_start(items):
    """It's refused in one line, whatever bytes it has."""
    refusal = run(["--start", items])
    assert (refusal.returncode, refusal.stdout) == (2, "")
    assert refusal.stderr.startswith("rods: --start ") and refusal.stderr.count("\n") == 1


check_huge_line()
check_longest_start(b"2e3," * 32_000)
check_longest_start(b"\xff\x1b\n" * 43_000)
