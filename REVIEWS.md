# Reviews

## 2027-01-07, at 6f93148 (after `--start`)

**No bug found.**

### What was tried
- The owner's 15 cases, which all match.
- About 60 odd command lines: empty lists and items, Unicode spaces and look-alikes, bad bytes, farmers
  that swap or share squares, repeated options, and the largest seeds.
- Every start whose rods are apart, 211,798,228 in all, in a separate model of the rules. None leaves
  both sides without a move, and 32 leave one side without one. Those 32 were played out in the program,
  at easy and normal, with either side opening.
- 300 whole games with all six farmers on random squares, and 12 at hard from six of the most open
  starts, where the longest wait was 2 s. These and the games above were judged by test/referee.py's
  rules, with trials, hints and mistakes, and replayed without the trials.
- 120 whole games without `--start`, with trials, across all levels. Each was byte for byte the same as
  in the build from before the ticket, and as with a `--start` that names usual squares.
- CRLF, a byte order mark, a 100 MB line, unreadable input, a full disk, the program piped into itself,
  10,000 hints each taken back, and color on a terminal.

### For the owner to decide
None of these breaks a rule, but each could hurt or mislead a player. The worst is first.
1. **A mistyped `try` can lead to a real move.** `try 2 e9` begins no trial, so correcting it with `2 e3`
   moves for real, and can't be taken back. After `try 2 e4`, which is also refused, the same correction
   is only tried. NOTES.md has this rule, but in the game only the prompt shows the difference.
2. **`q` or `quit` in a trial ends the whole game,** without asking, though the player may only mean to
   leave the trial. There's no saved game, and a seed that wasn't given is never shown, so the game
   can't be reliably replayed.
3. **Rods that are apart can look as if they touch,** as NOTES.md says. With
   `--start 1j2,Xk2,2h1,Yi1,3j1`, the rods of X and 2 both seem to run into (2). In color, a character
   that two rods share has just one's color, so with `--start 1f1,Xg1,2k2,Yi1,3j1` five characters of
   (1)'s green rod are red. The lists of reach are right.
4. **A list with a space needs quotes, and nothing says so.** `--start 2e3, Xc4` is refused with "it
   doesn't take any operands", which doesn't mention `--start`. README.md says that spaces don't matter.

NOTES.md's two open questions still stand. The program does what it says there.

### What README.md calls proved
The rules about rods, reach, rice, turns and the computer's choices match their claims. Those about
commands and `--start` could be read as saying more. In a scratch copy, all 108 claims were still proved
with these four slips, none of which is in the program:
- A legal move that's typed in the real game is accepted, and then not made.
- A legal move that's typed in a trial is ignored.
- `keep` first takes back the last tried move.
- A good `--start` list is refused, as naming a farmer twice.

README.md now says that these jobs are only tested.

## 2027-01-07, at 3502ea8 (a second look at the same code)

**No bug found.** This review looked where the one above didn't.

### What was tried
- The computer's judgment, in 2,060 whole games between it and its own hints: 1,000 each at easy and
  normal, and 60 at hard. A separate model found all 69,202 moves legal, and each less than a square of
  rice from the best at its level's depth. At normal the opener won 706, as NOTES.md says.
- 492 of hard's late moves, against an exact solver. One turned a won game into a lost one, in a game
  that had 9 moves to go, which is further than hard looks.
- A search for the positions that hard takes longest over. The slowest took 6 s, with `--start`, and the
  slowest from the usual start took 3 s.
- 400 games fed with random and garbled commands. None crashed, and each went the same way when only its
  real moves were typed. 20 games without a seed all differed.
- A real terminal: Ctrl-D at a prompt, in a trial and after half a line, Ctrl-C while the computer
  thinks, stopping and resuming, a hangup, arrow keys, pasted commands, non-blocking input, and a window
  of 80 by 24.
- Closed input, output and error, 24 more command lines, and README.md's sample picture.

### For the owner to decide
Neither of these breaks a rule. The four points above still stand, as do NOTES.md's two open questions.
1. **Only a trial's first hint for the computer foretells its real move.** With `--seed 0`, type
   `try 1 c3`, `hint`, `3 i4` and `hint`, and the hints are X f4 and Y g3. Then `drop`, and really play
   `1 c3` and `3 i4`. The computer replies X f4 and Y g4. In 400 such trials at normal, the first hint
   always came true, and the second was wrong 120 times. The ticket for trials let a hint take any of
   the nearly equal moves. But `help` and README.md just call it "the move that the computer would
   choose", so a player may plan on a reply that never comes.
2. **On a terminal of 24 lines, the line that names a hint scrolls out of sight.** A trial's picture,
   lists and prompt fill the window, so after `hint` the `Tried: ` line and any news of pins are above
   its top. The first five lines of `help` are too, and they say which farmers are the player's.
