# Notes

## Rules that must always hold
1. No two rods ever cross or touch, at rest or at any instant of a swing.
2. Each square is planted at most once, and its rice never changes hands.
3. The computer only makes moves that the same reach test would offer me in its place.
4. The squares that are shown as reachable are exactly those that the farmer could move to if it
   moved next, and a swing is never refused for a rod that isn't in its way.
5. A move that's refused, or a line that isn't understood, costs me nothing.
6. Every game ends, and nobody loses a turn while they have a move.
7. A farmer that's called stranded never moves again. One that only rods hold back, even its own
   side's, is called pinned.
8. A game never begins with a farmer anywhere but where I asked. One that I don't name is on its usual
   square.
9. Given the same options, seed and real moves, the computer plays the same game, whatever trials and
   hints come between, and in every version of the program.
10. Nothing that I try changes the real game until I keep it. Once I've typed a line that begins with
    `try`, no line moves for real or leaves the game until I type `keep` or `drop`.
11. A trial allows exactly the moves that a real game would, with the same results. So rules 1 to 7
    hold of its moves too, for as long as they stand.
12. `back` restores everything: rice, rods, whose turn it is, and the first move's limit.
13. If all of the computer's moves in a trial came from hints, and I then really make my moves from it,
    the computer answers as they showed.

## Other rules
- Case and spaces of any kind in a command don't matter. An empty line is `look`, `q` is `quit` and `?`
  is `help`.
- Quitting outside a trial leaves the game unfinished with no winner, and exits with 0. So does the end
  of the input, even in a trial, of which it keeps nothing.
- If the input can't be read, it exits with 1. If the output can't be written, as on a full disk, it
  plays on, and at the end says so and exits with 101. A closed pipe ends it at once, with 141.
- Equal scores are a draw. A player can't pass by choice. There's no bonus for filling a row.
- The short first move is the opener's only handicap, though at normal the opener still wins about 7
  games in 10.
- The real pond is drawn before each of the player's turns and at the end, with the player's reach.
- A rod that passes close to a puppet is drawn behind its mark.
- After each move, every farmer on either side that has become pinned, free or stranded is announced.
- A pinned farmer's line names each rod that bars at least one of its moves, in the screen's order.
- When a side is passed over in the real game, that's announced once for the whole run of its rival's
  moves, even if the run begins the game. In a trial it isn't announced.
- `help` prints at most 22 lines, of at most 80 characters.
- Color is used only on a terminal, and not if NO_COLOR is set to something or TERM is `dumb`.
- When the computer looks ahead, a pass counts as a move. It counts a pin against a side, and a
  stranding as nothing. It chooses at random among moves that are nearly equal.

### Starts
- Only the finished start is judged, with the unnamed farmers on their usual squares. If it has two
  farmers on one square, or two rods that cross or touch, the refusal names the first such pair in the
  screen's order.
- An empty item, as after a comma at the end, is refused. So is a farmer named twice for the same square.
- If the side that should have opened is passed over, its rival's first move is the short one.

### Trials
- `try` alone shows the trial that it begins. `try 2 e3`, `try e3` and `hint` go straight to the move,
  and the trial stays begun if that's refused. `try 2 e9` and `try hint` get the line on how to move,
  and no picture.
- Within a trial, `try` before a move changes nothing, and alone it's `look`.
- A tried move is announced as usual, with `Tried: ` before its first line.
- After each tried move, move taken back and `look`, the trial's pond is drawn with the due side's
  reach, and all six farmers are listed, the player's first, each as if it moved next.
- When `hint` has tried a move, a line such as `The hint was Y g4.` comes between the lists and the
  prompt. Nothing else prints it.
- When nobody can move, a move or `hint` only repeats the prompt, and no winner is named.
- A hint is repeatable under a seed. Asking again after `back` gives the same one.
- `back` with no tried move says so, and stays in the trial. `keep` with none is `drop`, which shows
  the real game as `look` does. Outside a trial, all three say that there's none.
- Kept moves are announced as if they'd been typed, with no picture between.
