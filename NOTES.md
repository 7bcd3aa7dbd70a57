# Notes

## Open questions
SPEC.md is a short brief, so these were decided here. README.md has the rules that came of them.
- **Where are the rods held?** All six are held behind one screen, as in the real theatre, with the
  two sides' performers standing alternately. Opposite banks would be another game.
- **Does a touch count as a crossing?** Yes. A rod has no thickness, but may not even graze another.
- **What is a "planted row"?** The line of rice that a farmer leaves along a move. The score counts
  squares, and there's no bonus for filling a row of the pond.
- **Should the sides be even?** They aren't. When the normal level plays itself, the opener wins about
  7 games in 10, and it would be 9 with a full-length first move. At hard it's close to even. The
  alternative is a further handicap, or drawing lots for who opens.
- **Should the computer count a stranded farmer as a loss?** It counts a pin against a side, and a
  stranding as nothing, so it would rather leave a rival pinned than strand it. Counting them alike
  makes the easy and normal levels a little stronger, and changes the games that seeds give.
- **May a rod be drawn behind a puppet that it only passes close to?** It is, since a puppet's mark is
  three characters wide, and the two can then look as if they touch. The alternative is a pond that's
  wider than 80 columns, or narrower marks.

## Rules that must always hold
1. No two rods ever cross or touch while they're at rest.
2. No rod crosses or touches another at any instant of a swing.
3. Each square is planted at most once, and its rice never changes hands.
4. The computer only makes moves that the same reach test would offer me in its place.
5. The squares that are shown as reachable are exactly those that I can move to, and a swing is
   never refused for a rod that isn't in its way.
6. A move that's refused, or a line that isn't understood, costs me nothing.
7. Every game ends, and nobody loses a turn while they have a move.
8. A farmer that's called stranded never moves again. One that only rods hold back, even its own
   side's, is called pinned.

## Other rules
- Case and spaces of any kind in a command don't matter. An empty line is `look`, `q` is `quit` and `?`
  is `help`.
- Quitting, or the end of the input, leaves the game unfinished with no winner, and exits with 0.
- If the input can't be read, it exits with 1. If the output can't be written, as on a full disk, it
  plays on, and at the end says so and exits with 101. A closed pipe ends it at once, with 141.
- Equal scores are a draw. A player can't pass by choice.
- The pond is drawn before each of the player's turns and at the end. Only the player's reach is shown.
- After each move, every farmer on either side that has become pinned, free or stranded is announced.
- When a side is passed over, that's announced once for the whole run of its rival's moves.
- Color is used only on a terminal, and not if NO_COLOR is set to something or TERM is `dumb`.
- The levels look 1, 3 and 6 moves ahead, and a pass counts as a move. They choose at random among
  moves that are nearly equal.
