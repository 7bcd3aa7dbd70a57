$ rods --seed 1
RODS BENEATH THE POND
Plant more rice than the computer. No rod may touch another, even as it swings.
Type a farmer and a square, as in 2 e3, or else try 2 e3, look, help or quit.

    a    b    c    d    e    f    g    h    i    j    k
6   ·    ·    ·    ·    ·    ·    ·    ·    ·    ·    ·     ψ your rice: 3
                                                            # its rice:  3
5   ·    ·    ·    ·    ·    ·    ·    ·    ·    ·    ·
                                                            2 in reach of (2)
4   ·    ·    ·    ·    ·    ·    ·    ·    ·    ·    ·     · out of reach

3   1    ·   12    ·    2    ·   23    ·    3    ·    3

2   1    1    ·    2    2    2    ·    3    3    3    ·

1  (1)   1   [X]   2   (2)   2   [Y]   3   (3)   3   [Z]
    ⢸         ⢸         ⢸         ⢸         ⢸         ⢸
  ══1═════════X═════════2═════════Y═════════3═════════Z══   the screen

(1) at a1 can reach a2 a3 b1 b2 c3
(2) at e1 can reach c3 d1 d2 e2 e3 f1 f2 g3
(3) at i1 can reach g3 h1 h2 i2 i3 j1 j2 k3
Your move?
> help
Plant more of the pond than the computer does. Your farmers are (1), (2) and
(3), and its are [X], [Y] and [Z]. On your turn, glide one up to 3 squares (2
on the game's very first move) along a row, a column or a diagonal, to a bare
square. It plants every bare square on the way. Its rod from the screen swings
with it, and may never touch another rod, even one of yours. So lean a rod over
a rival to fence it in. If rods bar all of a farmer's moves, it's pinned until
one swings away. With no bare square to aim for, it's stranded for good. A side
with no move is passed over, and the game ends when neither side has one.
  2 e3    move farmer 2 to e3 (just e3 will do if only one farmer can reach it)
  look    show the pond again
  help    show these rules
  quit    leave the game (in a trial, type drop first)

A trial is a copy of the game in which you move both sides, as in 2 e3 and then
X c4. The computer never replies, and nothing is real until you keep it.
  try     begin a trial, whatever follows (try 2 e3 begins one with that move)
  hint    try the move that the computer would choose for the side that's due
          (it's the computer's real reply if all its tried moves were hints)
  back    take back the last tried move
  keep    end the trial, and make your moves from before the computer's first
  drop    end the trial, and keep nothing

Your move?
> try 2 e3
Tried: Your 2 glides from e1 to e3, and plants 2 squares.

    a    b    c    d    e    f    g    h    i    j    k
6   ·    ·    ·    ·    ·    ·    ·    ·    ·    ·    ·     ψ your rice: 5
                                                            # its rice:  3
5   ·    ·    ·    ·    ·    ·    ·    ·    ·    ·    ·
                                                            Y in reach of [Y]
4   ·    ·    X    ·    ·    ·    Y    Z    ·    Y    Z     · out of reach

3   X    ·    X    ·   (2)   ·    Y    ·   YZ    ·    Z
                        ⢸
2   ·    X    X    X    ψ    Y    Y    Y    ·    Z    Z
                        ⢸
1  (1)   X   [X]   X    ψ    Y   [Y]   Y   (3)   Z   [Z]
    ⢸         ⢸         ⢸         ⢸         ⢸         ⢸
  ══1═════════X═════════2═════════Y═════════3═════════Z══   the screen

(1) at a1 can reach a2 a3 a4 b1 b2 c3 d4
(2) at e3 can reach b3 b6 c3 c5 d2 d3 d4 e4 e5 e6 f2 f3 f4 g3 g5 h3 h6
(3) at i1 can reach f4 g3 h1 h2 i2 i3 i4 j1 j2 k3
[X] at c1 can reach a3 b1 b2 c2 c3 c4 d1 d2
[Y] at g1 can reach f1 f2 g2 g3 g4 h1 h2 i3 j4
[Z] at k1 can reach h4 i3 j1 j2 k2 k3 k4
Trial after 1 move. The computer's move, or hint, back, keep or drop?
> ?
Plant more of the pond than the computer does. Your farmers are (1), (2) and
(3), and its are [X], [Y] and [Z]. On your turn, glide one up to 3 squares (2
on the game's very first move) along a row, a column or a diagonal, to a bare
square. It plants every bare square on the way. Its rod from the screen swings
with it, and may never touch another rod, even one of yours. So lean a rod over
a rival to fence it in. If rods bar all of a farmer's moves, it's pinned until
one swings away. With no bare square to aim for, it's stranded for good. A side
with no move is passed over, and the game ends when neither side has one.
  2 e3    move farmer 2 to e3 (just e3 will do if only one farmer can reach it)
  look    show the pond again
  help    show these rules
  quit    leave the game (in a trial, type drop first)

A trial is a copy of the game in which you move both sides, as in 2 e3 and then
X c4. The computer never replies, and nothing is real until you keep it.
  try     begin a trial, whatever follows (try 2 e3 begins one with that move)
  hint    try the move that the computer would choose for the side that's due
          (it's the computer's real reply if all its tried moves were hints)
  back    take back the last tried move
  keep    end the trial, and make your moves from before the computer's first
  drop    end the trial, and keep nothing

Trial after 1 move. The computer's move, or hint, back, keep or drop?
You leave the rehearsal, with the game unfinished.
