$ rods --seed 1
RODS BENEATH THE POND
Plant more rice than the computer. No rod may touch another, even as it swings.
Type a farmer and a square, as in 2 e3, or else try 2 e3, look, help or quit.

    a    b    c    d    e    f    g    h    i    j    k
6   ·    ·    ·    ·    ·    ·    ·    ·    ·    ·    ·     ψ your rice: 3
                                                            # its rice:  3
5   ·    ·    ·    ·    ·    ·    ·    ·    ·    ·    ·
                                                            2 in reach of (2)
4   ·    ·    ·    ·    ·    ·    ·    ·    ·    ·    ·     · out of reach

3   1    ·   12    ·    2    ·   23    ·    3    ·    3

2   1    1    ·    2    2    2    ·    3    3    3    ·

1  (1)   1   [X]   2   (2)   2   [Y]   3   (3)   3   [Z]
    ⢸         ⢸         ⢸         ⢸         ⢸         ⢸
  ══1═════════X═════════2═════════Y═════════3═════════Z══   the screen

(1) at a1 can reach a2 a3 b1 b2 c3
(2) at e1 can reach c3 d1 d2 e2 e3 f1 f2 g3
(3) at i1 can reach g3 h1 h2 i2 i3 j1 j2 k3
Your move?
> back
There's no trial. Type try to begin one.
Your move?
> keep
There's no trial. Type try to begin one.
Your move?
> drop
There's no trial. Type try to begin one.
Your move?
> try c3
Which farmer? Type 1 c3 or 2 c3.
Trial after 0 moves. Your move, or hint, back, keep or drop?
> X c3
X is the computer's farmer. Yours are 1, 2 and 3.
Trial after 0 moves. Your move, or hint, back, keep or drop?
> 1 c3
Tried: Your 1 glides from a1 to c3, and plants 2 squares.

    a    b    c    d    e    f    g    h    i    j    k
6   ·    ·    ·    ·    ·    ·    ·    ·    ·    ·    ·     ψ your rice: 5
                                                            # its rice:  3
5   ·    ·    ·    ·    ·    ·    ·    ·    ·    ·    ·
                                                            Y in reach of [Y]
4   ·    ·    ·    Y    ·    X    Y    Z    ·    Y    Z     · out of reach

3   ·    ·   (1)   ·   XY    ·    Y    ·   YZ    ·    Z
            ⡠⠃
2   ·    ψ⢠⠊  X    X    ·    Y    Y    Y    ·    Z    Z
        ⢀⠔⠁
1   ψ  ⡠⠃X   [X]   X   (2)   Y   [Y]   Y   (3)   Z   [Z]
     ⢠⠊       ⢸         ⢸         ⢸         ⢸         ⢸
  ══1═════════X═════════2═════════Y═════════3═════════Z══   the screen

(1) at c3 can reach a3 a5 b3 b4 c2 c4 c5 c6 d2 d3 d4 e3 e5 f3 f6
(2) at e1 can reach d1 d2 e2 e3 e4 f1 f2 g3 h4
(3) at i1 can reach f4 g3 h1 h2 i2 i3 i4 j1 j2 k3
[X] at c1 can reach b1 c2 d1 d2 e3 f4
[Y] at g1 can reach d4 e3 f1 f2 g2 g3 g4 h1 h2 i3 j4
[Z] at k1 can reach h4 i3 j1 j2 k2 k3 k4
Trial after 1 move. The computer's move, or hint, back, keep or drop?
> 2 e3
2 is your farmer. The computer's are X, Y and Z.
Trial after 1 move. The computer's move, or hint, back, keep or drop?
> X a3
X can't move to a3: the rod of 1 is in the way.
Trial after 1 move. The computer's move, or hint, back, keep or drop?
> a6
None of the computer's farmers can reach a6.
Trial after 1 move. The computer's move, or hint, back, keep or drop?
> TRY Y g4
Tried: The computer's Y glides from g1 to g4, and plants 3 squares.

    a    b    c    d    e    f    g    h    i    j    k
6   ·    ·    1    ·    ·    1    ·    ·    ·    ·    ·     ψ your rice: 5
                                                            # its rice:  6
5   1    ·    1    ·    1    ·    ·    ·    ·    ·    ·
                                                            2 in reach of (2)
4   ·    1    1    1    2    ·   [Y]   ·    3    ·    ·     · out of reach
                                  ⢸
3   1    1   (1)   1   12    1    #    ·    3    ·    3
            ⡠⠃                    ⢸
2   ·    ψ⢠⠊  1   12    2    2    #    3    3    3    ·
        ⢀⠔⠁                       ⢸
1   ψ  ⡠⠃·   [X]   2   (2)   2    #    3   (3)   3   [Z]
     ⢠⠊       ⢸         ⢸         ⢸         ⢸         ⢸
  ══1═════════X═════════2═════════Y═════════3═════════Z══   the screen

(1) at c3 can reach a3 a5 b3 b4 c2 c4 c5 c6 d2 d3 d4 e3 e5 f3 f6
(2) at e1 can reach d1 d2 e2 e3 e4 f1 f2
(3) at i1 can reach h1 h2 i2 i3 i4 j1 j2 k3
[X] at c1 can reach b1 c2 d1 d2 e3 f4
[Y] at g4 can reach d4 e2 e4 e6 f3 f4 f5 g5 g6 h3 h4 h5 i2 i4 i6 j4
[Z] at k1 can reach h4 i3 j1 j2 k2 k3 k4
Trial after 2 moves. Your move, or hint, back, keep or drop?
> undo
Type a farmer and a square, as in 2 e3, or else try 2 e3, look, help or quit.
Trial after 2 moves. Your move, or hint, back, keep or drop?
> q
This is a trial. Type drop to end it, and then quit to leave the game.
Trial after 2 moves. Your move, or hint, back, keep or drop?
You leave the rehearsal, with the game unfinished.
