$ rods --seed 1 --start 2e3,Xc4
RODS BENEATH THE POND
Plant more rice than the computer. No rod may touch another, even as it swings.
Type a farmer and a square, as in 2 e3, or else try 2 e3, look, help or quit.

    a    b    c    d    e    f    g    h    i    j    k
6   ·    ·    ·    ·    ·    ·    ·    ·    ·    ·    ·     ψ your rice: 3
                                                            # its rice:  3
5   ·    ·    2    ·    2    ·    2    ·    ·    ·    ·
                                                            2 in reach of (2)
4   ·    ·   [X]   2    2    2    ·    ·    ·    ·    ·     · out of reach
              ⢸
3   1    ·    ⢸    2   (2)   2   23    ·    3    ·    3
              ⢸         ⢸
2   1    1    ⢸    2    2    2    ·    3    3    3    ·
              ⢸         ⢸
1  (1)   1    ⢸    ·    2    ·   [Y]   3   (3)   3   [Z]
    ⢸         ⢸         ⢸         ⢸         ⢸         ⢸
  ══1═════════X═════════2═════════Y═════════3═════════Z══   the screen

(1) at a1 can reach a2 a3 b1 b2
(2) at e3 can reach c5 d2 d3 d4 e1 e2 e4 e5 f2 f3 f4 g3 g5
(3) at i1 can reach g3 h1 h2 i2 i3 j1 j2 k3
Your move?
> 2 e6
2 can't move to e6: this move can be at most 2 squares long.
Your move?
> 2 c4
2 can't move to c4: it's already planted.
Your move?
> try 2 e1
Tried: Your 2 glides from e3 to e1, and plants 2 squares.

    a    b    c    d    e    f    g    h    i    j    k
6   X    ·    X    ·    X    ·    ·    ·    ·    ·    ·     ψ your rice: 5
                                                            # its rice:  3
5   ·    X    X    X    ·    ·    ·    ·    ·    ·    ·
                                                            Y in reach of [Y]
4   X    X   [X]  XY    X    X    Y    Z    ·    Y    Z     · out of reach
              ⢸
3   ·    X    X    X    ψ    ·    Y    ·   YZ    ·    Z
              ⢸
2   X    ·    X    ·    ψ    Y    Y    Y    ·    Z    Z
              ⢸
1  (1)   ·    X    ·   (2)   Y   [Y]   Y   (3)   Z   [Z]
    ⢸         ⢸         ⢸         ⢸         ⢸         ⢸
  ══1═════════X═════════2═════════Y═════════3═════════Z══   the screen

(1) at a1 can reach a2 a3 a4 b1 b2
(2) at e1 can reach d1 d2 e4 f1 f2 g3 h4
(3) at i1 can reach f4 g3 h1 h2 i2 i3 i4 j1 j2 k3
[X] at c4 can reach a2 a4 a6 b3 b4 b5 c1 c2 c3 c5 c6 d3 d4 d5 e4 e6 f4
[Y] at g1 can reach d4 f1 f2 g2 g3 g4 h1 h2 i3 j4
[Z] at k1 can reach h4 i3 j1 j2 k2 k3 k4
Trial after 1 move. The computer's move, or hint, back, keep or drop?
> back

    a    b    c    d    e    f    g    h    i    j    k
6   ·    ·    ·    ·    ·    ·    ·    ·    ·    ·    ·     ψ your rice: 3
                                                            # its rice:  3
5   ·    ·    2    ·    2    ·    2    ·    ·    ·    ·
                                                            2 in reach of (2)
4   ·    ·   [X]   2    2    2    ·    ·    ·    ·    ·     · out of reach
              ⢸
3   1    ·    ⢸    2   (2)   2   23    ·    3    ·    3
              ⢸         ⢸
2   1    1    ⢸    2    2    2    ·    3    3    3    ·
              ⢸         ⢸
1  (1)   1    ⢸    ·    2    ·   [Y]   3   (3)   3   [Z]
    ⢸         ⢸         ⢸         ⢸         ⢸         ⢸
  ══1═════════X═════════2═════════Y═════════3═════════Z══   the screen

(1) at a1 can reach a2 a3 b1 b2
(2) at e3 can reach c5 d2 d3 d4 e1 e2 e4 e5 f2 f3 f4 g3 g5
(3) at i1 can reach g3 h1 h2 i2 i3 j1 j2 k3
[X] at c4 can reach a2 a4 a6 b3 b4 b5 c2 c3 c5 c6 d3 d4 d5 e4 e6
[Y] at g1 can reach f1 f2 g2 g3 h1 h2 i3
[Z] at k1 can reach i3 j1 j2 k2 k3
Trial after 0 moves. Your move, or hint, back, keep or drop?
> drop

    a    b    c    d    e    f    g    h    i    j    k
6   ·    ·    ·    ·    ·    ·    ·    ·    ·    ·    ·     ψ your rice: 3
                                                            # its rice:  3
5   ·    ·    2    ·    2    ·    2    ·    ·    ·    ·
                                                            2 in reach of (2)
4   ·    ·   [X]   2    2    2    ·    ·    ·    ·    ·     · out of reach
              ⢸
3   1    ·    ⢸    2   (2)   2   23    ·    3    ·    3
              ⢸         ⢸
2   1    1    ⢸    2    2    2    ·    3    3    3    ·
              ⢸         ⢸
1  (1)   1    ⢸    ·    2    ·   [Y]   3   (3)   3   [Z]
    ⢸         ⢸         ⢸         ⢸         ⢸         ⢸
  ══1═════════X═════════2═════════Y═════════3═════════Z══   the screen

(1) at a1 can reach a2 a3 b1 b2
(2) at e3 can reach c5 d2 d3 d4 e1 e2 e4 e5 f2 f3 f4 g3 g5
(3) at i1 can reach g3 h1 h2 i2 i3 j1 j2 k3
Your move?
You leave the rehearsal, with the game unfinished.
