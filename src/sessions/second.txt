$ rods --level easy --seed 1 --second
RODS BENEATH THE POND
Plant more rice than the computer. No rod may touch another, even as it swings.
Type a farmer and a square, as in 2 e3, or else try 2 e3, look, help or quit.
The computer's Y glides from g1 to g3, and plants 2 squares.

    a    b    c    d    e    f    g    h    i    j    k
6   ·    ·    ·    ·    ·    ·    ·    ·    ·    ·    ·     ψ your rice: 3
                                                            # its rice:  5
5   ·    ·    ·    ·    ·    ·    ·    ·    ·    ·    ·
                                                            2 in reach of (2)
4   1    2    ·    1    2    ·    ·    ·    3    ·    ·     · out of reach

3   1    ·   12    ·    2    ·   [Y]   ·    3    ·    3
                                  ⢸
2   1    1    ·    2    2    2    #    3    3    3    ·
                                  ⢸
1  (1)   1   [X]   2   (2)   2    #    3   (3)   3   [Z]
    ⢸         ⢸         ⢸         ⢸         ⢸         ⢸
  ══1═════════X═════════2═════════Y═════════3═════════Z══   the screen

(1) at a1 can reach a2 a3 a4 b1 b2 c3 d4
(2) at e1 can reach b4 c3 d1 d2 e2 e3 e4 f1 f2
(3) at i1 can reach h1 h2 i2 i3 i4 j1 j2 k3
Your move?
> try 2 e4
Tried: Your 2 glides from e1 to e4, and plants 3 squares.

    a    b    c    d    e    f    g    h    i    j    k
6   ·    ·    ·    ·    ·    ·    Y    ·    ·    Y    ·     ψ your rice: 6
                                                            # its rice:  5
5   ·    ·    ·    ·    Y    ·    Y    ·    Y    ·    ·
                                                            Y in reach of [Y]
4   ·    ·    X    ·   (2)   Y    Y   YZ    ·    ·    Z     · out of reach
                        ⢸
3   X    ·    X    ·    ψ    Y   [Y]   Y   YZ    Y    Z
                        ⢸         ⢸
2   ·    X    X    X    ψ    Y    #    Y    ·    Z    Z
                        ⢸         ⢸
1  (1)   X   [X]   X    ψ    ·    #    ·   (3)   Z   [Z]
    ⢸         ⢸         ⢸         ⢸         ⢸         ⢸
  ══1═════════X═════════2═════════Y═════════3═════════Z══   the screen

(1) at a1 can reach a2 a3 a4 b1 b2 c3 d4
(2) at e4 can reach b4 c2 c4 c6 d3 d4 d5 e5 e6 f3 f4 f5 g4 g6
(3) at i1 can reach h1 h2 i2 i3 i4 j1 j2 k3
[X] at c1 can reach a3 b1 b2 c2 c3 c4 d1 d2
[Y] at g3 can reach e5 f2 f3 f4 g4 g5 g6 h2 h3 h4 i3 i5 j3 j6
[Z] at k1 can reach h4 i3 j1 j2 k2 k3 k4
Trial after 1 move. The computer's move, or hint, back, keep or drop?
> look

    a    b    c    d    e    f    g    h    i    j    k
6   ·    ·    ·    ·    ·    ·    Y    ·    ·    Y    ·     ψ your rice: 6
                                                            # its rice:  5
5   ·    ·    ·    ·    Y    ·    Y    ·    Y    ·    ·
                                                            Y in reach of [Y]
4   ·    ·    X    ·   (2)   Y    Y   YZ    ·    ·    Z     · out of reach
                        ⢸
3   X    ·    X    ·    ψ    Y   [Y]   Y   YZ    Y    Z
                        ⢸         ⢸
2   ·    X    X    X    ψ    Y    #    Y    ·    Z    Z
                        ⢸         ⢸
1  (1)   X   [X]   X    ψ    ·    #    ·   (3)   Z   [Z]
    ⢸         ⢸         ⢸         ⢸         ⢸         ⢸
  ══1═════════X═════════2═════════Y═════════3═════════Z══   the screen

(1) at a1 can reach a2 a3 a4 b1 b2 c3 d4
(2) at e4 can reach b4 c2 c4 c6 d3 d4 d5 e5 e6 f3 f4 f5 g4 g6
(3) at i1 can reach h1 h2 i2 i3 i4 j1 j2 k3
[X] at c1 can reach a3 b1 b2 c2 c3 c4 d1 d2
[Y] at g3 can reach e5 f2 f3 f4 g4 g5 g6 h2 h3 h4 i3 i5 j3 j6
[Z] at k1 can reach h4 i3 j1 j2 k2 k3 k4
Trial after 1 move. The computer's move, or hint, back, keep or drop?
> drop

    a    b    c    d    e    f    g    h    i    j    k
6   ·    ·    ·    ·    ·    ·    ·    ·    ·    ·    ·     ψ your rice: 3
                                                            # its rice:  5
5   ·    ·    ·    ·    ·    ·    ·    ·    ·    ·    ·
                                                            2 in reach of (2)
4   1    2    ·    1    2    ·    ·    ·    3    ·    ·     · out of reach

3   1    ·   12    ·    2    ·   [Y]   ·    3    ·    3
                                  ⢸
2   1    1    ·    2    2    2    #    3    3    3    ·
                                  ⢸
1  (1)   1   [X]   2   (2)   2    #    3   (3)   3   [Z]
    ⢸         ⢸         ⢸         ⢸         ⢸         ⢸
  ══1═════════X═════════2═════════Y═════════3═════════Z══   the screen

(1) at a1 can reach a2 a3 a4 b1 b2 c3 d4
(2) at e1 can reach b4 c3 d1 d2 e2 e3 e4 f1 f2
(3) at i1 can reach h1 h2 i2 i3 i4 j1 j2 k3
Your move?
> 3 k3
Your 3 glides from i1 to k3, and plants 2 squares.
The computer's X glides from c1 to c4, and plants 3 squares.

    a    b    c    d    e    f    g    h    i    j    k
6   ·    ·    ·    ·    ·    ·    ·    3    ·    ·    3     ψ your rice: 5
                                                            # its rice:  8
5   ·    ·    ·    ·    ·    ·    ·    ·    3    ·    3
                                                            2 in reach of (2)
4   1    ·   [X]   ·    2    ·    ·    ·    ·    3    3     · out of reach
              ⢸
3   1    ·    #    ·    2    ·   [Y]   3    3    3   (3)
              ⢸                   ⢸                 ⡠⠃
2   1    1    #    2    2    2    #    ·    ·    ψ⢠⠊  3
              ⢸                   ⢸             ⢀⠔⠁
1  (1)   1    #    2   (2)   2    #    ·    ψ  ⡠⠃·   [Z]
    ⢸         ⢸         ⢸         ⢸          ⢠⠊       ⢸
  ══1═════════X═════════2═════════Y═════════3═════════Z══   the screen

(1) at a1 can reach a2 a3 a4 b1 b2
(2) at e1 can reach d1 d2 e2 e3 e4 f1 f2
(3) at k3 can reach h3 h6 i3 i5 j3 j4 k2 k4 k5 k6
Your move?
You leave the rehearsal, with the game unfinished.
