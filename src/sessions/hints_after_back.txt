$ rods --seed 0
RODS BENEATH THE POND
Plant more rice than the computer. No rod may touch another, even as it swings.
Type a farmer and a square, as in 2 e3, or else try 2 e3, look, help or quit.

    a    b    c    d    e    f    g    h    i    j    k
6   ·    ·    ·    ·    ·    ·    ·    ·    ·    ·    ·     ψ your rice: 3
                                                            # its rice:  3
5   ·    ·    ·    ·    ·    ·    ·    ·    ·    ·    ·
                                                            2 in reach of (2)
4   ·    ·    ·    ·    ·    ·    ·    ·    ·    ·    ·     · out of reach

3   1    ·   12    ·    2    ·   23    ·    3    ·    3

2   1    1    ·    2    2    2    ·    3    3    3    ·

1  (1)   1   [X]   2   (2)   2   [Y]   3   (3)   3   [Z]
    ⢸         ⢸         ⢸         ⢸         ⢸         ⢸
  ══1═════════X═════════2═════════Y═════════3═════════Z══   the screen

(1) at a1 can reach a2 a3 b1 b2 c3
(2) at e1 can reach c3 d1 d2 e2 e3 f1 f2 g3
(3) at i1 can reach g3 h1 h2 i2 i3 j1 j2 k3
Your move?
> try 1 c3
Tried: Your 1 glides from a1 to c3, and plants 2 squares.

    a    b    c    d    e    f    g    h    i    j    k
6   ·    ·    ·    ·    ·    ·    ·    ·    ·    ·    ·     ψ your rice: 5
                                                            # its rice:  3
5   ·    ·    ·    ·    ·    ·    ·    ·    ·    ·    ·
                                                            Y in reach of [Y]
4   ·    ·    ·    Y    ·    X    Y    Z    ·    Y    Z     · out of reach

3   ·    ·   (1)   ·   XY    ·    Y    ·   YZ    ·    Z
            ⡠⠃
2   ·    ψ⢠⠊  X    X    ·    Y    Y    Y    ·    Z    Z
        ⢀⠔⠁
1   ψ  ⡠⠃X   [X]   X   (2)   Y   [Y]   Y   (3)   Z   [Z]
     ⢠⠊       ⢸         ⢸         ⢸         ⢸         ⢸
  ══1═════════X═════════2═════════Y═════════3═════════Z══   the screen

(1) at c3 can reach a3 a5 b3 b4 c2 c4 c5 c6 d2 d3 d4 e3 e5 f3 f6
(2) at e1 can reach d1 d2 e2 e3 e4 f1 f2 g3 h4
(3) at i1 can reach f4 g3 h1 h2 i2 i3 i4 j1 j2 k3
[X] at c1 can reach b1 c2 d1 d2 e3 f4
[Y] at g1 can reach d4 e3 f1 f2 g2 g3 g4 h1 h2 i3 j4
[Z] at k1 can reach h4 i3 j1 j2 k2 k3 k4
Trial after 1 move. The computer's move, or hint, back, keep or drop?
> Z k2
Tried: The computer's Z glides from k1 to k2, and plants 1 square.

    a    b    c    d    e    f    g    h    i    j    k
6   ·    ·    1    ·    ·    1    ·    ·    ·    ·    ·     ψ your rice: 5
                                                            # its rice:  4
5   1    ·    1    ·    1    ·    ·    ·    ·    ·    ·
                                                            2 in reach of (2)
4   ·    1    1    1    2    3    ·    2    3    ·    ·     · out of reach

3   1    1   (1)   1   12    1   23    ·    3    ·    3
            ⡠⠃
2   ·    ψ⢠⠊  1   12    2    2    ·    3    3    3   [Z]
        ⢀⠔⠁                                           ⢸
1   ψ  ⡠⠃·   [X]   2   (2)   2   [Y]   3   (3)   3    #
     ⢠⠊       ⢸         ⢸         ⢸         ⢸         ⢸
  ══1═════════X═════════2═════════Y═════════3═════════Z══   the screen

(1) at c3 can reach a3 a5 b3 b4 c2 c4 c5 c6 d2 d3 d4 e3 e5 f3 f6
(2) at e1 can reach d1 d2 e2 e3 e4 f1 f2 g3 h4
(3) at i1 can reach f4 g3 h1 h2 i2 i3 i4 j1 j2 k3
[X] at c1 can reach b1 c2 d1 d2 e3 f4
[Y] at g1 can reach d4 e3 f1 f2 g2 g3 g4 h1 h2 i3 j4
[Z] at k2 can reach h2 h5 i2 i4 j1 j2 j3 k3 k4 k5
Trial after 2 moves. Your move, or hint, back, keep or drop?
> back

    a    b    c    d    e    f    g    h    i    j    k
6   ·    ·    ·    ·    ·    ·    ·    ·    ·    ·    ·     ψ your rice: 5
                                                            # its rice:  3
5   ·    ·    ·    ·    ·    ·    ·    ·    ·    ·    ·
                                                            Y in reach of [Y]
4   ·    ·    ·    Y    ·    X    Y    Z    ·    Y    Z     · out of reach

3   ·    ·   (1)   ·   XY    ·    Y    ·   YZ    ·    Z
            ⡠⠃
2   ·    ψ⢠⠊  X    X    ·    Y    Y    Y    ·    Z    Z
        ⢀⠔⠁
1   ψ  ⡠⠃X   [X]   X   (2)   Y   [Y]   Y   (3)   Z   [Z]
     ⢠⠊       ⢸         ⢸         ⢸         ⢸         ⢸
  ══1═════════X═════════2═════════Y═════════3═════════Z══   the screen

(1) at c3 can reach a3 a5 b3 b4 c2 c4 c5 c6 d2 d3 d4 e3 e5 f3 f6
(2) at e1 can reach d1 d2 e2 e3 e4 f1 f2 g3 h4
(3) at i1 can reach f4 g3 h1 h2 i2 i3 i4 j1 j2 k3
[X] at c1 can reach b1 c2 d1 d2 e3 f4
[Y] at g1 can reach d4 e3 f1 f2 g2 g3 g4 h1 h2 i3 j4
[Z] at k1 can reach h4 i3 j1 j2 k2 k3 k4
Trial after 1 move. The computer's move, or hint, back, keep or drop?
> hint
Tried: The computer's X glides from c1 to f4, and plants 3 squares.

    a    b    c    d    e    f    g    h    i    j    k
6   ·    ·    1    ·    ·    1    ·    ·    ·    ·    ·     ψ your rice: 5
                                                            # its rice:  6
5   1    ·    1    ·    1    ·    ·    ·    ·    ·    ·
                                                            2 in reach of (2)
4   ·    1    1    1    ·   [X]   ·    2    3    ·    ·     · out of reach
                          ⢀⠔⠁
3   1    1   (1)   1    #⡰⠁  ·   23    ·    3    ·    3
            ⡠⠃         ⡠⠊
2   ·    ψ⢠⠊  1    # ⡠⠊ 2    2    ·    3    3    3    ·
        ⢀⠔⠁        ⡠⠊
1   ψ  ⡠⠃·    #  ⢀⠎2   (2)   2   [Y]   3   (3)   3   [Z]
     ⢠⠊        ⢀⠔⠁      ⢸         ⢸         ⢸         ⢸
  ══1═════════X═════════2═════════Y═════════3═════════Z══   the screen

(1) at c3 can reach a3 a5 b3 b4 c2 c4 c5 c6 d3 d4 e5 f6
(2) at e1 can reach d1 e2 f1 f2 g3 h4
(3) at i1 can reach g3 h1 h2 i2 i3 i4 j1 j2 k3
[X] at f4 can reach d4 d6 e4 e5 f2 f3 f5 f6 g3 g4 g5 h4 h6 i4
[Y] at g1 can reach f1 f2 g2 g3 g4 h1 h2 i3 j4
[Z] at k1 can reach h4 i3 j1 j2 k2 k3 k4
The hint was X f4.
Trial after 2 moves. Your move, or hint, back, keep or drop?
> 3 i4
Tried: Your 3 glides from i1 to i4, and plants 3 squares.

    a    b    c    d    e    f    g    h    i    j    k
6   ·    ·    ·    X    ·    X    ·    X    ·    ·    ·     ψ your rice: 8
                                                            # its rice:  6
5   ·    ·    ·    ·    X    X    X    ·    ·    ·    ·
                                                            Y in reach of [Y]
4   ·    ·    ·    X    X   [X]  XY    X   (3)   ·    Z     · out of reach
                          ⢀⠔⠁               ⢸
3   ·    ·   (1)   ·    #⡰⠁  X   XY    ·    ψ    ·    Z
            ⡠⠃         ⡠⠊                   ⢸
2   ·    ψ⢠⠊  ·    # ⡠⠊ ·   XY    Y    Y    ψ    Z    Z
        ⢀⠔⠁        ⡠⠊                       ⢸
1   ψ  ⡠⠃·    #  ⢀⠎·   (2)   Y   [Y]   Y    ψ    Z   [Z]
     ⢠⠊        ⢀⠔⠁      ⢸         ⢸         ⢸         ⢸
  ══1═════════X═════════2═════════Y═════════3═════════Z══   the screen

(1) at c3 can reach a3 a5 b3 b4 c2 c4 c5 c6 d3 d4 e5 f6
(2) at e1 can reach d1 e2 f1 f2 g3 h4
(3) at i4 can reach g2 g4 g6 h3 h4 h5 i5 i6 j3 j4 j5 k2 k4 k6
[X] at f4 can reach d4 d6 e4 e5 f2 f3 f5 f6 g3 g4 g5 h4 h6
[Y] at g1 can reach f1 f2 g2 g3 g4 h1 h2
[Z] at k1 can reach j1 j2 k2 k3 k4
Trial after 3 moves. The computer's move, or hint, back, keep or drop?
> hint
Tried: The computer's Y glides from g1 to g4, and plants 3 squares.

    a    b    c    d    e    f    g    h    i    j    k
6   ·    ·    1    ·    ·    1    3    ·    3    ·    3     ψ your rice: 8
                                                            # its rice:  9
5   1    ·    1    ·    1    ·    ·    3    3    3    ·
                                                            2 in reach of (2)
4   ·    1    1    1    ·   [X]  [Y]   3   (3)   3    3     · out of reach
                          ⢀⠔⠁     ⢸         ⢸
3   1    1   (1)   1    #⡰⠁  ·    #    3    ψ    3    ·
            ⡠⠃         ⡠⠊         ⢸         ⢸
2   ·    ψ⢠⠊  1    # ⡠⠊ 2    2    #    ·    ψ    ·    3
        ⢀⠔⠁        ⡠⠊             ⢸         ⢸
1   ψ  ⡠⠃·    #  ⢀⠎2   (2)   2    #    ·    ψ    ·   [Z]
     ⢠⠊        ⢀⠔⠁      ⢸         ⢸         ⢸         ⢸
  ══1═════════X═════════2═════════Y═════════3═════════Z══   the screen

(1) at c3 can reach a3 a5 b3 b4 c2 c4 c5 c6 d3 d4 e5 f6
(2) at e1 can reach d1 e2 f1 f2
(3) at i4 can reach g6 h3 h4 h5 i5 i6 j3 j4 j5 k2 k4 k6
[X] at f4 can reach d4 d6 e4 e5 f2 f3 f5 f6 g5 h6
[Y] at g4 can reach e2 f3 f5 g5 g6 h3 h4 h5 i6
[Z] at k1 can reach j1 j2 k2 k3 k4
The hint was Y g4.
Trial after 4 moves. Your move, or hint, back, keep or drop?
> back

    a    b    c    d    e    f    g    h    i    j    k
6   ·    ·    ·    X    ·    X    ·    X    ·    ·    ·     ψ your rice: 8
                                                            # its rice:  6
5   ·    ·    ·    ·    X    X    X    ·    ·    ·    ·
                                                            Y in reach of [Y]
4   ·    ·    ·    X    X   [X]  XY    X   (3)   ·    Z     · out of reach
                          ⢀⠔⠁               ⢸
3   ·    ·   (1)   ·    #⡰⠁  X   XY    ·    ψ    ·    Z
            ⡠⠃         ⡠⠊                   ⢸
2   ·    ψ⢠⠊  ·    # ⡠⠊ ·   XY    Y    Y    ψ    Z    Z
        ⢀⠔⠁        ⡠⠊                       ⢸
1   ψ  ⡠⠃·    #  ⢀⠎·   (2)   Y   [Y]   Y    ψ    Z   [Z]
     ⢠⠊        ⢀⠔⠁      ⢸         ⢸         ⢸         ⢸
  ══1═════════X═════════2═════════Y═════════3═════════Z══   the screen

(1) at c3 can reach a3 a5 b3 b4 c2 c4 c5 c6 d3 d4 e5 f6
(2) at e1 can reach d1 e2 f1 f2 g3 h4
(3) at i4 can reach g2 g4 g6 h3 h4 h5 i5 i6 j3 j4 j5 k2 k4 k6
[X] at f4 can reach d4 d6 e4 e5 f2 f3 f5 f6 g3 g4 g5 h4 h6
[Y] at g1 can reach f1 f2 g2 g3 g4 h1 h2
[Z] at k1 can reach j1 j2 k2 k3 k4
Trial after 3 moves. The computer's move, or hint, back, keep or drop?
> hint
Tried: The computer's Y glides from g1 to g4, and plants 3 squares.

    a    b    c    d    e    f    g    h    i    j    k
6   ·    ·    1    ·    ·    1    3    ·    3    ·    3     ψ your rice: 8
                                                            # its rice:  9
5   1    ·    1    ·    1    ·    ·    3    3    3    ·
                                                            2 in reach of (2)
4   ·    1    1    1    ·   [X]  [Y]   3   (3)   3    3     · out of reach
                          ⢀⠔⠁     ⢸         ⢸
3   1    1   (1)   1    #⡰⠁  ·    #    3    ψ    3    ·
            ⡠⠃         ⡠⠊         ⢸         ⢸
2   ·    ψ⢠⠊  1    # ⡠⠊ 2    2    #    ·    ψ    ·    3
        ⢀⠔⠁        ⡠⠊             ⢸         ⢸
1   ψ  ⡠⠃·    #  ⢀⠎2   (2)   2    #    ·    ψ    ·   [Z]
     ⢠⠊        ⢀⠔⠁      ⢸         ⢸         ⢸         ⢸
  ══1═════════X═════════2═════════Y═════════3═════════Z══   the screen

(1) at c3 can reach a3 a5 b3 b4 c2 c4 c5 c6 d3 d4 e5 f6
(2) at e1 can reach d1 e2 f1 f2
(3) at i4 can reach g6 h3 h4 h5 i5 i6 j3 j4 j5 k2 k4 k6
[X] at f4 can reach d4 d6 e4 e5 f2 f3 f5 f6 g5 h6
[Y] at g4 can reach e2 f3 f5 g5 g6 h3 h4 h5 i6
[Z] at k1 can reach j1 j2 k2 k3 k4
The hint was Y g4.
Trial after 4 moves. Your move, or hint, back, keep or drop?
> look

    a    b    c    d    e    f    g    h    i    j    k
6   ·    ·    1    ·    ·    1    3    ·    3    ·    3     ψ your rice: 8
                                                            # its rice:  9
5   1    ·    1    ·    1    ·    ·    3    3    3    ·
                                                            2 in reach of (2)
4   ·    1    1    1    ·   [X]  [Y]   3   (3)   3    3     · out of reach
                          ⢀⠔⠁     ⢸         ⢸
3   1    1   (1)   1    #⡰⠁  ·    #    3    ψ    3    ·
            ⡠⠃         ⡠⠊         ⢸         ⢸
2   ·    ψ⢠⠊  1    # ⡠⠊ 2    2    #    ·    ψ    ·    3
        ⢀⠔⠁        ⡠⠊             ⢸         ⢸
1   ψ  ⡠⠃·    #  ⢀⠎2   (2)   2    #    ·    ψ    ·   [Z]
     ⢠⠊        ⢀⠔⠁      ⢸         ⢸         ⢸         ⢸
  ══1═════════X═════════2═════════Y═════════3═════════Z══   the screen

(1) at c3 can reach a3 a5 b3 b4 c2 c4 c5 c6 d3 d4 e5 f6
(2) at e1 can reach d1 e2 f1 f2
(3) at i4 can reach g6 h3 h4 h5 i5 i6 j3 j4 j5 k2 k4 k6
[X] at f4 can reach d4 d6 e4 e5 f2 f3 f5 f6 g5 h6
[Y] at g4 can reach e2 f3 f5 g5 g6 h3 h4 h5 i6
[Z] at k1 can reach j1 j2 k2 k3 k4
Trial after 4 moves. Your move, or hint, back, keep or drop?
> keep
Your 1 glides from a1 to c3, and plants 2 squares.
The computer's X glides from c1 to f4, and plants 3 squares.

    a    b    c    d    e    f    g    h    i    j    k
6   ·    ·    1    ·    ·    1    ·    ·    ·    ·    ·     ψ your rice: 5
                                                            # its rice:  6
5   1    ·    1    ·    1    ·    ·    ·    ·    ·    ·
                                                            2 in reach of (2)
4   ·    1    1    1    ·   [X]   ·    2    3    ·    ·     · out of reach
                          ⢀⠔⠁
3   1    1   (1)   1    #⡰⠁  ·   23    ·    3    ·    3
            ⡠⠃         ⡠⠊
2   ·    ψ⢠⠊  1    # ⡠⠊ 2    2    ·    3    3    3    ·
        ⢀⠔⠁        ⡠⠊
1   ψ  ⡠⠃·    #  ⢀⠎2   (2)   2   [Y]   3   (3)   3   [Z]
     ⢠⠊        ⢀⠔⠁      ⢸         ⢸         ⢸         ⢸
  ══1═════════X═════════2═════════Y═════════3═════════Z══   the screen

(1) at c3 can reach a3 a5 b3 b4 c2 c4 c5 c6 d3 d4 e5 f6
(2) at e1 can reach d1 e2 f1 f2 g3 h4
(3) at i1 can reach g3 h1 h2 i2 i3 i4 j1 j2 k3
Your move?
> 3 i4
Your 3 glides from i1 to i4, and plants 3 squares.
The computer's Y glides from g1 to g4, and plants 3 squares.

    a    b    c    d    e    f    g    h    i    j    k
6   ·    ·    1    ·    ·    1    3    ·    3    ·    3     ψ your rice: 8
                                                            # its rice:  9
5   1    ·    1    ·    1    ·    ·    3    3    3    ·
                                                            2 in reach of (2)
4   ·    1    1    1    ·   [X]  [Y]   3   (3)   3    3     · out of reach
                          ⢀⠔⠁     ⢸         ⢸
3   1    1   (1)   1    #⡰⠁  ·    #    3    ψ    3    ·
            ⡠⠃         ⡠⠊         ⢸         ⢸
2   ·    ψ⢠⠊  1    # ⡠⠊ 2    2    #    ·    ψ    ·    3
        ⢀⠔⠁        ⡠⠊             ⢸         ⢸
1   ψ  ⡠⠃·    #  ⢀⠎2   (2)   2    #    ·    ψ    ·   [Z]
     ⢠⠊        ⢀⠔⠁      ⢸         ⢸         ⢸         ⢸
  ══1═════════X═════════2═════════Y═════════3═════════Z══   the screen

(1) at c3 can reach a3 a5 b3 b4 c2 c4 c5 c6 d3 d4 e5 f6
(2) at e1 can reach d1 e2 f1 f2
(3) at i4 can reach g6 h3 h4 h5 i5 i6 j3 j4 j5 k2 k4 k6
Your move?
You leave the rehearsal, with the game unfinished.
