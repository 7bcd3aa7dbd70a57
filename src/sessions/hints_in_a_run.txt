$ rods --level easy --second --seed 350
RODS BENEATH THE POND
Plant more rice than the computer. No rod may touch another, even as it swings.
Type a farmer and a square, as in 2 e3, or else try 2 e3, look, help or quit.
The computer's Z glides from k1 to i3, and plants 2 squares.

    a    b    c    d    e    f    g    h    i    j    k
6   ·    ·    ·    ·    ·    ·    ·    ·    ·    ·    ·     ψ your rice: 3
                                                            # its rice:  5
5   ·    ·    ·    ·    ·    ·    ·    ·    ·    ·    ·
                                                            2 in reach of (2)
4   1    2    ·    1    2    3    ·    2    ·    ·    ·     · out of reach

3   1    ·   12    ·    2    ·   23    ·   [Z]   ·    ·
                                             ⠘⢄
2   1    1    ·    2    2    2    ·    3    3  ⠑⡄#    ·
                                                ⠈⠢⡀
1  (1)   1   [X]   2   (2)   2   [Y]   3   (3)   3⠘⢄  #
    ⢸         ⢸         ⢸         ⢸         ⢸       ⠑⡄
  ══1═════════X═════════2═════════Y═════════3═════════Z══   the screen

(1) at a1 can reach a2 a3 a4 b1 b2 c3 d4
(2) at e1 can reach b4 c3 d1 d2 e2 e3 e4 f1 f2 g3 h4
(3) at i1 can reach f4 g3 h1 h2 i2 j1
Your move?
> 2 e2
Your 2 glides from e1 to e2, and plants 1 square.
The computer's X glides from c1 to c4, and plants 3 squares.

    a    b    c    d    e    f    g    h    i    j    k
6   ·    ·    ·    ·    ·    ·    ·    ·    ·    ·    ·     ψ your rice: 4
                                                            # its rice:  8
5   ·    ·    ·    ·    2    ·    ·    2    ·    ·    ·
                                                            2 in reach of (2)
4   1    ·   [X]   ·    2    3    2    ·    ·    ·    ·     · out of reach
              ⢸
3   1    ·    #    2    2    2    3    ·   [Z]   ·    ·
              ⢸                              ⠘⢄
2   1    1    #    2   (2)   2    2   23    3  ⠑⡄#    ·
              ⢸         ⢸                       ⠈⠢⡀
1  (1)   1    #    2    ψ    2   [Y]   3   (3)   3⠘⢄  #
    ⢸         ⢸         ⢸         ⢸         ⢸       ⠑⡄
  ══1═════════X═════════2═════════Y═════════3═════════Z══   the screen

(1) at a1 can reach a2 a3 a4 b1 b2
(2) at e2 can reach d1 d2 d3 e3 e4 e5 f1 f2 f3 g2 g4 h2 h5
(3) at i1 can reach f4 g3 h1 h2 i2 j1
Your move?
> 2 d1
Your 2 glides from e2 to d1, and plants 1 square.
The computer's Y glides from g1 to g4, and plants 3 squares.

    a    b    c    d    e    f    g    h    i    j    k
6   ·    ·    ·    ·    ·    ·    ·    ·    ·    ·    ·     ψ your rice: 5
                                                            # its rice:  11
5   ·    ·    ·    ·    ·    ·    ·    ·    ·    ·    ·
                                                            2 in reach of (2)
4   1    ·   [X]   2    ·    ·   [Y]   ·    ·    ·    ·     · out of reach
              ⢸                   ⢸
3   1    ·    #    2    ·    2    #    ·   [Z]   ·    ·
              ⢸                   ⢸          ⠘⢄
2   1    1    #    2    ψ    ·    #    3    3  ⠑⡄#    ·
              ⢸                   ⢸             ⠈⠢⡀
1  (1)   1    #   (2)   ψ    2    #    3   (3)   3⠘⢄  #
    ⢸         ⢸     ⠈⠑⢄           ⢸         ⢸       ⠑⡄
  ══1═════════X═════════2═════════Y═════════3═════════Z══   the screen

(1) at a1 can reach a2 a3 a4 b1 b2
(2) at d1 can reach d2 d3 d4 f1 f3
(3) at i1 can reach h1 h2 i2 j1
Your move?
> 2 d3
Your 2 glides from d1 to d3, and plants 2 squares.
The computer's Y glides from g4 to d4, and plants 3 squares.

    a    b    c    d    e    f    g    h    i    j    k
6   ·    ·    ·    ·    ·    ·    ·    ·    ·    ·    ·     ψ your rice: 7
                                                            # its rice:  14
5   ·    ·    ·    ·    ·    ·    ·    ·    ·    ·    ·
                                                            2 in reach of (2)
4   1    ·   [X]  [Y]   #    #    #    ·    ·    ·    ·     · out of reach
              ⢸     ⠈⠢⡀
3   1    ·    #   (2) ⠈⢆·    ·    #    ·   [Z]   ·    ·
              ⢸     ⢇   ⠑⢄                   ⠘⢄
2   1    1    #    ψ⠈⡆  ψ ⠑⢄ ·    #    3    3  ⠑⡄#    ·
              ⢸      ⠘⡄     ⠑⢄                  ⠈⠢⡀
1  (1)   1    #    ψ  ⠸⡀ψ    2⠱⡀  #    3   (3)   3⠘⢄  #
    ⢸         ⢸        ⢱       ⠈⠢⡀          ⢸       ⠑⡄
  ══1═════════X═════════2═════════Y═════════3═════════Z══   the screen

(1) at a1 can reach a2 a3 a4 b1 b2
(2) at d3 can reach f1
(3) at i1 can reach h1 h2 i2 j1
Your move?
> 2 f1
Your 2 glides from d3 to f1, and plants 1 square.
  Your 2 is pinned!
The computer's X glides from c4 to a2, and plants 2 squares.
  Your 1 is pinned!

    a    b    c    d    e    f    g    h    i    j    k
6   ·    ·    ·    ·    ·    ·    ·    ·    ·    ·    ·     ψ your rice: 8
                                                            # its rice:  16
5   ·    ·    ·    ·    ·    ·    ·    ·    ·    ·    ·
                                                            2 in reach of (2)
4   ·    ·    #   [Y]   #    #    #    ·    ·    ·    ·     · out of reach
                    ⠈⠢⡀
3   ·    #    #    ψ  ⠈⢆·    ·    #    ·   [Z]   ·    ·
                        ⠑⢄                   ⠘⢄
2  [X]   ·    #    ψ    ψ ⠑⢄ ·    #    3    3  ⠑⡄#    ·
     ⠈⠑⢄                    ⠑⢄                  ⠈⠢⡀
1  (1)  ⠉⠢⡀   #    ψ    ψ   (2)⡀  #    3   (3)   3⠘⢄  #
    ⢸     ⠈⠑⢄             ⡠⠊⠁  ⠈⠢⡀          ⢸       ⠑⡄
  ══1═════════X═════════2═════════Y═════════3═════════Z══   the screen

(1) at a1 is pinned by X
(2) at f1 is pinned by Y
(3) at i1 can reach h1 h2 i2 j1
Your move?
> 3 i2
Your 3 glides from i1 to i2, and plants 1 square.
The computer's Z glides from i3 to i5, and plants 2 squares.

    a    b    c    d    e    f    g    h    i    j    k
6   ·    ·    ·    ·    ·    ·    ·    ·    ·    ·    ·     ψ your rice: 9
                                                            # its rice:  18
5   ·    ·    ·    ·    ·    3    ·    ·   [Z]   ·    ·
                                             ⢣              2 in reach of (2)
4   ·    ·    #   [Y]   #    #    #    ·    # ⢣  ·    ·     · out of reach
                    ⠈⠢⡀                        ⢣
3   ·    #    #    ψ  ⠈⢆·    ·    #    3    #   ⢣·    ·
                        ⠑⢄                       ⢣
2  [X]   ·    #    ψ    ψ ⠑⢄ 3    #    3   (3)   #⢣   ·
     ⠈⠑⢄                    ⠑⢄              ⢸      ⢣
1  (1)  ⠉⠢⡀   #    ψ    ψ   (2)⡀  #    3    ψ    3  ⢣ #
    ⢸     ⠈⠑⢄             ⡠⠊⠁  ⠈⠢⡀          ⢸        ⢣
  ══1═════════X═════════2═════════Y═════════3═════════Z══   the screen

(1) at a1 is pinned by X
(2) at f1 is pinned by Y
(3) at i2 can reach f2 f5 h1 h2 h3 j1
Your move?
> try 3 f2
Tried: Your 3 glides from i2 to f2, and plants 2 squares.

    a    b    c    d    e    f    g    h    i    j    k
6   ·    Y    ·    ·    ·    ·    ·    Z    Z    Z    ·     ψ your rice: 11
                                                            # its rice:  18
5   X    ·    Y   XY    ·    Z    Z    Z   [Z]   Z    Z
                                             ⢣              Y in reach of [Y]
4   X    ·    #   [Y]   #    #    #    Z    # ⢣  Z    ·     · out of reach
                    ⠈⠢⡀                        ⢣
3   X    #    #    ψ  ⠈⢆Y    ·    #    ·    #   ⢣·    Z
                        ⠑⢄                       ⢣
2  [X]   X    #    ψ    ψ ⠑⢄(3)⡀  #    ψ    ψ    #⢣   ·
     ⠈⠑⢄                    ⠑⢄ ⠈⠑⠤⣀                ⢣
1  (1)  ⠉X⡀   #    ψ    ψ   (2)⡀  #⠉⠒⠤⣀·    ψ    ·  ⢣ #
    ⢸     ⠈⠑⢄             ⡠⠊⠁  ⠈⠢⡀     ⠉⠢⢄⡀          ⢣
  ══1═════════X═════════2═════════Y═════════3═════════Z══   the screen

(1) at a1 is pinned by X
(2) at f1 is pinned by Y, 3
(3) at f2 can reach e3 f3 f5 h4
[X] at a2 can reach a3 a4 a5 b1 b2 d5
[Y] at d4 can reach b6 c5 d5 e3
[Z] at i5 can reach f5 g5 h4 h5 h6 i6 j4 j5 j6 k3 k5
Trial after 1 move. The computer's move, or hint, back, keep or drop?
> hint
Tried: The computer's Z glides from i5 to f5, and plants 3 squares.

    a    b    c    d    e    f    g    h    i    j    k
6   ·    ·    ·    ·    ·    ·    ·    ·    ·    ·    ·     ψ your rice: 11
                                                            # its rice:  21
5   ·    ·    ·    ·    ·   [Z]   #    #    #    ·    ·
                              ⠈⠑⢄                           2 in reach of (2)
4   ·    ·    #   [Y]   #    #   ⠉#⡀   ·    #    ·    ·     · out of reach
                    ⠈⠢⡀            ⠈⠑⢄
3   ·    #    #    ψ  ⠈⢆3    3    #   ⠉⠢⡀   #    ·    ·
                        ⠑⢄              ⠈⠑⢄
2  [X]   ·    #    ψ    ψ ⠑⢄(3)⡀  #    ψ   ⠉ψ⡀   #    ·
     ⠈⠑⢄                    ⠑⢄ ⠈⠑⠤⣀          ⠈⠑⢄
1  (1)  ⠉⠢⡀   #    ψ    ψ   (2)⡀  #⠉⠒⠤⣀·    ψ   ⠉⠢⡀   #
    ⢸     ⠈⠑⢄             ⡠⠊⠁  ⠈⠢⡀     ⠉⠢⢄⡀       ⠈⠑⢄
  ══1═════════X═════════2═════════Y═════════3═════════Z══   the screen

(1) at a1 is pinned by X
(2) at f1 is pinned by Y, 3, Z
(3) at f2 can reach e3 f3
[X] at a2 can reach a3 a4 a5 b1 b2 d5
[Y] at d4 can reach b6 c5 d5 e3
[Z] at f5 can reach c5 d5 e5 e6 f3 f6 g6 h3
The hint was Z f5.
Trial after 2 moves. Your move, or hint, back, keep or drop?
> 3 e3
Tried: Your 3 glides from f2 to e3, and plants 1 square.

    a    b    c    d    e    f    g    h    i    j    k
6   ·    Y    ·    ·    Z    Z    Z    ·    ·    ·    ·     ψ your rice: 12
                                                            # its rice:  21
5   X    ·   YZ   XZ    Z   [Z]   #    #    #    ·    ·
                              ⠈⠑⢄                           Y in reach of [Y]
4   X    ·    #   [Y]   #    #   ⠉#⡀   ·    #    ·    ·     · out of reach
                    ⠈⠢⡀            ⠈⠑⢄
3   X    #    #    ψ  ⠈(3)   Z    #   ⠉Z⡀   #    ·    ·
                        ⠑⢄⠉⠒⢄⡀          ⠈⠑⢄
2  [X]   X    #    ψ    ψ ⠑⢄ ψ⠑⠤⣀ #    ψ   ⠉ψ⡀   #    ·
     ⠈⠑⢄                    ⠑⢄   ⠑⠢⢄         ⠈⠑⢄
1  (1)  ⠉X⡀   #    ψ    ψ   (2)⡀  # ⠉⠒⢄⡀    ψ   ⠉⠢⡀   #
    ⢸     ⠈⠑⢄             ⡠⠊⠁  ⠈⠢⡀     ⠈⠑⠤⣀       ⠈⠑⢄
  ══1═════════X═════════2═════════Y═════════3═════════Z══   the screen

(1) at a1 is pinned by X
(2) at f1 is pinned by Y, 3, Z
(3) at e3 can reach e5 e6 f3
[X] at a2 can reach a3 a4 a5 b1 b2 d5
[Y] at d4 can reach b6 c5
[Z] at f5 can reach c5 d5 e5 e6 f3 f6 g6 h3
Trial after 3 moves. The computer's move, or hint, back, keep or drop?
> hint
Tried: The computer's Z glides from f5 to f3, and plants 1 square.
  Your 3 is pinned!

    a    b    c    d    e    f    g    h    i    j    k
6   ·    Y    Z    ·    ·    Z    ·    ·    Z    ·    ·     ψ your rice: 12
                                                            # its rice:  22
5   X    ·    Y   XZ    ·    #    #    #    #    ·    ·
                                                            Y in reach of [Y]
4   X    ·    #   [Y]   #    #    #    ·    #    ·    ·     · out of reach
                    ⠈⠢⡀
3   X    #    #    ψ  ⠈(3)  [Z]⡀  #    Z    #    ·    ·
                        ⠑⢄⠉⠒⢄⡀ ⠈⠑⠢⢄⡀
2  [X]   X    #    ψ    ψ ⠑⢄ ψ⠑⠤⣀ #⠈⠉⠒⠤ψ    ψ    #    ·
     ⠈⠑⢄                    ⠑⢄   ⠑⠢⢄    ⠉⠒⠤⣀
1  (1)  ⠉X⡀   #    ψ    ψ   (2)⡀  # ⠉⠒⢄Z    ψ⠒⠤⣀ ·    #
    ⢸     ⠈⠑⢄             ⡠⠊⠁  ⠈⠢⡀     ⠈⠑⠤⣀     ⠉⠑⠢⢄⡀
  ══1═════════X═════════2═════════Y═════════3═════════Z══   the screen

(1) at a1 is pinned by X
(2) at f1 is pinned by Y, 3, Z
(3) at e3 is pinned by Y, Z
[X] at a2 can reach a3 a4 a5 b1 b2 d5
[Y] at d4 can reach b6 c5
[Z] at f3 can reach c6 d5 f6 h1 h3 i6
The hint was Z f3.
Trial after 4 moves. The computer's move, or hint, back, keep or drop?
> hint
Tried: The computer's Z glides from f3 to c6, and plants 2 squares.

    a    b    c    d    e    f    g    h    i    j    k
6   Z   YZ   [Z]   Z    Z    Z    ·    ·    ·    ·    ·     ψ your rice: 12
                ⠉⠒⢄⡀                                        # its rice:  24
5   X    ·   YZ    #⠑⠤⣀ ·    #    #    #    #    ·    ·
                       ⠑⠢⢄                                  Y in reach of [Y]
4   X    ·    #   [Y]   # ⠉⠒⢄#    #    ·    #    ·    ·     · out of reach
                    ⠈⠢⡀      ⠈⠑⠤⣀
3   X    #    #    ψ  ⠈(3)   #   ⠑#⢄   ·    #    ·    ·
                        ⠑⢄⠉⠒⢄⡀      ⠉⠒⢄⡀
2  [X]   X    #    ψ    ψ ⠑⢄ ψ⠑⠤⣀ #    ψ⠑⠤⣀ ψ    #    ·
     ⠈⠑⢄                    ⠑⢄   ⠑⠢⢄       ⠑⠢⢄
1  (1)  ⠉X⡀   #    ψ    ψ   (2)⡀  # ⠉⠒⢄⡀    ψ ⠉⠒⢄⡀    #
    ⢸     ⠈⠑⢄             ⡠⠊⠁  ⠈⠢⡀     ⠈⠑⠤⣀      ⠈⠑⠤⣀
  ══1═════════X═════════2═════════Y═════════3═════════Z══   the screen

(1) at a1 is pinned by X
(2) at f1 is pinned by Y, 3, Z
(3) at e3 is pinned by Y, Z
[X] at a2 can reach a3 a4 a5 b1 b2
[Y] at d4 can reach b6 c5
[Z] at c6 can reach a6 b6 c5 d6 e6 f6
The hint was Z c6.
Trial after 5 moves. The computer's move, or hint, back, keep or drop?
> hint
Tried: The computer's Z glides from c6 to f6, and plants 3 squares.
  Your 3 is free again.

    a    b    c    d    e    f    g    h    i    j    k
6   ·    ·    #    #    #   [Z]   ·    ·    ·    ·    ·     ψ your rice: 12
                              ⠈⠢⡀                           # its rice:  27
5   ·    ·    ·    #    3    #  ⠈⠢#    #    #    ·    ·
                                  ⠈⠢⢄                       2 in reach of (2)
4   ·    ·    #   [Y]   #    #    #  ⠑⢄·    #    ·    ·     · out of reach
                    ⠈⠢⡀                ⠑⢄
3   ·    #    #    ψ  ⠈(3)   #    #    3 ⠑⢄ #    ·    ·
                        ⠑⢄⠉⠒⢄⡀             ⠑⢄
2  [X]   ·    #    ψ    ψ ⠑⢄ ψ⠑⠤⣀ #    ψ    ψ⠑⢄  #    ·
     ⠈⠑⢄                    ⠑⢄   ⠑⠢⢄           ⠑⠤⡀
1  (1)  ⠉⠢⡀   #    ψ    ψ   (2)⡀  # ⠉⠒⢄⡀    ψ    ⠈⠢⡀  #
    ⢸     ⠈⠑⢄             ⡠⠊⠁  ⠈⠢⡀     ⠈⠑⠤⣀        ⠈⠢⡀
  ══1═════════X═════════2═════════Y═════════3═════════Z══   the screen

(1) at a1 is pinned by X
(2) at f1 is pinned by Y, 3
(3) at e3 can reach e5 h3
[X] at a2 can reach a3 a4 a5 b1 b2
[Y] at d4 can reach b6 c5
[Z] at f6 can reach e5 g6 h4 h6 i6
The hint was Z f6.
Trial after 6 moves. Your move, or hint, back, keep or drop?
> keep
Your 3 glides from i2 to f2, and plants 2 squares.
The computer's Z glides from i5 to f5, and plants 3 squares.

    a    b    c    d    e    f    g    h    i    j    k
6   ·    ·    ·    ·    ·    ·    ·    ·    ·    ·    ·     ψ your rice: 11
                                                            # its rice:  21
5   ·    ·    ·    ·    ·   [Z]   #    #    #    ·    ·
                              ⠈⠑⢄                           2 in reach of (2)
4   ·    ·    #   [Y]   #    #   ⠉#⡀   ·    #    ·    ·     · out of reach
                    ⠈⠢⡀            ⠈⠑⢄
3   ·    #    #    ψ  ⠈⢆3    3    #   ⠉⠢⡀   #    ·    ·
                        ⠑⢄              ⠈⠑⢄
2  [X]   ·    #    ψ    ψ ⠑⢄(3)⡀  #    ψ   ⠉ψ⡀   #    ·
     ⠈⠑⢄                    ⠑⢄ ⠈⠑⠤⣀          ⠈⠑⢄
1  (1)  ⠉⠢⡀   #    ψ    ψ   (2)⡀  #⠉⠒⠤⣀·    ψ   ⠉⠢⡀   #
    ⢸     ⠈⠑⢄             ⡠⠊⠁  ⠈⠢⡀     ⠉⠢⢄⡀       ⠈⠑⢄
  ══1═════════X═════════2═════════Y═════════3═════════Z══   the screen

(1) at a1 is pinned by X
(2) at f1 is pinned by Y, 3, Z
(3) at f2 can reach e3 f3
Your move?
> 3 e3
Your 3 glides from f2 to e3, and plants 1 square.
The computer's Z glides from f5 to f3, and plants 1 square.
  Your 3 is pinned!
You have no move, so the computer plays on until you do.
The computer's Z glides from f3 to c6, and plants 2 squares.
The computer's Z glides from c6 to f6, and plants 3 squares.
  Your 3 is free again.

    a    b    c    d    e    f    g    h    i    j    k
6   ·    ·    #    #    #   [Z]   ·    ·    ·    ·    ·     ψ your rice: 12
                              ⠈⠢⡀                           # its rice:  27
5   ·    ·    ·    #    3    #  ⠈⠢#    #    #    ·    ·
                                  ⠈⠢⢄                       2 in reach of (2)
4   ·    ·    #   [Y]   #    #    #  ⠑⢄·    #    ·    ·     · out of reach
                    ⠈⠢⡀                ⠑⢄
3   ·    #    #    ψ  ⠈(3)   #    #    3 ⠑⢄ #    ·    ·
                        ⠑⢄⠉⠒⢄⡀             ⠑⢄
2  [X]   ·    #    ψ    ψ ⠑⢄ ψ⠑⠤⣀ #    ψ    ψ⠑⢄  #    ·
     ⠈⠑⢄                    ⠑⢄   ⠑⠢⢄           ⠑⠤⡀
1  (1)  ⠉⠢⡀   #    ψ    ψ   (2)⡀  # ⠉⠒⢄⡀    ψ    ⠈⠢⡀  #
    ⢸     ⠈⠑⢄             ⡠⠊⠁  ⠈⠢⡀     ⠈⠑⠤⣀        ⠈⠢⡀
  ══1═════════X═════════2═════════Y═════════3═════════Z══   the screen

(1) at a1 is pinned by X
(2) at f1 is pinned by Y, 3
(3) at e3 can reach e5 h3
Your move?
You leave the rehearsal, with the game unfinished.
