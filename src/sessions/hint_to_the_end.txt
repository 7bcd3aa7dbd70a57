$ rods --level easy --seed 52
RODS BENEATH THE POND
Plant more rice than the computer. No rod may touch another, even as it swings.
Type a farmer and a square, as in 2 e3, or else try 2 e3, look, help or quit.

    a    b    c    d    e    f    g    h    i    j    k
6   ·    ·    ·    ·    ·    ·    ·    ·    ·    ·    ·     ψ your rice: 3
                                                            # its rice:  3
5   ·    ·    ·    ·    ·    ·    ·    ·    ·    ·    ·
                                                            2 in reach of (2)
4   ·    ·    ·    ·    ·    ·    ·    ·    ·    ·    ·     · out of reach

3   1    ·   12    ·    2    ·   23    ·    3    ·    3

2   1    1    ·    2    2    2    ·    3    3    3    ·

1  (1)   1   [X]   2   (2)   2   [Y]   3   (3)   3   [Z]
    ⢸         ⢸         ⢸         ⢸         ⢸         ⢸
  ══1═════════X═════════2═════════Y═════════3═════════Z══   the screen

(1) at a1 can reach a2 a3 b1 b2 c3
(2) at e1 can reach c3 d1 d2 e2 e3 f1 f2 g3
(3) at i1 can reach g3 h1 h2 i2 i3 j1 j2 k3
Your move?
> 3 j1
Your 3 glides from i1 to j1, and plants 1 square.
The computer's X glides from c1 to c4, and plants 3 squares.

    a    b    c    d    e    f    g    h    i    j    k
6   ·    ·    ·    ·    ·    ·    ·    ·    ·    ·    ·     ψ your rice: 4
                                                            # its rice:  6
5   ·    ·    ·    ·    ·    ·    ·    ·    ·    ·    ·
                                                            2 in reach of (2)
4   1    ·   [X]   ·    2    ·    3    2    ·    3    ·     · out of reach
              ⢸
3   1    ·    #    ·    2    ·    2    3    ·    3    ·
              ⢸
2   1    1    #    2    2    2    ·    ·    3    3    3
              ⢸
1  (1)   1    #    2   (2)   2   [Y]   3    ψ   (3)  [Z]
    ⢸         ⢸         ⢸         ⢸           ⡠⠊⠁     ⢸
  ══1═════════X═════════2═════════Y═════════3═════════Z══   the screen

(1) at a1 can reach a2 a3 a4 b1 b2
(2) at e1 can reach d1 d2 e2 e3 e4 f1 f2 g3 h4
(3) at j1 can reach g4 h1 h3 i2 j2 j3 j4 k2
Your move?
> 2 d1
Your 2 glides from e1 to d1, and plants 1 square.
The computer's Y glides from g1 to g4, and plants 3 squares.

    a    b    c    d    e    f    g    h    i    j    k
6   ·    ·    ·    ·    ·    ·    ·    ·    ·    ·    ·     ψ your rice: 5
                                                            # its rice:  9
5   ·    ·    ·    ·    ·    ·    ·    ·    ·    ·    ·
                                                            2 in reach of (2)
4   1    ·   [X]   2    ·    ·   [Y]   ·    ·    3    ·     · out of reach
              ⢸                   ⢸
3   1    ·    #    2    ·    2    #    3    ·    3    ·
              ⢸                   ⢸
2   1    1    #    2    2    ·    #    ·    3    3    3
              ⢸                   ⢸
1  (1)   1    #   (2)   ψ    2    #    3    ψ   (3)  [Z]
    ⢸         ⢸     ⠈⠑⢄           ⢸           ⡠⠊⠁     ⢸
  ══1═════════X═════════2═════════Y═════════3═════════Z══   the screen

(1) at a1 can reach a2 a3 a4 b1 b2
(2) at d1 can reach d2 d3 d4 e2 f1 f3
(3) at j1 can reach h1 h3 i2 j2 j3 j4 k2
Your move?
> 1 b1
Your 1 glides from a1 to b1, and plants 1 square.
The computer's Z glides from k1 to h4, and plants 3 squares.

    a    b    c    d    e    f    g    h    i    j    k
6   ·    ·    ·    ·    ·    ·    ·    ·    ·    ·    ·     ψ your rice: 6
                                                            # its rice:  12
5   ·    ·    ·    ·    ·    ·    ·    ·    ·    ·    ·
                                                            2 in reach of (2)
4   ·    1   [X]   2    ·    ·   [Y]  [Z]   ·    ·    ·     · out of reach
              ⢸                   ⢸     ⠈⠢⡀
3   ·    1    #    2    ·    2    #    3  ⠈⢆#    ·    ·
              ⢸                   ⢸         ⠑⢄
2   1    1    #    2    2    ·    #    ·    3 ⠑⢄ #    ·
              ⢸                   ⢸             ⠑⢄
1   ψ   (1)   #   (2)   ψ    2    #    3    ψ   (3)⡀  #
      ⡠⠊⠁     ⢸     ⠈⠑⢄           ⢸           ⡠⠊⠁  ⠈⠢⡀
  ══1═════════X═════════2═════════Y═════════3═════════Z══   the screen

(1) at b1 can reach a2 b2 b3 b4
(2) at d1 can reach d2 d3 d4 e2 f1 f3
(3) at j1 can reach h1 h3 i2
Your move?
> 3 h3
Your 3 glides from j1 to h3, and plants 2 squares.
The computer's Z glides from h4 to h6, and plants 2 squares.

    a    b    c    d    e    f    g    h    i    j    k
6   ·    ·    ·    ·    ·    ·    ·   [Z]   ·    ·    ·     ψ your rice: 8
                                        ⠱⡀                  # its rice:  14
5   ·    ·    ·    ·    ·    ·    ·    # ⠘⡄ ·    ·    ·
                                          ⠈⢆                2 in reach of (2)
4   ·    1   [X]   2    ·    ·   [Y]   #    ⢣    ·    ·     · out of reach
              ⢸                   ⢸          ⠱⡀
3   ·    1    #    2    ·    2    #   (3)   # ⠘⡄ ·    ·
              ⢸                   ⢸     ⢇      ⠈⢆
2   1    1    #    2    2    ·    #    3⠈⡆  ψ    #    ·
              ⢸                   ⢸      ⠘⡄       ⠱⡀
1   ψ   (1)   #   (2)   ψ    2    #    3  ⠸⡀ψ    ψ ⠘⡄ #
      ⡠⠊⠁     ⢸     ⠈⠑⢄           ⢸        ⢱        ⠈⢆
  ══1═════════X═════════2═════════Y═════════3═════════Z══   the screen

(1) at b1 can reach a2 b2 b3 b4
(2) at d1 can reach d2 d3 d4 e2 f1 f3
(3) at h3 can reach h1 h2
Your move?
> 3 h1
Your 3 glides from h3 to h1, and plants 2 squares.
  Your 3 is pinned!
The computer's Y glides from g4 to f3, and plants 1 square.

    a    b    c    d    e    f    g    h    i    j    k
6   ·    ·    ·    ·    ·    ·    ·   [Z]   ·    ·    ·     ψ your rice: 10
                                        ⠱⡀                  # its rice:  15
5   ·    ·    ·    ·    ·    ·    ·    # ⠘⡄ ·    ·    ·
                                          ⠈⢆                2 in reach of (2)
4   ·    1   [X]   2    ·    ·    #    #    ⢣    ·    ·     · out of reach
              ⢸                              ⠱⡀
3   ·    1    #    2    ·   [Y]   #    ψ    # ⠘⡄ ·    ·
              ⢸               ⢇                ⠈⢆
2   1    1    #    2    2    ·⠈⡆  #    ψ    ψ    #    ·
              ⢸                ⠘⡄                 ⠱⡀
1   ψ   (1)   #   (2)   ψ    2  ⠸⡀#   (3)   ψ    ψ ⠘⡄ #
      ⡠⠊⠁     ⢸     ⠈⠑⢄          ⢱      ⠈⠑⢄         ⠈⢆
  ══1═════════X═════════2═════════Y═════════3═════════Z══   the screen

(1) at b1 can reach a2 b2 b3 b4
(2) at d1 can reach d2 d3 d4 e2 f1
(3) at h1 is pinned by Y, Z
Your move?
> 2 f1
Your 2 glides from d1 to f1, and plants 1 square.
The computer's Y glides from f3 to f5, and plants 2 squares.

    a    b    c    d    e    f    g    h    i    j    k
6   ·    ·    ·    ·    ·    ·    ·   [Z]   ·    ·    ·     ψ your rice: 11
                                        ⠱⡀                  # its rice:  17
5   ·    ·    ·    ·    ·   [Y]   ·    # ⠘⡄ ·    ·    ·
                             ⠘⡄           ⠈⢆                2 in reach of (2)
4   ·    1   [X]   ·    ·    #⢣   #    #    ⢣    ·    ·     · out of reach
              ⢸               ⠘⡄             ⠱⡀
3   ·    1    #    2    ·    # ⢣  #    ψ    # ⠘⡄ ·    ·
              ⢸                ⠘⡄              ⠈⢆
2   1    1    #    ·    2    2  ⢣ #    ψ    ψ    #    ·
              ⢸                 ⠘⡄                ⠱⡀
1   ψ   (1)   #    ψ    ψ   (2)  ⢣#   (3)   ψ    ψ ⠘⡄ #
      ⡠⠊⠁     ⢸           ⡠⠊⠁    ⠘⡄     ⠈⠑⢄         ⠈⢆
  ══1═════════X═════════2═════════Y═════════3═════════Z══   the screen

(1) at b1 can reach a2 b2 b3 b4
(2) at f1 can reach d3 e2 f2
(3) at h1 is pinned by Y, Z
Your move?
> 1 a2
Your 1 glides from b1 to a2, and plants 1 square.
The computer's X glides from c4 to a4, and plants 2 squares.

    a    b    c    d    e    f    g    h    i    j    k
6   ·    ·    ·    ·    ·    ·    ·   [Z]   ·    ·    ·     ψ your rice: 12
                                        ⠱⡀                  # its rice:  19
5   ·    ·    ·    ·    ·   [Y]   ·    # ⠘⡄ ·    ·    ·
                             ⠘⡄           ⠈⢆                2 in reach of (2)
4  [X]   #    #    ·    ·    #⢣   #    #    ⢣    ·    ·     · out of reach
     ⠱⡀                       ⠘⡄             ⠱⡀
3   1 ⠘⡄ ·    #    2    ·    # ⢣  #    ψ    # ⠘⡄ ·    ·
       ⠈⢆                      ⠘⡄              ⠈⢆
2  (1)   ⢣    #    ·    2    2  ⢣ #    ψ    ψ    #    ·
    ⢸     ⠱⡀                    ⠘⡄                ⠱⡀
1   ψ    ψ ⠘⡄ #    ψ    ψ   (2)  ⢣#   (3)   ψ    ψ ⠘⡄ #
    ⢸       ⠈⢆            ⡠⠊⠁    ⠘⡄     ⠈⠑⢄         ⠈⢆
  ══1═════════X═════════2═════════Y═════════3═════════Z══   the screen

(1) at a2 can reach a3
(2) at f1 can reach d3 e2 f2
(3) at h1 is pinned by Y, Z
Your move?
> 1 a3
Your 1 glides from a2 to a3, and plants 1 square.
  Your 1 is pinned!
The computer's Y glides from f5 to e4, and plants 1 square.

    a    b    c    d    e    f    g    h    i    j    k
6   ·    ·    ·    ·    ·    ·    ·   [Z]   ·    ·    ·     ψ your rice: 13
                                        ⠱⡀                  # its rice:  20
5   ·    ·    ·    ·    ·    #    ·    # ⠘⡄ ·    ·    ·
                                          ⠈⢆                2 in reach of (2)
4  [X]   #    #    ·   [Y]   #    #    #    ⢣    ·    ·     · out of reach
     ⠱⡀                  ⠱⡀                  ⠱⡀
3  (1)⠘⡄ ·    #    2    · ⠘⡄ #    #    ψ    # ⠘⡄ ·    ·
    ⢸  ⠈⢆                  ⠈⢆                  ⠈⢆
2   ψ    ⢣    #    ·    2    ⢣    #    ψ    ψ    #    ·
    ⢸     ⠱⡀                  ⠱⡀                  ⠱⡀
1   ψ    ψ ⠘⡄ #    ψ    ψ   (2)⠘⡄ #   (3)   ψ    ψ ⠘⡄ #
    ⢸       ⠈⢆            ⡠⠊⠁   ⠈⢆      ⠈⠑⢄         ⠈⢆
  ══1═════════X═════════2═════════Y═════════3═════════Z══   the screen

(1) at a3 is pinned by X
(2) at f1 can reach d3 e2
(3) at h1 is pinned by Z
Your move?
> 2 e2
Your 2 glides from f1 to e2, and plants 1 square.
The computer's Y glides from e4 to d4, and plants 1 square.

    a    b    c    d    e    f    g    h    i    j    k
6   ·    ·    ·    ·    ·    ·    ·   [Z]   ·    ·    ·     ψ your rice: 14
                                        ⠱⡀                  # its rice:  21
5   ·    2    ·    ·    ·    #    ·    # ⠘⡄ ·    ·    ·
                                          ⠈⢆                2 in reach of (2)
4  [X]   #    #   [Y]   #    #    #    #    ⢣    ·    ·     · out of reach
     ⠱⡀             ⠈⠢⡀                      ⠱⡀
3  (1)⠘⡄ ·    #    2  ⠈⢆·    #    #    ψ    # ⠘⡄ ·    ·
    ⢸  ⠈⢆               ⠑⢄                     ⠈⢆
2   ψ    ⢣    #    2   (2)⠑⢄ ·    #    ψ    ψ    #    ·
    ⢸     ⠱⡀            ⢸   ⠑⢄                    ⠱⡀
1   ψ    ψ ⠘⡄ #    ψ    ψ    ψ⠱⡀  #   (3)   ψ    ψ ⠘⡄ #
    ⢸       ⠈⢆          ⢸      ⠈⠢⡀      ⠈⠑⢄         ⠈⢆
  ══1═════════X═════════2═════════Y═════════3═════════Z══   the screen

(1) at a3 is pinned by X
(2) at e2 can reach b5 d2 d3
(3) at h1 is pinned by Z
Your move?
> 2 d2
Your 2 glides from e2 to d2, and plants 1 square.
The computer's Y glides from d4 to b6, and plants 2 squares.

    a    b    c    d    e    f    g    h    i    j    k
6   ·   [Y]   ·    ·    ·    ·    ·   [Z]   ·    ·    ·     ψ your rice: 15
          ⠈⠢⡀                           ⠱⡀                  # its rice:  23
5   2    ·  ⠈⠢#    ·    ·    #    ·    # ⠘⡄ ·    ·    ·
              ⠈⠢⢄                         ⠈⢆                2 in reach of (2)
4  [X]   #    #  ⠑⢄#    #    #    #    #    ⢣    ·    ·     · out of reach
     ⠱⡀            ⠑⢄                        ⠱⡀
3  (1)⠘⡄ ·    #    2 ⠑⢄ ·    #    #    ψ    # ⠘⡄ ·    ·
    ⢸  ⠈⢆              ⠑⢄                      ⠈⢆
2   ψ    ⢣    #   (2)   ψ⠑⢄  ·    #    ψ    ψ    #    ·
    ⢸     ⠱⡀        ⠱⡀     ⠑⠤⡀                    ⠱⡀
1   ψ    ψ ⠘⡄ #    ψ ⠘⡄ ψ    ψ⠢⡀  #   (3)   ψ    ψ ⠘⡄ #
    ⢸       ⠈⢆        ⠈⢆       ⠈⠢⡀      ⠈⠑⢄         ⠈⢆
  ══1═════════X═════════2═════════Y═════════3═════════Z══   the screen

(1) at a3 is pinned by X, Y
(2) at d2 can reach a5 d3
(3) at h1 is pinned by Z
Your move?
> 2 a5
Your 2 glides from d2 to a5, and plants 1 square.
The computer's Y glides from b6 to a6, and plants 1 square.
  Your 2 is pinned!
You have no move, so the computer plays on until you do.
The computer's Y glides from a6 to d3, and plants 2 squares.
The computer's Z glides from h6 to e6, and plants 3 squares.
The computer's Z glides from e6 to e5, and plants 1 square.
The computer's Z glides from e5 to g5, and plants 1 square.
The computer's Z glides from g5 to i5, and plants 1 square.
The computer's Z glides from i5 to i4, and plants 1 square.
The computer's Z glides from i4 to j3, and plants 1 square.
The computer's Z glides from j3 to j6, and plants 3 squares.
The computer's Z glides from j6 to k5, and plants 1 square.
The computer's Z glides from k5 to k6, and plants 1 square.
The computer's Z glides from k6 to i6, and plants 1 square.
The computer's Y glides from d3 to d6, and plants 2 squares.
  Your 2 is stranded in the rice.
The computer's Y glides from d6 to c6, and plants 1 square.
  The computer's Y is stranded in the rice.
The computer's Z glides from i6 to k4, and plants 1 square.
  Your 3 is stranded in the rice.
The computer's Z glides from k4 to k2, and plants 2 squares.
  The computer's Z is stranded in the rice.
The computer's X glides from a4 to b3, and plants 1 square.
  Your 1 is free again.

    a    b    c    d    e    f    g    h    i    j    k
6   #    #   [Y]   #    #    #    #    #    #    #    #     ψ your rice: 16
               ⠘⢄                                           # its rice:  47
5  (2)   #    #  ⠑⡄#    #    #    #    #    #    #    #
     ⠈⠢⡀          ⠈⠢⡀                                       2 in reach of (2)
4   #  ⠈⠢#    #    #⠘⢄  #    #    #    #    #    #    #     · out of reach
         ⠈⠢⡀          ⠑⡄
3  (1)  [X]⠈⠢⡀#    #   ⠈⠢⡀   #    #    ψ    #    #    #
    ⢸     ⢇  ⠈⠢⡀         ⠘⢄
2   ψ    1⠈⡆  #⠈⠢⡀ ψ    ψ  ⠑⡄·    #    ψ    ψ    #   [Z]
    ⢸      ⠘⡄    ⠈⠢⡀        ⠈⠢⡀                       ⢸
1   ψ    ψ  ⠸⡀#    ψ⠢⡀  ψ    ψ⠘⢄  #   (3)   ψ    ψ    #
    ⢸        ⢱       ⠈⠢⡀        ⠑⡄      ⠈⠑⢄           ⢸
  ══1═════════X═════════2═════════Y═════════3═════════Z══   the screen

(1) at a3 can reach b2
(2) at a5 is stranded
(3) at h1 is stranded
Your move?
> hint
Tried: Your 1 glides from a3 to b2, and plants 1 square.
  Your 1 is stranded in the rice.
  The computer's X is pinned!

    a    b    c    d    e    f    g    h    i    j    k
6   #    #   [Y]   #    #    #    #    #    #    #    #     ψ your rice: 17
               ⠘⢄                                           # its rice:  47
5  (2)   #    #  ⠑⡄#    #    #    #    #    #    #    #
     ⠈⠢⡀          ⠈⠢⡀                                       2 in reach of (2)
4   #  ⠈⠢#    #    #⠘⢄  #    #    #    #    #    #    #     · out of reach
         ⠈⠢⡀          ⠑⡄
3   ψ   [X]⠈⠢⡀#    #   ⠈⠢⡀   #    #    ψ    #    #    #
          ⢇  ⠈⠢⡀         ⠘⢄
2   ψ   (1)⡆  #⠈⠢⡀ ψ    ψ  ⠑⡄·    #    ψ    ψ    #   [Z]
       ⢀⠎  ⠘⡄    ⠈⠢⡀        ⠈⠢⡀                       ⢸
1   ψ ⢠⠃ ψ  ⠸⡀#    ψ⠢⡀  ψ    ψ⠘⢄  #   (3)   ψ    ψ    #
     ⡰⠁      ⢱       ⠈⠢⡀        ⠑⡄      ⠈⠑⢄           ⢸
  ══1═════════X═════════2═════════Y═════════3═════════Z══   the screen

(1) at b2 is stranded
(2) at a5 is stranded
(3) at h1 is stranded
[X] at b3 is pinned by 2, Y
[Y] at c6 is stranded
[Z] at k2 is stranded
The hint was 1 b2.
Trial after 1 move. Nobody can move. Back, keep or drop?
> hint
Trial after 1 move. Nobody can move. Back, keep or drop?
> b2
Trial after 1 move. Nobody can move. Back, keep or drop?
> back

    a    b    c    d    e    f    g    h    i    j    k
6   #    #   [Y]   #    #    #    #    #    #    #    #     ψ your rice: 16
               ⠘⢄                                           # its rice:  47
5  (2)   #    #  ⠑⡄#    #    #    #    #    #    #    #
     ⠈⠢⡀          ⠈⠢⡀                                       2 in reach of (2)
4   #  ⠈⠢#    #    #⠘⢄  #    #    #    #    #    #    #     · out of reach
         ⠈⠢⡀          ⠑⡄
3  (1)  [X]⠈⠢⡀#    #   ⠈⠢⡀   #    #    ψ    #    #    #
    ⢸     ⢇  ⠈⠢⡀         ⠘⢄
2   ψ    1⠈⡆  #⠈⠢⡀ ψ    ψ  ⠑⡄·    #    ψ    ψ    #   [Z]
    ⢸      ⠘⡄    ⠈⠢⡀        ⠈⠢⡀                       ⢸
1   ψ    ψ  ⠸⡀#    ψ⠢⡀  ψ    ψ⠘⢄  #   (3)   ψ    ψ    #
    ⢸        ⢱       ⠈⠢⡀        ⠑⡄      ⠈⠑⢄           ⢸
  ══1═════════X═════════2═════════Y═════════3═════════Z══   the screen

(1) at a3 can reach b2
(2) at a5 is stranded
(3) at h1 is stranded
[X] at b3 can reach b2
[Y] at c6 is stranded
[Z] at k2 is stranded
Trial after 0 moves. Your move, or hint, back, keep or drop?
> b2
Tried: Your 1 glides from a3 to b2, and plants 1 square.
  Your 1 is stranded in the rice.
  The computer's X is pinned!

    a    b    c    d    e    f    g    h    i    j    k
6   #    #   [Y]   #    #    #    #    #    #    #    #     ψ your rice: 17
               ⠘⢄                                           # its rice:  47
5  (2)   #    #  ⠑⡄#    #    #    #    #    #    #    #
     ⠈⠢⡀          ⠈⠢⡀                                       2 in reach of (2)
4   #  ⠈⠢#    #    #⠘⢄  #    #    #    #    #    #    #     · out of reach
         ⠈⠢⡀          ⠑⡄
3   ψ   [X]⠈⠢⡀#    #   ⠈⠢⡀   #    #    ψ    #    #    #
          ⢇  ⠈⠢⡀         ⠘⢄
2   ψ   (1)⡆  #⠈⠢⡀ ψ    ψ  ⠑⡄·    #    ψ    ψ    #   [Z]
       ⢀⠎  ⠘⡄    ⠈⠢⡀        ⠈⠢⡀                       ⢸
1   ψ ⢠⠃ ψ  ⠸⡀#    ψ⠢⡀  ψ    ψ⠘⢄  #   (3)   ψ    ψ    #
     ⡰⠁      ⢱       ⠈⠢⡀        ⠑⡄      ⠈⠑⢄           ⢸
  ══1═════════X═════════2═════════Y═════════3═════════Z══   the screen

(1) at b2 is stranded
(2) at a5 is stranded
(3) at h1 is stranded
[X] at b3 is pinned by 2, Y
[Y] at c6 is stranded
[Z] at k2 is stranded
Trial after 1 move. Nobody can move. Back, keep or drop?
> keep
Your 1 glides from a3 to b2, and plants 1 square.
  Your 1 is stranded in the rice.
  The computer's X is pinned!

    a    b    c    d    e    f    g    h    i    j    k
6   #    #   [Y]   #    #    #    #    #    #    #    #     ψ your rice: 17
               ⠘⢄                                           # its rice:  47
5  (2)   #    #  ⠑⡄#    #    #    #    #    #    #    #
     ⠈⠢⡀          ⠈⠢⡀                                       2 in reach of (2)
4   #  ⠈⠢#    #    #⠘⢄  #    #    #    #    #    #    #     · out of reach
         ⠈⠢⡀          ⠑⡄
3   ψ   [X]⠈⠢⡀#    #   ⠈⠢⡀   #    #    ψ    #    #    #
          ⢇  ⠈⠢⡀         ⠘⢄
2   ψ   (1)⡆  #⠈⠢⡀ ψ    ψ  ⠑⡄·    #    ψ    ψ    #   [Z]
       ⢀⠎  ⠘⡄    ⠈⠢⡀        ⠈⠢⡀                       ⢸
1   ψ ⢠⠃ ψ  ⠸⡀#    ψ⠢⡀  ψ    ψ⠘⢄  #   (3)   ψ    ψ    #
     ⡰⠁      ⢱       ⠈⠢⡀        ⠑⡄      ⠈⠑⢄           ⢸
  ══1═════════X═════════2═════════Y═════════3═════════Z══   the screen

Nobody can move, and the drums stop. The computer wins, 47 to 17.
