$ rods --level easy --seed 1
RODS BENEATH THE POND
Plant more rice than the computer. No rod may touch another, even as it swings.
Type a farmer and a square, as in 2 e3, or else try 2 e3, look, help or quit.

    a    b    c    d    e    f    g    h    i    j    k
6   ·    ·    ·    ·    ·    ·    ·    ·    ·    ·    ·     ψ your rice: 3
                                                            # its rice:  3
5   ·    ·    ·    ·    ·    ·    ·    ·    ·    ·    ·
                                                            2 in reach of (2)
4   ·    ·    ·    ·    ·    ·    ·    ·    ·    ·    ·     · out of reach

3   1    ·   12    ·    2    ·   23    ·    3    ·    3

2   1    1    ·    2    2    2    ·    3    3    3    ·

1  (1)   1   [X]   2   (2)   2   [Y]   3   (3)   3   [Z]
    ⢸         ⢸         ⢸         ⢸         ⢸         ⢸
  ══1═════════X═════════2═════════Y═════════3═════════Z══   the screen

(1) at a1 can reach a2 a3 b1 b2 c3
(2) at e1 can reach c3 d1 d2 e2 e3 f1 f2 g3
(3) at i1 can reach g3 h1 h2 i2 i3 j1 j2 k3
Your move?
> 3 i3
Your 3 glides from i1 to i3, and plants 2 squares.
The computer's X glides from c1 to c4, and plants 3 squares.

    a    b    c    d    e    f    g    h    i    j    k
6   ·    ·    ·    ·    ·    3    ·    ·    3    ·    ·     ψ your rice: 5
                                                            # its rice:  6
5   ·    ·    ·    ·    ·    ·    3    ·    3    ·    3
                                                            2 in reach of (2)
4   1    ·   [X]   ·    2    ·    ·   23    3    3    ·     · out of reach
              ⢸
3   1    ·    #    ·    2    3   23    3   (3)   3    3
              ⢸                             ⢸
2   1    1    #    2    2    2    ·    3    ψ    3    ·
              ⢸                             ⢸
1  (1)   1    #    2   (2)   2   [Y]   ·    ψ    ·   [Z]
    ⢸         ⢸         ⢸         ⢸         ⢸         ⢸
  ══1═════════X═════════2═════════Y═════════3═════════Z══   the screen

(1) at a1 can reach a2 a3 a4 b1 b2
(2) at e1 can reach d1 d2 e2 e3 e4 f1 f2 g3 h4
(3) at i3 can reach f3 f6 g3 g5 h2 h3 h4 i4 i5 i6 j2 j3 j4 k3 k5
Your move?
> 3 f6
Your 3 glides from i3 to f6, and plants 3 squares.
The computer's Y glides from g1 to e3, and plants 2 squares.

    a    b    c    d    e    f    g    h    i    j    k
6   ·    ·    3    3    3   (3)   3    3    3    ·    ·     ψ your rice: 8
                              ⠱⡀                            # its rice:  8
5   ·    ·    ·    ·    3    3 ⠘⡄ ψ    ·    ·    ·    ·
                                ⠈⢆                          2 in reach of (2)
4   1    ·   [X]   3    ·    3    ⢣    ψ    ·    ·    ·     · out of reach
              ⢸                    ⠱⡀
3   1    ·    #    ·   [Y]   3    · ⠘⡄ ·    ψ    ·    ·
              ⢸          ⠘⢄          ⠈⢆
2   1    1    #    2    2  ⠑⡄#    ·    ⢣    ψ    ·    ·
              ⢸             ⠈⠢⡀         ⠱⡀
1  (1)   1    #    2   (2)   2⠘⢄  #    · ⠘⡄ ψ    ·   [Z]
    ⢸         ⢸         ⢸       ⠑⡄        ⠈⢆          ⢸
  ══1═════════X═════════2═════════Y═════════3═════════Z══   the screen

(1) at a1 can reach a2 a3 a4 b1 b2
(2) at e1 can reach d1 d2 e2 f1
(3) at f6 can reach c6 d4 d6 e5 e6 f3 f4 f5 g6 h6 i6
Your move?
> 1 a4
Your 1 glides from a1 to a4, and plants 3 squares.
The computer's Z glides from k1 to k4, and plants 3 squares.

    a    b    c    d    e    f    g    h    i    j    k
6   1    ·   13    3    3   (3)   3    3    3    ·    ·     ψ your rice: 11
                              ⠱⡀                            # its rice:  11
5   1    1    ·    ·    3    3 ⠘⡄ ψ    ·    ·    ·    ·
                                ⠈⢆                          2 in reach of (2)
4  (1)   1   [X]   3    ·    3    ⢣    ψ    ·    ·   [Z]    · out of reach
    ⢸         ⢸                    ⠱⡀                 ⢸
3   ψ    1    #    ·   [Y]   3    · ⠘⡄ ·    ψ    ·    #
    ⢸         ⢸          ⠘⢄          ⠈⢆               ⢸
2   ψ    ·    #    2    2  ⠑⡄#    ·    ⢣    ψ    ·    #
    ⢸         ⢸             ⠈⠢⡀         ⠱⡀            ⢸
1   ψ    ·    #    2   (2)   2⠘⢄  #    · ⠘⡄ ψ    ·    #
    ⢸         ⢸         ⢸       ⠑⡄        ⠈⢆          ⢸
  ══1═════════X═════════2═════════Y═════════3═════════Z══   the screen

(1) at a4 can reach a5 a6 b3 b4 b5 c6
(2) at e1 can reach d1 d2 e2 f1
(3) at f6 can reach c6 d4 d6 e5 e6 f3 f4 f5 g6 h6 i6
Your move?
> 3 i6
Your 3 glides from f6 to i6, and plants 3 squares.
The computer's Y glides from e3 to h3, and plants 3 squares.

    a    b    c    d    e    f    g    h    i    j    k
6   1    ·    1    ·    ·    ψ    ψ    ψ   (3)   3    3     ψ your rice: 14
                                            ⢸               # its rice:  14
5   1    1    ·    ·    ·    ·    ψ    3    3    3    ·
                                            ⢸               2 in reach of (2)
4  (1)   1   [X]   ·    2    ·    ·    ψ    3    ·   [Z]    · out of reach
    ⢸         ⢸                             ⢸         ⢸
3   ψ    1    #    ·    #    #    #   [Y]   ψ    ·    #
    ⢸         ⢸                       ⡸     ⢸         ⢸
2   ψ    ·    #    2    2    #    ·  ⢰⠁·    ψ    ·    #
    ⢸         ⢸                     ⢠⠃      ⢸         ⢸
1   ψ    ·    #    2   (2)   2    #⢀⠇  ·    ψ    ·    #
    ⢸         ⢸         ⢸          ⡎        ⢸         ⢸
  ══1═════════X═════════2═════════Y═════════3═════════Z══   the screen

(1) at a4 can reach a5 a6 b3 b4 b5 c6
(2) at e1 can reach d1 d2 e2 e4 f1
(3) at i6 can reach h5 i4 i5 j5 j6 k6
Your move?
> 1 c6
Your 1 glides from a4 to c6, and plants 2 squares.
The computer's X glides from c4 to e4, and plants 2 squares.

    a    b    c    d    e    f    g    h    i    j    k
6   1    1   (1)   1    1    ψ    ψ    ψ   (3)   3    3     ψ your rice: 16
             ⡸                              ⢸               # its rice:  16
5   ·    ψ  ⢰⠁1    1    ·    ·    ψ    3    3    3    ·
           ⢠⠃                               ⢸               2 in reach of (2)
4   ψ    ·⢀⠇  #    #   [X]   ·    ·    ψ    3    ·   [Z]    · out of reach
          ⡎           ⢀⠎                    ⢸         ⢸
3   ψ    ⡜    #    · ⢠⠃ #    #    #   [Y]   ψ    ·    #
        ⡸           ⡰⠁                ⡸     ⢸         ⢸
2   ψ  ⢰⠁·    #    ⡜    2    #    ·  ⢰⠁·    ψ    ·    #
      ⢠⠃         ⢀⠎                 ⢠⠃      ⢸         ⢸
1   ψ⢀⠇  ·    # ⢠⠃ 2   (2)   2    #⢀⠇  ·    ψ    ·    #
     ⡎         ⡰⠁       ⢸          ⡎        ⢸         ⢸
  ══1═════════X═════════2═════════Y═════════3═════════Z══   the screen

(1) at c6 can reach a6 b6 c5 d5 d6 e6
(2) at e1 can reach d1 e2 f1
(3) at i6 can reach h5 i4 i5 j5 j6 k6
Your move?
> 3 i4
Your 3 glides from i6 to i4, and plants 2 squares.
The computer's Z glides from k4 to j5, and plants 1 square.

    a    b    c    d    e    f    g    h    i    j    k
6   1    1   (1)   1    1    ψ    ψ    ψ    ψ    ·    ·     ψ your rice: 18
             ⡸                                              # its rice:  17
5   ·    ψ  ⢰⠁1    1    ·    ·    ψ    3    ψ   [Z]   ·
           ⢠⠃                                    ⠘⡄         2 in reach of (2)
4   ψ    ·⢀⠇  #    #   [X]   ·    ·    ψ   (3)   3⢣   #     · out of reach
          ⡎           ⢀⠎                    ⢸     ⠘⡄
3   ψ    ⡜    #    · ⢠⠃ #    #    #   [Y]   ψ    3 ⢣  #
        ⡸           ⡰⠁                ⡸     ⢸      ⠘⡄
2   ψ  ⢰⠁·    #    ⡜    2    #    ·  ⢰⠁·    ψ    ·  ⢣ #
      ⢠⠃         ⢀⠎                 ⢠⠃      ⢸       ⠘⡄
1   ψ⢀⠇  ·    # ⢠⠃ 2   (2)   2    #⢀⠇  ·    ψ    ·   ⢣#
     ⡎         ⡰⠁       ⢸          ⡎        ⢸        ⠘⡄
  ══1═════════X═════════2═════════Y═════════3═════════Z══   the screen

(1) at c6 can reach a6 b6 c5 d5 d6 e6
(2) at e1 can reach d1 e2 f1
(3) at i4 can reach h5 j3 j4
Your move?
> 1 e6
Your 1 glides from c6 to e6, and plants 2 squares.
The computer's Z glides from j5 to j2, and plants 3 squares.

    a    b    c    d    e    f    g    h    i    j    k
6   ·    1    ψ    ψ   (1)   ψ    ψ    ψ    ψ    ·    3     ψ your rice: 20
                      ⡠⠃                                    # its rice:  20
5   ·    ψ    ·    1⢠⠊  1    ·    ψ    3    ψ    #    ·
                  ⢀⠔⠁                                       2 in reach of (2)
4   ψ    ·    #  ⡠⠃#   [X]   ·    ·    ψ   (3)   #    #     · out of reach
               ⢠⠊     ⢀⠎                    ⢸
3   ψ    1   ⢀#⠁   · ⢠⠃ #    #    #   [Y]   ψ    #    #
            ⡠⠃      ⡰⠁                ⡸     ⢸
2   ψ    ·⢠⠊  #    ⡜    2    #    ·  ⢰⠁·    ψ   [Z]   #
        ⢀⠔⠁      ⢀⠎                 ⢠⠃      ⢸     ⠱⡀
1   ψ  ⡠⠃·    # ⢠⠃ 2   (2)   2    #⢀⠇  ·    ψ    · ⠘⡄ #
     ⢠⠊        ⡰⠁       ⢸          ⡎        ⢸       ⠈⢆
  ══1═════════X═════════2═════════Y═════════3═════════Z══   the screen

(1) at e6 can reach b3 b6 d5 e5
(2) at e1 can reach d1 e2 f1
(3) at i4 can reach h5 k6
Your move?
> 1 b3
Your 1 glides from e6 to b3, and plants 2 squares.
The computer's X glides from e4 to e2, and plants 1 square.

    a    b    c    d    e    f    g    h    i    j    k
6   ·    1    ψ    ψ    ψ    ψ    ψ    ψ    ψ    ·    3     ψ your rice: 22
                                                            # its rice:  21
5   ·    ψ    ·    ψ    ·    ·    ψ    3    ψ    #    ·
                                                            2 in reach of (2)
4   ψ    1    #    #    #    ·    ·    ψ   (3)   #    #     · out of reach
                                            ⢸
3   ψ   (1)   #    1    #    #    #   [Y]   ψ    #    #
        ⡸                             ⡸     ⢸
2   ψ  ⢰⠁1    #    ·   [X]   #    ·  ⢰⠁·    ψ   [Z]   #
      ⢠⠃             ⡠⠊⠁            ⢠⠃      ⢸     ⠱⡀
1   ψ⢀⠇  1    #   ⢀⠔⠉  (2)   2    #⢀⠇  ·    ψ    · ⠘⡄ #
     ⡎          ⡠⠊⠁     ⢸          ⡎        ⢸       ⠈⢆
  ══1═════════X═════════2═════════Y═════════3═════════Z══   the screen

(1) at b3 can reach b1 b2 b4 b6 d3
(2) at e1 can reach f1
(3) at i4 can reach h5 k6
Your move?
> 1 b1
Your 1 glides from b3 to b1, and plants 2 squares.
The computer's Y glides from h3 to f1, and plants 2 squares.
  Your 2 is pinned!

    a    b    c    d    e    f    g    h    i    j    k
6   ·    ·    ψ    ψ    ψ    ψ    ψ    ψ    ψ    ·    3     ψ your rice: 24
                                                            # its rice:  23
5   ·    ψ    ·    ψ    ·    ·    ψ    3    ψ    #    ·
                                                            2 in reach of (2)
4   ψ    1    #    #    #    3    3    ψ   (3)   #    #     · out of reach
                                            ⢸
3   ψ    ψ    #    1    #    #    #    #    ψ    #    #
                                            ⢸
2   ψ    ψ    #    ·   [X]   #    #    ·    ψ   [Z]   #
                     ⡠⠊⠁                    ⢸     ⠱⡀
1   ψ   (1)   #   ⢀⠔⠉  (2)  [Y]   #    ·    ψ    · ⠘⡄ #
      ⡠⠊⠁       ⡠⠊⠁     ⢸     ⠈⠑⢄           ⢸       ⠈⢆
  ══1═════════X═════════2═════════Y═════════3═════════Z══   the screen

(1) at b1 can reach b4 d3
(2) at e1 is pinned by X, Y
(3) at i4 can reach f4 g4 h5 k6
Your move?
> 3 f4
Your 3 glides from i4 to f4, and plants 2 squares.
The computer's Z glides from j2 to h2, and plants 1 square.

    a    b    c    d    e    f    g    h    i    j    k
6   ·    ·    ψ    ψ    ψ    ψ    ψ    ψ    ψ    ·    ·     ψ your rice: 26
                                                            # its rice:  24
5   ·    ψ    ·    ψ    3    3    ψ    ·    ψ    #    ·
                                                            2 in reach of (2)
4   ψ    1    #    #    #   (3)   ψ    ψ    ψ    #    #     · out of reach
                              ⠈⠢⡀
3   ψ    ψ    #    1    #    #  ⠈⢆#    #    ψ    #    #
                                  ⠑⢄
2   ψ    ψ    #    ·   [X]   #    # ⠑⢄[Z]⡀  ψ    #    #
                     ⡠⠊⠁              ⠑⢄ ⠈⠑⠤⣀
1   ψ   (1)   #   ⢀⠔⠉  (2)  [Y]   #    ·⠱⡀  ψ⠉⠒⠤⣀·    #
      ⡠⠊⠁       ⡠⠊⠁     ⢸     ⠈⠑⢄        ⠈⠢⡀     ⠉⠢⢄⡀
  ══1═════════X═════════2═════════Y═════════3═════════Z══   the screen

(1) at b1 can reach b4 d3
(2) at e1 is pinned by X, Y
(3) at f4 can reach e5 f5
Your move?
> 1 d3
Your 1 glides from b1 to d3, and plants 1 square.
The computer's Z glides from h2 to k5, and plants 1 square.

    a    b    c    d    e    f    g    h    i    j    k
6   1    ·    ψ    ψ    ψ    ψ    ψ    ψ    ψ    ·    ·     ψ your rice: 27
                                                            # its rice:  25
5   ·    ψ    ·    ψ    3   13    ψ    ·    ψ    #   [Z]
                                                      ⢸     2 in reach of (2)
4   ψ    ·    #    #    #   (3)   ψ    ψ    ψ    #    #     · out of reach
                              ⠈⠢⡀                     ⢸
3   ψ    ψ    #   (1)   #    #  ⠈⢆#    #    ψ    #    #
                ⡠⠊⠁               ⠑⢄                  ⢸
2   ψ    ψ   ⢀#⠉   1   [X]   #    # ⠑⢄ #    ψ    #    #
           ⡠⠊⠁       ⡠⠊⠁              ⠑⢄              ⢸
1   ψ   ⢀ψ⠉   #   ⢀⠔⠉  (2)  [Y]   #    ·⠱⡀  ψ    ·    #
      ⡠⠊⠁       ⡠⠊⠁     ⢸     ⠈⠑⢄        ⠈⠢⡀          ⢸
  ══1═════════X═════════2═════════Y═════════3═════════Z══   the screen

(1) at d3 can reach a6 d2 f5
(2) at e1 is pinned by 1, X, Y
(3) at f4 can reach e5 f5
Your move?
> 1 d2
Your 1 glides from d3 to d2, and plants 1 square.
The computer's Z glides from k5 to h5, and plants 1 square.

    a    b    c    d    e    f    g    h    i    j    k
6   ·    ·    ψ    ψ    ψ    ψ    ψ    ψ    ψ    ·    ·     ψ your rice: 28
                                                            # its rice:  26
5   1    ψ    ·    ψ    3    3    ψ   [Z]   ψ    #    #
                                        ⠑⢄                  2 in reach of (2)
4   ψ    1    #    #    #   (3)   ψ    ψ ⠈⠢⡀ψ    #    #     · out of reach
                              ⠈⠢⡀          ⠑⢄
3   ψ    ψ    #    ψ    #    #  ⠈⢆#    #    ψ⠢⡀  #    #
                                  ⠑⢄          ⠑⢄
2   ψ    ψ    #  ⢀(1)  [X]   #    # ⠑⢄ #    ψ  ⠈⠢#    #
              ⣀⠤⠊⠁   ⡠⠊⠁              ⠑⢄         ⠑⢄
1   ψ    ψ⣀⠤⠒⠉#   ⢀⠔⠉  (2)  [Y]   #    ·⠱⡀  ψ    ·⠈⠢⡀ #
      ⢀⡠⠔⠉      ⡠⠊⠁     ⢸     ⠈⠑⢄        ⠈⠢⡀        ⠑⢄
  ══1═════════X═════════2═════════Y═════════3═════════Z══   the screen

(1) at d2 can reach a5 b4
(2) at e1 is pinned by 1, X, Y
(3) at f4 can reach e5 f5
Your move?
> 1 a5
Your 1 glides from d2 to a5, and plants 2 squares.
The computer's Z glides from h5 to f5, and plants 1 square.

    a    b    c    d    e    f    g    h    i    j    k
6   1    1    ψ    ψ    ψ    ψ    ψ    ψ    ψ    ·    ·     ψ your rice: 30
                                                            # its rice:  27
5  (1)   ψ    1    ψ    3   [Z]   ψ    #    ψ    #    #
    ⢸                         ⠈⠑⢄                           2 in reach of (2)
4   ψ    ψ    #    #    #   (3)  ⠉ψ⡀   ψ    ψ    #    #     · out of reach
    ⢸                         ⠈⠢⡀  ⠈⠑⢄
3   ψ    ψ    #    ψ    #    #  ⠈⢆#   ⠉#⡀   ψ    #    #
    ⢸                             ⠑⢄    ⠈⠑⢄
2   ψ    ψ    #    ψ   [X]   #    # ⠑⢄ #   ⠉ψ⡀   #    #
    ⢸                ⡠⠊⠁              ⠑⢄     ⠈⠑⢄
1   ψ    ψ    #   ⢀⠔⠉  (2)  [Y]   #    ·⠱⡀  ψ   ⠉⠢⡀   #
    ⢸           ⡠⠊⠁     ⢸     ⠈⠑⢄        ⠈⠢⡀      ⠈⠑⢄
  ══1═════════X═════════2═════════Y═════════3═════════Z══   the screen

(1) at a5 can reach a6 b6 c5
(2) at e1 is pinned by X, Y
(3) at f4 can reach e5
Your move?
> 1 a6
Your 1 glides from a5 to a6, and plants 1 square.
The computer's X glides from e2 to d1, and plants 1 square.
  The computer's X is stranded in the rice.

    a    b    c    d    e    f    g    h    i    j    k
6  (1)   1    ψ    ψ    ψ    ψ    ψ    ψ    ψ    ·    ·     ψ your rice: 31
    ⢸                                                       # its rice:  28
5   ψ    ψ    ·    ψ    3   [Z]   ψ    #    ψ    #    #
    ⢸                         ⠈⠑⢄                           2 in reach of (2)
4   ψ    ψ    #    #    #   (3)  ⠉ψ⡀   ψ    ψ    #    #     · out of reach
    ⢸                         ⠈⠢⡀  ⠈⠑⢄
3   ψ    ψ    #    ψ    #    #  ⠈⢆#   ⠉#⡀   ψ    #    #
    ⢸                             ⠑⢄    ⠈⠑⢄
2   ψ    ψ    #    ψ    #    #    # ⠑⢄ #   ⠉ψ⡀   #    #
    ⢸                                 ⠑⢄     ⠈⠑⢄
1   ψ    ψ    #   [X]  (2)  [Y]   #    ·⠱⡀  ψ   ⠉⠢⡀   #
    ⢸           ⡠⠊⠁     ⢸     ⠈⠑⢄        ⠈⠢⡀      ⠈⠑⢄
  ══1═════════X═════════2═════════Y═════════3═════════Z══   the screen

(1) at a6 can reach b6
(2) at e1 is pinned by Y
(3) at f4 can reach e5
Your move?
> 1 b6
Your 1 glides from a6 to b6, and plants 1 square.
The computer's Z glides from f5 to e5, and plants 1 square.
  Your 3 is stranded in the rice.
  The computer's Z is pinned!

    a    b    c    d    e    f    g    h    i    j    k
6   ψ   (1)   ψ    ψ    ψ    ψ    ψ    ψ    ψ    ·    ·     ψ your rice: 32
        ⢀⠇                                                  # its rice:  29
5   ψ   ⢸ψ    1    ψ   [Z]   #    ψ    #    ψ    #    #
        ⡇                 ⠑⠢⣀                               2 in reach of (2)
4   ψ  ⢸ ψ    #    #    #   (3)⣀  ψ    ψ    ψ    #    #     · out of reach
       ⡎                      ⠈⠢⡑⠢⣀
3   ψ ⢠⠃ ψ    #    ψ    #    #  ⠈⢆#⠑⠢⣀ #    ψ    #    #
      ⡸                           ⠑⢄  ⠑⠢⣀
2   ψ ⡇  ψ    #    ψ    #    #    # ⠑⢄ # ⠑⠢⣀ψ    #    #
     ⢸                                ⠑⢄    ⠑⠢⣀
1   ψ⡇   ψ    #   [X]  (2)  [Y]   #    ·⠱⡀  ψ  ⠑⠢⣀    #
    ⢰⠁          ⡠⠊⠁     ⢸     ⠈⠑⢄        ⠈⠢⡀      ⠑⠢⣀
  ══1═════════X═════════2═════════Y═════════3═════════Z══   the screen

(1) at b6 can reach c5
(2) at e1 is pinned by Y
(3) at f4 is stranded
Your move?
> 1 c5
Your 1 glides from b6 to c5, and plants 1 square.
  Your 1 is stranded in the rice.
  The computer's Z is stranded in the rice.
The computer's Y glides from f1 to h1, and plants 1 square.
  Your 2 is stranded in the rice.
  The computer's Y is pinned!

    a    b    c    d    e    f    g    h    i    j    k
6   ψ    ψ    ψ    ψ    ψ    ψ    ψ    ψ    ψ    ·    ·     ψ your rice: 33
                                                            # its rice:  30
5   ψ    ψ   (1)   ψ   [Z]   #    ψ    #    ψ    #    #
             ⡜            ⠑⠢⣀                               2 in reach of (2)
4   ψ    ψ  ⡜ #    #    #   (3)⣀  ψ    ψ    ψ    #    #     · out of reach
           ⡜                  ⠈⠢⡑⠢⣀
3   ψ    ψ⡜   #    ψ    #    #  ⠈⢆#⠑⠢⣀ #    ψ    #    #
         ⡜                        ⠑⢄  ⠑⠢⣀
2   ψ   ⡜ψ    #    ψ    #    #    # ⠑⢄ # ⠑⠢⣀ψ    #    #
       ⡜                              ⠑⢄    ⠑⠢⣀
1   ψ ⡜  ψ    #   [X]  (2)   #    #   [Y]⡀  ψ  ⠑⠢⣀    #
     ⡜          ⡠⠊⠁     ⢸           ⡠⠊⠁  ⠈⠢⡀      ⠑⠢⣀
  ══1═════════X═════════2═════════Y═════════3═════════Z══   the screen

Nobody can move, and the drums stop. You win, 33 to 30!
> look
> quit
