$ rods --level easy --seed 10 --second
RODS BENEATH THE POND
Plant more rice than the computer. No rod may touch another, even as it swings.
Type a farmer and a square, as in 2 e3, or else try 2 e3, look, help or quit.
The computer's Y glides from g1 to g3, and plants 2 squares.

    a    b    c    d    e    f    g    h    i    j    k
6   ·    ·    ·    ·    ·    ·    ·    ·    ·    ·    ·     ψ your rice: 3
                                                            # its rice:  5
5   ·    ·    ·    ·    ·    ·    ·    ·    ·    ·    ·
                                                            2 in reach of (2)
4   1    2    ·    1    2    ·    ·    ·    3    ·    ·     · out of reach

3   1    ·   12    ·    2    ·   [Y]   ·    3    ·    3
                                  ⢸
2   1    1    ·    2    2    2    #    3    3    3    ·
                                  ⢸
1  (1)   1   [X]   2   (2)   2    #    3   (3)   3   [Z]
    ⢸         ⢸         ⢸         ⢸         ⢸         ⢸
  ══1═════════X═════════2═════════Y═════════3═════════Z══   the screen

(1) at a1 can reach a2 a3 a4 b1 b2 c3 d4
(2) at e1 can reach b4 c3 d1 d2 e2 e3 e4 f1 f2
(3) at i1 can reach h1 h2 i2 i3 i4 j1 j2 k3
Your move?
> 3 i4
Your 3 glides from i1 to i4, and plants 3 squares.
The computer's X glides from c1 to c4, and plants 3 squares.

    a    b    c    d    e    f    g    h    i    j    k
6   ·    ·    ·    ·    ·    ·    3    ·    3    ·    3     ψ your rice: 6
                                                            # its rice:  8
5   ·    ·    ·    ·    ·    ·    ·    3    3    3    ·
                                                            2 in reach of (2)
4   1    ·   [X]   ·    2    ·    3    3   (3)   3    3     · out of reach
              ⢸                             ⢸
3   1    ·    #    ·    2    ·   [Y]   3    ψ    3    ·
              ⢸                   ⢸         ⢸
2   1    1    #    2    2    2    #    ·    ψ    ·    3
              ⢸                   ⢸         ⢸
1  (1)   1    #    2   (2)   2    #    ·    ψ    ·   [Z]
    ⢸         ⢸         ⢸         ⢸         ⢸         ⢸
  ══1═════════X═════════2═════════Y═════════3═════════Z══   the screen

(1) at a1 can reach a2 a3 a4 b1 b2
(2) at e1 can reach d1 d2 e2 e3 e4 f1 f2
(3) at i4 can reach g4 g6 h3 h4 h5 i5 i6 j3 j4 j5 k2 k4 k6
Your move?
> 2 e4
Your 2 glides from e1 to e4, and plants 3 squares.
The computer's Z glides from k1 to k4, and plants 3 squares.

    a    b    c    d    e    f    g    h    i    j    k
6   ·    ·    2    ·    2    ·   23    ·    3    ·    3     ψ your rice: 9
                                                            # its rice:  11
5   ·    ·    ·    2    2    2    ·    3    3    3    ·
                                                            2 in reach of (2)
4   1    ·   [X]   2   (2)   2   23    3   (3)   3   [Z]    · out of reach
              ⢸         ⢸                   ⢸         ⢸
3   1    ·    #    2    ψ    2   [Y]   3    ψ    3    #
              ⢸         ⢸         ⢸         ⢸         ⢸
2   1    1    #    ·    ψ    ·    #    ·    ψ    ·    #
              ⢸         ⢸         ⢸         ⢸         ⢸
1  (1)   1    #    ·    ψ    ·    #    ·    ψ    ·    #
    ⢸         ⢸         ⢸         ⢸         ⢸         ⢸
  ══1═════════X═════════2═════════Y═════════3═════════Z══   the screen

(1) at a1 can reach a2 a3 a4 b1 b2
(2) at e4 can reach c6 d3 d4 d5 e5 e6 f3 f4 f5 g4 g6
(3) at i4 can reach g4 g6 h3 h4 h5 i5 i6 j3 j4 j5 k6
Your move?
> 1 a4
Your 1 glides from a1 to a4, and plants 3 squares.
The computer's Y glides from g3 to i5, and plants 2 squares.

    a    b    c    d    e    f    g    h    i    j    k
6   1    ·   12    ·    2    ·    2    ·    ·    ·    3     ψ your rice: 12
                                                            # its rice:  13
5   1    1    ·    2    2    2    ·    ·   [Y]   3    ·
                                           ⡜                2 in reach of (2)
4  (1)   1   [X]   2   (2)   2    2    #  ⡜(3)   3   [Z]    · out of reach
    ⢸         ⢸         ⢸                ⡜  ⢸         ⢸
3   ψ    1    #    2    ψ    2    #    ·⡜   ψ    3    #
    ⢸         ⢸         ⢸              ⡜    ⢸         ⢸
2   ψ    ·    #    ·    ψ    ·    #   ⡜·    ψ    ·    #
    ⢸         ⢸         ⢸            ⡜      ⢸         ⢸
1   ψ    ·    #    ·    ψ    ·    # ⡜  ·    ψ    ·    #
    ⢸         ⢸         ⢸          ⡜        ⢸         ⢸
  ══1═════════X═════════2═════════Y═════════3═════════Z══   the screen

(1) at a4 can reach a5 a6 b3 b4 b5 c6
(2) at e4 can reach c6 d3 d4 d5 e5 e6 f3 f4 f5 g4 g6
(3) at i4 can reach j3 j4 j5 k6
Your move?
> 2 c6
Your 2 glides from e4 to c6, and plants 2 squares.
The computer's Z glides from k4 to i6, and plants 2 squares.
  Your 3 is pinned!

    a    b    c    d    e    f    g    h    i    j    k
6   1    ·   (2)   2    2    2    ·    ·   [Z]   ·    ·     ψ your rice: 14
               ⢇                             ⢇              # its rice:  15
5   1    1    2⠈⡆  ψ    ·    ·    ·    ·   [Y]⡆  #    ·
                ⠘⡄                         ⡜  ⠘⡄            2 in reach of (2)
4  (1)   1   [X] ⠸⡀·    ψ    ·    ·    #  ⡜(3) ⠸⡀·    #     · out of reach
    ⢸         ⢸   ⢱                      ⡜  ⢸   ⢱
3   ψ    1    #    ⢣    ψ    2    #    ·⡜   ψ    ⢣    #
    ⢸         ⢸     ⢇                  ⡜    ⢸     ⢇
2   ψ    ·    #    ·⠈⡆  ψ    ·    #   ⡜·    ψ    ·⠈⡆  #
    ⢸         ⢸      ⠘⡄              ⡜      ⢸      ⠘⡄
1   ψ    ·    #    ·  ⠸⡀ψ    ·    # ⡜  ·    ψ    ·  ⠸⡀#
    ⢸         ⢸        ⢱           ⡜        ⢸        ⢱
  ══1═════════X═════════2═════════Y═════════3═════════Z══   the screen

(1) at a4 can reach a5 a6 b3 b4 b5
(2) at c6 can reach c5 d6 e6 f3 f6
(3) at i4 is pinned by Y, Z
Your move?
> 2 f6
Your 2 glides from c6 to f6, and plants 3 squares.
The computer's Y glides from i5 to f5, and plants 3 squares.
  Your 3 is free again.

    a    b    c    d    e    f    g    h    i    j    k
6   1    ·    ψ    ψ    ψ   (2)   3    ·   [Z]   ·    ·     ψ your rice: 17
                            ⢀⠇               ⢇              # its rice:  18
5   1    1    ·    ψ    2   [Y]   #    #    #⠈⡆  #    ·
                            ⡇⠘⡄               ⠘⡄            2 in reach of (2)
4  (1)   1   [X]   2    ψ  ⢸ ·⢣   3    #   (3) ⠸⡀·    #     · out of reach
    ⢸         ⢸            ⡎  ⠘⡄            ⢸   ⢱
3   ψ    1    #    ·    ψ ⢠⠃ · ⢣  #    3    ψ    ⢣    #
    ⢸         ⢸           ⡸    ⠘⡄           ⢸     ⢇
2   ψ    ·    #    ·    ψ ⡇  ·  ⢣ #    ·    ψ    ·⠈⡆  #
    ⢸         ⢸          ⢸      ⠘⡄          ⢸      ⠘⡄
1   ψ    ·    #    ·    ψ⡇   ·   ⢣#    ·    ψ    ·  ⠸⡀#
    ⢸         ⢸         ⢰⠁       ⠘⡄         ⢸        ⢱
  ══1═════════X═════════2═════════Y═════════3═════════Z══   the screen

(1) at a4 can reach a5 a6 b3 b4 b5
(2) at f6 can reach d4 e5
(3) at i4 can reach g4 g6 h3
Your move?
> 1 a6
Your 1 glides from a4 to a6, and plants 2 squares.
The computer's Y glides from f5 to h3, and plants 2 squares.
  Your 3 is pinned!

    a    b    c    d    e    f    g    h    i    j    k
6  (1)   1    ψ    ψ    ψ   (2)   2    2   [Z]   ·    ·     ψ your rice: 19
    ⢸                       ⢀⠇               ⢇              # its rice:  20
5   ψ    1    ·    ψ    2   ⢸#    #    #    #⠈⡆  #    ·
    ⢸                       ⡇                 ⠘⡄            2 in reach of (2)
4   ψ    ·   [X]   2    ψ  ⢸ 2    #    #   (3) ⠸⡀·    #     · out of reach
    ⢸         ⢸            ⡎                ⢸   ⢱
3   ψ    ·    #    ·    ψ ⢠⠃ 2    #   [Y]   ψ    ⢣    #
    ⢸         ⢸           ⡸           ⡸     ⢸     ⢇
2   ψ    ·    #    ·    ψ ⡇  ·    #  ⢰⠁·    ψ    ·⠈⡆  #
    ⢸         ⢸          ⢸          ⢠⠃      ⢸      ⠘⡄
1   ψ    ·    #    ·    ψ⡇   ·    #⢀⠇  ·    ψ    ·  ⠸⡀#
    ⢸         ⢸         ⢰⠁         ⡎        ⢸        ⢱
  ══1═════════X═════════2═════════Y═════════3═════════Z══   the screen

(1) at a6 can reach b5 b6
(2) at f6 can reach d4 e5 f3 f4 g6 h6
(3) at i4 is pinned by Y, Z
Your move?
> 2 h6
Your 2 glides from f6 to h6, and plants 2 squares.
The computer's X glides from c4 to f4, and plants 2 squares.
  Your 2 is pinned!

    a    b    c    d    e    f    g    h    i    j    k
6  (1)   1    ψ    ψ    ψ    ψ    ψ   (2)  [Z]   ·    ·     ψ your rice: 21
    ⢸                                ⢀⠎      ⢇              # its rice:  22
5   ψ    1    ·    ψ    ·    #    # ⢠⠃ #    #⠈⡆  #    ·
    ⢸                              ⡰⠁         ⠘⡄            2 in reach of (2)
4   ψ    ·    #    #    ψ   [X]   #    #   (3) ⠸⡀·    #     · out of reach
    ⢸                     ⢀⠔⠁   ⢀⠎          ⢸   ⢱
3   ψ    ·    #    1    ψ⡰⠁  · ⢠⠃ #   [Y]   ψ    ⢣    #
    ⢸                  ⡠⠊     ⡰⠁      ⡸     ⢸     ⢇
2   ψ    ·    #    · ⡠⠊ ψ    ⡜    #  ⢰⠁·    ψ    ·⠈⡆  #
    ⢸              ⡠⠊      ⢀⠎       ⢠⠃      ⢸      ⠘⡄
1   ψ    ·    #  ⢀⠎·    ψ ⢠⠃ ·    #⢀⠇  ·    ψ    ·  ⠸⡀#
    ⢸          ⢀⠔⠁       ⡰⠁        ⡎        ⢸        ⢱
  ══1═════════X═════════2═════════Y═════════3═════════Z══   the screen

(1) at a6 can reach b5 b6 d3
(2) at h6 is pinned by Y, 3, Z
(3) at i4 is pinned by Y, Z
Your move?
> 1 d3
Your 1 glides from a6 to d3, and plants 2 squares.
The computer's Y glides from h3 to h1, and plants 2 squares.

    a    b    c    d    e    f    g    h    i    j    k
6   ψ    ·    ψ    ψ    ψ    ψ    ψ   (2)  [Z]   ·    ·     ψ your rice: 23
                                     ⢀⠎      ⢇              # its rice:  24
5   ψ    ψ    ·    ψ    ·    #    # ⢠⠃ #    #⠈⡆  #    ·
                                   ⡰⠁         ⠘⡄            2 in reach of (2)
4   ψ    ·    #    #    ψ   [X]   #    #   (3) ⠸⡀·    #     · out of reach
                          ⢀⠔⠁   ⢀⠎          ⢸   ⢱
3   ψ    1    #   (1)   ψ⡰⠁  · ⢠⠃ #    #    ψ    ⢣    #
                ⡠⠊⠁    ⡠⠊     ⡰⠁            ⢸     ⢇
2   ψ    ·   ⢀#⠉   1 ⡠⠊ ψ    ⡜    #    #    ψ    ·⠈⡆  #
           ⡠⠊⠁     ⡠⠊      ⢀⠎               ⢸      ⠘⡄
1   ψ   ⢀1⠉   #  ⢀⠎·    ψ ⢠⠃ ·    #   [Y]   ψ    ·  ⠸⡀#
      ⡠⠊⠁      ⢀⠔⠁       ⡰⠁         ⡠⠊⠁     ⢸        ⢱
  ══1═════════X═════════2═════════Y═════════3═════════Z══   the screen

(1) at d3 can reach b1 b3 d2
(2) at h6 is pinned by 3, Z
(3) at i4 is pinned by Y, Z
Your move?
> 1 b3
Your 1 glides from d3 to b3, and plants 1 square.
The computer's X glides from f4 to e5, and plants 1 square.

    a    b    c    d    e    f    g    h    i    j    k
6   ψ    1    ψ    ψ    ψ    ψ    ψ   (2)  [Z]   ·    ·     ψ your rice: 24
                                     ⢀⠎      ⢇              # its rice:  25
5   ψ    ψ    ·    ψ   [X]   #    # ⢠⠃ #    #⠈⡆  #    ·
                       ⡜           ⡰⠁         ⠘⡄            2 in reach of (2)
4   ψ    1    #    #  ⡜ ψ    #    #    #   (3) ⠸⡀·    #     · out of reach
                     ⡜          ⢀⠎          ⢸   ⢱
3   ψ   (1)   #    ψ⡜   ψ    · ⢠⠃ #    #    ψ    ⢣    #
        ⡸          ⡜          ⡰⠁            ⢸     ⢇
2   ψ  ⢰⠁1    #   ⡜·    ψ    ⡜    #    #    ψ    ·⠈⡆  #
      ⢠⠃         ⡜         ⢀⠎               ⢸      ⠘⡄
1   ψ⢀⠇  1    # ⡜  ·    ψ ⢠⠃ ·    #   [Y]   ψ    ·  ⠸⡀#
     ⡎         ⡜         ⡰⠁         ⡠⠊⠁     ⢸        ⢱
  ══1═════════X═════════2═════════Y═════════3═════════Z══   the screen

(1) at b3 can reach b1 b2 b4 b6
(2) at h6 is pinned by 3, Z
(3) at i4 is pinned by Y, Z
Your move?
> 1 b1
Your 1 glides from b3 to b1, and plants 2 squares.
The computer's X glides from e5 to c5, and plants 1 square.

    a    b    c    d    e    f    g    h    i    j    k
6   ψ    ·    ψ    ψ    ψ    ψ    ψ   (2)  [Z]   ·    ·     ψ your rice: 26
                                     ⢀⠎      ⢇              # its rice:  26
5   ψ    ψ   [X]   ψ    #    #    # ⢠⠃ #    #⠈⡆  #    ·
              ⢸                    ⡰⠁         ⠘⡄            2 in reach of (2)
4   ψ    1    #    #    ψ    #    #    #   (3) ⠸⡀·    #     · out of reach
              ⢸                 ⢀⠎          ⢸   ⢱
3   ψ    ψ    #    ψ    ψ    · ⢠⠃ #    #    ψ    ⢣    #
              ⢸               ⡰⠁            ⢸     ⢇
2   ψ    ψ    #    ·    ψ    ⡜    #    #    ψ    ·⠈⡆  #
              ⢸            ⢀⠎               ⢸      ⠘⡄
1   ψ   (1)   #    ·    ψ ⢠⠃ ·    #   [Y]   ψ    ·  ⠸⡀#
      ⡠⠊⠁     ⢸          ⡰⠁         ⡠⠊⠁     ⢸        ⢱
  ══1═════════X═════════2═════════Y═════════3═════════Z══   the screen

(1) at b1 can reach b4
(2) at h6 is pinned by 3, Z
(3) at i4 is pinned by Y, Z
Your move?
> 1 b4
Your 1 glides from b1 to b4, and plants 1 square.
The computer's X glides from c5 to b6, and plants 1 square.
  Your 1 is pinned!
  The computer's X is stranded in the rice.
You have no move, so the computer plays on until you do.
The computer's Z glides from i6 to k6, and plants 2 squares.
  Your 3 is free again.

    a    b    c    d    e    f    g    h    i    j    k
6   ψ   [X]   ψ    ψ    ψ    ψ    ψ   (2)   #    #   [Z]    ψ your rice: 27
         ⠸⡀                          ⢀⠎               ⢸     # its rice:  29
5   ψ    ψ⡇   #    ψ    #    #    # ⢠⠃ #    #    #    ⢸
          ⢸                        ⡰⠁                 ⢸     2 in reach of (2)
4   ψ   (1)⡇  #    #    ψ    #    #    #   (3)   3    #     · out of reach
        ⢰⠁ ⢱                    ⢀⠎          ⢸         ⢸
3   ψ   ⡇ψ ⠘⡄ #    ψ    ψ    · ⢠⠃ #    #    ψ    3    #
       ⡸    ⢇                 ⡰⠁            ⢸         ⢸
2   ψ ⢠⠃ ψ  ⢸ #    ·    ψ    ⡜    #    #    ψ    ·    #
      ⡎      ⡇             ⢀⠎               ⢸         ⢸
1   ψ⢸   ψ   ⢸#    ·    ψ ⢠⠃ ·    #   [Y]   ψ    ·    #
    ⢀⠇       ⠈⡆          ⡰⠁         ⡠⠊⠁     ⢸         ⢸
  ══1═════════X═════════2═════════Y═════════3═════════Z══   the screen

(1) at b4 is pinned by X
(2) at h6 is pinned by 3
(3) at i4 can reach j3 j4
Your move?
> 3 j4
Your 3 glides from i4 to j4, and plants 1 square.
  Your 2 is stranded in the rice.
The computer's Z glides from k6 to k5, and plants 1 square.
  The computer's Z is stranded in the rice.

    a    b    c    d    e    f    g    h    i    j    k
6   ψ   [X]   ψ    ψ    ψ    ψ    ψ   (2)   #    #    #     ψ your rice: 28
         ⠸⡀                          ⢀⠎                     # its rice:  30
5   ψ    ψ⡇   #    ψ    #    #    # ⢠⠃ #    #    #   [Z]
          ⢸                        ⡰⠁                 ⢸     2 in reach of (2)
4   ψ   (1)⡇  #    #    ψ    #    #    #    ψ   (3)   #     · out of reach
        ⢰⠁ ⢱                    ⢀⠎              ⢰⠁    ⢸
3   ψ   ⡇ψ ⠘⡄ #    ψ    ψ    · ⢠⠃ #    #    ψ   ⡇3    #
       ⡸    ⢇                 ⡰⠁               ⡸      ⢸
2   ψ ⢠⠃ ψ  ⢸ #    ·    ψ    ⡜    #    #    ψ ⢠⠃ 3    #
      ⡎      ⡇             ⢀⠎                 ⡎       ⢸
1   ψ⢸   ψ   ⢸#    ·    ψ ⢠⠃ ·    #   [Y]   ψ⢸   3    #
    ⢀⠇       ⠈⡆          ⡰⠁         ⡠⠊⠁     ⢀⠇        ⢸
  ══1═════════X═════════2═════════Y═════════3═════════Z══   the screen

(1) at b4 is pinned by X
(2) at h6 is stranded
(3) at j4 can reach j1 j2 j3
Your move?
> 3 j1
Your 3 glides from j4 to j1, and plants 3 squares.
  Your 3 is stranded in the rice.
The computer's Y glides from h1 to f1, and plants 1 square.
  The computer's Y is pinned!

    a    b    c    d    e    f    g    h    i    j    k
6   ψ   [X]   ψ    ψ    ψ    ψ    ψ   (2)   #    #    #     ψ your rice: 31
         ⠸⡀                          ⢀⠎                     # its rice:  31
5   ψ    ψ⡇   #    ψ    #    #    # ⢠⠃ #    #    #   [Z]
          ⢸                        ⡰⠁                 ⢸     2 in reach of (2)
4   ψ   (1)⡇  #    #    ψ    #    #    #    ψ    ψ    #     · out of reach
        ⢰⠁ ⢱                    ⢀⠎                    ⢸
3   ψ   ⡇ψ ⠘⡄ #    ψ    ψ    · ⢠⠃ #    #    ψ    ψ    #
       ⡸    ⢇                 ⡰⠁                      ⢸
2   ψ ⢠⠃ ψ  ⢸ #    ·    ψ    ⡜    #    #    ψ    ψ    #
      ⡎      ⡇             ⢀⠎                         ⢸
1   ψ⢸   ψ   ⢸#    ·    ψ ⢠⠃[Y]   #    #    ψ   (3)   #
    ⢀⠇       ⠈⡆          ⡰⠁   ⠈⠑⢄             ⡠⠊⠁     ⢸
  ══1═════════X═════════2═════════Y═════════3═════════Z══   the screen

Nobody can move, and the drums stop. It's a draw, at 31 each.
