$ rods --level easy --seed 432
RODS BENEATH THE POND
Plant more rice than the computer. No rod may touch another, even as it swings.
Type a farmer and a square, as in 2 e3, or else try 2 e3, look, help or quit.

    a    b    c    d    e    f    g    h    i    j    k
6   ·    ·    ·    ·    ·    ·    ·    ·    ·    ·    ·     ψ your rice: 3
                                                            # its rice:  3
5   ·    ·    ·    ·    ·    ·    ·    ·    ·    ·    ·
                                                            2 in reach of (2)
4   ·    ·    ·    ·    ·    ·    ·    ·    ·    ·    ·     · out of reach

3   1    ·   12    ·    2    ·   23    ·    3    ·    3

2   1    1    ·    2    2    2    ·    3    3    3    ·

1  (1)   1   [X]   2   (2)   2   [Y]   3   (3)   3   [Z]
    ⢸         ⢸         ⢸         ⢸         ⢸         ⢸
  ══1═════════X═════════2═════════Y═════════3═════════Z══   the screen

(1) at a1 can reach a2 a3 b1 b2 c3
(2) at e1 can reach c3 d1 d2 e2 e3 f1 f2 g3
(3) at i1 can reach g3 h1 h2 i2 i3 j1 j2 k3
Your move?
> 3 k3
Your 3 glides from i1 to k3, and plants 2 squares.
The computer's X glides from c1 to f4, and plants 3 squares.

    a    b    c    d    e    f    g    h    i    j    k
6   ·    ·    ·    ·    ·    ·    ·    3    ·    ·    3     ψ your rice: 5
                                                            # its rice:  6
5   ·    ·    ·    ·    ·    ·    ·    ·    3    ·    3
                                                            2 in reach of (2)
4   1    ·    ·    1    ·   [X]   ·    2    ·    3    3     · out of reach
                          ⢀⠔⠁
3   1    ·    1    ·    #⡰⠁  ·    2    3    3    3   (3)
                       ⡠⠊                           ⡠⠃
2   1    1    ·    # ⡠⠊ 2    2    ·    ·    ·    ψ⢠⠊  3
                   ⡠⠊                           ⢀⠔⠁
1  (1)   1    #  ⢀⠎2   (2)   2   [Y]   ·    ψ  ⡠⠃·   [Z]
    ⢸          ⢀⠔⠁      ⢸         ⢸          ⢠⠊       ⢸
  ══1═════════X═════════2═════════Y═════════3═════════Z══   the screen

(1) at a1 can reach a2 a3 a4 b1 b2 c3 d4
(2) at e1 can reach d1 e2 f1 f2 g3 h4
(3) at k3 can reach h3 h6 i3 i5 j3 j4 k2 k4 k5 k6
Your move?
> 2 h4
Your 2 glides from e1 to h4, and plants 3 squares.
The computer's Y glides from g1 to j4, and plants 3 squares.

    a    b    c    d    e    f    g    h    i    j    k
6   ·    ·    ·    ·    ·    ·    ·    2    ·    2    3     ψ your rice: 8
                                                            # its rice:  9
5   ·    ·    ·    ·    ·    ·    2    2    2    ·    3
                                                            2 in reach of (2)
4   1    ·    ·    1    ·   [X]   2   (2)   2   [Y]   3     · out of reach
                          ⢀⠔⠁       ⢀⠔⠁       ⢀⠔⠁
3   1    ·    1    ·    #⡰⠁  ·    ψ⡰⠁  2    #⡰⠁  3   (3)
                       ⡠⠊        ⡠⠊        ⡠⠊       ⡠⠃
2   1    1    ·    # ⡠⠊ ·    ψ ⡠⠊ ·    # ⡠⠊ ·    ψ⢠⠊  3
                   ⡠⠊        ⡠⠊        ⡠⠊       ⢀⠔⠁
1  (1)   1    #  ⢀⠎·    ψ  ⢀⠎·    #  ⢀⠎·    ψ  ⡠⠃·   [Z]
    ⢸          ⢀⠔⠁       ⢀⠔⠁       ⢀⠔⠁       ⢠⠊       ⢸
  ══1═════════X═════════2═════════Y═════════3═════════Z══   the screen

(1) at a1 can reach a2 a3 a4 b1 b2 c3 d4
(2) at h4 can reach g4 g5 h3 h5 h6 i4 i5 j6
(3) at k3 can reach j3 k2 k4 k5 k6
Your move?
> 1 d4
Your 1 glides from a1 to d4, and plants 3 squares.
The computer's X glides from f4 to g4, and plants 1 square.

    a    b    c    d    e    f    g    h    i    j    k
6   ·    1    ·    1    ·    1    ·    ·    ·    2    3     ψ your rice: 11
                                                            # its rice:  10
5   ·    ·    1    1    1    ·    ·    2    2    ·    3
                                                            2 in reach of (2)
4   1    1    1   (1)   1    #   [X]  (2)   2   [Y]   3     · out of reach
                ⢀⠔⠁            ⡠⠊⠁  ⢀⠔⠁       ⢀⠔⠁
3   ·    ·    ψ⡰⠁  1    #   ⢀⠔⠉   ψ⡰⠁  2    #⡰⠁  3   (3)
             ⡠⠊           ⡠⠊⠁    ⡠⠊        ⡠⠊       ⡠⠃
2   ·    ψ ⡠⠊ ·    #   ⢀⠔⠉   ψ ⡠⠊ ·    # ⡠⠊ ·    ψ⢠⠊  3
         ⡠⠊          ⡠⠊⠁     ⡠⠊        ⡠⠊       ⢀⠔⠁
1   ψ  ⢀⠎·    #   ⢀⠔⠉   ψ  ⢀⠎·    #  ⢀⠎·    ψ  ⡠⠃·   [Z]
     ⢀⠔⠁        ⡠⠊⠁      ⢀⠔⠁       ⢀⠔⠁       ⢠⠊       ⢸
  ══1═════════X═════════2═════════Y═════════3═════════Z══   the screen

(1) at d4 can reach a4 b4 b6 c4 c5 d3 d5 d6 e4 e5 f6
(2) at h4 can reach h3 h5 i4 i5 j6
(3) at k3 can reach j3 k2 k4 k5 k6
Your move?
> 3 k6
Your 3 glides from k3 to k6, and plants 3 squares.
  Your 3 is pinned!
The computer's Y glides from j4 to j6, and plants 2 squares.

    a    b    c    d    e    f    g    h    i    j    k
6   ·    1    ·    1    ·    1    ·    ·    ·   [Y]  (3)    ψ your rice: 14
                                               ⢀⠎    ⡸      # its rice:  12
5   ·    ·    1    1    1    ·    ·    2    2 ⢠⠃ #  ⢰⠁ψ
                                             ⡰⠁    ⢠⠃       2 in reach of (2)
4   1    1    1   (1)   1    #   [X]  (2)   ⡜    #⢀⠇  ψ     · out of reach
                ⢀⠔⠁            ⡠⠊⠁  ⢀⠔⠁   ⢀⠎      ⡎
3   ·    ·    ψ⡰⠁  1    #   ⢀⠔⠉   ψ⡰⠁  2 ⢠⠃ #    ⡜    ψ
             ⡠⠊           ⡠⠊⠁    ⡠⠊     ⡰⠁      ⡸
2   ·    ψ ⡠⠊ ·    #   ⢀⠔⠉   ψ ⡠⠊ ·    #    ·  ⢰⠁ψ    ·
         ⡠⠊          ⡠⠊⠁     ⡠⠊      ⢀⠎       ⢠⠃
1   ψ  ⢀⠎·    #   ⢀⠔⠉   ψ  ⢀⠎·    # ⢠⠃ ·    ψ⢀⠇  ·   [Z]
     ⢀⠔⠁        ⡠⠊⠁      ⢀⠔⠁       ⡰⠁        ⡎        ⢸
  ══1═════════X═════════2═════════Y═════════3═════════Z══   the screen

(1) at d4 can reach a4 b4 b6 c4 c5 d3 d5 d6 e4 e5 f6
(2) at h4 can reach h3 h5 i5
(3) at k6 is pinned by Y
Your move?
> 2 i5
Your 2 glides from h4 to i5, and plants 1 square.
  The computer's Y is pinned!
The computer's X glides from g4 to i6, and plants 2 squares.
  Your 2 is pinned!

    a    b    c    d    e    f    g    h    i    j    k
6   ·    1    ·    1    ·    1    ·    ·   [X]  [Y]  (3)    ψ your rice: 15
                                         ⡠⠊⠁   ⢀⠎    ⡸      # its rice:  14
5   ·    ·    1    1    1    ·    ·   ⢀#⠉  (2)⢠⠃ #  ⢰⠁ψ
                                    ⡠⠊⠁  ⢀⠔⠁ ⡰⠁    ⢠⠃       2 in reach of (2)
4   1    1    1   (1)   1    #   ⢀#⠉   ψ⠔⠁  ⡜    #⢀⠇  ψ     · out of reach
                ⢀⠔⠁            ⡠⠊⠁   ⢀⠔⠁  ⢀⠎      ⡎
3   ·    ·    ψ⡰⠁  1    #   ⢀⠔⠉   ψ⢀⠔⠁ · ⢠⠃ #    ⡜    ψ
             ⡠⠊           ⡠⠊⠁    ⢀⠔⠁    ⡰⠁      ⡸
2   ·    ψ ⡠⠊ ·    #   ⢀⠔⠉   ψ ⢀⠔⠁·    #    ·  ⢰⠁ψ    ·
         ⡠⠊          ⡠⠊⠁     ⢀⠔⠁     ⢀⠎       ⢠⠃
1   ψ  ⢀⠎·    #   ⢀⠔⠉   ψ  ⢀⠔⠁    # ⢠⠃ ·    ψ⢀⠇  ·   [Z]
     ⢀⠔⠁        ⡠⠊⠁      ⢀⠔⠁       ⡰⠁        ⡎        ⢸
  ══1═════════X═════════2═════════Y═════════3═════════Z══   the screen

(1) at d4 can reach a4 b4 b6 c4 c5 d3 d5 d6 e4 e5 f6
(2) at i5 is pinned by X, Y
(3) at k6 is pinned by X, 2, Y
Your move?
> 1 e4
Your 1 glides from d4 to e4, and plants 1 square.
The computer's X glides from i6 to h6, and plants 1 square.

    a    b    c    d    e    f    g    h    i    j    k
6   ·    ·    1    ·    1    ·    1   [X]   #   [Y]  (3)    ψ your rice: 16
                                    ⢀⠔⠁        ⢀⠎    ⡸      # its rice:  15
5   ·    ·    ·    1    1    1    ⢀⠔⠁  #   (2)⢠⠃ #  ⢰⠁ψ
                                ⡠⠔⠁      ⢀⠔⠁ ⡰⠁    ⢠⠃       2 in reach of (2)
4   ·    1    1    ψ   (1)   #⡠⠊  #    ψ⠔⠁  ⡜    #⢀⠇  ψ     · out of reach
                     ⡠⠊⠁    ⡠⠊       ⢀⠔⠁  ⢀⠎      ⡎
3   ·    ·    ψ   ⢀1⠉   # ⡠⠊ ·    ψ⢀⠔⠁ · ⢠⠃ #    ⡜    ψ
                ⡠⠊⠁     ⡠⠊       ⢀⠔⠁    ⡰⠁      ⡸
2   ·    ψ   ⢀1⠉   #  ⡠⠊·    ψ ⢀⠔⠁·    #    ·  ⢰⠁ψ    ·
           ⡠⠊⠁     ⢀⠤⠊       ⢀⠔⠁     ⢀⠎       ⢠⠃
1   ψ   ⢀1⠉   #  ⢀⠔⠁    ψ  ⢀⠔⠁    # ⢠⠃ ·    ψ⢀⠇  ·   [Z]
      ⡠⠊⠁      ⢀⠔⠁       ⢀⠔⠁       ⡰⠁        ⡎        ⢸
  ══1═════════X═════════2═════════Y═════════3═════════Z══   the screen

(1) at e4 can reach b1 b4 c2 c4 c6 d3 d5 e5 e6 f5 g6
(2) at i5 is pinned by X, Y
(3) at k6 is pinned by Y
Your move?
> 1 g6
Your 1 glides from e4 to g6, and plants 2 squares.
The computer's Z glides from k1 to j1, and plants 1 square.

    a    b    c    d    e    f    g    h    i    j    k
6   ·    ·    ·    1    1    1   (1)  [X]   #   [Y]  (3)    ψ your rice: 18
                               ⡠⠊⠁  ⢀⠔⠁        ⢀⠎    ⡸      # its rice:  16
5   ·    ·    ·    ·    ·   ⢀ψ⠉   1⠔⠁  #   (2)⢠⠃ #  ⢰⠁ψ
                          ⡠⠊⠁   ⡠⠔⠁      ⢀⠔⠁ ⡰⠁    ⢠⠃       2 in reach of (2)
4   ·    ·    ·    ψ   ⢀ψ⠉   #⡠⠊  #    ψ⠔⠁  ⡜    #⢀⠇  ψ     · out of reach
                     ⡠⠊⠁    ⡠⠊       ⢀⠔⠁  ⢀⠎      ⡎
3   ·    ·    ψ   ⢀1⠉   # ⡠⠊ ·    ψ⢀⠔⠁ · ⢠⠃ #    ⡜    ψ
                ⡠⠊⠁     ⡠⠊       ⢀⠔⠁    ⡰⠁      ⡸
2   ·    ψ   ⢀⠔⠉   #  ⡠⠊·    ψ ⢀⠔⠁·    #    ·  ⢰⠁ψ    ·
           ⡠⠊⠁     ⢀⠤⠊       ⢀⠔⠁     ⢀⠎       ⢠⠃
1   ψ   ⢀⠔⠉   #  ⢀⠔⠁    ψ  ⢀⠔⠁    # ⢠⠃ ·    ψ⢀⠇ [Z]   #
      ⡠⠊⠁      ⢀⠔⠁       ⢀⠔⠁       ⡰⠁        ⡎    ⠈⠑⢄
  ══1═════════X═════════2═════════Y═════════3═════════Z══   the screen

(1) at g6 can reach d3 d6 e6 f6 g5
(2) at i5 is pinned by X, Y
(3) at k6 is pinned by Y
Your move?
> 1 g5
Your 1 glides from g6 to g5, and plants 1 square.
  The computer's X is pinned!
The computer's Z glides from j1 to k2, and plants 1 square.
  The computer's Z is pinned!

    a    b    c    d    e    f    g    h    i    j    k
6   ·    ·    ·    ·    ·    1    ψ   [X]   #   [Y]  (3)    ψ your rice: 19
                                    ⢀⠔⠁        ⢀⠎    ⡸      # its rice:  17
5   ·    ·    ·    1    1    ψ   (1)⠁  #   (2)⢠⠃ #  ⢰⠁ψ
                              ⣀⠔⡪⠔⠁      ⢀⠔⠁ ⡰⠁    ⢠⠃       2 in reach of (2)
4   ·    ·    ·    ψ    ψ  ⣀⠔#⡠⠊  #    ψ⠔⠁  ⡜    #⢀⠇  ψ     · out of reach
                        ⣀⠔⠊ ⡠⠊       ⢀⠔⠁  ⢀⠎      ⡎
3   ·    ·    ψ    · ⣀⠔⠊# ⡠⠊ ·    ψ⢀⠔⠁ · ⢠⠃ #    ⡜    ψ
                  ⣀⠔⠊   ⡠⠊       ⢀⠔⠁    ⡰⠁      ⡸
2   ·    ψ    ·⣀⠔⠊ #  ⡠⠊·    ψ ⢀⠔⠁·    #    ·  ⢰⠁ψ   [Z]
            ⣀⠔⠊    ⢀⠤⠊       ⢀⠔⠁     ⢀⠎       ⢠⠃      ⢸
1   ψ    ⣀⠔⠊  #  ⢀⠔⠁    ψ  ⢀⠔⠁    # ⢠⠃ ·    ψ⢀⠇  #    #
      ⣀⠔⠊      ⢀⠔⠁       ⢀⠔⠁       ⡰⠁        ⡎        ⢸
  ══1═════════X═════════2═════════Y═════════3═════════Z══   the screen

(1) at g5 can reach d5 e5 f6
(2) at i5 is pinned by Y
(3) at k6 is pinned by Y
Your move?
> try 1 f6
Tried: Your 1 glides from g5 to f6, and plants 1 square.

    a    b    c    d    e    f    g    h    i    j    k
6   ·    ·    1    1    1   (1)   ψ   [X]   #   [Y]  (3)    ψ your rice: 20
                          ⢀⠔⠁       ⢀⠔⠁        ⢀⠎    ⡸      # its rice:  17
5   ·    ·    ·    ·    1⠔⠁  ψ    ψ⠔⠁  #   (2)⢠⠃ #  ⢰⠁ψ
                      ⡠⠔⠁       ⡠⠔⠁      ⢀⠔⠁ ⡰⠁    ⢠⠃       2 in reach of (2)
4   ·    ·    ·    ψ⡠⠊  ψ    #⡠⠊  #    ψ⠔⠁  ⡜    #⢀⠇  ψ     · out of reach
                  ⡠⠊        ⡠⠊       ⢀⠔⠁  ⢀⠎      ⡎
3   ·    ·    ψ ⡠⠊ ·    # ⡠⠊ ·    ψ⢀⠔⠁ · ⢠⠃ #    ⡜    ψ
              ⡠⠊        ⡠⠊       ⢀⠔⠁    ⡰⠁      ⡸
2   ·    ψ  ⡠⠊·    #  ⡠⠊·    ψ ⢀⠔⠁·    #    ·  ⢰⠁ψ   [Z]
         ⢀⠤⠊       ⢀⠤⠊       ⢀⠔⠁     ⢀⠎       ⢠⠃      ⢸
1   ψ  ⢀⠔⠁    #  ⢀⠔⠁    ψ  ⢀⠔⠁    # ⢠⠃ ·    ψ⢀⠇  #    #
     ⢀⠔⠁       ⢀⠔⠁       ⢀⠔⠁       ⡰⠁        ⡎        ⢸
  ══1═════════X═════════2═════════Y═════════3═════════Z══   the screen

(1) at f6 can reach c6 d6 e5 e6
(2) at i5 is pinned by Y
(3) at k6 is pinned by Y
[X] at h6 is pinned by 1, 2
[Y] at j6 is pinned by 3
[Z] at k2 is pinned by Y, 3
Trial after 1 move. Your move, or hint, back, keep or drop?
> 1 c6
Tried: Your 1 glides from f6 to c6, and plants 3 squares.

    a    b    c    d    e    f    g    h    i    j    k
6   1    1   (1)   ψ    ψ    ψ    ψ   [X]   #   [Y]  (3)    ψ your rice: 23
             ⡸                      ⢀⠔⠁        ⢀⠎    ⡸      # its rice:  17
5   ·    1  ⢰⠁1    1    ·    ψ    ψ⠔⠁  #   (2)⢠⠃ #  ⢰⠁ψ
           ⢠⠃                   ⡠⠔⠁      ⢀⠔⠁ ⡰⠁    ⢠⠃       2 in reach of (2)
4   1    ·⢀⠇  1    ψ    ψ    #⡠⠊  #    ψ⠔⠁  ⡜    #⢀⠇  ψ     · out of reach
          ⡎                 ⡠⠊       ⢀⠔⠁  ⢀⠎      ⡎
3   ·    ⡜    ψ    ·    # ⡠⠊ ·    ψ⢀⠔⠁ · ⢠⠃ #    ⡜    ψ
        ⡸               ⡠⠊       ⢀⠔⠁    ⡰⠁      ⡸
2   ·  ⢰⠁ψ    ·    #  ⡠⠊·    ψ ⢀⠔⠁·    #    ·  ⢰⠁ψ   [Z]
      ⢠⠃           ⢀⠤⠊       ⢀⠔⠁     ⢀⠎       ⢠⠃      ⢸
1   ψ⢀⠇  ·    #  ⢀⠔⠁    ψ  ⢀⠔⠁    # ⢠⠃ ·    ψ⢀⠇  #    #
     ⡎         ⢀⠔⠁       ⢀⠔⠁       ⡰⠁        ⡎        ⢸
  ══1═════════X═════════2═════════Y═════════3═════════Z══   the screen

(1) at c6 can reach a4 a6 b5 b6 c4 c5 d5
(2) at i5 is pinned by Y
(3) at k6 is pinned by Y
[X] at h6 is pinned by 2
[Y] at j6 is pinned by 3
[Z] at k2 is pinned by Y, 3
Trial after 2 moves. Your move, or hint, back, keep or drop?
> keep
Your 1 glides from g5 to f6, and plants 1 square.
The computer has no move, so you play on until it does.
Your 1 glides from f6 to c6, and plants 3 squares.

    a    b    c    d    e    f    g    h    i    j    k
6   1    1   (1)   ψ    ψ    ψ    ψ   [X]   #   [Y]  (3)    ψ your rice: 23
             ⡸                      ⢀⠔⠁        ⢀⠎    ⡸      # its rice:  17
5   ·    1  ⢰⠁1    1    ·    ψ    ψ⠔⠁  #   (2)⢠⠃ #  ⢰⠁ψ
           ⢠⠃                   ⡠⠔⠁      ⢀⠔⠁ ⡰⠁    ⢠⠃       2 in reach of (2)
4   1    ·⢀⠇  1    ψ    ψ    #⡠⠊  #    ψ⠔⠁  ⡜    #⢀⠇  ψ     · out of reach
          ⡎                 ⡠⠊       ⢀⠔⠁  ⢀⠎      ⡎
3   ·    ⡜    ψ    ·    # ⡠⠊ ·    ψ⢀⠔⠁ · ⢠⠃ #    ⡜    ψ
        ⡸               ⡠⠊       ⢀⠔⠁    ⡰⠁      ⡸
2   ·  ⢰⠁ψ    ·    #  ⡠⠊·    ψ ⢀⠔⠁·    #    ·  ⢰⠁ψ   [Z]
      ⢠⠃           ⢀⠤⠊       ⢀⠔⠁     ⢀⠎       ⢠⠃      ⢸
1   ψ⢀⠇  ·    #  ⢀⠔⠁    ψ  ⢀⠔⠁    # ⢠⠃ ·    ψ⢀⠇  #    #
     ⡎         ⢀⠔⠁       ⢀⠔⠁       ⡰⠁        ⡎        ⢸
  ══1═════════X═════════2═════════Y═════════3═════════Z══   the screen

(1) at c6 can reach a4 a6 b5 b6 c4 c5 d5
(2) at i5 is pinned by Y
(3) at k6 is pinned by Y
Your move?
You leave the rehearsal, with the game unfinished.
