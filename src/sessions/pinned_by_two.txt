$ rods --level easy --seed 8
RODS BENEATH THE POND
Plant more rice than the computer. No rod may touch another, even as it swings.
Type a farmer and a square, as in 2 e3, or else try 2 e3, look, help or quit.

    a    b    c    d    e    f    g    h    i    j    k
6   ·    ·    ·    ·    ·    ·    ·    ·    ·    ·    ·     ψ your rice: 3
                                                            # its rice:  3
5   ·    ·    ·    ·    ·    ·    ·    ·    ·    ·    ·
                                                            2 in reach of (2)
4   ·    ·    ·    ·    ·    ·    ·    ·    ·    ·    ·     · out of reach

3   1    ·   12    ·    2    ·   23    ·    3    ·    3

2   1    1    ·    2    2    2    ·    3    3    3    ·

1  (1)   1   [X]   2   (2)   2   [Y]   3   (3)   3   [Z]
    ⢸         ⢸         ⢸         ⢸         ⢸         ⢸
  ══1═════════X═════════2═════════Y═════════3═════════Z══   the screen

(1) at a1 can reach a2 a3 b1 b2 c3
(2) at e1 can reach c3 d1 d2 e2 e3 f1 f2 g3
(3) at i1 can reach g3 h1 h2 i2 i3 j1 j2 k3
Your move?
> 2 d1
Your 2 glides from e1 to d1, and plants 1 square.
The computer's Z glides from k1 to h4, and plants 3 squares.

    a    b    c    d    e    f    g    h    i    j    k
6   ·    ·    ·    ·    ·    ·    ·    ·    ·    ·    ·     ψ your rice: 4
                                                            # its rice:  6
5   ·    ·    ·    ·    ·    ·    ·    ·    ·    ·    ·
                                                            2 in reach of (2)
4  12    ·    ·   12    ·    3    2   [Z]   ·    ·    ·     · out of reach
                                        ⠈⠢⡀
3   1    2    1    2    ·    2    3    ·  ⠈⢆#    ·    ·
                                            ⠑⢄
2   1    1    2    2    2    ·    ·    3    3 ⠑⢄ #    ·
                                                ⠑⢄
1  (1)   1   [X]  (2)   ψ    2   [Y]   3   (3)   3⠱⡀  #
    ⢸         ⢸     ⠈⠑⢄           ⢸         ⢸      ⠈⠢⡀
  ══1═════════X═════════2═════════Y═════════3═════════Z══   the screen

(1) at a1 can reach a2 a3 a4 b1 b2 c3 d4
(2) at d1 can reach a4 b3 c2 d2 d3 d4 e2 f1 f3 g4
(3) at i1 can reach f4 g3 h1 h2 i2 j1
Your move?
> 2 a4
Your 2 glides from d1 to a4, and plants 3 squares.
The computer's Y glides from g1 to d4, and plants 3 squares.

    a    b    c    d    e    f    g    h    i    j    k
6   2    ·    2    ·    ·    ·    ·    ·    ·    ·    ·     ψ your rice: 7
                                                            # its rice:  9
5   2    2    ·    ·    ·    ·    ·    ·    ·    ·    ·
                                                            2 in reach of (2)
4  (2)   2    2   [Y]   ·    3    ·   [Z]   ·    ·    ·     · out of reach
     ⠈⠑⢄            ⠈⠢⡀                 ⠈⠢⡀
3  12   ⠉ψ⡀   ·    ·  ⠈⢆#    ·    3    ·  ⠈⢆#    ·    ·
          ⠈⠑⢄           ⠑⢄                  ⠑⢄
2   1    1   ⠉ψ⡀   ·    · ⠑⢄ #    ·    3    3 ⠑⢄ #    ·
               ⠈⠑⢄          ⠑⢄                  ⠑⢄
1  (1)   1   [X]  ⠉ψ⡀   ψ    ·⠱⡀  #    3   (3)   3⠱⡀  #
    ⢸         ⢸     ⠈⠑⢄        ⠈⠢⡀          ⢸      ⠈⠢⡀
  ══1═════════X═════════2═════════Y═════════3═════════Z══   the screen

(1) at a1 can reach a2 a3 b1 b2
(2) at a4 can reach a3 a5 a6 b4 b5 c4 c6
(3) at i1 can reach f4 g3 h1 h2 i2 j1
Your move?
> 1 a3
Your 1 glides from a1 to a3, and plants 2 squares.
The computer's X glides from c1 to b2, and plants 1 square.
  Your 1 is pinned!

    a    b    c    d    e    f    g    h    i    j    k
6   2    ·    2    ·    ·    ·    ·    ·    ·    ·    ·     ψ your rice: 9
                                                            # its rice:  10
5   2    2    ·    ·    ·    ·    ·    ·    ·    ·    ·
                                                            2 in reach of (2)
4  (2)   2    2   [Y]   ·    3    ·   [Z]   ·    ·    ·     · out of reach
     ⠈⠑⢄            ⠈⠢⡀                 ⠈⠢⡀
3  (1)  ⠉ψ⡀   ·    ·  ⠈⢆#    ·    3    ·  ⠈⢆#    ·    ·
    ⢸     ⠈⠑⢄           ⠑⢄                  ⠑⢄
2   ψ   [X]  ⠉ψ⡀   ·    · ⠑⢄ #    ·    3    3 ⠑⢄ #    ·
    ⢸     ⠱⡀   ⠈⠑⢄          ⠑⢄                  ⠑⢄
1   ψ    · ⠘⡄ #   ⠉ψ⡀   ψ    ·⠱⡀  #    3   (3)   3⠱⡀  #
    ⢸       ⠈⢆      ⠈⠑⢄        ⠈⠢⡀          ⢸      ⠈⠢⡀
  ══1═════════X═════════2═════════Y═════════3═════════Z══   the screen

(1) at a3 is pinned by X, 2
(2) at a4 can reach a5 a6 b4 b5 c4 c6
(3) at i1 can reach f4 g3 h1 h2 i2 j1
Your move?
> try

    a    b    c    d    e    f    g    h    i    j    k
6   2    ·    2    ·    ·    ·    ·    ·    ·    ·    ·     ψ your rice: 9
                                                            # its rice:  10
5   2    2    ·    ·    ·    ·    ·    ·    ·    ·    ·
                                                            2 in reach of (2)
4  (2)   2    2   [Y]   ·    3    ·   [Z]   ·    ·    ·     · out of reach
     ⠈⠑⢄            ⠈⠢⡀                 ⠈⠢⡀
3  (1)  ⠉ψ⡀   ·    ·  ⠈⢆#    ·    3    ·  ⠈⢆#    ·    ·
    ⢸     ⠈⠑⢄           ⠑⢄                  ⠑⢄
2   ψ   [X]  ⠉ψ⡀   ·    · ⠑⢄ #    ·    3    3 ⠑⢄ #    ·
    ⢸     ⠱⡀   ⠈⠑⢄          ⠑⢄                  ⠑⢄
1   ψ    · ⠘⡄ #   ⠉ψ⡀   ψ    ·⠱⡀  #    3   (3)   3⠱⡀  #
    ⢸       ⠈⢆      ⠈⠑⢄        ⠈⠢⡀          ⢸      ⠈⠢⡀
  ══1═════════X═════════2═════════Y═════════3═════════Z══   the screen

(1) at a3 is pinned by X, 2
(2) at a4 can reach a5 a6 b4 b5 c4 c6
(3) at i1 can reach f4 g3 h1 h2 i2 j1
[X] at b2 can reach b1
[Y] at d4 can reach b4 b6 c3 c4 c5 d2 d3 d5 d6 e4 e5 f4 f6 g4
[Z] at h4 can reach e4 f4 f6 g3 g4 g5 h2 h3 h5 h6 i4 i5 j4 j6 k4
Trial after 0 moves. Your move, or hint, back, keep or drop?
You leave the rehearsal, with the game unfinished.
