$ rods --seed -7
RODS BENEATH THE POND
Plant more rice than the computer. No rod may touch another, even as it swings.
Type a farmer and a square, as in 2 e3, or else try 2 e3, look, help or quit.

    a    b    c    d    e    f    g    h    i    j    k
6   ·    ·    ·    ·    ·    ·    ·    ·    ·    ·    ·     ψ your rice: 3
                                                            # its rice:  3
5   ·    ·    ·    ·    ·    ·    ·    ·    ·    ·    ·
                                                            2 in reach of (2)
4   ·    ·    ·    ·    ·    ·    ·    ·    ·    ·    ·     · out of reach

3   1    ·   12    ·    2    ·   23    ·    3    ·    3

2   1    1    ·    2    2    2    ·    3    3    3    ·

1  (1)   1   [X]   2   (2)   2   [Y]   3   (3)   3   [Z]
    ⢸         ⢸         ⢸         ⢸         ⢸         ⢸
  ══1═════════X═════════2═════════Y═════════3═════════Z══   the screen

(1) at a1 can reach a2 a3 b1 b2 c3
(2) at e1 can reach c3 d1 d2 e2 e3 f1 f2 g3
(3) at i1 can reach g3 h1 h2 i2 i3 j1 j2 k3
Your move?
> 2 f3
2 can't move to f3: farmers glide along a row, a column or a diagonal.
Your move?
> f6
None of your farmers can reach f6.
Your move?
> 2 E3
Your 2 glides from e1 to e3, and plants 2 squares.
The computer's X glides from c1 to c4, and plants 3 squares.

    a    b    c    d    e    f    g    h    i    j    k
6   ·    ·    ·    ·    2    ·    ·    2    ·    ·    ·     ψ your rice: 5
                                                            # its rice:  6
5   ·    ·    2    ·    2    ·    2    ·    ·    ·    ·
                                                            2 in reach of (2)
4   1    ·   [X]   2    2   23    ·    ·    3    ·    ·     · out of reach
              ⢸
3   1    ·    #    2   (2)   2   23    2    3    ·    3
              ⢸         ⢸
2   1    1    #    2    ψ    2    ·    3    3    3    ·
              ⢸         ⢸
1  (1)   1    #    ·    ψ    ·   [Y]   3   (3)   3   [Z]
    ⢸         ⢸         ⢸         ⢸         ⢸         ⢸
  ══1═════════X═════════2═════════Y═════════3═════════Z══   the screen

(1) at a1 can reach a2 a3 a4 b1 b2
(2) at e3 can reach c5 d2 d3 d4 e4 e5 e6 f2 f3 f4 g3 g5 h3 h6
(3) at i1 can reach f4 g3 h1 h2 i2 i3 i4 j1 j2 k3
Your move?
> 

    a    b    c    d    e    f    g    h    i    j    k
6   ·    ·    ·    ·    2    ·    ·    2    ·    ·    ·     ψ your rice: 5
                                                            # its rice:  6
5   ·    ·    2    ·    2    ·    2    ·    ·    ·    ·
                                                            2 in reach of (2)
4   1    ·   [X]   2    2   23    ·    ·    3    ·    ·     · out of reach
              ⢸
3   1    ·    #    2   (2)   2   23    2    3    ·    3
              ⢸         ⢸
2   1    1    #    2    ψ    2    ·    3    3    3    ·
              ⢸         ⢸
1  (1)   1    #    ·    ψ    ·   [Y]   3   (3)   3   [Z]
    ⢸         ⢸         ⢸         ⢸         ⢸         ⢸
  ══1═════════X═════════2═════════Y═════════3═════════Z══   the screen

(1) at a1 can reach a2 a3 a4 b1 b2
(2) at e3 can reach c5 d2 d3 d4 e4 e5 e6 f2 f3 f4 g3 g5 h3 h6
(3) at i1 can reach f4 g3 h1 h2 i2 i3 i4 j1 j2 k3
Your move?
> 3 i5
3 can't move to i5: this move can be at most 3 squares long.
Your move?
> 3 k3
Your 3 glides from i1 to k3, and plants 2 squares.
The computer's Y glides from g1 to j4, and plants 3 squares.

    a    b    c    d    e    f    g    h    i    j    k
6   ·    ·    ·    ·    2    ·    ·    2    ·    ·    3     ψ your rice: 7
                                                            # its rice:  9
5   ·    ·    2    ·    2    ·    2    ·    ·    ·    3
                                                            2 in reach of (2)
4   1    ·   [X]   2    2    2    ·    ·    ·   [Y]   3     · out of reach
              ⢸                               ⢀⠔⠁
3   1    ·    #    2   (2)   2    2    2    #⡰⠁  3   (3)
              ⢸         ⢸                  ⡠⠊       ⡠⠃
2   1    1    #    2    ψ    2    ·    # ⡠⠊ ·    ψ⢠⠊  3
              ⢸         ⢸              ⡠⠊       ⢀⠔⠁
1  (1)   1    #    ·    ψ    ·    #  ⢀⠎·    ψ  ⡠⠃·   [Z]
    ⢸         ⢸         ⢸          ⢀⠔⠁       ⢠⠊       ⢸
  ══1═════════X═════════2═════════Y═════════3═════════Z══   the screen

(1) at a1 can reach a2 a3 a4 b1 b2
(2) at e3 can reach c5 d2 d3 d4 e4 e5 e6 f2 f3 f4 g3 g5 h3 h6
(3) at k3 can reach j3 k2 k4 k5 k6
Your move?
You leave the rehearsal, with the game unfinished.
