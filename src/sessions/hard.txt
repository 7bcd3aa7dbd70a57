$ rods --level hard --seed 1
RODS BENEATH THE POND
Plant more rice than the computer. No rod may touch another, even as it swings.
Type a farmer and a square, as in 2 e3, or else try 2 e3, look, help or quit.

    a    b    c    d    e    f    g    h    i    j    k
6   ·    ·    ·    ·    ·    ·    ·    ·    ·    ·    ·     ψ your rice: 3
                                                            # its rice:  3
5   ·    ·    ·    ·    ·    ·    ·    ·    ·    ·    ·
                                                            2 in reach of (2)
4   ·    ·    ·    ·    ·    ·    ·    ·    ·    ·    ·     · out of reach

3   1    ·   12    ·    2    ·   23    ·    3    ·    3

2   1    1    ·    2    2    2    ·    3    3    3    ·

1  (1)   1   [X]   2   (2)   2   [Y]   3   (3)   3   [Z]
    ⢸         ⢸         ⢸         ⢸         ⢸         ⢸
  ══1═════════X═════════2═════════Y═════════3═════════Z══   the screen

(1) at a1 can reach a2 a3 b1 b2 c3
(2) at e1 can reach c3 d1 d2 e2 e3 f1 f2 g3
(3) at i1 can reach g3 h1 h2 i2 i3 j1 j2 k3
Your move?
> 1 c3
Your 1 glides from a1 to c3, and plants 2 squares.
The computer's Z glides from k1 to h4, and plants 3 squares.

    a    b    c    d    e    f    g    h    i    j    k
6   ·    ·    1    ·    ·    1    ·    ·    ·    ·    ·     ψ your rice: 5
                                                            # its rice:  6
5   1    ·    1    ·    1    ·    ·    ·    ·    ·    ·
                                                            2 in reach of (2)
4   ·    1    1    1    2    3    ·   [Z]   ·    ·    ·     · out of reach
                                        ⠈⠢⡀
3   1    1   (1)   1   12    1   23    ·  ⠈⢆#    ·    ·
            ⡠⠃                              ⠑⢄
2   ·    ψ⢠⠊  1   12    2    2    ·    3    3 ⠑⢄ #    ·
        ⢀⠔⠁                                     ⠑⢄
1   ψ  ⡠⠃·   [X]   2   (2)   2   [Y]   3   (3)   3⠱⡀  #
     ⢠⠊       ⢸         ⢸         ⢸         ⢸      ⠈⠢⡀
  ══1═════════X═════════2═════════Y═════════3═════════Z══   the screen

(1) at c3 can reach a3 a5 b3 b4 c2 c4 c5 c6 d2 d3 d4 e3 e5 f3 f6
(2) at e1 can reach d1 d2 e2 e3 e4 f1 f2 g3
(3) at i1 can reach f4 g3 h1 h2 i2 j1
Your move?
You leave the rehearsal, with the game unfinished.
