$ rods --seed 1 --start Xa2
RODS BENEATH THE POND
Plant more rice than the computer. No rod may touch another, even as it swings.
Type a farmer and a square, as in 2 e3, or else try 2 e3, look, help or quit.

    a    b    c    d    e    f    g    h    i    j    k
6   ·    ·    ·    ·    ·    ·    ·    ·    ·    ·    ·     ψ your rice: 3
                                                            # its rice:  3
5   ·    ·    ·    ·    ·    ·    ·    ·    ·    ·    ·
                                                            2 in reach of (2)
4   ·    ·    ·    ·    ·    ·    ·    ·    ·    ·    ·     · out of reach

3   ·    ·    2    ·    2    ·   23    ·    3    ·    3

2  [X]   ·    ·    2    2    2    ·    3    3    3    ·
     ⠈⠑⢄
1  (1)  ⠉⠢⡀   2    2   (2)   2   [Y]   3   (3)   3   [Z]
    ⢸     ⠈⠑⢄           ⢸         ⢸         ⢸         ⢸
  ══1═════════X═════════2═════════Y═════════3═════════Z══   the screen

(1) at a1 is pinned by X
(2) at e1 can reach c1 c3 d1 d2 e2 e3 f1 f2 g3
(3) at i1 can reach g3 h1 h2 i2 i3 j1 j2 k3
Your move?
> 1 b2
1 can't move to b2: the rod of X is in the way.
Your move?
> try 2 e3
Tried: Your 2 glides from e1 to e3, and plants 2 squares.

    a    b    c    d    e    f    g    h    i    j    k
6   ·    ·    ·    ·    ·    ·    ·    ·    ·    ·    ·     ψ your rice: 5
                                                            # its rice:  3
5   X    ·    ·    X    ·    ·    ·    ·    ·    ·    ·
                                                            Y in reach of [Y]
4   X    ·    X    ·    ·    ·    Y    Z    ·    Y    Z     · out of reach

3   X    X    ·    ·   (2)   ·    Y    ·   YZ    ·    Z
                        ⢸
2  [X]   X    X    X    ψ    Y    Y    Y    ·    Z    Z
     ⠈⠑⢄                ⢸
1  (1)  ⠉X⡀   ·    ·    ψ    Y   [Y]   Y   (3)   Z   [Z]
    ⢸     ⠈⠑⢄           ⢸         ⢸         ⢸         ⢸
  ══1═════════X═════════2═════════Y═════════3═════════Z══   the screen

(1) at a1 is pinned by X
(2) at e3 can reach b3 b6 c1 c3 c5 d2 d3 d4 e4 e5 e6 f2 f3 f4 g3 g5 h3 h6
(3) at i1 can reach f4 g3 h1 h2 i2 i3 i4 j1 j2 k3
[X] at a2 can reach a3 a4 a5 b1 b2 b3 c2 c4 d2 d5
[Y] at g1 can reach f1 f2 g2 g3 g4 h1 h2 i3 j4
[Z] at k1 can reach h4 i3 j1 j2 k2 k3 k4
Trial after 1 move. The computer's move, or hint, back, keep or drop?
> X a4
Tried: The computer's X glides from a2 to a4, and plants 2 squares.
  Your 1 is free again.

    a    b    c    d    e    f    g    h    i    j    k
6   ·    2    ·    ·    2    ·    ·    2    ·    ·    ·     ψ your rice: 5
                                                            # its rice:  5
5   ·    ·    2    ·    2    ·    2    ·    ·    ·    ·
                                                            2 in reach of (2)
4  [X]   ·    ·    2    2   23    ·    ·    3    ·    ·     · out of reach
     ⠱⡀
3   # ⠘⡄ 2    2    2   (2)   2   23    2    3    ·    3
       ⠈⢆               ⢸
2   #    ⢣    ·    2    ψ    2    ·    3    3    3    ·
          ⠱⡀            ⢸
1  (1)   1 ⠘⡄ 2    ·    ψ    ·   [Y]   3   (3)   3   [Z]
    ⢸       ⠈⢆          ⢸         ⢸         ⢸         ⢸
  ══1═════════X═════════2═════════Y═════════3═════════Z══   the screen

(1) at a1 can reach b1
(2) at e3 can reach b3 b6 c1 c3 c5 d2 d3 d4 e4 e5 e6 f2 f3 f4 g3 g5 h3 h6
(3) at i1 can reach f4 g3 h1 h2 i2 i3 i4 j1 j2 k3
[X] at a4 can reach a5 a6 b3 b4 b5 c2 c4 c6 d1 d4
[Y] at g1 can reach f1 f2 g2 g3 g4 h1 h2 i3 j4
[Z] at k1 can reach h4 i3 j1 j2 k2 k3 k4
Trial after 2 moves. Your move, or hint, back, keep or drop?
You leave the rehearsal, with the game unfinished.
