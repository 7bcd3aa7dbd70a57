$ rods --start ' z K6, 1 a6 ,3i1' --seed 2
RODS BENEATH THE POND
Plant more rice than the computer. No rod may touch another, even as it swings.
Type a farmer and a square, as in 2 e3, or else try 2 e3, look, help or quit.

    a    b    c    d    e    f    g    h    i    j    k
6  (1)   1    1    ·    ·    ·    ·    ·    ·    ·   [Z]    ψ your rice: 3
    ⢸                                                 ⢸     # its rice:  3
5   1    1    ·    ·    ·    ·    ·    ·    ·    ·    ⢸
    ⢸                                                 ⢸     2 in reach of (2)
4   1    ·    1    ·    ·    ·    ·    ·    ·    ·    ⢸     · out of reach
    ⢸                                                 ⢸
3   ⢸    ·    2    ·    2    ·   23    ·    3    ·    ⢸
    ⢸                                                 ⢸
2   ⢸    ·    ·    2    2    2    ·    3    3    3    ⢸
    ⢸                                                 ⢸
1   ⢸    ·   [X]   2   (2)   2   [Y]   3   (3)   3    ⢸
    ⢸         ⢸         ⢸         ⢸         ⢸         ⢸
  ══1═════════X═════════2═════════Y═════════3═════════Z══   the screen

(1) at a6 can reach a4 a5 b5 b6 c4 c6
(2) at e1 can reach c3 d1 d2 e2 e3 f1 f2 g3
(3) at i1 can reach g3 h1 h2 i2 i3 j1 j2
Your move?
> quit
You leave the rehearsal, with the game unfinished.
