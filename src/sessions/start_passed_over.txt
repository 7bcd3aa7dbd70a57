$ rods --second --seed 1 --start 1f1,Xg1,2k2,Yi1,3j1
RODS BENEATH THE POND
Plant more rice than the computer. No rod may touch another, even as it swings.
Type a farmer and a square, as in 2 e3, or else try 2 e3, look, help or quit.
The computer has no move, so you play on until it does.

    a    b    c    d    e    f    g    h    i    j    k
6   ·    ·    ·    ·    ·    ·    ·    ·    ·    ·    ·     ψ your rice: 3
                                                            # its rice:  3
5   ·    ·    ·    ·    ·    ·    ·    ·    ·    ·    ·
                                                            2 in reach of (2)
4   ·    ·    ·    ·    ·    ·    ·    ·    ·    ·    ·     · out of reach

3   ·    ·    ·    1    ·    1    ·    1    ·    ·    ·

2   ·    ·    ·    ·    1    1    1    ·    ·    2 ⣀⡠(2)
                                           ⢀⣀⠤⠤⠒⠒⠉⠉
1   ·    ·    ·    1   ⢀1⣀⡠⠤(1)⣀⠤[X]⣀⡠⠤⠔⠒⠊⣉[Y]  (3)  [Z]
           ⣀⣀⣀⠤⠤⠤⠒⠒⢒⣉⣉⠭⠥⠔⠒⠒⠉⢉⣁⠤⠤⠒⠒⠉⠉ ⣀⡠⠔⠒⠉    ⡠⠊⠁     ⢸
  ══1═════════X═════════2═════════Y═════════3═════════Z══   the screen

(1) at f1 can reach d1 d3 e1 e2 f2 f3 g2 h3
(2) at k2 can reach j2
(3) at j1 is pinned by 2, Y
Your move?
> 1 f4
1 can't move to f4: this move can be at most 2 squares long.
Your move?
> 1 e1
Your 1 glides from f1 to e1, and plants 1 square.
  The computer's X is free again.
The computer's X glides from g1 to h2, and plants 1 square.

    a    b    c    d    e    f    g    h    i    j    k
6   ·    ·    ·    ·    ·    ·    ·    ·    ·    ·    ·     ψ your rice: 4
                                                            # its rice:  4
5   ·    ·    ·    ·    ·    ·    ·    ·    ·    ·    ·
                                                            2 in reach of (2)
4   ·    1    ·    ·    1    ·    ·    1    ·    ·    ·     · out of reach

3   ·    ·    1    ·    1    ·    1    ·    ·    2    2

2   ·    ·    ·    1    1    1    · ⢀⣀[X]   2    2 ⣀⡠(2)
                              ⣀⡠⠤⠔⠒⠉⠁      ⢀⣀⠤⠤⠒⠒⠉⠉
1   ·    1    1    1⣀⣀⠤(1)⠤⠒⠊ψ    # ⣀⡠⠤⠔⠒⠊⣉[Y]  (3)  [Z]
         ⢀⣀⣀⠤⠤⠔⠒⠒⢉⣉⠥⠤⠒⠊⠉    ⢀⣀⠤⠤⠒⠒⠉⠉ ⣀⡠⠔⠒⠉    ⡠⠊⠁     ⢸
  ══1═════════X═════════2═════════Y═════════3═════════Z══   the screen

(1) at e1 can reach b1 b4 c1 c3 d1 d2 e2 e3 e4 f2 g3 h4
(2) at k2 can reach i2 j2 j3 k3
(3) at j1 is pinned by X, 2, Y
Your move?
You leave the rehearsal, with the game unfinished.
