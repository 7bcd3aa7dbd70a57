$ rods --level easy --second --seed 3 --start 1e1,Xf1,2k3,Yj2,3k2
RODS BENEATH THE POND
Plant more rice than the computer. No rod may touch another, even as it swings.
Type a farmer and a square, as in 2 e3, or else try 2 e3, look, help or quit.
The computer's Y glides from j2 to i1, and plants 1 square.

    a    b    c    d    e    f    g    h    i    j    k
6   ·    ·    ·    ·    ·    ·    ·    ·    ·    ·    ·     ψ your rice: 3
                                                            # its rice:  4
5   ·    ·    ·    ·    ·    ·    ·    ·    ·    ·    2
                                                            2 in reach of (2)
4   ·    1    ·    ·    1    ·    ·    1    ·    2    2     · out of reach

3   ·    ·    1    ·    1    ·    1    ·    2    2  ⣀(2)
                                               ⣀⡠⠔⠒⠉
2   ·    ·    ·    1    1    1    ·    ·  ⣀⡠⠔⠒⠉  #   (3)
                                     ⣀⡠⠔⠒⠉         ⡠⠊⠁
1   ·    1    1    1⣀⣀⠤(1)⣀⡠[X] ⣀⡠⠔⠒⠉  ·  ⣀[Y]  ⢀3⠉  [Z]
         ⢀⣀⣀⠤⠤⠔⠒⠒⠉⢉⣁⠤⠤⠒⠒⠉⠉ ⣀⡠⠔⠒⠉     ⣀⡠⠔⠒⠉    ⡠⠊⠁     ⢸
  ══1═════════X═════════2═════════Y═════════3═════════Z══   the screen

(1) at e1 can reach b1 b4 c1 c3 d1 d2 e2 e3 e4 f2 g3 h4
(2) at k3 can reach i3 j3 j4 k4 k5
(3) at k2 can reach j1
Your move?
You leave the rehearsal, with the game unfinished.
