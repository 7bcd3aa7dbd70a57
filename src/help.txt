Plant more of the pond than the computer does. Your farmers are (1), (2) and
(3), and its are [X], [Y] and [Z]. On your turn, glide one up to 3 squares (2
on the game's very first move) along a row, a column or a diagonal, to a bare
square. It plants every bare square on the way. Its rod from the screen swings
with it, and may never touch another rod, even one of yours. So lean a rod over
a rival to fence it in. If rods bar all of a farmer's moves, it's pinned until
one swings away. With no bare square to aim for, it's stranded for good. A side
with no move is passed over, and the game ends when neither side has one.
  2 e3    move farmer 2 to e3 (just e3 will do if only one farmer can reach it)
  look    show the pond again
  help    show these rules
  quit    leave the game (in a trial, type drop first)

A trial is a copy of the game in which you move both sides, as in 2 e3 and then
X c4. The computer never replies, and nothing is real until you keep it.
  try     begin a trial, whatever follows (try 2 e3 begins one with that move)
  hint    try the move that the computer would choose for the side that's due
          (it's the computer's real reply if all its tried moves were hints)
  back    take back the last tried move
  keep    end the trial, and make your moves from before the computer's first
  drop    end the trial, and keep nothing
