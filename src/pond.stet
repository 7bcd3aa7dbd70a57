// The rules of the game. Every move, whoever makes it, goes through `Pond.play`.
part proofs/pond

import ./geometry {
  Column, Rod, Square, all_squares, are_apart, column_count, never_touches, square_count,
}

pub const longest_move = 3

// Moving first with a full-length move wins about nine games in ten, if normal plays normal.
pub const longest_opening_move = 2

pub type Side = human | computer

pub fn Side.rival(self) -> Side {
  claim result != self

  if self == :human { :computer } else { :human }
}

// The sides stand alternately, so each one's places are the mirror image of the other's.
pub table Farmer | side: Side | pivot: Column | label: Str {
  one            | :human     | 0             | "1"
  x              | :computer  | 2             | "X"
  two            | :human     | 4             | "2"
  y              | :computer  | 6             | "Y"
  three          | :human     | 8             | "3"
  z              | :computer  | 10            | "Z"
}

pub data Move { farmer: Farmer, to: Square }

pub type Refusal = already_planted | not_straight | too_far(Int) | blocked_by(Farmer)

pub type Pond { tips: [Square; 6], rice: [Side?; square_count], is_opening: Bool }
  // No two rods cross or touch at rest.
  claim are_all_apart(farmer => rod_of(@tips, farmer))

  // The short opening move only applies while there's no rice but what the farmers stand on.
  // Otherwise a farmer could be stranded by that limit, and come back when it's lifted.
  claim if @is_opening {
    every square: Square {
      @rice[index_of(square)] is none or any farmer: Farmer { rod_of(@tips, farmer).tip == square }
    }
  }

pub spec fn are_all_apart(rod: fn(Farmer) -> Rod) -> Bool {
  every a: Farmer {
    every b: Farmer {
      if a != b { are_apart(rod(a), rod(b)) }
    }
  }
}

pub fn rod_of(tips: [Square; 6], farmer: Farmer) -> Rod {
  Rod { pivot: farmer.pivot, tip: tips[Int(farmer)] }
}

fn index_of(square: Square) -> Int { (square.row - 1) * column_count + square.column }

pub fn Pond.rod(self, farmer: Farmer) -> Rod { rod_of(@tips, farmer) }

pub fn Pond.planter(self, square: Square) -> Side? { @rice[index_of(square)] }

pub fn Pond.score(self, side: Side) -> Int {
  claim result == all_squares.count(square => @planter(square) == side)

  @rice.count(planter => planter == side)
}

// README.md's limits, written out so that the claims don't take them from the code that they judge.
spec fn allowed_steps(pond: Pond) -> Int {
  if pond.is_opening { 2 } else { 3 }
}

// `to` is at most `limit` steps from `from`, along a row, a column or a diagonal.
spec fn is_glide(from: Square, to: Square, limit: Int) -> Bool {
  across = to.column - from.column
  out = to.row - from.row
  (across == 0 or out == 0 or across == out or across == -out)
    and -limit <= across <= limit
    and -limit <= out <= limit
}

// The square is bare and within a move, so only a rod could keep the farmer from it.
spec fn is_bare_and_near(pond: Pond, move: Move) -> Bool {
  pond.planter(move.to) is none
    and is_glide(pond.rod(move.farmer).tip, move.to, allowed_steps(pond))
}

// The rod of `other`, whichever side it's on, is in the way of the swing.
spec fn bars(pond: Pond, other: Farmer, move: Move) -> Bool {
  other != move.farmer and not never_touches(pond.rod(move.farmer), move.to, pond.rod(other))
}

// The reach test. It doesn't know whose farmer it's asked about.
pub fn Pond.refusal(self, move: Move) -> Refusal? {
  claim (result is none)
    == (is_bare_and_near(self, move) and every other: Farmer { not bars(self, other, move) })

  // The reason that it gives is true.
  spec from = @rod(move.farmer).tip
  claim match result {
    some(:already_planted) => @planter(move.to) is not none
    some(:not_straight) => not is_glide(from, move.to, column_count)
    some(:too_far(steps)) => steps == allowed_steps(self) and not is_glide(from, move.to, steps)
    some(:blocked_by(blocker)) => is_bare_and_near(self, move) and bars(self, blocker, move)
    none => true
  }

  if @planter(move.to) is not none { return :already_planted }
  rod = @rod(move.farmer)
  across = (move.to.column - rod.tip.column).abs()
  out = (move.to.row - rod.tip.row).abs()
  if across != 0 and out != 0 and across != out { return :not_straight }
  limit = if @is_opening { longest_opening_move } else { longest_move }
  if max(across, out) > limit { return :too_far(limit) }

  for other in Farmer.all {
    if other != move.farmer and not rod.clears(move.to, @rod(other)) { return :blocked_by(other) }
  }

  none
}

pub fn Pond.can_reach(self, move: Move) -> Bool { @refusal(move) is none }

// A glide from `from` to `to` passes over `square`, or starts or ends there.
spec fn is_on_the_way(square: Square, from: Square, to: Square) -> Bool {
  is_between = min(from.column, to.column) <= square.column <= max(from.column, to.column)
    and min(from.row, to.row) <= square.row <= max(from.row, to.row)
  is_diagonal = from.column != to.column and from.row != to.row
  is_between
    and (not is_diagonal or (square.column - from.column).abs() == (square.row - from.row).abs())
}

// All that the move does to the pond. It fixes every field of `after`.
pub spec fn is_outcome(before: Pond, move: Move, after: Pond) -> Bool {
  rod = before.rod(move.farmer)
  not after.is_opening
    and after.rod(move.farmer) == Rod { pivot: rod.pivot, tip: move.to }
    and (every other: Farmer {
      other == move.farmer or after.rod(other) == before.rod(other)
    })
    and every square: Square {
      if before.planter(square) is none and is_on_the_way(square, rod.tip, move.to) {
        after.planter(square) == move.farmer.side
      } else {
        after.planter(square) == before.planter(square)
      }
    }
}

// Glides the farmer to its square, and plants each bare square on the way.
pub fn Pond.play(edit self, move: Move) {
  claim succeeds == (old self).can_reach(move)
  claim if fails { self == old self }
  claim if succeeds { is_outcome(old self, move, self) }

  // No rod is touched during the swing, and only this farmer moves.
  claim every other: Farmer {
    if succeeds and other != move.farmer {
      @rod(other) == (old self).rod(other)
        and never_touches((old self).rod(move.farmer), move.to, @rod(other))
    }
  }

  // No square is planted twice, and new rice belongs to the side that moved.
  claim every square: Square {
    @planter(square) == (old self).planter(square)
      or ((old self).planter(square) is none and @planter(square) == move.farmer.side)
  }

  // Every move plants a square that was bare, so the game has to end.
  claim if succeeds {
    (old self).planter(move.to) is none and @planter(move.to) is not none
  }

  if @refusal(move) is some(reason) { fail reason }
  plant_row(edit @rice, @rod(move.farmer).tip, move.to, move.farmer.side)
  @tips[Int(move.farmer)] = move.to
  @is_opening = false
}

fn plant_row(edit rice: [Side?; square_count], from: Square, to: Square, side: Side) {
  proved require is_glide(from, to, longest_move)
  claim terminates
  claim every square: Square {
    was = (old rice)[index_of(square)]
    rice[index_of(square)]
      == if was is none and is_on_the_way(square, from, to) { side } else { was }
  }

  var at = from
  loop {
    invariant is_on_the_way(at, from, to)
    invariant every square: Square {
      was = (old rice)[index_of(square)]
      is_passed = square != at and is_on_the_way(square, from, at)
      rice[index_of(square)] == if was is none and is_passed { side } else { was }
    }

    decreases (to.column - at.column).abs() + (to.row - at.row).abs()

    if rice[index_of(at)] is none { rice[index_of(at)] = side }
    if at == to { return }
    at = Square {
      column: at.column + (to.column - at.column).sign(),
      row: at.row + (to.row - at.row).sign(),
    }
  }
}

pub fn Pond.reachable(self, farmer: Farmer) -> List<Square> {
  claim every to: Square { result.has(to) == @can_reach(Move { farmer, to }) }

  proof no_square_is_missed()
  all_squares.filter(to => @can_reach(Move { farmer, to }))
}

pub fn Pond.moves(self, side: Side) -> List<Move> {
  claim every move: Move {
    result.has(move) == (move.farmer.side == side and @can_reach(move))
  }

  var moves = List<Move>()
  for at, farmer in Farmer.all {
    invariant every move: Move {
      moves.has(move) == (Int(move.farmer) < at and move.farmer.side == side and @can_reach(move))
    }

    if farmer.side == side {
      moves.append(@reachable(farmer).map(to => Move { farmer, to }))
    }
  }

  moves
}

pub type Standing =
  | free
  | pinned    // There's bare water within a move, but rods bar the way to all of it.
  | stranded  // There's no bare water within a move, so this farmer is finished.

spec fn is_stranded(pond: Pond, farmer: Farmer) -> Bool {
  every to: Square { not is_bare_and_near(pond, Move { farmer, to }) }
}

pub fn Pond.standing(self, farmer: Farmer) -> Standing {
  claim (result == :free) == any to: Square { @can_reach(Move { farmer, to }) }
  claim (result == :stranded) == is_stranded(self, farmer)

  proof no_square_is_missed()
  if all_squares.any(to => @can_reach(Move { farmer, to })) { return :free }
  is_barred = all_squares.any(to => @refusal(Move { farmer, to }) is some(:blocked_by(_)))
  if is_barred { :pinned } else { :stranded }
}

// A refusal only names the first rod in the way, and there may be more.
fn Pond.is_barred_by(self, other: Farmer, move: Move) -> Bool {
  claim result == (is_bare_and_near(self, move) and bars(self, other, move))

  @refusal(move) is some(:blocked_by(_))
    and other != move.farmer
    and not @rod(move.farmer).clears(move.to, @rod(other))
}

// The farmers whose rods bar at least one of this farmer's moves, in the screen's order.
pub fn Pond.blockers(self, farmer: Farmer) -> List<Farmer> {
  claim every other: Farmer {
    result.has(other) == any to: Square {
      is_bare_and_near(self, Move { farmer, to }) and bars(self, other, Move { farmer, to })
    }
  }

  proof no_square_is_missed()
  Farmer.all.filter(other => all_squares.any(to => @is_barred_by(other, Move { farmer, to })))
}

pub spec fn keeps_stranded(before: Pond, after: Pond) -> Bool {
  every farmer: Farmer {
    if before.standing(farmer) == :stranded {
      after.standing(farmer) == :stranded and after.rod(farmer) == before.rod(farmer)
    }
  }
}

pub spec fn share_no_square(tips: [Square; 6]) -> Bool {
  every a: Farmer {
    every b: Farmer { a == b or tips[Int(a)] != tips[Int(b)] }
  }
}

// No move has been made. Each farmer has planted its own square, and there's no other rice.
pub spec fn is_unplayed(pond: Pond) -> Bool {
  pond.is_opening
    and (every farmer: Farmer { pond.planter(pond.rod(farmer).tip) == farmer.side })
    and every square: Square {
      pond.planter(square) is none or any farmer: Farmer { pond.rod(farmer).tip == square }
    }
}

// start.stet works out the squares, and checks them.
pub fn Pond.new(tips: [Square; 6]) -> Pond {
  proved require are_all_apart(farmer => rod_of(tips, farmer)), share_no_square(tips)
  claim result.tips == tips and is_unplayed(result)

  var rice: [Side?; square_count] = [none; square_count]
  for at, farmer in Farmer.all {
    invariant every done: Farmer {
      if Int(done) < at { rice[index_of(tips[Int(done)])] == done.side }
    }

    rice[index_of(tips[Int(farmer)])] = farmer.side
  }

  Pond { tips, rice, is_opening: true }
}
