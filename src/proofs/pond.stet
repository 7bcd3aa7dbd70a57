// Why a search of `all_squares` is complete, and why a stranded farmer stays stranded.
part of pond

// The claims speak of every Square, while the code looks through the list `all_squares`. To connect
// the two, the prover has to be shown where each square is in that list.
proof fn no_square_is_missed() {
  claim every square: Square { all_squares[index_of(square)] == square }
}

// Even a corner has six squares within two steps, and there are only five other farmers.
proof fn nobody_starts_stranded(pond: Pond, farmer: Farmer) {
  require pond.is_opening
  claim not is_stranded(pond, farmer)

  Square { column, row } = pond.rod(farmer).tip
  across = if column < 2 { 1 } else { -1 }
  out = if row < 3 { 1 } else { -1 }
  prove is_bare_and_near(pond, Move { farmer, to: Square { column: column + across, row } })
    or is_bare_and_near(pond, Move { farmer, to: Square { column: column + 2 * across, row } })
    or is_bare_and_near(pond, Move { farmer, to: Square { column, row: row + out } })
    or is_bare_and_near(pond, Move { farmer, to: Square { column, row: row + 2 * out } })
    or is_bare_and_near(pond, Move {
      farmer,
      to: Square { column: column + across, row: row + out },
    })
    or is_bare_and_near(pond, Move {
      farmer,
      to: Square { column: column + 2 * across, row: row + 2 * out },
    })
}

pub proof fn stranded_for_good(before: Pond, move: Move, after: Pond) {
  require before.can_reach(move), is_outcome(before, move, after)
  claim keeps_stranded(before, after)

  prove every farmer: Farmer {
    if is_stranded(before, farmer) { farmer != move.farmer and is_stranded(after, farmer) }
  } by {
    if before.is_opening { nobody_starts_stranded(before, farmer) }

    // So it isn't the opening, and the move doesn't change the limit.
    prove not before.is_opening
  }
}
