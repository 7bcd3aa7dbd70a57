import ./game { Game }
import ./helpers { all_moves, drawn_moves, move, played, ponds_along, wander }
import ./start { starting_pond }

// Minimax with nothing skipped.
fn plain_search(pond: Pond, side: Side, depth: Int) -> Int {
  if depth == 0 or (pond.moves(:human) + pond.moves(:computer)).is_empty() {
    return appraise(pond, side)
  }

  values = pond.moves(side).map(next => -plain_search(after(pond, next), side.rival(), depth - 1))
  values.max() else -plain_search(pond, side.rival(), depth - 1)
}

fn value_of(pond: Pond, next: Move, depth: Int) -> Int {
  -plain_search(after(pond, next), next.farmer.side.rival(), depth - 1)
}

type Length = Int where 0 <= it <= 45

fn expect_near_best(pond: Pond, side: Side, level: Level, depth: Int, edit rng: random.Rng) {
  best = pond.moves(side).map(next => value_of(pond, next, depth)).max()
  chosen = choose(pond, side, level, edit rng)
  expect (chosen is none) == (best is none)
  if chosen is some(next) and best is some(most) {
    expect value_of(pond, next, depth) > most - whim_limit
  }
}

test "the choice is within a whim of plain minimax's best" (length: Length, seed: u8, side: Side) {
  set_time_limit(120s)
  var rng = random.new(seed)
  expect_near_best(wander(rng.bytes(length)), side, :normal, 3, edit rng)
}

test "easy looks one move ahead" (length: Length, seed: u8, side: Side) {
  var rng = random.new(seed)
  expect_near_best(wander(rng.bytes(length)), side, :easy, 1, edit rng)
}

// Plain minimax can only look this far once there are few moves left.
test "hard looks six moves ahead" {
  set_time_limit(120s)
  seed = each(0..40)
  var rng = random.new(seed)
  ponds = ponds_along(drawn_moves(rng.bytes(60)))
  pond = ponds.first_where(each => all_moves(each).size <= 10) else panic("every game ends")
  expect_near_best(pond, :computer, :hard, 6, edit rng)
}

expect Level.all.map(level => level.depth) == [1, 3, 6]
expect whim_limit < rice_value

test "it passes up more rice to pin a rival" (seed: u8) {
  var rng = random.new(seed)
  pond = played("3h2 1a2 2c3 3i3 1d5 3i5 2e5 3f2 2d6 1c6 2f6")
  expect choose(pond, :computer, :easy, edit rng) == move("Zh1")

  pinning = after(pond, move("Zh1"))
  expect pond.standing(:three) == :free and pinning.standing(:three) == :pinned
  expect pond.moves(:computer)
    .any(next => after(pond, next).score(:computer) > pinning.score(:computer))
}

// The final lead of `level` over `rival`. They swap sides from one seed to the next.
fn duel(level: Level, rival: Level, seed: Int) -> Int {
  side: Side = if seed % 2 == 0 { :human } else { :computer }
  var game = Game.new(:human, starting_pond()), rng = random.new(seed)
  while game.position.turn is some(due) {
    next = choose(game.position.pond, due, if due == side { level } else { rival }, edit rng)
      else panic("no move")
    game.play(next)
  }

  lead(game.position.pond, side)
}

test "normal usually beats easy" {
  set_time_limit(120s)
  var wins = 0
  for seed in 0..20 {
    if duel(:normal, :easy, seed) > 0 { wins += 1 }
  }

  expect wins >= 14
}

test "hard beats normal, moving first or second" {
  set_time_limit(120s)
  expect duel(:hard, :normal, each(0, 1)) > 0
}
