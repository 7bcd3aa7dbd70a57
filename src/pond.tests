import ./helpers { at, move, played, wander }
import ./start { starting_pond }

test "a move plants each bare square on its way, and leaves other rice alone" {
  pond = played("Xc3 Xe3 Xb6 2e2 2e5")
  expect ["e2", "e4", "e5"].all(name => pond.planter(at(name)) == :human)
  expect pond.planter(at("e3")) == :computer
  expect pond.score(:human) == 6 and pond.score(:computer) == 10
}

test "each kind of refusal" {
  expect starting_pond().refusal(move("2e4")) == :too_far(2)
  pond = played("Xc3 Xf6")
  expect pond.refusal(move("3i4")) is none
  expect pond.refusal(move("3i5")) == :too_far(3)
  expect pond.refusal(move("3j3")) == :not_straight
  expect pond.refusal(move("3i1")) == :already_planted
  expect pond.refusal(move("2b4")) == :blocked_by(:x)
}

test "a farmer's own side's rods block it too" {
  expect played("1a3 1d6 2e3 2e5").refusal(move("1f6")) == :blocked_by(:two)
}

// Is `square` on the straight line from `from` to `to`?
fn is_on_path(square: Square, from: Square, to: Square) -> Bool {
  (ax, ay) = (from.column - square.column, from.row - square.row)
  (bx, by) = (to.column - square.column, to.row - square.row)
  ax * by == ay * bx and ax * bx + ay * by <= 0
}

test "a move plants exactly the bare squares on its line" (choices: List<u8>, side: Side) {
  before = wander(choices)
  for chosen in before.moves(side) {
    var after = copy before
    after.play(chosen)
    sown = all_squares.filter(square => after.planter(square) != before.planter(square))
    from = before.rod(chosen.farmer).tip
    expect sown == all_squares.filter(
      square => before.planter(square) is none and is_on_path(square, from, chosen.to)
    )
    expect after.score(side) == before.score(side) + sown.size
    expect after.score(side.rival()) == before.score(side.rival())
  }
}

test "a farmer reaches the bare squares in eight directions that no rod bars" (
  choices: List<u8>,
  farmer: Farmer,
) {
  pond = wander(choices)
  rod = pond.rod(farmer)
  var expected = Set<Square>()
  for across in -1..=1 {
    for out in -1..=1 {
      for steps in 1..=(if choices.is_empty() { 2 } else { 3 }) {
        place = (rod.tip.column + across * steps, rod.tip.row + out * steps)
        to = all_squares.first_where(square => (square.column, square.row) == place) else continue
        is_clear = Farmer.all.all(other => other == farmer or rod.clears(to, pond.rod(other)))
        if is_clear and pond.planter(to) is none { expected.add(to) }
      }
    }
  }

  expect Set.of(pond.reachable(farmer)) == expected
}

test "a rod pins a rival, and frees it by swinging away" {
  var pond = played("Xb1 Xa2")
  expect pond.standing(:one) == :pinned
  pond.play(move("Xc4"))
  expect pond.standing(:one) == :free
}

test "a farmer with only rice around it is stranded" {
  pond = played("Xd1 Xb1 Xb2 Xd4 Xa4 Xa2")
  expect pond.standing(:one) == :stranded
}

test "a farmer that only its own side's rods bar is pinned, and not stranded" {
  var pond = played("3j1 Yg2 Yj2 2h4 Xe3 Yk3 2i3 Zk2")
  refusals = all_squares.filter_map(to => pond.refusal(Move { farmer: :z, to }))
  expect refusals.has(:blocked_by(:y))
  expect not refusals.any(reason => reason is :blocked_by(:one | :two | :three))
  expect pond.standing(:z) == :pinned
  pond.play(move("Yj3"))
  expect pond.standing(:z) == :free
}
