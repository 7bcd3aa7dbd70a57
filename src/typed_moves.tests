import ./helpers { at, move, played }
import ./narration { describe_objection }

test "a blocked move names the rod in its way" {
  blocked = Objection.refused(move("1d3"), :blocked_by(:x))
  expect typed_move(played("1a3 Xc4"), :human, :one, at("d3")) fails blocked
  expect describe_objection(blocked) == "1 can't move to d3: the rod of X is in the way."
}
