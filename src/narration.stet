// The sentences that tell the player what happened, and what they can do.
import ./picture { puppet_mark }
import ./pond { Farmer, Move, Pond, Refusal, Side, Standing }
import ./start { BadStart }
import ./typed_moves { Objection }

pub const greeting = """
  RODS BENEATH THE POND
  Plant more rice than the computer. No rod may touch another, even as it swings.
  """

pub const how_to_move =
  "Type a farmer and a square, as in 2 e3, or else try 2 e3, look, help or quit."

pub const help: Str = embed "help.txt"
pub const real_prompt = "Your move?"
pub const farewell = "You leave the rehearsal, with the game unfinished."
pub const no_trial = "There's no trial. Type try to begin one."
pub const nothing_to_take_back = "There's nothing to take back."

pub const drop_before_quitting =
  "This is a trial. Type drop to end it, and then quit to leave the game."

pub const needs_quotes = "a --start list with spaces needs quotes, as in --start '2e3, Xc4'"

fn name(farmer: Farmer) -> Text {
  if farmer.side == :human { "Your {farmer.label}" } else { "The computer's {farmer.label}" }
}

fn as_typed(move: Move) -> Text { "{move.farmer.label} {move.to.name()}" }

table change_of_standing(before: Standing, after: Standing) -> Str? {
  :free            | :pinned   => "is pinned!"
  :pinned          | :free     => "is free again."
  :free or :pinned | :stranded => "is stranded in the rice."
  _                | _         => none
}

fn news_line(farmer: Farmer, change: Str) -> Text { "  {name(farmer)} {change}" }

// Says what a move did, including whom it pinned or freed.
pub fn describe_move(before: Pond, move: Move, after: Pond) -> List<Text> {
  // Whichever side a farmer is on, a change in its standing gets a line. One that was stranded
  // can't change.
  claim every farmer: Farmer {
    was = before.standing(farmer)
    now = after.standing(farmer)
    if was != now and was != :stranded {
      change_of_standing(was, now) is some(change) and result.has(news_line(farmer, change))
    }
  }

  from = before.rod(move.farmer).tip
  planted = after.score(move.farmer.side) - before.score(move.farmer.side)
  var lines: List<Text> = [
    "{name(move.farmer)} glides from {from.name()} to {move.to.name()}, and plants {planted.with_noun("square", "squares")}.",
  ]
  for farmer in Farmer.all {
    if change_of_standing(before.standing(farmer), after.standing(farmer)) is some(change) {
      lines.push(news_line(farmer, change))
    }
  }

  lines
}

pub fn describe_tried_move(before: Pond, move: Move, after: Pond) -> Text {
  "Tried: {describe_move(before, move, after).join("\n")}"
}

pub fn describe_hint(move: Move) -> Text { "The hint was {as_typed(move)}." }

pub table describe_pass(stuck: Side) -> Str {
  :human    => "You have no move, so the computer plays on until you do."
  :computer => "The computer has no move, so you play on until it does."
}

fn describe_refusal(move: Move, reason: Refusal) -> Text {
  why = match reason {
    :already_planted => "it's already planted"
    :not_straight => "farmers glide along a row, a column or a diagonal"
    :too_far(limit) => "this move can be at most {limit} squares long"
    :blocked_by(other) => "the rod of {other.label} is in the way"
  }

  "{move.farmer.label} can't move to {move.to.name()}: {why}."
}

fn describe_wrong_side(farmer: Farmer) -> Text {
  match farmer.side {
    :computer => "{farmer.label} is the computer's farmer. Yours are 1, 2 and 3."
    :human => "{farmer.label} is your farmer. The computer's are X, Y and Z."
  }
}

pub fn describe_objection(objection: Objection) -> Text {
  match objection {
    :none_in_reach(:human, to) => "None of your farmers can reach {to.name()}."
    :none_in_reach(:computer, to) => "None of the computer's farmers can reach {to.name()}."
    :several_in_reach(able, to) =>
      "Which farmer? Type {able.map(farmer => as_typed(Move { farmer, to })).join(" or ")}."
    :wrong_side(farmer) => describe_wrong_side(farmer)
    :refused(move, reason) => describe_refusal(move, reason)
  }
}

// Lists where each of a side's farmers could go if it moved next.
pub fn describe_reach(pond: Pond, side: Side) -> List<Text> {
  Farmer.all.filter(farmer => farmer.side == side).map(farmer => {
    options = match pond.standing(farmer) {
      :free => "can reach {pond.reachable(farmer).map(square => square.name()).sorted().join(" ")}"
      :pinned => "is pinned by {pond.blockers(farmer).map(other => other.label).join(", ")}"
      :stranded => "is stranded"
    }

    "{puppet_mark(farmer)} at {pond.rod(farmer).tip.name()} {options}"
  })
}

pub fn trial_prompt(move_count: Int, due: Side?) -> Text {
  question = match due {
    some(:human) => "Your move, or hint, back, keep or drop?"
    some(:computer) => "The computer's move, or hint, back, keep or drop?"
    none => "Nobody can move. Back, keep or drop?"
  }

  "Trial after {move_count.with_noun("move", "moves")}. {question}"
}

pub fn describe_result(pond: Pond) -> Text {
  yours = pond.score(:human)
  its = pond.score(:computer)
  verdict = if yours > its {
    "You win, {yours} to {its}!"
  } else if yours < its {
    "The computer wins, {its} to {yours}."
  } else {
    "It's a draw, at {yours} each."
  }

  "Nobody can move, and the drums stop. {verdict}"
}

pub fn describe_bad_start(problem: BadStart) -> LogLine {
  match problem {
    :empty => "--start needs at least one farmer and square, as in 2e3,Xc4"
    :bad_item(item) => "--start has {item}, which isn't a farmer and a square of the pond"
    :named_twice(farmer) => "--start names {farmer.label} twice"
    :clash(:same_square(a, b, square)) =>
      "--start would have both {a.label} and {b.label} on {square.name()}"
    :clash(:rods_touch(a, b)) =>
      "--start would make the rods of {a.label} and {b.label} cross or touch"
  }
}
