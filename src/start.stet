// Where the farmers begin, and the list after --start that chooses it.
import ./command
import ./game { has_move }
import ./geometry { Rod, Square }
import ./pond { Farmer, Move, Pond, are_all_apart, is_unplayed, rod_of, share_no_square }

// The squares that the player chose for some of the farmers to start on.
pub type Start = Map<Farmer, Square>

// Why a start can't be used. The farmers are in the screen's order.
pub type Clash = same_square(Farmer, Farmer, Square) | rods_touch(Farmer, Farmer)

// A farmer that wasn't given a square starts in front of its pivot.
spec fn starting_rod(start: Start, farmer: Farmer) -> Rod {
  Rod { pivot: farmer.pivot, tip: start.get(farmer) else Square { column: farmer.pivot, row: 1 } }
}

fn check_apart(tips: [Square; 6]) {
  claim succeeds == are_all_apart(farmer => rod_of(tips, farmer))
  claim if succeeds { share_no_square(tips) }

  for a in Farmer.all {
    for b in Farmer.all {
      (rod, other) = (rod_of(tips, a), rod_of(tips, b))
      if a == b or rod.is_apart_from(other) { continue }
      if rod.tip == other.tip { fail Clash.same_square(a, b, rod.tip) }
      fail Clash.rods_touch(a, b)
    }
  }
}

pub fn starting_pond(start: Start = Map()) -> Pond {
  // A start is refused exactly when two of its rods would cross or touch.
  claim succeeds == are_all_apart(farmer => starting_rod(start, farmer))

  claim every farmer: Farmer {
    if succeeds { result.rod(farmer) == starting_rod(start, farmer) }
  }

  claim if succeeds { is_unplayed(result) }

  var tips = [Square { column: 0, row: 1 }; 6]
  for at, farmer in Farmer.all {
    invariant every done: Farmer {
      if Int(done) < at { rod_of(tips, done) == starting_rod(start, done) }
    }

    tips[Int(farmer)] = start.get(farmer) else Square { column: farmer.pivot, row: 1 }
  }

  check_apart(tips)
  Pond.new(tips)
}

// Without --start, there's always a game, and the side that should open does.
pub proof fn usual_start_is_open() {
  claim has_move(starting_pond(), :human) and has_move(starting_pond(), :computer)

  // Each side has a move, which is to step straight out.
  prove starting_pond().can_reach(Move { farmer: :one, to: Square { column: 0, row: 2 } })
  prove starting_pond().can_reach(Move { farmer: :x, to: Square { column: 2, row: 2 } })
}

// Why a list can't be used.
pub type BadStart = empty | bad_item(Text) | named_twice(Farmer) | clash(Clash)

fn items_of(list: Str) -> List<Text> {
  text = command.without_spaces(list)
  if text.is_empty() { fail BadStart.empty }
  text.split(',').map(item => copy item)
}

spec fn is_read_from(start: Start, items: [Text]) -> Bool {
  (every item in items {
    command.parse_move(item) is some((some(farmer), square)) and start.get(farmer) == square
  })
    and every farmer, _ in start {
      any item in items {
        command.parse_move(item) is some((named, _)) and named == farmer
      }
    }
}

fn parse(items: [Text]) -> Start {
  // Each item's farmer gets that item's square, and no other farmer gets one.
  claim if succeeds { is_read_from(result, items) }

  var start = Start()
  for at, item in items {
    invariant is_read_from(start, items[..at])

    some((some(farmer), square)) = command.parse_move(item) else fail BadStart.bad_item(item)
    if start.has(farmer) { fail BadStart.named_twice(farmer) }
    start[farmer] = square
  }

  start
}

// The pond that a game begins with. There's a list for each time that --start was given.
pub fn requested_pond(lists: [Text]) -> Pond {
  claim if succeeds { last parse returned start and result == starting_pond(start) }
  claim succeeds or not (last parse returned _) or starting_pond failed
  claim if lists.is_empty() { succeeds and result == starting_pond() }

  start = parse(lists.flat_map(list => items_of(list)))
  starting_pond(start) catch clash { fail BadStart.clash(clash) }
}
