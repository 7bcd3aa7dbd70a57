// Reads the list that follows --start.
import ./command
import ./pond { Clash, Farmer, Pond, Start }

// Why a list can't be used.
pub type BadStart = empty | bad_item(Text) | named_twice(Farmer) | clash(Clash)

fn items_of(list: Str) -> List<Text> {
  text = command.without_spaces(list)
  if text.is_empty() { fail BadStart.empty }
  text.split(',').map(item => copy item)
}

spec fn is_read_from(start: Start, items: [Text]) -> Bool {
  (every item in items {
    command.parse_move(item) is some((some(farmer), square)) and start.get(farmer) == square
  })
    and every farmer, _ in start {
      any item in items {
        command.parse_move(item) is some((named, _)) and named == farmer
      }
    }
}

fn parse(items: [Text]) -> Start {
  // Each item's farmer gets that item's square, and no other farmer gets one.
  claim if succeeds { is_read_from(result, items) }

  var start = Start()
  for at, item in items {
    invariant is_read_from(start, items[..at])

    some((some(farmer), square)) = command.parse_move(item) else fail BadStart.bad_item(item)
    if start.has(farmer) { fail BadStart.named_twice(farmer) }
    start[farmer] = square
  }

  start
}

// The pond that a game begins with. There's a list for each time that --start was given.
pub fn first_pond(lists: [Text]) -> Pond {
  claim if succeeds { last parse returned start and result == Pond.new(start) }
  claim succeeds or not (last parse returned _) or Pond.new failed
  claim if lists.is_empty() { succeeds and result == Pond.new() }

  start = parse(lists.flat_map(list => items_of(list)))
  Pond.new(start) catch clash { fail BadStart.clash(clash) }
}
