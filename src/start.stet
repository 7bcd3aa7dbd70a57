// Reads the list that follows --start.
import ./command
import ./pond { Clash, Farmer, Pond, Start }

// Why a list can't be used.
pub type BadStart = empty | bad_item(Text) | named_twice(Farmer) | clash(Clash)

pub fn BadStart.message(self) -> LogLine {
  match self {
    :empty => "--start needs at least one farmer and square, as in 2e3,Xc4"
    :bad_item(item) => "--start has {item}, which isn't a farmer and a square of the pond"
    :named_twice(farmer) => "--start names {farmer.label} twice"
    :clash(:same_square(a, b, square)) =>
      "--start would have both {a.label} and {b.label} on {square.name()}"
    :clash(:rods_touch(a, b)) =>
      "--start would make the rods of {a.label} and {b.label} cross or touch"
  }
}

fn items_of(list: Str) -> List<Text> {
  text = command.without_spaces(list)
  if text.is_empty() { fail BadStart.empty }
  text.split(',').map(item => copy item)
}

fn parse(items: [Text]) -> Start {
  var start = Start()
  for item in items {
    some((some(farmer), square)) = command.parse_move(item) else fail BadStart.bad_item(item)
    if start.has(farmer) { fail BadStart.named_twice(farmer) }
    start[farmer] = square
  }

  start
}

// The pond that a game begins with. There's a list for each time that --start was given.
pub fn first_pond(lists: [Text]) -> Pond {
  start = parse(lists.flat_map(list => items_of(list)))
  Pond.new(start) catch clash { fail BadStart.clash(clash) }
}
