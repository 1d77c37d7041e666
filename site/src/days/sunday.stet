// Sunday's puzzles are made up from a seed. A railway is built in secret, and then given only
// orders that it can deliver, so there's always an answer.
import random { Rng }
import ../rules/grid { Place }
import ../rules/network { Hours, Track, tracks_through }
import ../rules/plan { Budget, Plan, Sketch }
import ../rules/puzzle { Order, Puzzle }
import ../rules/stops { place_of }
import ./wilds

const spare_rail = 3

// On this board, none of these orders' parcels is refused.
spec fn delivers(board: Plan, orders: List<Order>) -> Bool {
  puzzle = Puzzle { title: "", story: "", orders, start: board, answer: Sketch {} }
  if puzzle.book(board) returns timetable { timetable.refused.is_empty() }
}

// On this board, at least one is.
spec fn falls_short(board: Plan, orders: List<Order>) -> Bool {
  puzzle = Puzzle { title: "", story: "", orders, start: board, answer: Sketch {} }
  if puzzle.book(board) returns timetable { not timetable.refused.is_empty() }
}

pub fn new(seed: u32) -> Puzzle {
  claim delivers(result.start.rebuilt(result.answer), result.orders)
  claim falls_short(result.start, result.orders)

  var rng = random.new(seed)
  loop {
    secret = build_railway(edit rng) else continue
    var puzzle = Puzzle {
      title: "Sunday Special No. {Int(seed) + 1}",
      story: "Nobody planned this country, and there are as many more as you like. Each has an answer.",
      orders: [],
      start: secret,
      answer: secret.sketch(),
    }

    take_orders(edit puzzle, edit rng)
    if puzzle.orders.size < 3 { continue }

    start = head_start(puzzle)
    if puzzle.book(start).refused.is_empty() { continue }
    proof plan.sketches_come_back(puzzle.start, start)
    return Puzzle { ..puzzle, start }
  }
}

// Joins each site to the nearest track so far. It's none if the thickets have cut one off.
fn build_railway(edit rng: Rng) -> Plan? {
  country = wilds.invent(edit rng)
  sites = country.sites()
  var reached: List<Place> = [sites[0]], tracks = List<Track>()
  for site in sites {
    way = try country.way(site, try reached.min_by(place => grid.distance(place, site)))
    tracks += tracks_through(way)
    reached += way
  }

  hours = country.bores.map(_ => Hours(rng.between(4, 9)))
  Plan(country, Budget { rail: tracks.size + spare_rail, hours: hours.sum() })
    .rebuilt(Sketch { tracks, hours })
}

// Each village offers an order, and eases its deadline until it fits, but never so far that it
// could be met without a tunnel.
fn take_orders(edit puzzle: Puzzle, edit rng: Rng) {
  proved require puzzle.orders.is_empty()
  claim identical(puzzle, Puzzle { ..old puzzle, orders: puzzle.orders })
  claim puzzle.orders.is_empty() or delivers(puzzle.start, puzzle.orders)

  var villages = puzzle.start.country.villages.map(village => village.name)
  rng.shuffle(edit villages)
  for i, from in villages {
    (ends, from_hour) = ("{from} {villages[(i + 1) % villages.size]}", rng.between(7, 10))
    for hours in [rng.between(-4, -2), rng.between(-1, 0)] {
      puzzle.orders.push(Order(puzzle.start.country, ends, 12, from_hour, gap: 4, hours: hours))
      if puzzle.book(puzzle.start).refused.is_empty() { break }
      _ = puzzle.orders.pop()
    }
  }
}

// The player is given the track of the shortest ride, and just one tunnel's hours.
fn head_start(puzzle: Puzzle) -> Plan {
  claim identical(result.country, puzzle.start.country) and result.budget == puzzle.start.budget

  secret = puzzle.start
  shortest =
    puzzle.book(secret).bookings.min_by(booking => booking.ride.size) else panic("no orders")
  visited = shortest.ride.map(place_of)
  tunnel =
    secret.country.bores.find_where(bore => visited.has(bore.mouth) and visited.has(bore.exit))
  secret.rebuilt(Sketch {
    tracks: secret.tracks.filter(track => visited.has(track.low) and visited.has(track.high)),
    hours: List.filled_by(secret.hours.size, i => if tunnel == i { secret.hours[i] } else { 0 }),
  })
}
