import random
import ./country { Country }
import ./network { Hours, Track, Tunnel }
import ./plan { Budget, Plan }

// A straight line from a station at place 0 to one at place 4. A tunnel leads from 3 back to 1.
fn loop_line(hours: Hours) -> Network {
  Network {
    stations: [0, 4],
    tracks: List.filled_by(4, i => Track.between(i, i + 1)),
    tunnels: [Tunnel { mouth: 3, exit: 1, hours }],
  }
}

pub fn route(booking: Booking) -> List<(Int, Int)> {
  booking.ride.map(stop => (Int(place_of(stop)), Int(tick_of(stop))))
}

test "a parcel with time to spare leaves the tunnel alone" {
  timetable = Timetable(loop_line(1), [Parcel { from: 0, to: 4, sent: 40, due: 44 }])
  expect route(timetable.bookings[0]) == [(0, 40), (1, 41), (2, 42), (3, 43), (4, 44)]
}

test "a parcel goes through a tunnel as often as its deadline needs" {
  timetable = Timetable(loop_line(1), [Parcel { from: 0, to: 4, sent: 40, due: 40 }])
  expect route(timetable.bookings[0]).map(stop => stop.1)
    == [40, 41, 42, 43, 39, 40, 41, 37, 38, 39, 40]
}

test "a parcel that can't be on time is refused" {
  parcel = Parcel { from: 0, to: 4, sent: 40, due: 43 }
  timetable = Timetable(loop_line(0), [parcel])
  expect timetable.bookings.is_empty() and timetable.refused == [parcel]
}

test "evening freight that's due first keeps a morning parcel waiting" {
  morning = Parcel { from: 0, to: 4, sent: 30, due: 50 }
  evening = Parcel { from: 0, to: 4, sent: 68, due: 34 }
  timetable = Timetable(loop_line(10), [morning, evening])
  expect timetable.bookings.map(booking => booking.parcel) == [evening, morning]
  expect route(timetable.bookings[1]) == [(0, 30), (0, 31), (1, 32), (2, 33), (3, 34), (4, 35)]
}

test "of parcels with one deadline, the one that's listed first is booked first" {
  parcels: List<Parcel> = [
    Parcel { from: 0, to: 4, sent: 42, due: 50, order: 0 },
    Parcel { from: 0, to: 4, sent: 44, due: 50, order: 0 },
    Parcel { from: 0, to: 4, sent: 40, due: 50, order: 1 },
  ]

  expect Timetable(loop_line(0), parcels).bookings.map(booking => booking.parcel) == parcels
}

test "turns go by deadline, then by order, then by sending, however the parcels are listed" (
  seed: u32,
) {
  in_turn: List<Parcel> = [
    Parcel { from: 0, to: 4, sent: 45, due: 49, order: 2 },
    Parcel { from: 0, to: 4, sent: 42, due: 50, order: 0 },
    Parcel { from: 0, to: 4, sent: 44, due: 50, order: 0 },
    Parcel { from: 0, to: 4, sent: 40, due: 50, order: 1 },
    Parcel { from: 0, to: 4, sent: 10, due: 51, order: 0 },
  ]

  var listed = copy in_turn, rng = random.new(seed)
  rng.shuffle(edit listed)
  expect Timetable(loop_line(0), listed).bookings.map(booking => booking.parcel) == in_turn
}

test "of two parcels that need the one slot, the one that's due first has it" {
  (urgent, other) = (
    Parcel { from: 0, to: 4, sent: 40, due: 44, order: 1 },
    Parcel { from: 0, to: 4, sent: 40, due: 96, order: 0 },
  )

  // With no station to wait at, each has to leave at once.
  network = Network { ..loop_line(0), stations: [] }
  expect Timetable(network, [other, urgent]).refused == [other]
}

test "one parcel's doubles can fill a line that the next one needs" {
  parcels = List.filled_by(3, i => Parcel { from: 0, to: 4, sent: 40 + i, due: 30 + i })
  expect Timetable(loop_line(1), parcels).refused == [parcels[2]]
}

test "parcels pass each other on a track's two lines" {
  up = Parcel { from: 0, to: 4, sent: 10, due: 14 }
  down = Parcel { from: 4, to: 0, sent: 11, due: 15 }
  expect Timetable(loop_line(0), [up, down]).bookings.size == 2
}

test "a parcel sent as the day ends can still be delivered as it begins" {
  network = Network { stations: [], tracks: [], tunnels: [Tunnel { mouth: 0, exit: 1, hours: 24 }] }
  timetable = Timetable(network, [Parcel { from: 0, to: 1, sent: 96, due: 0 }])
  expect route(timetable.bookings[0]) == [(0, 96), (1, 0)]
}

// ## Small railways, against a plain model

type Spot = Int where 0 <= it < 4
type Early = Int where 0 <= it < 12
pub type Setting = Int where 0 <= it < 3
pub type Visit = (Int, Int)

pub fn plain_steps(network: Network, visit: Visit) -> List<Visit> {
  (place, tick) = visit
  var steps = List<Visit>()
  if network.stations.has(place) { steps.push((place, tick + 1)) }
  for track in network.tracks {
    if track.low == place { steps.push((Int(track.high), tick + 1)) }
    if track.high == place { steps.push((Int(track.low), tick + 1)) }
  }

  for tunnel in network.tunnels {
    if tunnel.mouth == place and tunnel.hours > 0 {
      steps.push((Int(tunnel.exit), tick - 4 * tunnel.hours))
    }
  }

  steps.filter(step => 0 <= step.1 <= 96)
}

// Keeps the set of everywhere that the parcel could have got to, until that stops growing.
fn fewest_steps(network: Network, parcel: Parcel, taken: Set<(Visit, Visit)>) -> Int? {
  var reached = Set<Visit>(), steps = 0
  reached.add((Int(parcel.from), Int(parcel.sent)))
  loop {
    if reached.any(visit => visit.0 == parcel.to and visit.1 <= parcel.due) { return steps }
    before = copy reached
    for visit in before {
      for next in plain_steps(network, visit) {
        if not taken.has((visit, next)) { reached.add(next) }
      }
    }

    if reached.size == before.size { return none }
    steps += 1
  }
}

// Calls out each deadline, each order and each time of sending, one after another.
fn plain_turns(parcels: [Parcel]) -> List<Parcel> {
  var turns = List<Parcel>()
  for due in 0..12 {
    for order in 0..3 {
      for sent in 0..12 {
        turns += parcels.filter(one => one.due == due and one.order == order and one.sent == sent)
      }
    }
  }

  turns
}

test "bookings agree with a plain model" (
  pairs: List<(Spot, Spot)>,
  settings: (Setting, Setting),
  orders: [(Spot, Spot, Early, Early, Setting); 8],
) {
  network = Network {
    stations: [0, 2],
    tracks: pairs.filter(((a, b)) => a != b).map(((a, b)) => Track.between(a, b)),
    tunnels: [
      Tunnel { mouth: 1, exit: 3, hours: settings.0 },
      Tunnel { mouth: 2, exit: 1, hours: settings.1 },
    ],
  }

  parcels = orders.map(((from, to, sent, due, order)) => Parcel { from, to, sent, due, order })
  timetable = Timetable(network, parcels)

  var taken = Set<(Visit, Visit)>(), booked = 0, refused = List<Parcel>()
  for parcel in plain_turns(parcels) {
    steps = fewest_steps(network, parcel, taken) else {
      refused.push(parcel)
      continue
    }

    booking = timetable.bookings[booked]
    booked += 1
    visits = route(booking)
    expect booking.parcel == parcel and visits.size - 1 == steps
    for i in 1..visits.size {
      expect plain_steps(network, visits[i - 1]).has(visits[i])
      expect not taken.has((visits[i - 1], visits[i]))
      if visits[i - 1].0 != visits[i].0 { taken.add((visits[i - 1], visits[i])) }
    }
  }

  expect timetable.bookings.size == booked and timetable.refused == refused
}

// ## Ties, on a patch of country that's built on in any order

pub type OnPatch = Int where 0 <= it < 12

// The patch is four places wide and three deep. Its villages and its tunnel are on its top row.
pub fn patch_place(index: OnPatch) -> Place { 41 + index / 4 * 20 + index % 4 }

// Lays all of the patch's pieces in a random order, and then lifts some and lays some again.
pub fn random_patch(seed: u32, hours: Hours) -> Network {
  country = Country(".".repeat(40) + ".A1Bx".pad_end(220, '.'))
  var plan = Plan(country, Budget { rail: 99, hours }), rng = random.new(seed)
  places = List.filled_by(12, index => patch_place(index))
  var pieces = places.flat_map(
    low => grid.neighbors(low)
      .filter(high => low < high and places.has(high))
      .map(high => Track.between(low, high))
  )

  rng.shuffle(edit pieces)
  for piece in pieces { plan.lay(piece) }
  for piece in rng.sample(pieces, 8) { plan.lift(piece) }
  for piece in rng.sample(pieces, 8) { plan.lay(piece) }
  plan.set_hours(0, hours)
  plan.network()
}

// A wait comes first, then east, south-west, south-east, north-west, north-east and west, and last
// a tunnel.
pub fn preference(from: Visit, to: Visit) -> Int {
  if to.1 < from.1 { return 7 }
  halves_east = (to.0 % 20 - from.0 % 20) * 2 + to.0 / 20 % 2 - from.0 / 20 % 2
  rows_south = to.0 / 20 - from.0 / 20
  ways = [(0, 0), (2, 0), (-1, 1), (1, 1), (-1, -1), (1, -1), (-2, 0)]
  ways.find((halves_east, rows_south)) else panic("that isn't a step")
}

// Whether the parcel could get from this visit to where it's going, on time, in just so many steps.
fn could_arrive(
  network: Network,
  parcel: Parcel,
  taken: Set<(Visit, Visit)>,
  from: Visit,
  steps: Int,
) -> Bool {
  var reached = Set.of([from])
  for _ in 0..steps {
    var onward = Set<Visit>()
    for visit in reached {
      for next in plain_steps(network, visit) {
        if not taken.has((visit, next)) { onward.add(next) }
      }
    }

    reached = onward
  }

  reached.any(visit => visit.0 == parcel.to and visit.1 <= parcel.due)
}

test "of rides that are equally short, a parcel takes the one that the fixed rule prefers" (
  seed: u32,
  hours: Setting,
  orders: [(OnPatch, OnPatch, Early, Early); 12],
) {
  network = random_patch(seed, hours)
  timetable = Timetable(network, orders.map(((from, to, sent, due)) => Parcel {
    from: patch_place(from),
    to: patch_place(to),
    sent,
    due,
  }))

  var taken = Set<(Visit, Visit)>()
  for booking in timetable.bookings {
    visits = route(booking)
    for i in 1..visits.size {
      (here, steps_left) = (visits[i - 1], visits.size - 1 - i)
      choices = plain_steps(network, here).filter(
        next => not taken.has((here, next))
          and could_arrive(network, booking.parcel, taken, next, steps_left)
      )

      expect choices.min_by(next => preference(here, next)) == visits[i]
      if here.0 != visits[i].0 { taken.add((here, visits[i])) }
    }
  }
}
