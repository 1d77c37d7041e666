import ../days/week { Weekday }
import ./network { Network, Track }
import ./timetable { Parcel, Timetable }

test "five parcels at once jam a line, and three don't" {
  network = Network { stations: [0, 1], tracks: [Track.between(0, 1)], tunnels: [] }
  parcels = List.filled(5, Parcel { from: 0, to: 1, sent: 10, due: 96 })
    + List.filled(3, Parcel { from: 0, to: 1, sent: 16, due: 96 })
    + List.filled(3, Parcel { from: 1, to: 0, sent: 19, due: 96 })
  expect find(Timetable(network, parcels).bookings) == [Jam { from: 0, to: 1, start: 10, end: 15 }]
}

test "on each day, a line is jammed just while it's in use for four ticks or more on end" {
  puzzle = week.puzzle_for(Weekday.all[each(0..Weekday.all.size)])
  bookings = puzzle.book(puzzle.start.rebuilt(puzzle.answer)).bookings
  var used = Set<(Int, Int, Int)>()
  for booking in bookings {
    for i in 1..booking.ride.size {
      (from, to) = (booking.ride[i - 1], booking.ride[i])
      if place_of(from) != place_of(to) and tick_of(to) == tick_of(from) + 1 {
        used.add((place_of(from), place_of(to), tick_of(from)))
      }
    }
  }

  var solid = List<Jam>()
  for (from, to, start) in used {
    if used.has((from, to, start - 1)) { continue }
    var end = start
    while used.has((from, to, end)) { end += 1 }
    if end - start >= 4 { solid.push(Jam { from, to, start, end }) }
  }

  expect find(bookings) == solid.sorted_by(jam => (jam.from, jam.to, jam.start))
}
