import ../days/week { Weekday }
import ../rules/plan { Sketch }
import ./threads

fn solved_traffic(day: Weekday) -> Traffic {
  puzzle = week.puzzle_for(day)
  plan = puzzle.start.rebuilt(puzzle.answer)
  Traffic(plan, puzzle.book(plan))
}

test "no acorn jumps, except through a tunnel" {
  traffic = solved_traffic(Weekday.all[each(0..Weekday.all.size)])
  for trip in traffic.trips {
    ride = trip.booking.ride
    for i, stop in ride {
      if is_passage(ride[max(i - 1, 0)], stop) or is_passage(stop, ride.get(i + 1) else stop) {
        continue
      }

      time = F32(tick_of(stop))
      arriving = traffic.locate(trip, if i == 0 { :unsent } else { :riding(i - 1) }, time)
      leaving = traffic.locate(trip, if i == ride.size - 1 { :delivered } else { :riding(i) }, time)
      expect (arriving.at - leaving.at).length() < 0.001
      expect (leaving.at - center_of(place_of(stop))).length() < 0.8
    }
  }
}

test "no two acorns share a spot in a pile" {
  traffic = solved_traffic(:monday)
  spots = traffic.trips.map(trip => trip.on_shelf) + traffic.trips.map(trip => trip.in_basket)
  for i, spot in spots {
    expect spots[..i].all(other => (other - spot).length() > 0.1)
  }
}

// Where a parcel's selves should be in the middle of a tick, youngest first, and to within how far.
fn plain_spots(booking: Booking, tick: Int) -> List<(Vec2, F32)> {
  (parcel, ride) = (booking.parcel, booking.ride)
  var spots = List<(Vec2, F32)>()
  if tick < parcel.sent { spots.push((center_of(parcel.from) + vec2(-1.1, -0.7), 1.0)) }
  for i in 1..ride.size {
    (from, to) = (place_of(ride[i - 1]), place_of(ride[i]))
    if tick_of(ride[i - 1]) != tick or tick_of(ride[i]) != tick + 1 { continue }
    spots.push((center_of(from).mix(center_of(to), 0.5), if from == to { 0.75 } else { 0.4 }))
  }

  if tick >= booking.arrival() { spots.push((center_of(parcel.to) + vec2(1.1, -0.7), 1.0)) }
  spots
}

test "all day, each self has an acorn where it should be, and a thread to the next" {
  traffic = solved_traffic(Weekday.all[each(0..Weekday.all.size)])
  for tick in 0..last_tick {
    acorns = traffic.acorns(F32(tick) + 0.5)
    var pairs = List<(Vec2, Vec2)>()
    for i, trip in traffic.trips {
      (own, spots) = (acorns.filter(one => one.booking_index == i), plain_spots(trip.booking, tick))
      expect own.size == spots.size
      for k, (spot, reach) in spots {
        expect (own[k].at - spot).length() < reach
        expect own[k].size >= piled_size
          and own[k].color == colors.of_order(trip.booking.parcel.order)
        if k > 0 { pairs.push((own[k - 1].center(), own[k].center())) }
      }
    }

    expect threads.between_selves(acorns).map(thread => (thread.from, thread.to)) == pairs
  }
}

test "a refused parcel lies at its own village all day, and nowhere else" {
  puzzle = week.puzzle_for(:monday)
  traffic = Traffic(puzzle.start, puzzle.book(puzzle.start))
  strays = traffic.acorns(F32(each(0, 40, 96))).filter(acorn => acorn.booking_index is none)
  cobnuts_shelf = center_of(48) + vec2(-1.1, -0.7)
  expect strays.size == 14 and strays.all(acorn => (acorn.at - cobnuts_shelf).length() < 1)
}

test "every trip through a tunnel is shown once, in that tunnel's color" {
  traffic = solved_traffic(Weekday.all[each(0..Weekday.all.size)])
  var expected = List<Passage>()
  for trip in traffic.trips {
    ride = trip.booking.ride
    for i in 1..ride.size {
      for index, tunnel in traffic.network.tunnels {
        (entering, leaving) = (ride[i - 1], ride[i])
        if place_of(leaving) == tunnel.exit
            and tick_of(entering) - tick_of(leaving) == tunnel.hours * 4 {
          expected.push(Passage { entering, leaving, color: colors.of_tunnel(index) })
        }
      }
    }
  }

  expect not expected.is_empty() and traffic.passages == expected
}

test "each acorn on a shelf is picked for itself, whether it's booked or refused" {
  puzzle = week.puzzle_for(:wednesday)
  plan = puzzle.start.rebuilt(Sketch { ..puzzle.answer, hours: [11] })
  traffic = Traffic(plan, puzzle.book(plan))
  middle = vec2(0, -piled_size * 0.6)
  expect traffic.strays.size == 3
  for i, stray in traffic.strays {
    expect traffic.pick(stray.on_shelf + middle, 0) == :refused(i)
  }

  for i, trip in traffic.trips { expect traffic.pick(trip.on_shelf + middle, 0) == :booked(i) }
  expect traffic.pick(center_of(0), 0) is none
}
