import ../days/week { Weekday }

fn solved_traffic(day: Weekday) -> Traffic {
  puzzle = week.puzzle_for(day)
  plan = puzzle.start.rebuilt(puzzle.answer)
  Traffic(plan, puzzle.book(plan))
}

test "no acorn jumps, except through a tunnel" {
  traffic = solved_traffic(Weekday.all[each(0..Weekday.all.size)])
  for trip in traffic.trips {
    ride = trip.booking.ride
    for i, stop in ride {
      if is_passage(ride[max(i - 1, 0)], stop) or is_passage(stop, ride.get(i + 1) else stop) {
        continue
      }

      time = F32(tick_of(stop))
      arriving = traffic.locate(trip, if i == 0 { :unsent } else { :riding(i - 1) }, time)
      leaving = traffic.locate(trip, if i == ride.size - 1 { :delivered } else { :riding(i) }, time)
      expect (arriving.at - leaving.at).length() < 0.001
      expect (leaving.at - center_of(place_of(stop))).length() < 0.8
    }
  }
}

test "no two acorns share a spot in a pile" {
  traffic = solved_traffic(:monday)
  spots = traffic.trips.map(trip => trip.on_shelf) + traffic.trips.map(trip => trip.in_basket)
  for i, spot in spots {
    expect spots[..i].all(other => (other - spot).length() > 0.1)
  }
}
