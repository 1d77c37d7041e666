import random
import ../days/week { Weekday }
import ./network { Hours, Network, Track, Tunnel }

test "each kind of trouble is told apart" {
  network = Network {
    stations: [0, 3, 9],
    tracks: [Track.between(0, 1), Track.between(2, 3)],
    tunnels: [Tunnel { mouth: 1, exit: 2, hours: 2 }],
  }

  timetable = Timetable(network, [
    Parcel { from: 0, to: 3, sent: 40, due: 34, order: 0 },
    Parcel { from: 0, to: 3, sent: 40, due: 34, order: 1 },
    Parcel { from: 0, to: 3, sent: 40, due: 29, order: 2 },
    Parcel { from: 0, to: 9, sent: 40, due: 96, order: 3 },
  ])

  expect judge(timetable, 4) == [
    Verdict { booked: 1, trouble: none },
    Verdict { booked: 0, trouble: :fully_booked },
    Verdict { booked: 0, trouble: :late(5) },
    Verdict { booked: 0, trouble: :no_way },
  ]
}

// A line from a station at place 0 to one at place 4. A tunnel leads from 3 back to 1.
fn judge_loop_line(hours: Hours, parcels: [Parcel]) -> Verdict {
  network = Network {
    stations: [0, 4],
    tracks: List.filled_by(4, i => Track.between(i, i + 1)),
    tunnels: [Tunnel { mouth: 3, exit: 1, hours }],
  }

  judge(Timetable(network, parcels), 1)[0]
}

fn trouble_alone(hours: Hours, sent: Tick, due: Tick) -> Trouble? {
  judge_loop_line(hours, [Parcel { from: 0, to: 4, sent, due }]).trouble
}

test trouble_alone {
  0, 40, 44 => none
  0, 40, 43 => :late(1)

  // The last parcel that can get there at all arrives on the stroke of midnight.
  0, 92, 0  => :late(96)
  0, 93, 96 => :no_way

  // However often it goes around, it can't come out before midnight, and then has three pieces to
  // go.
  1, 40, 3  => none
  1, 40, 0  => :late(3)

  // It would have to wait until 23:15, and then the tunnel takes it back the whole day.
  24, 40, 3 => none
}

test "an order's reason is that of the first of its parcels to be refused" {
  (late, stranded) =
    (Parcel { from: 0, to: 4, sent: 40, due: 42 }, Parcel { from: 0, to: 4, sent: 95, due: 96 })
  on_time = Parcel { from: 0, to: 4, sent: 10, due: 14 }
  expect judge_loop_line(0, [stranded, on_time, late]) == Verdict { booked: 1, trouble: :late(2) }
}

fn is_booked_alone(network: Network, parcel: Parcel, due: Tick) -> Bool {
  Timetable(network, [Parcel { ..parcel, due }]).refused.is_empty()
}

test "on a nearly finished board, each reason is borne out by booking its parcel alone" (
  weekday: Weekday,
  seed: u32,
) {
  set_time_limit(120s)
  puzzle = week.puzzle_for(weekday, seed)
  var plan = puzzle.start.rebuilt(puzzle.answer), rng = random.new(seed)
  for track in rng.sample(plan.tracks, rng.below(2)) { plan.lift(track) }
  for bore, hours in puzzle.answer.hours { plan.set_hours(bore, rng.between(0, hours)) }

  timetable = puzzle.book(plan)
  network = timetable.network
  for order, verdict in judge(timetable, puzzle.orders.size) {
    refused = timetable.refused.filter(parcel => parcel.order == order)
    expect verdict.booked + refused.size == puzzle.orders[order].count
    expect (verdict.trouble is none) == refused.is_empty()
    parcel = refused.min_by(one => one.sent) else continue
    match verdict.trouble else continue {
      :no_way => expect not is_booked_alone(network, parcel, last_tick)
      :fully_booked => expect is_booked_alone(network, parcel, parcel.due)
      :late(ticks) => {
        expect is_booked_alone(network, parcel, parcel.due + ticks)
        expect not is_booked_alone(network, parcel, parcel.due + ticks - 1)
      }
    }
  }
}
