// How an order fared, and why, if any of it was refused.
import ./day { Tick, last_tick }
import ./network { Network }
import ./search
import ./stops { Atlas, Stop, place_of, tick_of }
import ./timetable { Parcel, Timetable }

// `late` has the ticks by which the parcel would be late, even with the railway to itself.
pub type Trouble = fully_booked | late(ticks: Size) | no_way

// `trouble` is what stopped the first parcel that was refused.
pub data Verdict { booked: Size, trouble: Trouble? }

// With the railway to itself, the parcel could be where it's going by this tick.
pub spec fn could_arrive(network: Network, parcel: Parcel, deadline: Int) -> Bool {
  any ride: List<Stop> {
    ride.size > 0
      and place_of(ride[0]) == parcel.from
      and tick_of(ride[0]) == parcel.sent
      and place_of(ride[ride.size - 1]) == parcel.to
      and tick_of(ride[ride.size - 1]) <= deadline
      and every i in 1..ride.size { network.allows(ride[i - 1], ride[i]) }
  }
}

// What each reason tells the player. Just one of them is true of any parcel.
pub spec fn Trouble.is_true_of(self, network: Network, parcel: Parcel) -> Bool {
  match self {
    :no_way => not could_arrive(network, parcel, last_tick)
    :late(ticks) => ticks > 0
      and could_arrive(network, parcel, parcel.due + ticks)
      and not could_arrive(network, parcel, parcel.due + ticks - 1)
    :fully_booked => could_arrive(network, parcel, parcel.due)
  }
}

pub fn judge(timetable: Timetable, order_count: Size) -> List<Verdict> {
  claim result.size == order_count
  claim every order, verdict in result {
    verdict.booked == timetable.bookings.count(booking => booking.parcel.order == order)
  }

  // An order is given a reason just when some of it is refused, and that reason is true.
  claim every order, verdict in result {
    match timetable.refused.first_where(parcel => parcel.order == order) {
      none => verdict.trouble is none
      some(parcel) =>
        verdict.trouble is some(trouble) and trouble.is_true_of(timetable.network, parcel)
    }
  }

  empty_railway = EmptyRailway { network: timetable.network, atlas: timetable.network.atlas() }
  List.filled_by(order_count, order => Verdict {
    booked: timetable.bookings.count(booking => booking.parcel.order == order),
    trouble: timetable.refused
      .first_where(parcel => parcel.order == order)
      .map(parcel => empty_railway.diagnose(parcel)),
  })
}

// What stopped one refused parcel, whether or not it was its order's first.
pub fn trouble_of(network: Network, parcel: Parcel) -> Trouble {
  claim result.is_true_of(network, parcel)

  EmptyRailway { network, atlas: network.atlas() }.diagnose(parcel)
}

// A network, with its atlas before anything is booked.
type EmptyRailway { network: Network, atlas: Atlas }
  claim every from: Stop {
    every to: Stop { @atlas[from].has(to) == @network.allows(from, to) }
  }

fn EmptyRailway.diagnose(self, parcel: Parcel) -> Trouble {
  claim result.is_true_of(@network, parcel)

  arrival = @earliest_arrival(parcel) else return :no_way
  if arrival > parcel.due { :late(arrival - parcel.due) } else { :fully_booked }
}

// Halves the range of deadlines until just the tightest one that can be met is left.
fn EmptyRailway.earliest_arrival(self, parcel: Parcel) -> Tick? {
  claim every deadline: Int {
    could_arrive(@network, parcel, deadline) == (result is some(tick) and tick <= deadline)
  }

  var low = 0, best = try @arrival_by(parcel, last_tick)
  while low < best {
    // The earliest arrival is somewhere from `low` to `best`.
    invariant could_arrive(@network, parcel, best) and not could_arrive(@network, parcel, low - 1)

    middle = (low + best) / 2
    if @arrival_by(parcel, middle) is some(tick) { best = tick } else { low = middle + 1 }
  }

  best
}

fn EmptyRailway.arrival_by(self, parcel: Parcel, deadline: Int) -> Tick? {
  claim if result is some(tick) { tick <= deadline and could_arrive(@network, parcel, tick) }
  claim if result is none { not could_arrive(@network, parcel, deadline) }

  ride = try search.shortest_path(
    @atlas,
    parcel.start(),
    stop => place_of(stop) == parcel.to and tick_of(stop) <= deadline,
  )
  tick_of(try ride.last())
}
