// How an order fared, and why, if any of it was refused.
import ./day { Tick, last_tick }
import ./search
import ./stops { Atlas, place_of, tick_of }
import ./timetable { Parcel, Timetable }

// `too_slow` has the ticks by which the parcel would be late, even with the railway to itself.
pub type Trouble = no_way | too_slow(ticks: Size) | no_room

// `trouble` is what stopped the first parcel that was refused.
pub data Verdict { booked: Size, trouble: Trouble? }

pub fn judge(timetable: Timetable, order_count: Size) -> List<Verdict> {
  empty_railway = timetable.network.atlas()
  List.filled_by(order_count, order => Verdict {
    booked: timetable.bookings.count(booking => booking.parcel.order == order),
    trouble: timetable.refused
      .first_where(parcel => parcel.order == order)
      .map(parcel => diagnose(empty_railway, parcel)),
  })
}

fn diagnose(empty_railway: Atlas, parcel: Parcel) -> Trouble {
  arrival = earliest_arrival(empty_railway, parcel) else return :no_way
  if arrival > parcel.due { :too_slow(arrival - parcel.due) } else { :no_room }
}

// Halves the range of deadlines until just the tightest one that can be met is left.
fn earliest_arrival(atlas: Atlas, parcel: Parcel) -> Tick? {
  var low = 0, best = try arrival_by(atlas, parcel, last_tick)
  while low < best {
    middle = (low + best) / 2
    if arrival_by(atlas, parcel, middle) is some(tick) { best = tick } else { low = middle + 1 }
  }

  best
}

fn arrival_by(atlas: Atlas, parcel: Parcel, deadline: Int) -> Tick? {
  ride = try search.shortest_path(
    atlas,
    parcel.start(),
    stop => place_of(stop) == parcel.to and tick_of(stop) <= deadline,
  )
  tick_of(try ride.last())
}
