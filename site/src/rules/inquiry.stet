// Why one parcel was refused. This only reads the timetable, so asking can change nothing.
import ./clashes { least_clashing_path }
import ./day { last_tick }
import ./grid { Place, place_count }
import ./network { Network }
import ./search
import ./stops { Stop, place_of, stop_at, tick_of }
import ./timetable { Booking, Parcel, Timetable, ahead_of, is_booked, is_ride, takes_room }
import ./verdict { could_arrive }

// The ride that a parcel would have had. `holders` has an entry for each step. Where that's a
// clash, it's the position in the timetable of the booking that got there first.
pub data Ghost { booking: Booking, holders: List<Size?> }
  where holders.size == booking.ride.size - 1

// `no_way` has the places that the parcel could reach.
pub type Finding = fully_booked(Ghost) | late(Ghost) | no_way(List<Place>)

pub data Inquiry { parcel: Parcel, finding: Finding }

pub fn Inquiry.ghost(self) -> Ghost? {
  if @finding is :fully_booked(ghost) | :late(ghost) { ghost } else { none }
}

pub fn inquire(timetable: Timetable, parcel: Parcel) -> Inquiry {
  require timetable.refused.has(parcel)

  network = timetable.network
  finding: Finding = match verdict.trouble_of(network, parcel) {
    :no_room => :fully_booked(clashing_ghost(timetable, parcel))
    :too_slow(ticks) => :late(late_ghost(network, parcel, parcel.due + ticks))
    :no_way => :no_way(places_in_reach(network, parcel))
  }

  Inquiry { parcel, finding }
}

fn clashing_ghost(timetable: Timetable, parcel: Parcel) -> Ghost {
  free = timetable.room_for(parcel)
  ride = least_clashing_path(
    timetable.network.atlas(),
    free,
    parcel.start(),
    stop => parcel.is_delivered_at(stop),
  ) else panic("an empty railway would be on time")

  booking = Booking { parcel, ride }
  holders: List<Size?> = booking.steps().map(((from, to)) => {
    if free[from].has(to) { return none }
    timetable.bookings.find_where(other => other.steps().has((from, to)))
  })

  Ghost { booking, holders }
}

fn late_ghost(network: Network, parcel: Parcel, arrival: Int) -> Ghost {
  ride = search.shortest_path(
    network.atlas(),
    parcel.start(),
    stop => place_of(stop) == parcel.to and tick_of(stop) <= arrival,
  ) else panic("an empty railway would be there by then")

  Ghost { booking: Booking { parcel, ride }, holders: List.filled(ride.size - 1, none) }
}

fn places_in_reach(network: Network, parcel: Parcel) -> List<Place> {
  reached = search.reachable(network.atlas(), parcel.start())
  List
    .filled_by(place_count, place => Place(place))
    .filter(place => any tick in 0..=last_tick { reached[stop_at(place, tick)] })
}

// One booking holds every step of a ghost's ride from `first` until just before `end`.
pub data HoldUp { first: Size, end: Size, holder: Size } where first < end

pub fn Ghost.hold_ups(self) -> List<HoldUp> {
  var found = List<HoldUp>()
  for step, held in @holders {
    holder = held else continue
    if found.last() is some(last) and last.end == step and last.holder == holder {
      found[found.size - 1].end = step + 1
    } else {
      found.push(HoldUp { first: step, end: step + 1, holder })
    }
  }

  found
}

// The steps that are clashes.
pub fn Ghost.clashes(self) -> List<(Stop, Stop)> {
  steps = @booking.steps()
  @hold_ups().flat_map(one => steps[one.first..one.end].list())
}
