// Why one parcel was refused, if it still is. This only reads the timetable, so asking can change
// nothing.
import ./clashes { clashes_on, least_clashing_path, opens }
import ./day { last_tick }
import ./grid { Place }
import ./network { Network }
import ./search { is_path }
import ./stops { Stop, place_of, stop_count, tick_of }
import ./timetable {
  Booking, Parcel, Timetable, ahead_of, goes_before, is_booked, is_ride, takes_room,
}
import ./verdict { could_arrive }

// The ride that a parcel would have had. `holders` has an entry for each step. Where that's a
// clash, it's the position in the timetable of the booking that got there first.
pub data Ghost { booking: Booking, holders: List<Size?> }
  where holders.size == booking.ride.size - 1

// A parcel's `verdict.Trouble`, with what shows it: a ghost, or the places that the parcel could
// reach. It's `on_time` once the player has built a railway that has room for it.
pub type Finding = fully_booked(Ghost) | late(Ghost) | no_way(List<Place>) | on_time(Booking)

pub data Inquiry { parcel: Parcel, finding: Finding }

pub fn Inquiry.ghost(self) -> Ghost? {
  if @finding is :fully_booked(ghost) | :late(ghost) { ghost } else { none }
}

// The ride that there is to follow, whether it's the ghost's or the parcel's own.
pub fn Inquiry.ride(self) -> Booking? {
  if @finding is :on_time(booking) { booking } else { @ghost()?.booking }
}

// How many of the ride's steps were already booked when the parcel's turn came.
spec fn clash_count(timetable: Timetable, parcel: Parcel, ride: [Stop]) -> Int {
  ahead = ahead_of(parcel, timetable.bookings)
  range_list(1, ride.size).count(i => is_booked(ahead, ride[i - 1], ride[i]))
}

// With these steps freed, the parcel could have been booked on this ride.
spec fn lets_through(
  timetable: Timetable,
  parcel: Parcel,
  freed: [(Stop, Stop)],
  ride: [Stop],
) -> Bool {
  ahead = ahead_of(parcel, timetable.bookings)
  is_ride(timetable.network, parcel, ride) and every i in 1..ride.size {
    not is_booked(ahead, ride[i - 1], ride[i]) or freed.has((ride[i - 1], ride[i]))
  }
}

// Each holder had its turn first, and really takes that step. Every other step was free.
spec fn Ghost.names_true_holders(self, timetable: Timetable) -> Bool {
  (parcel, ride, bookings) = (@booking.parcel, @booking.ride, timetable.bookings)
  every i, held in @holders {
    match held {
      none => not is_booked(ahead_of(parcel, bookings), ride[i], ride[i + 1])
      some(holder) => holder < bookings.size
        and not goes_before(parcel, bookings[holder].parcel)
        and takes_room(bookings[holder].ride, ride[i], ride[i + 1])
    }
  }
}

// It's on time, with the fewest clashes and then the fewest steps.
spec fn Ghost.clashes_least(self, timetable: Timetable) -> Bool {
  (parcel, ride) = (@booking.parcel, @booking.ride)
  is_ride(timetable.network, parcel, ride) and every other: List<Stop> {
    if is_ride(timetable.network, parcel, other) {
      (clash_count(timetable, parcel, ride), ride.size)
        <= (clash_count(timetable, parcel, other), other.size)
    }
  }
}

// Freeing fewer steps than it has clashes, whichever they were, would let no ride through.
spec fn Ghost.needs_each_clash(self, timetable: Timetable) -> Bool {
  every freed: List<(Stop, Stop)> {
    every other: List<Stop> {
      if lets_through(timetable, @booking.parcel, freed, other) {
        clash_count(timetable, @booking.parcel, @booking.ride) <= freed.size
      }
    }
  }
}

// The railway allows the parcel this ride, which ends at that place at any time of day.
spec fn leads_to(network: Network, parcel: Parcel, ride: [Stop], place: Place) -> Bool {
  is_ride(network, Parcel { ..parcel, to: place, due: last_tick }, ride)
}

// On an empty railway, it arrives earliest and then has the fewest steps.
spec fn Ghost.arrives_earliest(self, network: Network) -> Bool {
  (parcel, ride) = (@booking.parcel, @booking.ride)
  leads_to(network, parcel, ride, parcel.to) and every other: List<Stop> {
    if leads_to(network, parcel, other, parcel.to) {
      (@booking.arrival(), ride.size) <= (tick_of(other[other.size - 1]), other.size)
    }
  }
}

spec fn are_in_reach(network: Network, parcel: Parcel, places: [Place]) -> Bool {
  every place: Place {
    places.has(place) == any ride: List<Stop> { leads_to(network, parcel, ride, place) }
  }
}

pub fn inquire(timetable: Timetable, parcel: Parcel) -> Inquiry {
  require timetable.refused.has(parcel) or timetable.bookings.any(one => one.parcel == parcel)
  claim result.parcel == parcel
  claim if result.ride() is some(booking) { booking.parcel == parcel }

  // A parcel that's left behind is never called on time, and one that's booked has no ghost.
  claim (result.finding is :on_time(_)) == not timetable.refused.has(parcel)
  claim if result.finding is :on_time(booking) {
    timetable.bookings.has(booking) and is_ride(timetable.network, parcel, booking.ride)
  }

  claim if result.finding is :fully_booked(ghost) {
    ghost.booking.parcel == parcel
      and ghost.names_true_holders(timetable)
      and ghost.clashes_least(timetable)
      and ghost.needs_each_clash(timetable)
      and any held in ghost.holders { held is not none }
  }

  claim if result.finding is :late(ghost) {
    ghost.booking.parcel == parcel
      and ghost.arrives_earliest(timetable.network)
      and ghost.booking.arrival() > parcel.due
      and every held in ghost.holders { held is none }
  }

  claim if result.finding is :no_way(places) {
    are_in_reach(timetable.network, parcel, places) and not places.has(parcel.to)
  }

  if not timetable.refused.has(parcel) {
    booking = timetable.bookings.first_where(one => one.parcel == parcel) else panic("it's booked")
    return Inquiry { parcel, finding: :on_time(booking) }
  }

  network = timetable.network
  finding: Finding = match verdict.trouble_of(network, parcel) {
    :fully_booked => :fully_booked(clashing_ghost(timetable, parcel))
    :late(ticks) => :late(late_ghost(network, parcel, parcel.due + ticks))
    :no_way => :no_way(places_in_reach(network, parcel))
  }

  Inquiry { parcel, finding }
}

fn clashing_ghost(timetable: Timetable, parcel: Parcel) -> Ghost {
  claim result.booking.parcel == parcel and result.names_true_holders(timetable)
  claim result.clashes_least(timetable) and result.needs_each_clash(timetable)

  (atlas, free) = (timetable.network.atlas(), timetable.room_for(parcel))
  ride = least_clashing_path(atlas, free, parcel.start(), stop => parcel.is_delivered_at(stop))
    else panic("an empty railway would be on time")

  prove every other: List<Stop> {
    if is_ride(timetable.network, parcel, other) {
      is_path(atlas, parcel.start(), other)
        and clashes_on(free, other) == clash_count(timetable, parcel, other)
    }
  }

  prove every freed: List<(Stop, Stop)> {
    every other: List<Stop> {
      if lets_through(timetable, parcel, freed, other) { opens(free, freed, other) }
    }
  }

  holders = List.filled_by(ride.size - 1, i => timetable.holder_for(parcel, ride[i], ride[i + 1]))
  Ghost { booking: Booking { parcel, ride }, holders }
}

fn late_ghost(network: Network, parcel: Parcel, arrival: Int) -> Ghost {
  proved require not could_arrive(network, parcel, arrival - 1)
  claim result.booking.parcel == parcel and result.booking.arrival() == arrival
  claim result.arrives_earliest(network) and every held in result.holders { held is none }

  ride = search.shortest_path(
    network.atlas(),
    parcel.start(),
    stop => place_of(stop) == parcel.to and tick_of(stop) <= arrival,
  ) else panic("an empty railway would be there by then")

  Ghost { booking: Booking { parcel, ride }, holders: List.filled(ride.size - 1, none) }
}

fn places_in_reach(network: Network, parcel: Parcel) -> List<Place> {
  claim are_in_reach(network, parcel, result)

  atlas = network.atlas()
  reached = search.reachable(atlas, parcel.start())
  prove every ride: List<Stop> {
    every place: Place {
      leads_to(network, parcel, ride, place)
        == (is_path(atlas, parcel.start(), ride) and place_of(ride[ride.size - 1]) == place)
    }
  }

  var places = List<Place>()
  for stop in 0..stop_count {
    invariant every place in places {
      any ride: List<Stop> { leads_to(network, parcel, ride, place) }
    }

    invariant every done in 0..stop { not reached[done] or places.has(place_of(done)) }

    if reached[stop] and not places.has(place_of(stop)) { places.push(place_of(stop)) }
  }

  places
}

// One booking holds every step of a ghost's ride from `first` until just before `end`.
pub data HoldUp { first: Size, end: Size, holder: Size } where first < end

pub fn Ghost.hold_ups(self) -> List<HoldUp> {
  // Each is a whole run of steps with one holder, they come in order, and no clash is left out.
  claim every one in result {
    one.end <= @holders.size
      and (every step in one.first..one.end { @holders[step] == one.holder })
      and (one.first == 0 or @holders[one.first - 1] != one.holder)
      and (one.end == @holders.size or @holders[one.end] != one.holder)
  }

  claim every i in 1..result.size { result[i - 1].end <= result[i].first }
  claim every step, held in @holders {
    held is none or any one in result { one.first <= step < one.end }
  }

  var found = List<HoldUp>()
  for step, held in @holders {
    holder = held else continue
    if found.last() is some(last) and last.end == step and last.holder == holder {
      found[found.size - 1].end = step + 1
    } else {
      found.push(HoldUp { first: step, end: step + 1, holder })
    }
  }

  found
}

// The steps that are clashes.
pub fn Ghost.clashes(self) -> List<(Stop, Stop)> {
  claim result.size == @holders.count(held => held is not none)
  claim every i, held in @holders {
    held is none or result.has((@booking.ride[i], @booking.ride[i + 1]))
  }

  var found = List<(Stop, Stop)>()
  for i, held in @holders {
    if held is not none { found.push((@booking.ride[i], @booking.ride[i + 1])) }
  }

  found
}

// Freeing just a ghost's clashes would have let its parcel through, and no fewer steps would.
pub proof fn clashes_are_just_enough(timetable: Timetable, parcel: Parcel, ghost: Ghost) {
  require timetable.refused.has(parcel)
  require inquire(timetable, parcel).finding == :fully_booked(ghost)
  claim lets_through(timetable, parcel, ghost.clashes(), ghost.booking.ride)
  claim every freed: List<(Stop, Stop)> {
    every other: List<Stop> {
      if lets_through(timetable, parcel, freed, other) { ghost.clashes().size <= freed.size }
    }
  }

  prove ghost.holders.count(held => held is not none)
    == clash_count(timetable, parcel, ghost.booking.ride)
}
