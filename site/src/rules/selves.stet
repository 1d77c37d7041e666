// One parcel can be in several places at once. Each of those is one of its selves.
import ./day { Tick }
import ./stops { Stop, tick_of }
import ./timetable { Booking, Timetable }

// A self that's `riding` is on its way from that stop of its ride to the next.
pub type Whereabouts = unsent | riding(step: Size) | delivered

spec fn never_skips_ahead(ride: [Stop]) -> Bool {
  every i in 1..ride.size { tick_of(ride[i]) <= tick_of(ride[i - 1]) + 1 }
}

// How many times, in its first `stops` stops, a parcel has left a tunnel that it has yet to enter.
spec fn entries_owed(ride: [Stop], stops: Int, tick: Tick) -> Int {
  range_list(1, stops).count(i => tick_of(ride[i]) <= tick < tick_of(ride[i - 1]))
}

// Whether the clock has reached the start of that part of the parcel's life, and not yet its end.
pub spec fn Whereabouts.is_current(self, booking: Booking, tick: Tick) -> Bool {
  ride = booking.ride
  match self {
    :unsent => tick < booking.parcel.sent
    :riding(step) => step + 1 < ride.size and tick_of(ride[step]) <= tick < tick_of(ride[step + 1])
    :delivered => tick_of(ride[ride.size - 1]) <= tick
  }
}

// How many steps of its ride that self has behind it. It's -1 before the ride begins.
spec fn Whereabouts.age(self, booking: Booking) -> Int {
  match self {
    :unsent => -1
    :riding(step) => step
    :delivered => booking.ride.size - 1
  }
}

spec fn is_youngest_first(booking: Booking, selves: [Whereabouts]) -> Bool {
  every j in 0..selves.size {
    every i in 0..j { selves[i].age(booking) < selves[j].age(booking) }
  }
}

// Every booking in a timetable is like this.
spec fn is_sound(booking: Booking) -> Bool {
  never_skips_ahead(booking.ride) and tick_of(booking.ride[0]) == booking.parcel.sent
}

// Everywhere that the parcel is during a tick, from its youngest self to its oldest.
pub fn selves_at(booking: Booking, tick: Tick) -> List<Whereabouts> {
  claim if never_skips_ahead(booking.ride) {
    result.size == 1 + entries_owed(booking.ride, booking.ride.size, tick)
  }

  claim if is_sound(booking) {
    every one: Whereabouts { result.has(one) == one.is_current(booking, tick) }
  }

  claim is_youngest_first(booking, result)

  ride = booking.ride
  var selves = List<Whereabouts>()
  if tick < tick_of(ride[0]) { selves.push(:unsent) }
  for i in 1..ride.size {
    invariant if never_skips_ahead(ride) {
      selves.size == Int(tick < tick_of(ride[i - 1])) + entries_owed(ride, i, tick)
    }

    invariant if is_sound(booking) {
      every one: Whereabouts {
        selves.has(one) == (one.is_current(booking, tick) and one.age(booking) < i - 1)
      }
    }

    if tick_of(ride[i - 1]) == tick and tick_of(ride[i]) > tick { selves.push(:riding(i - 1)) }
  }

  if tick >= tick_of(ride[ride.size - 1]) { selves.push(:delivered) }
  selves
}

// A booked parcel never vanishes, and each double that it has will be paid for by entering a
// tunnel.
pub proof fn doubles_are_owed(timetable: Timetable, booking: Booking, tick: Tick) {
  require timetable.bookings.has(booking)
  claim selves_at(booking, tick).size == 1 + entries_owed(booking.ride, booking.ride.size, tick)
  claim every one: Whereabouts {
    selves_at(booking, tick).has(one) == one.is_current(booking, tick)
  }
}
