// One parcel can be in several places at once. Each of those is one of its selves.
import ./day { Tick }
import ./stops { Stop, tick_of }
import ./timetable { Booking, Timetable }

// A self that's `riding` is on its way from that stop of its ride to the next.
pub type Whereabouts = unsent | riding(step: Size) | delivered

spec fn never_skips_ahead(ride: [Stop]) -> Bool {
  every i in 1..ride.size { tick_of(ride[i]) <= tick_of(ride[i - 1]) + 1 }
}

// How many times, in its first `stops` stops, a parcel has left a tunnel that it has yet to enter.
spec fn entries_owed(ride: [Stop], stops: Int, tick: Tick) -> Int {
  range_list(1, stops).count(i => tick_of(ride[i]) <= tick < tick_of(ride[i - 1]))
}

// Everywhere that the parcel is during a tick, from its youngest self to its oldest.
pub fn selves_at(booking: Booking, tick: Tick) -> List<Whereabouts> {
  claim if never_skips_ahead(booking.ride) {
    result.size == 1 + entries_owed(booking.ride, booking.ride.size, tick)
  }

  ride = booking.ride
  var selves = List<Whereabouts>()
  if tick < tick_of(ride[0]) { selves.push(:unsent) }
  for i in 1..ride.size {
    invariant if never_skips_ahead(ride) {
      selves.size == Int(tick < tick_of(ride[i - 1])) + entries_owed(ride, i, tick)
    }

    if tick_of(ride[i - 1]) == tick and tick_of(ride[i]) > tick { selves.push(:riding(i - 1)) }
  }

  if tick >= tick_of(ride[ride.size - 1]) { selves.push(:delivered) }
  selves
}

// A booked parcel never vanishes, and each double that it has will be paid for by entering a
// tunnel.
pub proof fn doubles_are_owed(timetable: Timetable, booking: Booking, tick: Tick) {
  require timetable.bookings.has(booking)
  claim selves_at(booking, tick).size == 1 + entries_owed(booking.ride, booking.ride.size, tick)
}
