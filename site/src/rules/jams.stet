// Finds where and when a line is booked solid.
import ./day { Tick, ticks_per_hour }
import ./grid { Place }
import ./stops { place_of, tick_of }
import ./timetable { Booking, is_passage, is_wait }

// A parcel sets off along this line on every tick from `start` until just before `end`.
pub data Jam { from: Place, to: Place, start: Tick, end: Tick }

// Returns those that last for an hour or more.
pub fn find(bookings: [Booking]) -> List<Jam> {
  var jams = List<Jam>()
  for run in bookings.flat_map(runs_of).sorted_by(run => (run.from, run.to, run.start)) {
    if jams.last() is some(last)
        and (last.from, last.to, last.end) == (run.from, run.to, run.start) {
      jams[jams.size - 1].end = run.end
    } else {
      jams.push(run)
    }
  }

  jams.filter(jam => jam.end - jam.start >= ticks_per_hour)
}

fn runs_of(booking: Booking) -> List<Jam> {
  booking.steps()
    .filter(((from, to)) => not is_wait(from, to) and not is_passage(from, to))
    .map(((from, to)) => Jam {
      from: place_of(from),
      to: place_of(to),
      start: tick_of(from),
      end: tick_of(to),
    })
}
