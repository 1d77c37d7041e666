// Which moment of the finished day is on show, and how that moves.
import ./day { Tick, last_tick }
import ./inquiry { Inquiry }
import ./stops { tick_of }
import ./timetable { Booking }

const ticks_per_second = 1.8
const fast_pace = 4.0
const day_length = F64(last_tick)

pub table Heading | sign: F64 {
  backward        | -1.0
  paused          | 0.0
  forward         | 1.0
}

// `time` is in ticks, and has the fractions between them. While there's an `inquiry`, any tour is
// its ghost's.
pub type Playback {
  pub readonly time: F64,
  pub readonly heading: Heading = :forward,
  pub readonly tour: Tour? = none,
  pub readonly inquiry: Inquiry? = none,
  pub is_fast: Bool = false,
}

pub fn Playback.new(start: Tick) -> Playback { Playback { time: F64(start) } }

// A ghost that has arrived has nowhere further to go, so playing on rides it again.
pub fn Playback.play(edit self, heading: Heading) {
  @heading = heading
  if heading == :forward and @tour is some(tour) and tour.is_at_rest() {
    @tour = Tour(tour.booking, @time, is_ghost: true)
  }
}

pub fn Playback.scrub_to(edit self, time: F64) {
  (@time, @heading) = (time.clamp(0.0, day_length), :paused)
  @stop_following()
}

pub fn Playback.follow(edit self, booking: Booking) {
  (@heading, @tour, @inquiry) = (:forward, Tour(booking, @time), none)
}

pub fn Playback.show(edit self, inquiry: Inquiry) {
  @inquiry = inquiry
  @tour = inquiry.ghost().map(ghost => Tour(ghost.booking, @time, is_ghost: true))
  if @tour is not none { @heading = :forward }
}

pub fn Playback.stop_following(edit self) { (@tour, @inquiry) = (none, none) }

// The day plays in a loop, whichever way it's going.
pub fn Playback.advance(edit self, seconds: F64) {
  ticks = seconds * ticks_per_second * @heading.sign * (if @is_fast { fast_pace } else { 1.0 })
  if edit @tour is some(tour) and tour.advance(ticks) is some(time) {
    @time = time
    if tour.is_at_rest() and @heading == :forward { @heading = :paused }
    return
  }

  if @tour is not none { @stop_following() }
  @time += ticks
  if @time > day_length { @time = 0.0 }
  if @time < 0.0 { @time = day_length }
}

// A tour plays the day as one parcel lives it, so the whole world rewinds while that's in a tunnel.
// `times` are the moments to pass through, and `position` counts along them.
pub type Tour {
  pub readonly booking: Booking,
  is_ghost: Bool,
  times: List<F64>,
  position: F64 = 0.0,
}

// Before the ride, a tour winds the clock from the present, and watches the parcel leave its pile.
const steps_before_ride = 2.0

// A leap in time takes as long to watch as this many ticks.
const ticks_per_leap = 4.0

fn Tour.new(booking: Booking, now: F64, is_ghost: Bool = false) -> Tour {
  var times: List<F64> = [now, F64(max(booking.parcel.sent - 1, 0))]
  times += booking.ride.map(stop => F64(tick_of(stop)))
  times.push(F64(min(booking.arrival() + 1, last_tick)))
  Tour { booking, is_ghost, times }
}

// How many steps of its ride the parcel has taken. It's negative before the ride begins.
pub fn Tour.steps_taken(self) -> F64 { @position - steps_before_ride }

// A ghost is never delivered, so its tour goes no further than its arrival.
pub fn Tour.is_at_rest(self) -> Bool { @is_ghost and @position >= @arrival_position() }

fn Tour.arrival_position(self) -> F64 { steps_before_ride + F64(@booking.ride.size - 1) }

// Returns the time of day, or none once the tour has run off either end.
fn Tour.advance(edit self, ticks: F64) -> F64? {
  (start, end) = try @step()
  @position += if end == start + 1.0 { ticks } else { ticks / ticks_per_leap }
  if @is_at_rest() { @position = @arrival_position() }

  (from, to) = try @step()
  t = @position - @position.floor()
  from + (to - from) * (if to == from + 1.0 { t } else { t * t * (3.0 - 2.0 * t) })
}

fn Tour.step(self) -> (F64, F64)? {
  index = try @position.floor().to_int()
  (try @times.get(index), try @times.get(index + 1))
}
