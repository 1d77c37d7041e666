// Which moment of the finished day is on show, and how that moves.
import ./day { Tick, last_tick }
import ./stops { tick_of }
import ./timetable { Booking, Parcel }

const ticks_per_second = 1.8
const fast_pace = 4.0
const day_length = F64(last_tick)

pub table Heading | sign: F64 {
  backward        | -1.0
  paused          | 0.0
  forward         | 1.0
}

// `time` is in ticks, and has the fractions between them. `question` is the parcel that the player
// has asked about.
pub type Playback {
  pub readonly time: F64,
  pub readonly heading: Heading = :forward,
  pub readonly tour: Tour? = none,
  pub readonly question: Parcel? = none,
  pub is_fast: Bool = false,
}
  // While a question is open, any tour is of its answer, and so of the parcel that was asked about.
  claim if @tour is some(tour) {
    @question == if tour.is_answer { some(tour.booking.parcel) } else { none }
  }

pub fn Playback.new(start: Tick) -> Playback { Playback { time: F64(start) } }

// An answer that has arrived has nowhere further to go, so playing on rides it again.
pub fn Playback.play(edit self, heading: Heading) {
  claim @question == old @question

  @heading = heading
  if heading == :forward and @tour is some(tour) and tour.is_at_rest() {
    @tour = Tour(tour.booking, @time, is_answer: true)
  }
}

pub fn Playback.scrub_to(edit self, time: F64) {
  (@time, @heading) = (time.clamp(0.0, day_length), :paused)
  @stop_following()
}

pub fn Playback.follow(edit self, booking: Booking) {
  (@heading, @tour, @question) = (:forward, Tour(booking, @time), none)
}

pub fn Playback.ask(edit self, parcel: Parcel) {
  claim @question == parcel

  (@tour, @question) = (none, parcel)
}

// Plays the ride that answers the question.
pub fn Playback.set_off(edit self, ride: Booking) {
  require @question == ride.parcel
  claim @question == old @question

  (@heading, @tour) = (:forward, Tour(ride, @time, is_answer: true))
}

// The board has changed, and this is the answer's ride now. If it has none, the clock stops at the
// end of the last one, or else is left alone.
pub fn Playback.skip_to_end(edit self, ride: Booking?) {
  require ride is none or @question == ride?.parcel
  claim @question == old @question
  claim @tour?.booking == ride and not @is_riding()
  claim if ride is some(booking) { @time == F64(booking.arrival()) }
  claim if ride is none and old @tour is none {
    identical(self, old self)
  } else {
    @heading == :paused
  }

  last = (if ride is none { @tour?.booking } else { ride }) else return
  (@time, @heading) = (F64(last.arrival()), :paused)
  @tour = ride.map(booking => Tour.arrived(booking))
}

// Whether a parcel or a ghost is part of the way along its ride, even if that's paused.
pub fn Playback.is_riding(self) -> Bool { @tour is some(tour) and not tour.is_at_rest() }

pub fn Playback.stop_following(edit self) { (@tour, @question) = (none, none) }

// The day plays in a loop, whichever way it's going.
pub fn Playback.advance(edit self, seconds: F64) {
  claim @question is none or @question == old @question

  ticks = seconds * ticks_per_second * @heading.sign * (if @is_fast { fast_pace } else { 1.0 })
  if edit @tour is some(tour) and tour.advance(ticks) is some(time) {
    @time = time
    if tour.is_at_rest() and @heading == :forward { @heading = :paused }
    return
  }

  if @tour is not none { @stop_following() }
  @time += ticks
  if @time > day_length { @time = 0.0 }
  if @time < 0.0 { @time = day_length }
}

// A tour plays the day as one parcel lives it, so the whole world rewinds while that's in a tunnel.
// `times` are the moments to pass through, and `position` counts along them.
pub type Tour {
  pub readonly booking: Booking,
  is_answer: Bool,
  times: List<F64>,
  position: F64 = 0.0,
}

// Before the ride, a tour winds the clock from the present, and watches the parcel leave its pile.
const steps_before_ride = 2.0

// A leap in time takes as long to watch as this many ticks.
const ticks_per_leap = 4.0

fn Tour.new(booking: Booking, now: F64, is_answer: Bool = false) -> Tour {
  var times: List<F64> = [now, F64(max(booking.parcel.sent - 1, 0))]
  times += booking.ride.map(stop => F64(tick_of(stop)))
  times.push(F64(min(booking.arrival() + 1, last_tick)))
  Tour { booking, is_answer, times }
}

fn Tour.arrived(booking: Booking) -> Tour {
  var tour = Tour(booking, F64(booking.arrival()), is_answer: true)
  tour.position = tour.arrival_position()
  tour
}

// How many steps of its ride the parcel has taken. It's negative before the ride begins.
pub fn Tour.steps_taken(self) -> F64 { @position - steps_before_ride }

// An answer stays on show, so its tour goes no further than its arrival.
pub fn Tour.is_at_rest(self) -> Bool { @is_answer and @position >= @arrival_position() }

fn Tour.arrival_position(self) -> F64 { steps_before_ride + F64(@booking.ride.size - 1) }

// Returns the time of day, or none once the tour has run off either end.
fn Tour.advance(edit self, ticks: F64) -> F64? {
  (start, end) = try @step()
  @position += if end == start + 1.0 { ticks } else { ticks / ticks_per_leap }
  if @is_at_rest() { @position = @arrival_position() }

  (from, to) = try @step()
  t = @position - @position.floor()
  from + (to - from) * (if to == from + 1.0 { t } else { t * t * (3.0 - 2.0 * t) })
}

fn Tour.step(self) -> (F64, F64)? {
  index = try @position.floor().to_int()
  (try @times.get(index), try @times.get(index + 1))
}
