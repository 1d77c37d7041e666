// The clock that the picture follows.
import ../rules/day { ticks_per_hour }
import ../rules/playback { Heading, Playback }
import ../rules/timetable { Booking, Parcel }
import ./building
import ./camera
import ./game

// The page opens at an hour when the lines are busy.
const opening_tick = 9 * ticks_per_hour

pub var now = Playback(opening_tick)

// The ride that's on show, and its position in the timetable's bookings. A ghost's has none.
live followed_booking = @now.tour?.booking

pub live followed_booking_index =
  game.timetable.bookings.find_where(booking => booking == @followed_booking)

pub fn play(heading: Heading) { @now.play(heading) }

pub fn scrub_to(time: F64) { @now.scrub_to(time) }

pub fn toggle_speed() { @now.is_fast = not @now.is_fast }

pub fn follow(booking: Booking) { @now.follow(booking) }

pub fn stop_following() { @now.stop_following() }

// question.stet plays its answers with these three.
pub fn hold_question(parcel: Parcel) { @now.ask(parcel) }

pub fn set_off(ride: Booking) { @now.set_off(ride) }

pub fn skip_to_end(ride: Booking?) { @now.skip_to_end(ride) }

// A parcel's ride may not be the same once the railway has changed. A question gets a new one.
task end_stale_tour {
  restart on game.plan

  if @now.question is none { stop_following() }
}

task keep_time {
  var last_frame = await Window.next_frame()
  loop {
    frame = await Window.next_frame()

    // A hidden tab gets no frames, so the gap is limited.
    seconds = min(frame - last_frame, 100.0) / 1000.0
    last_frame = frame
    @now.advance(seconds)

    // Land that slid under the pointer would be taken for a drag.
    if not building.is_dragging { camera.advance(F32(seconds)) }
  }
}
