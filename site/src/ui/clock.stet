// The clock that the picture follows.
import ../rules/day { ticks_per_hour }
import ../rules/inquiry { inquire }
import ../rules/playback { Heading, Playback }
import ../rules/timetable { Booking, Parcel }
import ./camera
import ./game
import ./pointer

// The page opens at an hour when the lines are busy.
const opening_tick = 9 * ticks_per_hour

pub var now = Playback(opening_tick)

// At most one of these is on show: a booked parcel's ride, or the reason that one was refused.
pub live followed = if @asked is none { @now.tour?.booking } else { none }
pub live asked = @now.inquiry

pub fn play(heading: Heading) { @now.play(heading) }

pub fn scrub_to(time: F64) { @now.scrub_to(time) }

pub fn toggle_speed() { @now.is_fast = not @now.is_fast }

pub fn follow(booking: Booking) { @now.follow(booking) }

pub fn ask_about(parcel: Parcel) { @now.show(inquire(game.timetable, parcel)) }

pub fn stop_following() { @now.stop_following() }

// A parcel's ride may not be the same once the railway has changed.
task end_stale_tour {
  restart on game.plan

  stop_following()
}

task keep_time {
  var last_frame = await Window.next_frame()
  loop {
    frame = await Window.next_frame()

    // A hidden tab gets no frames, so the gap is limited.
    seconds = min(frame - last_frame, 100.0) / 1000.0
    last_frame = frame
    @now.advance(seconds)

    // Land that slid under the pointer would be taken for a drag.
    if not pointer.is_drawing { camera.advance(F32(seconds)) }
  }
}
