// The clock that the picture follows.
import ../rules/day { ticks_per_hour }
import ../rules/inquiry { inquire }
import ../rules/playback { Heading, Playback }
import ../rules/timetable { Booking, Parcel }
import ./building
import ./camera
import ./game

// The page opens at an hour when the lines are busy.
const opening_tick = 9 * ticks_per_hour

pub var now = Playback(opening_tick)

// The answer is worked out for whatever board is on show. `question` keeps it from reading `now`,
// which changes at every frame.
live question = @now.question
pub live asked = @question.map(parcel => inquire(game.timetable, parcel))

// The booked parcel whose ride is on show, which may be the one that was asked about.
pub live followed = if @asked?.ghost() is none { @now.tour?.booking } else { none }

pub fn play(heading: Heading) { @now.play(heading) }

pub fn scrub_to(time: F64) { @now.scrub_to(time) }

pub fn toggle_speed() { @now.is_fast = not @now.is_fast }

pub fn follow(booking: Booking) { @now.follow(booking) }

pub fn ask_about(parcel: Parcel) {
  @now.ask(parcel)
  if @asked?.ride() is some(ride) { @now.set_off(ride) }
}

pub fn close_question() {
  if @question is not none { stop_following() }
}

pub fn stop_following() { @now.stop_following() }

// A parcel's ride may not be the same once the railway has changed.
task end_stale_tour {
  restart on game.plan

  if @asked is some(inquiry) { @now.skip_to_end(inquiry.ride()) } else { stop_following() }
}

task keep_time {
  var last_frame = await Window.next_frame()
  loop {
    frame = await Window.next_frame()

    // A hidden tab gets no frames, so the gap is limited.
    seconds = min(frame - last_frame, 100.0) / 1000.0
    last_frame = frame
    @now.advance(seconds)

    // Land that slid under the pointer would be taken for a drag.
    if not building.is_dragging { camera.advance(F32(seconds)) }
  }
}
