// The clock that the picture follows.
import ../rules/day { ticks_per_hour }
import ../rules/playback { Heading, Playback }

// The page opens at an hour when the lines are busy.
const opening_tick = 9 * ticks_per_hour

pub var now = Playback(opening_tick)

pub fn play(heading: Heading) { @now.play(heading) }

pub fn scrub_to(time: F64) { @now.scrub_to(time) }

pub fn toggle_speed() { @now.is_fast = not @now.is_fast }

task keep_time {
  var last_frame = await Window.next_frame()
  loop {
    frame = await Window.next_frame()

    // A hidden tab gets no frames, so the gap is limited.
    @now.advance(min(frame - last_frame, 100.0) / 1000.0)
    last_frame = frame
  }
}
