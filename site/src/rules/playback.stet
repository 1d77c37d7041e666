// Which moment of the finished day is on show, and how that moves.
import ./day { Tick, last_tick }

const ticks_per_second = 1.8
const fast_pace = 4.0
const day_length = F64(last_tick)

pub table Heading | sign: F64 {
  backward        | -1.0
  paused          | 0.0
  forward         | 1.0
}

// `time` is in ticks, and has the fractions between them.
pub type Playback {
  pub readonly time: F64,
  pub readonly heading: Heading = :forward,
  pub is_fast: Bool = false,
}

pub fn Playback.new(start: Tick) -> Playback { Playback { time: F64(start) } }

pub fn Playback.play(edit self, heading: Heading) { @heading = heading }

pub fn Playback.scrub_to(edit self, time: F64) {
  @play(:paused)
  @time = time.clamp(0.0, day_length)
}

// The day plays in a loop, whichever way it's going.
pub fn Playback.advance(edit self, seconds: F64) {
  @time += seconds * ticks_per_second * @heading.sign * (if @is_fast { fast_pace } else { 1.0 })
  if @time > day_length { @time = 0.0 }
  if @time < 0.0 { @time = day_length }
}
