// The day runs from midnight to midnight, and is counted in ticks of a quarter of an hour.

pub const ticks_per_hour = 4
pub const last_tick = 24 * ticks_per_hour
const minutes_per_tick = 60 / ticks_per_hour

pub type Tick = Int where 0 <= it <= last_tick

// The time as a station clock shows it.
pub fn clock_text(tick: Tick) -> Text {
  minutes = tick % ticks_per_hour * minutes_per_tick
  "{(tick / ticks_per_hour).zero_pad(2)}:{minutes.zero_pad(2)}"
}

expect [0, 37, 96].map(tick => clock_text(tick)) == ["00:00", "09:15", "24:00"]

// A length of time, such as "2 h 15 min".
pub fn span_text(ticks: Size) -> Text {
  (hours, minutes) = (ticks / ticks_per_hour, ticks % ticks_per_hour * minutes_per_tick)
  if hours == 0 { return "{minutes} min" }
  if minutes == 0 { "{hours} h" } else { "{hours} h {minutes} min" }
}

expect [0, 3, 8, 9].map(ticks => span_text(ticks)) == ["0 min", "45 min", "2 h", "2 h 15 min"]
