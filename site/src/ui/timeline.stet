// The clock, the buttons that play the day, and the slider that scrubs it.
import icons { Icon }
import ../rules/day { clock_text, last_tick, ticks_per_hour }
import ../rules/playback { Heading }
import ./clock

const notches_per_tick = 15

pub view Timeline() {
  live tick = clock.now.time.to_int_clamped(0, last_tick)
  live notch =
    (clock.now.time * F64(notches_per_tick)).round().to_int_clamped(0, last_tick * notches_per_tick)

  <footer>
    <div class="controls">
      <time id="clock">{clock_text(@tick)}</time>
      <div class="segmented">
        <PlayButton heading={:backward} label="Play backward">
          <Icon name={icons.rewind}/>
        </PlayButton>
        <PlayButton heading={:paused} label="Pause"><Icon name={icons.pause}/></PlayButton>
        <PlayButton heading={:forward} label="Play"><Icon name={icons.play}/></PlayButton>
        <button aria-pressed={clock.now.is_fast} on.click={clock.toggle_speed()}>"4×"</button>
      </div>
    </div>
    <div class="day">
      <input
        type="range"
        aria-label="Time of day"
        aria-valuetext={clock_text(@tick)}
        min="0"
        max={last_tick * notches_per_tick}
        value={@notch}
        on.input={clock.scrub_to(F64(value) / F64(notches_per_tick))}
      />
      <div class="hours" aria-hidden="true">
        for hour in 0..24 by 3 { <span>{clock_text(hour * ticks_per_hour)}</span> }
      </div>
    </div>
  </footer>
}

view PlayButton(heading: Heading, label: Str, children: view()) {
  <button
    aria-label={label}
    data-tip={label}
    aria-pressed={clock.now.heading == heading}
    on.click={clock.play(heading)}
  >
    children()
  </button>
}
