// The clock, the buttons that play the day, and the chart that scrubs it.
import browser
import graphics
import icons { Icon }
import shading { vec2 }
import ../draw/chart { Chart }
import ../rules/day { clock_text, last_tick, ticks_per_hour }
import ../rules/playback { Heading }
import ./clock
import ./device
import ./game
import ./question
import ./slider { Slider }

const notches_per_tick = 15

var screen: HTMLCanvasElement? = none
var size = vec2(1, 1)

task draw {
  run while device.has_gpu == true and @screen is some(canvas)
  restart on game.plan, @size

  graph = Chart(game.traffic, @size)
  loop {
    _ = await Window.next_frame()
    graphics.resize_to_display(canvas)
    graph.draw(
      canvas,
      game.traffic,
      F32(clock.now.time),
      clock.followed_booking_index,
      question.answer?.ghost(),
    )
    @size = device.size_of(canvas)
  }
}

pub view Timeline() {
  live tick = clock.now.time.to_int_clamped(0, last_tick)
  live notch =
    (clock.now.time * F64(notches_per_tick)).round().to_int_clamped(0, last_tick * notches_per_tick)

  <footer>
    <div class="controls">
      <time id="clock">{clock_text(@tick)}</time>
      <div class="segmented">
        <PlayButton heading={:backward} label="Play backward">
          <Icon name={icons.rewind}/>
        </PlayButton>
        <PlayButton heading={:paused} label="Pause"><Icon name={icons.pause}/></PlayButton>
        <PlayButton heading={:forward} label="Play"><Icon name={icons.play}/></PlayButton>
        <button aria-pressed={clock.now.is_fast} on.click={clock.toggle_speed()}>"4×"</button>
      </div>
    </div>
    <div class="day">
      <canvas
        id="chart"
        role="img"
        aria-label="Every ride of the day, by place and time"
        on.mount={@screen = element}
      ></canvas>
      <span class="west">"west"</span>
      <span class="east">"east"</span>
      <Slider
        class="slider"
        aria-label="Time of day"
        aria-valuetext={clock_text(@tick)}
        max={last_tick * notches_per_tick}
        position={@notch}
        on.slide={clock.scrub_to(F64(value) / F64(notches_per_tick))}
      />
      <div class="hours" aria-hidden="true">
        for hour in 0..24 by 3 { <span>{clock_text(hour * ticks_per_hour)}</span> }
      </div>
    </div>
  </footer>
}

view PlayButton(heading: Heading, label: Str, children: view()) {
  <button
    aria-label={label}
    data-tip={label}
    aria-pressed={clock.now.heading == heading}
    on.click={clock.play(heading)}
  >
    children()
  </button>
}
