// A slider that a swipe can scroll past. The browser moves its own as soon as a finger lands on it.

// A finger has to go this many pixels along a slider to be dragging it. A browser has made up its
// mind whether to scroll by 15.
const drag_pixels = 20.0

// Where a finger landed, and what it would set the slider to.
data Landing { x: F64, y: F64, wanted: Int? = none }

// With `direct`, whatever moves the slider counts at once.
type Grip = direct | unsure(Landing) | scrolling

pub view Slider(position: Int, on.slide: Int, ...input) {
  var grip = Grip.direct
  live wanted: Int? = if @grip is :unsure(landing) { landing.wanted } else { none }
  live shown: Int = @wanted else position

  fn press(event: PointerEvent) {
    landing = Landing { x: event.client_x, y: event.client_y }
    @grip = if event.touch or event.pen { :unsure(landing) } else { :direct }
  }

  fn slide(to: Int) {
    match edit @grip {
      :direct => on.slide(to)
      :unsure(landing) => landing.wanted = to
      :scrolling => {}
    }
  }

  fn move(event: PointerEvent) {
    :unsure(landing) = @grip else return
    along = (event.client_x - landing.x).abs()
    if along > max(drag_pixels, (event.client_y - landing.y).abs()) { take_hold() }
  }

  // It was a drag or a tap after all.
  fn take_hold() {
    to = copy @wanted
    @grip = :direct
    on.slide(to else return)
  }

  // The browser cancels a pointer to scroll, but may go on moving the slider until the touch ends.
  <input
    type="range"
    min="0"
    style.touch-action="pan-y pinch-zoom"
    value={@shown}
    on.input={slide(value)}
    on.pointerdown={press(event)}
    on.pointermove={move(event)}
    on.pointerup={take_hold()}
    on.pointercancel={@grip = :scrolling}
    on.touchend={@grip = :direct}
    on.touchcancel={@grip = :direct}
    on.keydown={@grip = :direct}
    ...
  />
}
