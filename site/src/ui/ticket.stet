// The ticket of the parcel that's being followed. Each line is inked in as it happens.
import browser
import ../rules/day { clock_text }
import ../rules/itinerary
import ../rules/timetable { Booking }
import ./clock
import ./game

pub view Ticket(booking: Booking) {
  live events = itinerary.events(booking, game.plan.country)
  live steps_taken = (clock.now.tour?.steps_taken() else 0.0).floor()
  var lines: HTMLOListElement? = none

  // A paused ride doesn't restart this, so its lines can then be scrolled by hand.
  task show_last_inked {
    run while @lines is some(list)
    restart on clock.now.tour?.steps_taken()

    loop {
      await next_draw()
      scroll_to_line(list, @events.find_last_where(one => F64(one.step) <= @steps_taken) else 0)
      await Window.wait_for(["resize"])
    }
  }

  <article aria-label="Ticket">
    <h3>"One acorn, due by {clock_text(booking.parcel.due)}"</h3>
    <ol tabindex="0" on.mount={@lines = element}>
      for i, happening in @events key i {
        <li class.ahead={F64(happening.step) > @steps_taken}>
          <b>{clock_text(happening.tick)}</b>" {happening.text}"
        </li>
      }
    </ol>
    <button class="link" on.click={clock.stop_following()}>"Stop following"</button>
  </article>
}

// Brings a line to the middle of the list. `scroll_into_view` would move the page as well.
fn scroll_to_line(list: HTMLOListElement, index: Size) {
  line = list.children[index]
  (inner, outer) = (line.get_bounding_client_rect(), list.get_bounding_client_rect())
  list.scroll_by(0, inner.y - outer.y - (outer.height - inner.height) / 2.0)
}
