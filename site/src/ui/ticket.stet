// The ticket of the parcel that's being followed. Each line is inked in as it happens.
import browser
import ../rules/day { clock_text }
import ../rules/inquiry { Inquiry }
import ../rules/itinerary { Event, name_of }
import ../rules/timetable { Booking }
import ./clock
import ./game

pub view Ticket(booking: Booking) {
  <Slip title="One acorn, due by {clock_text(booking.parcel.due)}">
    <Lines events={itinerary.events(booking, game.plan.country)}/>
  </Slip>
}

// The finding is above the lines, so that it doesn't scroll away with them.
pub view QuestionTicket(inquiry: Inquiry) {
  live country = game.plan.country
  live events = match inquiry.finding {
    :fully_booked(ghost) | :late(ghost) =>
      itinerary.ghost_events(ghost, game.timetable.bookings, @country)
    :on_time(booking) => itinerary.events(booking, @country)
    :no_way(_) => []
  }

  is_refused = inquiry.finding is not :on_time(_)
  fate = if is_refused { "Left behind" } else { "On time" }

  <Slip
    class="question"
    class.refused={is_refused}
    title="{fate}: {name_of(inquiry.parcel, @country)}, due by {clock_text(inquiry.parcel.due)}"
  >
    <div id="wrong" role="status">
      <p><strong>{itinerary.finding_text(inquiry, @country)}</strong></p>
      if @events.first_where(one => one.holder is not none) is some(first) {
        <p><Happening told={first}/></p>
      }
    </div>
    if not @events.is_empty() { <Lines events={@events}/> }
  </Slip>
}

view Slip(title: Str, children: view(), ...article) {
  <article aria-label="Ticket" ...>
    <h3>{title}</h3>
    children()
    <button class="link" on.click={clock.stop_following()}>"Stop following"</button>
  </article>
}

view Lines(events: [Event]) {
  live steps_taken = (clock.now.tour?.steps_taken() else 0.0).floor()
  var lines: HTMLOListElement? = none

  // A paused ride doesn't restart this, so its lines can then be scrolled by hand.
  task show_last_inked {
    run while @lines is some(list)
    restart on clock.now.tour?.steps_taken(), events

    loop {
      await next_draw()
      scroll_to_line(list, events.find_last_where(one => F64(one.step) <= @steps_taken) else 0)
      await Window.wait_for(["resize"])
    }
  }

  <ol tabindex="0" on.mount={@lines = element}>
    for i, happening in events key i {
      <li
        class.ahead={F64(happening.step) > @steps_taken}
        class.held={happening.holder is not none}
      >
        <Happening told={happening}/>
      </li>
    }
  </ol>
}

view Happening(told: Event) {
  <b>{clock_text(told.tick)}</b>" {told.text}"
  if told.holder is some(holder) {
    " "
    <button
      class="link"
      aria-label="Follow {name_of(holder.parcel, game.plan.country)}"
      on.click={clock.follow(holder)}
    >
      "Follow"
    </button>
  }
}

// Brings a line to the middle of the list. `scroll_into_view` would move the page as well.
fn scroll_to_line(list: HTMLOListElement, index: Size) {
  line = list.children[index]
  (inner, outer) = (line.get_bounding_client_rect(), list.get_bounding_client_rect())
  list.scroll_by(0, inner.y - outer.y - (outer.height - inner.height) / 2.0)
}
