// The ticket of the parcel that's being followed. Each line is inked in as it happens.
import ../rules/day { clock_text }
import ../rules/itinerary
import ../rules/timetable { Booking }
import ./clock
import ./game

pub view Ticket(booking: Booking) {
  live events = itinerary.events(booking, game.plan.country)
  live steps_taken = (clock.now.tour?.steps_taken() else 0.0).floor()

  <article aria-label="Ticket">
    <h3>"One acorn, due by {clock_text(booking.parcel.due)}"</h3>
    <ol>
      for i, happening in @events key i {
        <li class.ahead={F64(happening.step) > @steps_taken}>
          <b>{clock_text(happening.tick)}</b>" {happening.text}"
        </li>
      }
    </ol>
    <button class="link" on.click={clock.stop_following()}>"Stop following"</button>
  </article>
}
