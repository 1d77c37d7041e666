// A parcel's ride, in words.
import ./country { Country }
import ./day { Tick, span_text }
import ./stops { place_of, tick_of }
import ./timetable { Booking, is_passage, is_wait }

// `step` is how many steps of the ride come before it.
pub data Event { step: Size, tick: Tick, text: Text }

pub fn events(booking: Booking, country: Country) -> List<Event> {
  (parcel, steps) = (booking.parcel, booking.steps())
  var told: List<Event> = [
    Event { step: 0, tick: parcel.sent, text: "Sent from {country.name_of(parcel.from)}" },
  ]
  for step, (from, to) in steps {
    if is_passage(from, to) {
      bore = country.bores.first_where(one => one.mouth == place_of(from)) else panic("no tunnel")
      told.push(Event { step, tick: tick_of(from), text: "Goes into {bore.name} Tunnel" })
      told.push(Event { step: step + 1, tick: tick_of(to), text: "Comes out" })
    } else if is_wait(from, to) and (step == 0 or not is_wait(steps[step - 1].0, from)) {
      told.push(Event {
        step,
        tick: tick_of(from),
        text: "Waits at {country.name_of(place_of(from))}",
      })
    }
  }

  told + [
    Event {
      step: steps.size,
      tick: booking.arrival(),
      text: "Reaches {country.name_of(parcel.to)}, {span_text(steps.size)} older",
    },
  ]
}
