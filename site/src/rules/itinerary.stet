// A parcel's ride, or what stopped it, in words.
import ./country { Country }
import ./day { Tick, clock_text, span_text }
import ./grid { Place }
import ./inquiry { Ghost, HoldUp, Inquiry }
import ./stops { Stop, place_of, tick_of }
import ./timetable { Booking, Parcel, is_passage, is_wait }
import ./verdict { Trouble }

// `step` is how many steps of the ride come before it. Only a hold-up has a `holder`.
pub data Event { step: Size, tick: Tick, text: Text, holder: Booking? = none }

// Such as "the 17:30 Ashby → Birchley".
pub fn name_of(parcel: Parcel, country: Country) -> Text {
  "the {clock_text(parcel.sent)} {country.route_name(parcel.from, parcel.to)}"
}

pub fn events(booking: Booking, country: Country, reaches: Str = "Reaches") -> List<Event> {
  (parcel, steps) = (booking.parcel, booking.steps())
  var told: List<Event> = [
    Event { step: 0, tick: parcel.sent, text: "Sent from {country.name_of(parcel.from)}" },
  ]
  for step, (from, to) in steps {
    if is_passage(from, to) {
      told.push(Event { step, tick: tick_of(from), text: "Goes into {tunnel_at(from, country)}" })
      told.push(Event { step: step + 1, tick: tick_of(to), text: "Comes out" })
    } else if is_wait(from, to) and (step == 0 or not is_wait(steps[step - 1].0, from)) {
      told.push(Event {
        step,
        tick: tick_of(from),
        text: "Waits at {country.name_of(place_of(from))}",
      })
    }
  }

  told + [
    Event {
      step: steps.size,
      tick: booking.arrival(),
      text: "{reaches} {country.name_of(parcel.to)}, {span_text(steps.size)} older",
    },
  ]
}

fn tunnel_at(mouth: Stop, country: Country) -> Text {
  bore = country.bores.first_where(one => one.mouth == place_of(mouth)) else panic("no tunnel")
  "{bore.name} Tunnel"
}

// The usual lines, with one more for each hold-up.
pub fn ghost_events(ghost: Ghost, bookings: [Booking], country: Country) -> List<Event> {
  hold_ups = ghost.hold_ups().map(one => held_up(ghost, one, bookings[one.holder], country))
  (events(ghost.booking, country, reaches: "Would reach") + hold_ups).sorted_by(one => one.step)
}

fn held_up(ghost: Ghost, hold_up: HoldUp, holder: Booking, country: Country) -> Event {
  steps = ghost.booking.steps()[hold_up.first..hold_up.end]
  var tunnels = List<Text>()
  for (from, to) in steps {
    if not is_passage(from, to) { continue }
    name = tunnel_at(from, country)
    if not tunnels.has(name) { tunnels.push(name) }
  }

  through = if tunnels.is_empty() { "" } else { ", through {listed(tunnels)}," }
  Event {
    step: hold_up.first,
    tick: tick_of(steps[0].0),
    text: "Held up for {steps.size.with_noun("step", "steps")}{through} by "
      + name_of(holder.parcel, country),
    holder,
  }
}

// The reason on an order's card.
pub fn trouble_text(trouble: Trouble) -> Text {
  match trouble {
    :fully_booked => "The way is fully booked when it's needed."
    :late(ticks) => "{span_text(ticks)} late, even on clear lines."
    :no_way => "There's no way there within the day."
  }
}

// What a question's ticket says has become of its parcel, which may be on time by now.
pub fn finding_text(inquiry: Inquiry, country: Country) -> Text {
  match inquiry.finding {
    :fully_booked(ghost) => "Fully booked: {ghost.clashes().size.with_noun("clash", "clashes")}, "
      + "in {ghost.hold_ups().size.with_noun("hold-up", "hold-ups")}."
    :late(ghost) => trouble_text(:late(ghost.booking.arrival() - inquiry.parcel.due))
    :no_way(places) =>
      "{trouble_text(:no_way)} {villages_in_reach(inquiry.parcel, places, country)}"
    :on_time(booking) => "It has a ride now, and arrives at {clock_text(booking.arrival())}."
  }
}

fn villages_in_reach(parcel: Parcel, places: [Place], country: Country) -> Text {
  names = country.villages
    .filter(village => village.place != parcel.from and places.has(village.place))
    .map(village => village.name)
  match names.size {
    0 => "It could reach no other village."
    1 => "The one other village that it could reach is {names[0]}."
    else => "The other villages that it could reach are {listed(names)}."
  }
}

fn listed(names: [Text]) -> Text {
  last = names.size - 1
  if last == 0 { names[0] } else { "{names[..last].join(", ")} and {names[last]}" }
}
