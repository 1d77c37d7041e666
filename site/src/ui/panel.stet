// The panel beside the map, with the day's story, its tunnels and its orders.
import icons { Icon }
import widgets/tabs
import ../draw/colors
import ../rules/day { clock_text }
import ../rules/itinerary
import ../rules/puzzle { Order }
import ../rules/verdict { Verdict }
import ./game
import ./question
import ./slider { Slider }
import ./tools { Tools }

pub view Panel() {
  <tabs.Panel id="days" class="panel">
    <hgroup>
      <h2>{game.puzzle.title}</h2>
      <p>{game.puzzle.story}</p>
      if game.is_solved { <Stamp/> }
    </hgroup>
    if game.today == :sunday {
      <div class="countries">
        <button disabled={game.seed == 0} on.click={game.open_sunday(game.seed - 1)}>
          "Previous country"
        </button>
        <button on.click={game.open_sunday(game.seed +% 1)}>"Another country"</button>
      </div>
    }
    <section>
      <h3>
        "Track"
        <span id="rail-left">"{game.plan.rail_left()} of {game.plan.budget.rail} to spare"</span>
      </h3>
      <Tools/>
    </section>
    <section>
      <h3>"Tunnels" <span id="hours-left">"{game.plan.hours_left()} h to spare"</span></h3>
      for i, bore in game.plan.country.bores key i {
        <TunnelDial index={i} name={bore.name} hours={game.plan.hours[i]}/>
      }
    </section>
    <section>
      <h3>
        "Orders"
        <span id="on-time">
          "{game.timetable.bookings.size} of {game.puzzle.parcels().size} on time"
        </span>
      </h3>
      <ul>
        for i, order in game.puzzle.orders key i {
          <OrderCard index={i} order={order} outcome={game.verdicts[i]}/>
        }
      </ul>
    </section>
    <p class="hint">"Click an acorn to ride with it. Drag the chart to scrub."</p>
  </tabs.Panel>
}

// This covers the story, so that nothing moves under the pointer when it appears.
view Stamp() {
  live early = game.timetable.bookings.count(booking => booking.arrival() < booking.parcel.sent)

  <div class="stamp">
    <span id="praise" role="status">
      <b>"All on time! "</b>"{@early.with_noun("acorn", "acorns")} arrived before being sent."
    </span>
    if game.today.next() is some(tomorrow) {
      <button class="primary" on.click={game.open_day(tomorrow)}>"Next day"</button>
    }
  </div>
}

view TunnelDial(index: Size, name: Str, hours: Int) {
  <label class="dial" style.color={colors.tunnels[index]}>
    <span>{name}</span>
    <Slider
      class="slider"
      aria-label="{name} Tunnel"
      max={game.plan.budget.hours}
      position={hours}
      on.slide={game.set_hours(index, value)}
    />
    <output>
      if hours == 0 { "shut" } else { "−{hours} h" }
    </output>
  </label>
}

view OrderCard(index: Size, order: Order, outcome: Verdict) {
  live route = game.plan.country.route_name(order.from, order.to)

  fn ask() {
    first = game.timetable.refused.first_where(parcel => parcel.order == index)
    question.ask(first else panic("an order with a reason has a refused parcel"))

    // In a narrow window, the cards are a long way below the map and the ticket.
    Window.scroll("html", 0, 0)
  }

  <li style.color={colors.orders[index]}>
    <strong>{@route}</strong>
    <span class="tally">
      if outcome.trouble is none { <Icon name={icons.check}/> }
      "{outcome.booked}/{order.count}"
    </span>
    <p class="terms">
      "Sent {clock_text(order.first)}–{clock_text(order.last())}, due "
      <b>{order.deadline_text()}</b>
    </p>
    if outcome.trouble is some(trouble) {
      <div class="reason">
        <p class="trouble">{itinerary.trouble_text(trouble)}</p>
        <button class="link" aria-label="Why? {@route}" on.click={ask()}>"Why?"</button>
      </div>
    }
  </li>
}
