// A table of all the day's parcels.
import fields
import extra/data_table
import widgets/dialog
import ../draw/traffic { Pick }
import ../rules/day { clock_text, span_text }
import ../rules/itinerary
import ../rules/timetable { Booking, Parcel, is_passage }
import ./clock
import ./game
import ./question

// The times are in ticks.
pub data Line {
  pick: Pick,
  name: Text,
  route: Text,
  sent: Int,
  due: Int,
  arrives: Int? = none,
  ride: Int? = none,
  tunnels: Int? = none,
}

pub Line is fields.Fields

fn unbooked_line(pick: Pick, parcel: Parcel) -> Line {
  Line {
    pick,
    name: itinerary.name_of(parcel, game.plan.country),
    route: game.plan.country.route_name(parcel.from, parcel.to),
    sent: parcel.sent,
    due: parcel.due,
  }
}

fn booked_line(index: Size, booking: Booking) -> Line {
  steps = booking.steps()
  Line {
    ..unbooked_line(:booked(index), booking.parcel),
    arrives: booking.arrival(),
    ride: steps.size,
    tunnels: steps.count(((from, to)) => is_passage(from, to)),
  }
}

fn all_lines() -> List<Line> {
  var lines = List<Line>()
  for i, booking in game.timetable.bookings { lines.push(booked_line(i, booking)) }
  for i, parcel in game.timetable.refused { lines.push(unbooked_line(:refused(i), parcel)) }
  lines
}

pub view Ledger(on.close) {
  live columns = [
    data_table.column("route", "Route", filter: true, width: 200),
    data_table.column("sent", "Sent", width: 85),
    data_table.column("due", "Due", width: 85),
    data_table.column("arrives", "Arrives", width: 95),
    data_table.column("ride", "Ride", width: 115),
    data_table.column("tunnels", "Tunnels", width: 100),
    data_table.actions_column("Follow", width: 90),
  ]
  live table = data_table.table(
    all_lines(),
    line => row_id(line.pick),
    @columns,
    default_sort: "due",
    is_paged: false,
  )

  fn follow(pick: Pick) {
    match pick {
      :booked(i) => clock.follow(game.timetable.bookings[i])
      :refused(i) => question.ask(game.timetable.refused[i])
    }

    on.close()
  }

  <dialog.Dialog class="roomy" aria-label="The day's ledger" on.close={on.close()}>
    <div class="row">
      <h2>"The day's ledger"</h2>
      <data_table.Filter table={@table} field="route"/>
      <button class="end" on.click={on.close()}>"Close"</button>
    </div>
    <data_table.Table table={@table} label="Parcels" style.max-height="65vh">
      view cell(line, field) {
        if field != "actions" {
          {cell_text(line, field)}
        } else if line.pick is :booked(_) {
          <button class="link" aria-label="Follow {line.name}" on.click={follow(line.pick)}>
            "Follow"
          </button>
        } else {
          <button
            class="link"
            aria-label="Why? {capitalized(line.name)}"
            on.click={follow(line.pick)}
          >
            "Why?"
          </button>
        }
      }
    </data_table.Table>
  </dialog.Dialog>
}

fn row_id(pick: Pick) -> Text {
  match pick {
    :booked(i) => "booked {i}"
    :refused(i) => "refused {i}"
  }
}

fn capitalized(name: Str) -> Text { name[..1].upper_ascii() + name[1..] }

fn cell_text(line: Line, field: Str) -> Text {
  match field {
    "sent" => clock_text(line.sent)
    "due" => clock_text(line.due)
    "arrives" => line.arrives.map(tick => clock_text(tick)) else "refused"
    "ride" => line.ride.map(ticks => span_text(ticks)) else ""
    "tunnels" => line.tunnels.map(count => "{count}") else ""
    else => line.route
  }
}
