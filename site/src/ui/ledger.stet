// A table of all the day's parcels.
import fields
import extra/data_table
import widgets/dialog
import ../rules/day { clock_text, span_text }
import ../rules/timetable { Booking, Parcel, is_passage }
import ./clock
import ./game
import ./question

// The times are in ticks. Booked parcels come first, so their ids are positions in the timetable.
pub data Line {
  id: Int,
  route: Text,
  sent: Int,
  due: Int,
  arrives: Int? = none,
  ride: Int? = none,
  tunnels: Int? = none,
}

pub Line is fields.Fields

fn unbooked_line(id: Int, parcel: Parcel) -> Line {
  Line {
    id,
    route: game.plan.country.route_name(parcel.from, parcel.to),
    sent: parcel.sent,
    due: parcel.due,
  }
}

fn booked_line(id: Int, booking: Booking) -> Line {
  steps = booking.steps()
  Line {
    ..unbooked_line(id, booking.parcel),
    arrives: booking.arrival(),
    ride: steps.size,
    tunnels: steps.count(((from, to)) => is_passage(from, to)),
  }
}

fn all_lines() -> List<Line> {
  var lines = List<Line>()
  for booking in game.timetable.bookings { lines.push(booked_line(lines.size, booking)) }
  for parcel in game.timetable.refused { lines.push(unbooked_line(lines.size, parcel)) }
  lines
}

pub view Ledger(on.close) {
  live columns = [
    data_table.column("route", "Route", filter: true, width: 200),
    data_table.column("sent", "Sent", width: 85),
    data_table.column("due", "Due", width: 85),
    data_table.column("arrives", "Arrives", width: 95),
    data_table.column("ride", "Ride", width: 115),
    data_table.column("tunnels", "Tunnels", width: 100),
    data_table.actions_column("Follow", width: 90),
  ]
  live table = data_table.table(
    all_lines(),
    line => "{line.id}",
    @columns,
    default_sort: "due",
    is_paged: false,
  )

  fn follow(id: Int) {
    clock.follow(game.timetable.bookings[id])
    on.close()
  }

  fn ask(id: Int) {
    question.ask(game.timetable.refused[id - game.timetable.bookings.size])
    on.close()
  }

  <dialog.Dialog class="roomy" aria-label="The day's ledger" on.close={on.close()}>
    <div class="row">
      <h2>"The day's ledger"</h2>
      <data_table.Filter table={@table} field="route"/>
      <button class="end" on.click={on.close()}>"Close"</button>
    </div>
    <data_table.Table table={@table} label="Parcels" style.max-height="65vh">
      view cell(line, field) {
        if field != "actions" {
          {cell_text(line, field)}
        } else if line.arrives is not none {
          <button
            class="link"
            aria-label="Follow the {clock_text(line.sent)} {line.route}"
            on.click={follow(line.id)}
          >
            "Follow"
          </button>
        } else {
          <button
            class="link"
            aria-label="Why? The {clock_text(line.sent)} {line.route}"
            on.click={ask(line.id)}
          >
            "Why?"
          </button>
        }
      }
    </data_table.Table>
  </dialog.Dialog>
}

fn cell_text(line: Line, field: Str) -> Text {
  match field {
    "sent" => clock_text(line.sent)
    "due" => clock_text(line.due)
    "arrives" => line.arrives.map(tick => clock_text(tick)) else "refused"
    "ride" => line.ride.map(ticks => span_text(ticks)) else ""
    "tunnels" => line.tunnels.map(count => "{count}") else ""
    else => line.route
  }
}
