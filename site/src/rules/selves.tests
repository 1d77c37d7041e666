import ./stops { stop_at }
import ./timetable { Parcel }

test "a parcel that goes twice through a tunnel is in three places at once" {
  ticks: List<Tick> = [40, 41, 37, 38, 39, 35, 36]
  booking = Booking {
    parcel: Parcel { from: 0, to: 0, sent: 40, due: 36 },
    ride: ticks.map(tick => stop_at(0, tick)),
  }

  expect selves_at(booking, 34) == [:unsent]
  expect selves_at(booking, 35) == [:unsent, :riding(5)]
  expect selves_at(booking, 38) == [:unsent, :riding(3), :delivered]
  expect selves_at(booking, 39) == [:unsent, :delivered]
  expect selves_at(booking, 40) == [:riding(0), :delivered]
  expect selves_at(booking, 41) == [:delivered]
}
