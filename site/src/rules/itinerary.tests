import ./stops { stop_at }
import ./timetable { Parcel }

test "a ticket tells of each stay once, and names each tunnel that's taken" {
  // The places from 41 on are Ashby, Erstwhile's two ends, Cobnut, Bygone's two ends and Birchley.
  map = Country(".".repeat(40) + ".A2yC1xB".pad_end(220, '.'))
  visits: List<(Int, Int)> = [
    (41, 40), (41, 41), (41, 42), (42, 43), (43, 35), (44, 36), (44, 37), (45, 38), (46, 34),
    (47, 35),
  ]
  booking = Booking {
    parcel: Parcel { from: 41, to: 47, sent: 40, due: 36 },
    ride: visits.map(((place, tick)) => stop_at(place, tick)),
  }

  expect events(booking, map).map(one => "{one.step}: {day.clock_text(one.tick)} {one.text}") == [
    "0: 10:00 Sent from Ashby",
    "0: 10:00 Waits at Ashby",
    "3: 10:45 Goes into Erstwhile Tunnel",
    "4: 08:45 Comes out",
    "5: 09:00 Waits at Cobnut",
    "7: 09:30 Goes into Bygone Tunnel",
    "8: 08:30 Comes out",
    "9: 08:45 Reaches Birchley, 2 h 15 min older",
  ]
}
