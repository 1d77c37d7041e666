import ./stops { stop_at }

// The places from 41 on are Ashby, Erstwhile's two ends, Cobnut, Bygone's two ends, Birchley,
// Dimmock and Elmstead.
fn one_row() -> Country { Country(".".repeat(40) + ".A2yC1xBDE".pad_end(220, '.')) }

fn through_both_tunnels() -> Booking {
  visits: List<(Int, Int)> = [
    (41, 40), (41, 41), (41, 42), (42, 43), (43, 35), (44, 36), (44, 37), (45, 38), (46, 34),
    (47, 35),
  ]
  Booking {
    parcel: Parcel { from: 41, to: 47, sent: 40, due: 36 },
    ride: visits.map(((place, tick)) => stop_at(place, tick)),
  }
}

fn lines(told: [Event]) -> List<Text> {
  told.map(one => "{one.step}: {clock_text(one.tick)} {one.text}")
}

test "a ticket tells of each stay once, and names each tunnel that's taken" {
  expect lines(events(through_both_tunnels(), one_row())) == [
    "0: 10:00 Sent from Ashby",
    "0: 10:00 Waits at Ashby",
    "3: 10:45 Goes into Erstwhile Tunnel",
    "4: 08:45 Comes out",
    "5: 09:00 Waits at Cobnut",
    "7: 09:30 Goes into Bygone Tunnel",
    "8: 08:30 Comes out",
    "9: 08:45 Reaches Birchley, 2 h 15 min older",
  ]
}

test "a ghost's ticket has a line for each hold-up, where it begins" {
  booking = through_both_tunnels()
  others = [
    Booking { ..booking, parcel: Parcel { from: 48, to: 41, sent: 5, due: 0 } },
    Booking { ..booking, parcel: Parcel { from: 44, to: 49, sent: 50, due: 0 } },
  ]
  ghost = Ghost { booking, holders: [none, none, 1, 1, 1, none, 0, 0, 1] }
  told = ghost_events(ghost, others, one_row())
  expect lines(told) == [
    "0: 10:00 Sent from Ashby",
    "0: 10:00 Waits at Ashby",
    "2: 10:30 Held up for 3 steps, through Erstwhile Tunnel, by the 12:30 Cobnut → Elmstead",
    "3: 10:45 Goes into Erstwhile Tunnel",
    "4: 08:45 Comes out",
    "5: 09:00 Waits at Cobnut",
    "6: 09:15 Held up for 2 steps, through Bygone Tunnel, by the 01:15 Dimmock → Ashby",
    "7: 09:30 Goes into Bygone Tunnel",
    "8: 08:30 Comes out",
    "8: 08:30 Held up for 1 step by the 12:30 Cobnut → Elmstead",
    "9: 08:45 Would reach Birchley, 2 h 15 min older",
  ]
  expect told.filter_map(one => one.holder) == [others[1], others[0], others[1]]
  expect finding_text(Inquiry { parcel: booking.parcel, finding: :fully_booked(ghost) }, one_row())
    == "Fully booked: 6 clashes, in 3 hold-ups."

  expect held_up(ghost, HoldUp { first: 3, end: 8, holder: 0 }, others[0], one_row()).text
    == "Held up for 5 steps, through Erstwhile Tunnel and Bygone Tunnel, by the 01:15 Dimmock → Ashby"
}

fn reach_from_ashby(places: List<Place>) -> Text {
  villages_in_reach(through_both_tunnels().parcel, places, one_row())
}

test reach_from_ashby {
  [41, 42]         => "It could reach no other village."
  [41, 42, 43, 44] => "The one other village that it could reach is Cobnut."
  [41, 44, 48, 49] => "The other villages that it could reach are Cobnut, Dimmock and Elmstead."
}
