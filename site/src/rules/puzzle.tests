import ./country { Bore, Village }

// Each village and each end of a tunnel is on the third row, in no particular order.
fn crowded_country() -> Country { Country(".".repeat(40) + "z2FA.x3CEyB1D".pad_end(220, '.')) }

test "a map's marks give each village its name, and each mouth its own exit" {
  map = crowded_country()
  expect map.villages == [
    Village { name: "Ashby", place: 43 },
    Village { name: "Birchley", place: 50 },
    Village { name: "Cobnut", place: 47 },
    Village { name: "Dimmock", place: 52 },
    Village { name: "Elmstead", place: 48 },
    Village { name: "Fernhill", place: 42 },
  ]
  expect map.bores == [
    Bore { name: "Bygone", mouth: 51, exit: 45 },
    Bore { name: "Erstwhile", mouth: 41, exit: 49 },
    Bore { name: "Yore", mouth: 46, exit: 40 },
  ]
}

test "an order makes the parcels that its card says" {
  order = Order(crowded_country(), "B A", count: 3, from_hour: 9, gap: 5, hours: -2)
  expect day.clock_text(order.first) == "09:00" and day.clock_text(order.last()) == "11:30"
  expect order.deadline_text() == "2 h before sending"
  expect order.parcels(4) == [
    Parcel { from: 50, to: 43, sent: 36, due: 28, order: 4 },
    Parcel { from: 50, to: 43, sent: 41, due: 33, order: 4 },
    Parcel { from: 50, to: 43, sent: 46, due: 38, order: 4 },
  ]
}

test "a deadline that would fall tomorrow is midnight" {
  order = Order(crowded_country(), "A B", count: 3, from_hour: 20, gap: 8, hours: 3)
  expect order.deadline_text() == "3 h later"
  expect order.parcels(0).map(parcel => (parcel.sent, parcel.due)) == [(80, 92), (88, 96), (96, 96)]
}

test "an order with no allowance is due at once" {
  order = Order(crowded_country(), "A B", count: 1, from_hour: 0, gap: 0, hours: 0)
  expect order.deadline_text() == "at once" and order.last() == 0
  expect order.parcels(0) == [Parcel { from: 43, to: 50, sent: 0, due: 0 }]
}
