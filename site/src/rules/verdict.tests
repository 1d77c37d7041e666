import ./network { Network, Track, Tunnel }

test "each kind of trouble is told apart" {
  network = Network {
    stations: [0, 3, 9],
    tracks: [Track.between(0, 1), Track.between(2, 3)],
    tunnels: [Tunnel { mouth: 1, exit: 2, hours: 2 }],
  }

  timetable = Timetable(network, [
    Parcel { from: 0, to: 3, sent: 40, due: 34, order: 0 },
    Parcel { from: 0, to: 3, sent: 40, due: 34, order: 1 },
    Parcel { from: 0, to: 3, sent: 40, due: 29, order: 2 },
    Parcel { from: 0, to: 9, sent: 40, due: 96, order: 3 },
  ])

  expect judge(timetable, 4) == [
    Verdict { booked: 1, trouble: none },
    Verdict { booked: 0, trouble: :no_room },
    Verdict { booked: 0, trouble: :too_slow(5) },
    Verdict { booked: 0, trouble: :no_way },
  ]
}
