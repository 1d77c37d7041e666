import ./network { Network, Track }
import ./timetable { Parcel, Timetable }

test "five parcels at once jam a line, and three don't" {
  network = Network { stations: [0, 1], tracks: [Track.between(0, 1)], tunnels: [] }
  parcels = List.filled(5, Parcel { from: 0, to: 1, sent: 10, due: 96 })
    + List.filled(3, Parcel { from: 0, to: 1, sent: 16, due: 96 })
    + List.filled(3, Parcel { from: 1, to: 0, sent: 19, due: 96 })
  expect find(Timetable(network, parcels).bookings) == [Jam { from: 0, to: 1, start: 10, end: 15 }]
}
