fn branch_line(hours: Hours) -> Atlas {
  tunnels: List<Tunnel> = [Tunnel { mouth: 1, exit: 5, hours }]
  Network { stations: [0], tracks: [Track.between(1, 0)], tunnels }.atlas()
}

test "a parcel can wait at a station, but not on the open line" {
  atlas = branch_line(0)
  expect atlas[stop_at(0, 10)] == [stop_at(0, 11), stop_at(1, 11)]
  expect atlas[stop_at(1, 10)] == [stop_at(0, 11)]
}

test "a tunnel subtracts its hours, and only runs one way" {
  atlas = branch_line(2)
  expect atlas[stop_at(1, 10)] == [stop_at(0, 11), stop_at(5, 2)]
  expect atlas[stop_at(5, 10)].is_empty()
}

test "no step leaves the day" {
  atlas = branch_line(2)
  expect atlas[stop_at(1, 7)] == [stop_at(0, 8)]
  expect atlas[stop_at(1, 8)] == [stop_at(0, 9), stop_at(5, 0)]
  expect atlas[stop_at(1, 96)] == [stop_at(5, 88)]
}
