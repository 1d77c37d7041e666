test "the day loops at both ends" {
  var playback = Playback(95)
  playback.advance(1.0)
  expect playback.time == 0.0
  playback.play(:backward)
  playback.advance(0.1)
  expect playback.time == 96.0
}

test "scrubbing stops the clock, and stays within the day" {
  var playback = Playback(10)
  playback.scrub_to(200.0)
  playback.advance(1.0)
  expect playback.time == 96.0
}

test "a tour rewinds the clock while its parcel is in a tunnel, and then lets the day play on" {
  ticks: List<Tick> = [40, 41, 20, 21]
  var playback = Playback(39)
  playback.follow(Booking {
    parcel: timetable.Parcel { from: 0, to: 0, sent: 40, due: 21 },
    ride: ticks.map(tick => stops.stop_at(0, tick)),
  })

  var seen = List<F64>()
  for _ in 0..400 {
    playback.advance(0.02)
    seen.push(playback.time)
  }

  expect seen.max()?.round() == 41.0 and seen.min()?.round() == 20.0
  for i in 1..seen.size { expect (seen[i] - seen[i - 1]).abs() < 0.5 }
  expect playback.tour is none and playback.time > 24.0
}
