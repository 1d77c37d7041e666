test "the day loops at both ends" {
  var playback = Playback(95)
  playback.advance(1.0)
  expect playback.time == 0.0
  playback.play(:backward)
  playback.advance(0.1)
  expect playback.time == 96.0
}

test "scrubbing stops the clock, and stays within the day" {
  var playback = Playback(10)
  playback.scrub_to(200.0)
  playback.advance(1.0)
  expect playback.time == 96.0
}
