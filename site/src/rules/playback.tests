test "the day loops at both ends" {
  var playback = Playback(95)
  playback.advance(1.0)
  expect playback.time == 0.0
  playback.play(:backward)
  playback.advance(0.1)
  expect playback.time == 96.0
}

test "scrubbing stops the clock, and stays within the day" {
  var playback = Playback(10)
  playback.scrub_to(200.0)
  playback.advance(1.0)
  expect playback.time == 96.0
}

test "a tour rewinds the clock while its parcel is in a tunnel, and then lets the day play on" {
  ticks: List<Tick> = [40, 41, 20, 21]
  var playback = Playback(39)
  playback.follow(Booking {
    parcel: timetable.Parcel { from: 0, to: 0, sent: 40, due: 21 },
    ride: ticks.map(tick => stops.stop_at(0, tick)),
  })

  var seen = List<F64>()
  for _ in 0..400 {
    playback.advance(0.02)
    seen.push(playback.time)
  }

  expect seen.max()?.round() == 41.0 and seen.min()?.round() == 20.0
  for i in 1..seen.size { expect (seen[i] - seen[i - 1]).abs() < 0.5 }
  expect playback.tour is none and playback.time > 24.0
}

// Its ghost goes back from tick 41 to 20, and arrives a tick later.
fn late_ghost() -> Booking {
  ticks: List<Tick> = [40, 41, 20, 21]
  Booking {
    parcel: Parcel { from: 0, to: 0, sent: 40, due: 19 },
    ride: ticks.map(tick => stops.stop_at(0, tick)),
  }
}

fn show_ghost(edit playback: Playback) {
  playback.ask(late_ghost().parcel)
  playback.set_off(late_ghost())
}

fn is_showing(playback: Playback, ride: Booking) -> Bool {
  playback.question == ride.parcel and playback.tour?.booking == ride
}

fn run(edit playback: Playback, seconds: Int) {
  for _ in 0..seconds * 10 { playback.advance(0.1) }
}

test "a ghost's ride ends paused at its arrival, and Play rides it again" {
  var playback = Playback(70)
  playback.is_fast = each(false, true)
  playback.play(:paused)
  show_ghost(edit playback)
  for _ in 0..2 {
    run(edit playback, 1)
    expect playback.heading == :forward and playback.time > 21.0
    run(edit playback, 20)
    expect (playback.time, playback.heading) == (21.0, :paused)
      and is_showing(playback, late_ghost())
    playback.play(:forward)
  }
}

test "a ghost can be played back from its arrival, until that stops following it" {
  var playback = Playback(70)
  show_ghost(edit playback)
  run(edit playback, 20)
  playback.play(:backward)
  playback.advance(0.0)
  run(edit playback, 3)
  expect playback.time > 40.0 and is_showing(playback, late_ghost())
  run(edit playback, 20)
  expect playback.tour is none and playback.question is none
}

test "no way leaves the clock alone, and stays on show as the day plays" {
  var playback = Playback(90)
  playback.play(Heading.all[each(0..3)])
  var unasked = copy playback
  playback.ask(late_ghost().parcel)
  if each(false, true) { playback.skip_to_end(none) }
  run(edit playback, 60)
  run(edit unasked, 60)
  expect (playback.time, playback.heading) == (unasked.time, unasked.heading)
  expect playback.question is not none
}

test "a change of board skips to the end of the new ride, and only Play rides that" {
  var playback = Playback(70)
  show_ghost(edit playback)
  run(edit playback, each(0, 2, 20))
  playback.play(Heading.all[each(0..3)])
  shorter = Booking { ..late_ghost(), ride: late_ghost().ride[..3] }
  playback.skip_to_end(shorter)
  run(edit playback, 2)
  expect (playback.time, playback.heading) == (20.0, :paused) and is_showing(playback, shorter)
  expect playback.tour?.steps_taken() == 2.0

  playback.play(:forward)
  run(edit playback, 1)
  expect playback.is_riding() and playback.time > 20.0
}

test "a change that leaves no way stops the clock where the last ride ends" {
  var playback = Playback(70)
  show_ghost(edit playback)
  run(edit playback, 2)
  playback.skip_to_end(none)
  run(edit playback, 2)
  expect (playback.time, playback.heading) == (21.0, :paused)
  expect playback.tour is none and playback.question == late_ghost().parcel
}
