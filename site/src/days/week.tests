import random
import ../rules/network { Hours, Track }
import ../rules/plan { Sketch }
import ../rules/timetable { Booking, Parcel }

test "each puzzle begins unsolved, and its answer solves it within the budget" {
  puzzle = puzzle_for(Weekday.all[each(0..Weekday.all.size)])
  expect not puzzle.book(puzzle.start).refused.is_empty()

  solved = puzzle.start.rebuilt(puzzle.answer)
  expect solved.sketch() == Sketch { ..puzzle.answer, tracks: puzzle.answer.tracks.sorted() }
  expect puzzle.book(solved).refused == []
}

// The answer to a day's puzzle, without the track along these routes.
fn refused_without(day: Weekday, routes: Str) -> Int {
  puzzle = puzzle_for(day)
  var plan = puzzle.start.rebuilt(puzzle.answer)
  for track in plan.country.tracks_along(routes) { plan.lift(track) }
  puzzle.book(plan).refused.size
}

test "Tuesday needs its second line, and Thursday its pass" {
  expect refused_without(:tuesday, "9,4 10,4") > 0
  expect refused_without(:thursday, "14,6 15,6") > 0
}

test "on Wednesday, too many hours are as bad as too few" {
  puzzle = puzzle_for(:wednesday)
  var plan = puzzle.start.rebuilt(puzzle.answer)
  for hours in 0..=plan.budget.hours {
    plan.set_hours(0, hours)
    expect puzzle.book(plan).refused.is_empty() == (12 <= hours <= 13)
  }
}

// ## The same railway, built in another order

// The rides and the refusals, once these pieces have been laid one after another.
fn day_of(puzzle: Puzzle, tracks: [Track], hours: [Hours]) -> (List<Booking>, List<Parcel>) {
  timetable = puzzle.book(puzzle.start.rebuilt(Sketch { tracks, hours }))
  (timetable.bookings, timetable.refused)
}

test "lifting any piece of Saturday's and laying it again changes no ride" {
  puzzle = puzzle_for(:saturday)
  plan = puzzle.start.rebuilt(Sketch { ..puzzle.answer, hours: [6, 5, 4] })
  before = puzzle.book(plan)
  expect plan.tracks.size == 48
  for track in plan.tracks {
    var relaid = copy plan
    relaid.lift(track)
    relaid.lay(track)
    after = puzzle.book(relaid)
    expect after.bookings == before.bookings and after.refused == before.refused
  }
}

test "the first Sunday, an hour short, is the same laid forward, backward or shuffled" {
  puzzle = puzzle_for(:sunday)
  var tracks = copy puzzle.answer.tracks, hours = copy puzzle.answer.hours, rng = random.new(1)
  hours[1] -= 1
  forward = day_of(puzzle, tracks, hours)
  expect day_of(puzzle, tracks.reversed(), hours) == forward
  rng.shuffle(edit tracks)
  expect day_of(puzzle, tracks, hours) == forward
}

test "each answer solves its day when it's laid last piece first" {
  for i, on_time in [64, 45, 70, 40, 54, 86] {
    puzzle = puzzle_for(Weekday.all[i])
    (bookings, refused) = day_of(puzzle, puzzle.answer.tracks.reversed(), puzzle.answer.hours)
    expect bookings.size == on_time and refused == []
  }
}

test "an answer's track gives the same day on any dials, in whatever order it's laid" (
  day: Weekday,
  seed: u32,
) {
  puzzle = puzzle_for(day, seed)
  var tracks = copy puzzle.answer.tracks, rng = random.new(seed)
  hours = puzzle.answer.hours.map(set => Hours(set + rng.between(-2, 1)))
  in_order = day_of(puzzle, tracks, hours)
  rng.shuffle(edit tracks)
  expect day_of(puzzle, tracks, hours) == in_order
}
