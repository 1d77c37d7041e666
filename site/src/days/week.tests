test "each puzzle begins unsolved, and its answer solves it within the budget" {
  puzzle = puzzle_for(Weekday.all[each(0..Weekday.all.size)])
  expect not puzzle.book(puzzle.start).refused.is_empty()

  solved = puzzle.start.rebuilt(puzzle.answer)
  expect solved.sketch() == puzzle.answer
  expect puzzle.book(solved).refused == []
}

// The answer to a day's puzzle, without the track along these routes.
fn refused_without(day: Weekday, routes: Str) -> Int {
  puzzle = puzzle_for(day)
  var plan = puzzle.start.rebuilt(puzzle.answer)
  for track in plan.country.tracks_along(routes) { plan.lift(track) }
  puzzle.book(plan).refused.size
}

test "Tuesday needs its second line, and Thursday its pass" {
  expect refused_without(:tuesday, "9,4 10,4") > 0
  expect refused_without(:thursday, "14,6 15,6") > 0
}

test "on Wednesday, too many hours are as bad as too few" {
  puzzle = puzzle_for(:wednesday)
  var plan = puzzle.start.rebuilt(puzzle.answer)
  for hours in 0..=plan.budget.hours {
    plan.set_hours(0, hours)
    expect puzzle.book(plan).refused.is_empty() == (12 <= hours <= 13)
  }
}
