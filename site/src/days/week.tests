test "each puzzle begins unsolved, and its answer solves it within the budget" {
  puzzle = puzzle_for(Weekday.all[each(0..Weekday.all.size)])
  expect not puzzle.book(puzzle.start).refused.is_empty()

  solved = puzzle.start.rebuilt(puzzle.answer)
  expect solved.sketch() == puzzle.answer
  expect puzzle.book(solved).refused == []
}
