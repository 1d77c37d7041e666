test "the first forty Sundays begin unsolved, and their answers solve them" {
  set_time_limit(120s)
  for seed in 0..40 {
    puzzle = new(u32(seed))
    expect puzzle.orders.all(order => order.allowance <= 0 and order.from != order.to)
    expect not puzzle.book(puzzle.start).refused.is_empty()
    expect puzzle.book(puzzle.start.rebuilt(puzzle.answer)).refused.is_empty()
  }
}
