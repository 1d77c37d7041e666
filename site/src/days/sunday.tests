import codec
import json
import sha256

test "the first forty Sundays begin unsolved, and their answers solve them" {
  set_time_limit(120s)
  for seed in 0..40 {
    puzzle = new(u32(seed))
    expect puzzle.orders.all(order => order.allowance <= 0 and order.from != order.to)
    expect not puzzle.book(puzzle.start).refused.is_empty()
    expect puzzle.book(puzzle.start.rebuilt(puzzle.answer)).refused.is_empty()
  }
}

// Saved work has only its country's seed, so it would be ruined if that came to mean another.
test "the first forty Sundays are the ones that players have saved work on" {
  set_time_limit(120s)
  var all = ""
  for seed in 0..40 {
    puzzle = new(u32(seed))
    all.add("{json.encode(puzzle.start.sketch())} {puzzle.start.budget.rail}")
    all.add(
      " {puzzle.start.budget.hours} {puzzle.start.country.sites().map(site => "{site}").join(" ")}"
    )
    for land in puzzle.start.country.land { all.add(land.name) }
    for one in puzzle.parcels() { all.add(" {one.from} {one.to} {one.sent} {one.due}") }
  }

  expect codec.hex(sha256.sha256(all)).first_bytes(16) == "42bc4b308bbbd317"
}
