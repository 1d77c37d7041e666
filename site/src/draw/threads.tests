import ../days/monday
import ./traffic { Traffic }

test "a thread joins each double to its younger self, and no two different parcels" {
  bookings: List<u32?> = [none, none, 0, 1, 1, 1, 2]
  acorns =
    List.filled_by(7, i => Acorn { at: vec2(F32(i), 0), color: white, booking_index: bookings[i] })
  expect between_selves(acorns).map(thread => (thread.from.x, thread.to.x)) == [(3, 4), (4, 5)]
}

test "only a refused order has a wish" {
  puzzle = monday.new()
  strays = Traffic(puzzle.start, puzzle.book(puzzle.start)).strays
  expect wishes(strays, 0).map(wish => (wish.from, wish.to)) == [(center_of(48), center_of(248))]
}
