// The country is a grid of hexagons, numbered row by row. Odd rows sit half a place to the right.

pub const columns = 20
pub const rows = 13
pub const place_count = columns * rows

pub type Place = Int where 0 <= it < place_count

pub fn place_at(column: Int, row: Int) -> Place? {
  if 0 <= column < columns and 0 <= row < rows { row * columns + column } else { none }
}

pub fn column_of(place: Place) -> Int { place % columns }

pub fn row_of(place: Place) -> Int { place / columns }

// How far a place is from the west edge, in halves of a place.
fn halves_east(place: Place) -> Int { column_of(place) * 2 + row_of(place) % 2 }

// A place touches the two beside it in its row, and two in each of the rows above and below.
pub spec fn are_neighbors(a: Place, b: Place) -> Bool {
  (across, down) = (b % columns - a % columns, b / columns - a / columns)
  leaning = if a / columns % 2 == 1 { 1 } else { -1 }
  (down == 0 and across.abs() == 1) or (down.abs() == 1 and (across == 0 or across == leaning))
}

// The fewest steps from one place to another, over open country.
pub fn distance(a: Place, b: Place) -> Int {
  claim (result == 1) == are_neighbors(a, b)

  down = (row_of(a) - row_of(b)).abs()
  halves_across = (halves_east(a) - halves_east(b)).abs()
  down + max(halves_across - down, 0) / 2
}

pub fn neighbors(place: Place) -> List<Place> {
  var found = List<Place>()
  for row in row_of(place) - 1..=row_of(place) + 1 {
    for column in column_of(place) - 1..=column_of(place) + 1 {
      if place_at(column, row) is some(other) and distance(place, other) == 1 { found.push(other) }
    }
  }

  found
}

// A shortest chain of neighbors from one place to another, with both ends.
pub fn way(from: Place, to: Place, can_step: pure fn(Place, Place) -> Bool) -> List<Place>? {
  var onward = Map<Place, Place>(), queue = Deque<Place>()
  onward[to] = to
  queue.push_back(to)
  while queue.pop_front() is some(place) and not onward.has(from) {
    for next in neighbors(place) {
      if onward.has(next) or not can_step(next, place) { continue }
      onward[next] = place
      queue.push_back(next)
    }
  }

  var chain: List<Place> = [from]
  while chain.last() is some(place) and place != to { chain.push(try onward.get(place)) }
  chain
}
