// Ashby is at place 41, with a pond at 44 and a bridge at 45. Two tunnels are on the row below.
fn small_plan() -> Plan {
  picture = ".".repeat(40) + ".A..~=".pad_end(20, '.') + "......1.x.2.y".pad_end(200, '.')
  Plan(Country(picture), Budget { rail: 3, hours: 6 })
}

test "a country is read from its picture" {
  land = small_plan().country
  expect land.name_of(41) == "Ashby"
  expect land.sites() == [41, 66, 70, 68, 72]
  expect land.tracks_along("A 3,2; 1 7,3")
    == [Track.between(41, 42), Track.between(42, 43), Track.between(66, 67)]
}

test "track goes between neighbors on open land, while the rail lasts" {
  var plan = small_plan()
  expect plan.lay(Track.between(41, 42)) == :laid
  expect plan.lay(Track.between(42, 41)) == :already_there
  expect plan.lay(Track.between(43, 44)) == :blocked  // This is the pond.
  expect plan.lay(Track.between(41, 21)) == :blocked  // Ashby's houses are here.
  expect plan.lay(Track.between(39, 40)) == :blocked  // These are at opposite edges.
  expect plan.lay(Track.between(45, 65)) == :laid
  expect plan.lay(Track.between(65, 66)) == :laid
  expect plan.lay(Track.between(66, 67)) == :out_of_rail
  plan.lift(Track.between(41, 42))
  expect plan.lay(Track.between(66, 67)) == :laid
}

test "of the marks on a map, only a meadow and a bridge take track" {
  (mark, laying) = each(
    (".", Laying.laid),
    ("=", Laying.laid),
    ("T", Laying.blocked),
    ("^", Laying.blocked),
    ("~", Laying.blocked),
  )
  var plan = Plan(Country(".{mark}".pad_end(260, '.')), Budget { rail: 2, hours: 0 })
  expect plan.lay(Track.between(0, 1)) == laying and plan.lay(Track.between(1, 2)) == laying
}

test "a sketch that asks too much is built as far as the land and the budget go" {
  (pond, row) = (Track.between(43, 44), network.tracks_through([60, 61, 62, 63, 64]))
  plan = small_plan().rebuilt(Sketch { tracks: [pond, row[0]] + row, hours: [4, 4, 4] })
  expect plan.sketch() == Sketch { tracks: row[..3], hours: [4, 2] }
}

test "the tunnels share their hours" {
  var plan = small_plan()
  plan.set_hours(0, 4)
  plan.set_hours(1, 5)
  expect plan.network().tunnels
    == [Tunnel { mouth: 66, exit: 68, hours: 4 }, Tunnel { mouth: 70, exit: 72, hours: 2 }]
}

test "any sketch can be built, and what's built reads back the same" (sketch: Sketch) {
  plan = small_plan().rebuilt(sketch)
  expect plan.rebuilt(plan.sketch()) == plan
}

test "a way over open country takes as many steps as the distance says" (from: Place, to: Place) {
  places = Country(".".repeat(grid.place_count)).way(from, to) else []
  expect places.size == grid.distance(from, to) + 1
  expect places.first() == from and places.last() == to
  for i in 1..places.size { expect grid.neighbors(places[i - 1]).has(places[i]) }
}
