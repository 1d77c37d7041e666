// The tunnels make a ring of three islands, and too many hours are as bad as too few.
import ../rules/country { Country }
import ../rules/plan { Budget, Plan, Sketch }
import ../rules/puzzle { Order, Puzzle }

pub fn new() -> Puzzle {
  map = Country("""
    ~ ~ ~ ~ ~ ~ ~ ~ ~ ~ ~ ~ ~ ~ ~ ~ ~ ~ ~ ~
     ~ T . . T . . . . ~ ~ ~ . . T . . . T ~
    ~ . . . . . . . . ~ ~ . . . . . . . . ~
     ~ . A . . . . 1 . ~ ~ . x . . . . B . ~
    ~ . . . . . . . ~ ~ ~ ~ . . . . . . . ~
     ~ . . . . . . ~ ~ ~ ~ ~ ~ . . . . . . ~
    ~ . . . z . ~ ~ ~ ~ ~ ~ ~ ~ . . 2 . . ~
     ~ ~ . . . ~ ~ . . T . . . ~ ~ . . . ~ ~
    ~ ~ ~ ~ ~ ~ . . . . . . . . ~ ~ ~ ~ ~ ~
     ~ ~ ~ ~ . . . . . . C . . . . ~ ~ ~ ~ ~
    ~ ^ ~ ~ . . 3 . . . . . . . . . ~ ~ ^ ~
     ~ ~ ~ ~ . . . . . . . . . y . . ~ ~ ~ ~
    ~ ~ ~ ~ ~ ~ ~ ~ ~ ~ ~ ~ ~ ~ ~ ~ ~ ~ ~ ~
    """)
  built = map.tracks_along("A 1; x B")
  needed = map.tracks_along("B 2; y 6,11 3; C 9,11; z A")
  Puzzle {
    title: "Three Islands",
    story: "The tunnels are the only way between the islands, and each runs one way. Mind the "
      + "early acorns, since nothing can come out before midnight.",
    orders: [
      Order(map, "A B", count: 14, from_hour: 3, gap: 5, hours: -1),
      Order(map, "B A", count: 14, from_hour: 10, gap: 4, hours: -5),
      Order(map, "C B", count: 14, from_hour: 7, gap: 4, hours: -1),
      Order(map, "A C", count: 12, from_hour: 11, gap: 4, hours: -5),
    ],
    start: Plan(map, Budget { rail: 30, hours: 12 })
      .rebuilt(Sketch { tracks: built, hours: [4, 0, 0] }),
    answer: Sketch { tracks: built + needed, hours: [3, 7, 2] },
  }
}
