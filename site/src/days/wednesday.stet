// The orders share one bridge, and just one gap in the morning is wide enough for the evening's.
import ../rules/country { Country }
import ../rules/plan { Budget, Plan, Sketch }
import ../rules/puzzle { Order, Puzzle }

pub fn new() -> Puzzle {
  map = Country("""
    T T T . . . . T T . ~ ~ . . T T . . T T
     T . . . . . . . . ~ ~ . . . . . . . . T
    . . . . . . . . . ~ ~ . . . . . . . . .
     . . A . . . . . . ~ ~ . . . . . C . . .
    . . . . . . . . . . ~ ~ . . . . . . . .
     T . . . . . . . . ~ ~ ~ . . . . . . . T
    T T . . . . . . . . = = . . . . . T T T
     ^ . . . . . . . . ~ ~ ~ . . . . . . T T
    ^ . . . . . . x . . ~ ~ . . . . . . . .
     . . . . . ^ . . . . ~ ~ . . . . . . . .
    . . . . . . . ^ ^ ^ ^ ~ ~ . . . . D . .
     . B . . . 1 . . ^ ^ ^ ~ ~ . . . . . . .
    . . . . . . . ^ ^ ^ ^ ~ ~ . T T . . . T
    """)
  built = map.tracks_along("A 4,3 6,6 14,6 C")
  needed = map.tracks_along("B 1; x 8,8 9,6; 14,6 16,10 D")
  Puzzle {
    title: "The Morning Rush",
    story: "Birchley's evening freight has to cross the one bridge this morning, when Ashby is "
      + "already using it. Find it an hour when there's room.",
    orders: [
      Order(map, "A C", count: 20, from_hour: 10, gap: 1, hours: 5),
      Order(map, "B D", count: 18, from_hour: 18, gap: 1, hours: -6),
      Order(map, "A D", count: 14, from_hour: 2, gap: 1, hours: 6),
      Order(map, "C A", count: 18, from_hour: 2, gap: 4, hours: 5),
    ],
    start: Plan(map, Budget { rail: 32, hours: 18 }).rebuilt(Sketch { tracks: built, hours: [0] }),
    answer: Sketch { tracks: built + needed, hours: [13] },
  }
}
