// This has a little of every day before it.
import ../rules/country { Country }
import ../rules/plan { Budget, Plan, Sketch }
import ../rules/puzzle { Order, Puzzle }

pub fn new() -> Puzzle {
  map = Country("""
    T T T . . . . . T T . . ~ ~ . . . ^ ^ ^
     T . . . . . . . . . . ~ ~ . . . . . ^ ^
    . . . A . . . . y . . . ~ ~ . . . . . ^
     . . . . . . . . . . . ~ ~ . . . . 1 . .
    . . . . . . . . . . . . = = . . . . . .
     T . . . . . . . . . . ~ ~ ~ . . . . . .
    . . . . . T . . . . . ~ ~ . . . . . . .
     . x . . . . . C . . ~ ~ . . . D . . . .
    . . . . . . . . . . ~ ~ . . . . . . 2 .
     . . . . . . . . . ~ ~ ~ . . . . . . . .
    . . . . . . . . . . = = . . . . . . . .
     . . B . . . . 3 . ~ ~ ~ . z . . . . . .
    T . . . . T . . . . ~ ~ . . . . . E . T
    """)
  built = map.tracks_along("A 4,4 16,4 16,3 1; x 1,11 B")
  needed = map.tracks_along("B 3; z 14,12 E; E 18,12 2; D 16,8 2; y 9,4 9,5 C; 15,4 14,5 D")
  Puzzle {
    title: "Grand Junction",
    story: "Five orders, three tunnels, two bridges, and hardly a deadline that isn't already "
      + "past.",
    orders: [
      Order(map, "A B", count: 18, from_hour: 6, gap: 3, hours: -2),
      Order(map, "E C", count: 14, from_hour: 8, gap: 4, hours: -2),
      Order(map, "B E", count: 16, from_hour: 5, gap: 4, hours: 0),
      Order(map, "D A", count: 14, from_hour: 9, gap: 4, hours: -4),
      Order(map, "C D", count: 24, from_hour: 2, gap: 3, hours: 3),
    ],
    start: Plan(map, Budget { rail: 52, hours: 15 })
      .rebuilt(Sketch { tracks: built, hours: [8, 0, 0] }),
    answer: Sketch { tracks: built + needed, hours: [5, 5, 5] },
  }
}
