// One passage isn't enough, so the acorns have to go around again, among their own doubles.
import ../rules/country { Country }
import ../rules/plan { Budget, Plan, Sketch }
import ../rules/puzzle { Order, Puzzle }

pub fn new() -> Puzzle {
  map = Country("""
    T T T T T . . . T T T . . . . T T T T T
     T T . . . . . . . T . . . . . . . . T T
    T . . D . . . . . T T . . . . . . . . T
     . . . . . . . . . T T . . . . . . C . .
    . . . . . . . . . . . . . . . . . . . .
     T . . . . . x . . . . . . 1 . . . . . .
    T T . . . . . . ~ ~ ~ ~ ~ . . . . . . ^
     T . . . . . . ~ ~ ~ ~ ~ ~ . . . . . ^ ^
    . . . . . . . . ~ ~ ~ ~ ~ . . . . . . ^
     . . . B . . . . ~ ~ ~ ~ . . . . . . . .
    . . . . . . . . . . . . . . . . A . . .
     T . . . . . . . . . . . . . . . . . . T
    T T T . . . T T . . . . T T . . . . T T
    """)
  built = map.tracks_along("D 4,5 16,5 C")
  needed = map.tracks_along("A 14,10 14,8 1; x 5,9 B; D 7,2 8,4 12,4 12,3 C")
  Puzzle {
    title: "Round and Round",
    story: "This tunnel winds back just three hours, and Ashby's acorns need far more. Nothing "
      + "says that an acorn can only go through once, but its doubles take up room.",
    orders: [
      Order(map, "A B", count: 15, from_hour: 8, gap: 4, hours: -3),
      Order(map, "D C", count: 30, from_hour: 3, gap: 2, hours: 5),
    ],
    start: Plan(map, Budget { rail: 48, hours: 3 }).rebuilt(Sketch { tracks: built, hours: [0] }),
    answer: Sketch { tracks: built + needed, hours: [3] },
  }
}
