// The first day is mostly built. Its two banks run side by side, so that doubles pass each other.
import ../rules/country { Country }
import ../rules/plan { Budget, Plan, Sketch }
import ../rules/puzzle { Order, Puzzle }

pub fn new() -> Puzzle {
  map = Country("""
    T T T T T . . . . . . T T . . . ^ ^ ^ ^
     T T . . . . . . . . . . . . . . . ^ ^ ^
    T . . . . . . . C . . . . E . . . . ^ ^
     . . . . . T . . . . . . . . . . . . . ^
    . . A . . . . . . . . . . . . . . 1 . .
     . . . . . . . . . . . . . . . . . . . .
    ~ ~ ~ . . ~ ~ ~ ~ ~ ~ ~ . . . . . . ~ ~
     ~ ~ ~ ~ ~ ~ . . . . . ~ ~ ~ ~ ~ ~ ~ ~ ~
    . . . . ~ . . . . . . . . ~ ~ . . . . .
     . . . . . . . . . . . . . . . . . . . ^
    . . B . . . . . . . . . . . . . . x . ^
     . . . . . T T . . . . T . . . . . . . T
    T T . . T T T . D . . T . F . . . . T T
    """)
  built = "A 4,4 4,5 11,5 13,5 14,6 16,6 1; E 14,2 15,4 1;"
    + "x 13,10 12,8 11,8 10,7 6,7 5,9 4,9 4,10 B; x 16,12 F;"
  Puzzle {
    title: "The Early Post",
    story: "The tunnel under the river comes out earlier than it goes in. Drag to lay track for "
      + "Cobnut and Dimmock, and then wind the tunnel back until their acorns are on time.",
    orders: [
      Order(map, "A B", count: 32, from_hour: 3, gap: 2, hours: 5),
      Order(map, "E F", count: 18, from_hour: 5, gap: 4, hours: -1),
      Order(map, "C D", count: 14, from_hour: 8, gap: 4, hours: -2),
    ],
    start: Plan(map, Budget { rail: 72, hours: 10 })
      .rebuilt(Sketch { tracks: map.tracks_along(built), hours: [4] }),
    answer: Sketch { tracks: map.tracks_along(built + "C E; D 9,12 10,10 13,10"), hours: [8] },
  }
}
