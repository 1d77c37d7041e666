// There are too few hours for both tunnels, so one of them has to be used more than once.
import ../rules/country { Country }
import ../rules/plan { Budget, Plan, Sketch }
import ../rules/puzzle { Order, Puzzle }

pub fn new() -> Puzzle {
  map = Country("""
    T T T . . . ^ ^ . . . T . . ^ ^ . . T T
     T . . . . . ^ ^ . . . . . ^ ^ . . . . T
    . . . . . . ^ ^ . . . . . . ^ ^ . . . .
     . . A . . . ^ . . C . . . . ^ . . E . .
    . . . . . . ^ ^ . . . . . . ^ ^ . . . .
     T . . . . . ^ . . . . . . . ^ . . . . .
    T . . . . . ^ . . . . . . . . . . . . T
     . . . . 1 . ^ . x . . . 2 . ^ . . y . .
    . . . . . . ^ . . . . . . . ^ ^ . . . .
     . . . . . ^ ^ . . . . . . . ^ . . . . .
    . . . . . . ^ ^ . . . . . . ^ ^ . . . .
     . B . . . . ^ ^ . . D . . ^ ^ . . F . .
    . . . . T T ^ ^ T . . . . T ^ ^ . . . T
    """)
  built = map.tracks_along("A 2,4 3,7 1; x 8,8 9,11 D")
  needed = map.tracks_along("B 2,11 4,8 1; x 2; C 9,5 9,7; 16,7 E; y 17,8 16,11 F; y 15,7 14,6 2")
  Puzzle {
    title: "Two Clocks",
    story: "Two tunnels share eight hours between them, and that isn't enough to go around. But "
      + "there's a pass through the eastern ridge.",
    orders: [
      Order(map, "A D", count: 16, from_hour: 6, gap: 4, hours: -2),
      Order(map, "C F", count: 12, from_hour: 9, gap: 4, hours: 0),
      Order(map, "B E", count: 12, from_hour: 11, gap: 4, hours: -6),
    ],
    start: Plan(map, Budget { rail: 42, hours: 8 })
      .rebuilt(Sketch { tracks: built, hours: [5, 0] }),
    answer: Sketch { tracks: built + needed, hours: [4, 4] },
  }
}
