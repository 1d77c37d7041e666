import ../days/week
import ../rules/grid
import ../rules/inquiry { ghost_of }
import ../rules/network { Hours }
import ../rules/plan { Sketch }

// Birchley's acorn on Wednesday's answer, with Bygone at these hours.
fn haunted(hours: Hours, sent: Str) -> (Ghost, Traffic) {
  puzzle = week.puzzle_for(:wednesday)
  plan = puzzle.start.rebuilt(Sketch { ..puzzle.answer, hours: [hours] })
  timetable = puzzle.book(plan)
  (ghost_of(timetable, 1, sent), Traffic(plan, timetable))
}

fn expect_crosses(ghost: Ghost, traffic: Traffic, expected: [Vec2]) {
  spots = clash_spots(ghost, traffic.railway)
  expect spots.size == expected.size
  for i, spot in spots { expect (spot - expected[i]).length() < 0.3 }
}

fn midway(from: grid.Place, to: grid.Place) -> Vec2 { center_of(from).mix(center_of(to), 0.5) }

test "just the five pieces between the bridge's junctions are marked" {
  (ghost, traffic) = haunted(11, "21:45")
  expect_crosses(ghost, traffic, List.filled_by(5, i => midway(129 + i, 130 + i)))
  lines = route(ghost, traffic.railway)
  expect lines.count(line => line.color == colors.clash.opaque()) == 5
  expect lines.count(line => line.color == colors.ghost.opaque()) == 13
}

test "a clash in a tunnel is marked at both ends, and the bridge is then clear" {
  (ghost, traffic) = haunted(14, "21:30")
  arches = [225, 167].map(place => center_of(place) - vec2(0, 0.42))
  pieces = List.filled_by(4, i => midway(221 + i, 222 + i))
  expect_crosses(ghost, traffic, pieces + arches + [midway(167, 168)])
}

test "a ghost leaves the real acorn's spot on the shelf, has doubles, and ends outside the pile" {
  (ghost, traffic) = haunted(11, "21:45")
  stray = traffic.strays[0]
  expect stray.parcel == ghost.booking.parcel
  expect selves(ghost, traffic, 40).size == 1 and selves(ghost, traffic, 54).size == 2
  both = selves(ghost, traffic, 70)
  expect (both[0].at - stray.on_shelf).length() < 0.2
  expect (both[1].at - center_of(ghost.booking.parcel.to)).length() < 0.2
}
