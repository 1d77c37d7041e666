import ../days/monday

// The tracks that a drag through these points adds to Monday's.
fn laid_by(points: [Vec2]) -> List<Track> {
  var stroke = Stroke(:lay, monday.new().start, points[0])
  for point in points { stroke.move_to(point) }
  stroke.after.tracks.filter(track => not stroke.before.tracks.has(track))
}

test "a quick drag leaves no gaps" {
  expect laid_by([center_of(48), center_of(51)]) == tracks_through([48, 49, 50, 51])
}

test "dragging back takes up the last piece" {
  expect laid_by([center_of(48), center_of(51), center_of(50)]) == tracks_through([48, 49, 50])
}

test "a drag from a station's roof begins at its yard" {
  expect laid_by([center_of(48) - vec2(0, 1), center_of(49)]) == tracks_through([48, 49])
}

test "track goes around a tree, but stops at the river" {
  expect laid_by([center_of(64), center_of(66)]) == tracks_through([64, 45, 46, 66]).sorted()
  expect laid_by([center_of(108), center_of(128), center_of(148)]).is_empty()
}

test "lifting takes just the track that's swept over" {
  var stroke = Stroke(:lift, monday.new().start, center_of(106) + vec2(0.3, 0))
  stroke.move_to(center_of(109) - vec2(0.3, 0))
  lifted = stroke.before.tracks.filter(track => not stroke.after.tracks.has(track))
  expect lifted == tracks_through([106, 107, 108, 109])
}

test "a drag lifts the piece that its press only just reached, though it heads straight away" {
  start = center_of(106).mix(center_of(107), 0.5) - vec2(0, 0.649)
  var stroke = Stroke(:lift, monday.new().start, start)
  stroke.move_to(start - vec2(0, 1))
  lifted = stroke.before.tracks.filter(track => not stroke.after.tracks.has(track))
  expect lifted == tracks_through([106, 107])
}

// ## Any path, at any pace

// A point on the map or a little off it, in twentieths of a place.
data Corner { east: Int, south: Int } where -40 <= east <= 430 and -40 <= south <= 250

type Moves = Int where 2 <= it <= 60

fn Corner.point(self) -> Vec2 { vec2(F32(@east), F32(@south) * 0.866) / 20 }

// The board after a drag that goes straight from each corner to the next, in this many moves.
fn dragged(tool: Tool, plan: Plan, corners: [Vec2], moves: Int) -> List<Track> {
  var stroke = Stroke(tool, plan, corners[0])
  for i in 1..corners.size {
    for move in 1..moves {
      stroke.move_to(corners[i - 1] + (corners[i] - corners[i - 1]) * (F32(move) / F32(moves)))
    }

    stroke.move_to(corners[i], is_end: i == corners.size - 1)
  }

  stroke.after.tracks
}

test "a path builds the same, however many of its points are reported" (
  tool: Tool,
  corners: [Corner; 4],
  moves: Moves,
) {
  set_time_limit(480s)
  (plan, points) = (monday.new().start, corners.map(corner => corner.point()))
  expect dragged(tool, plan, points, 1) == dragged(tool, plan, points, moves)
}

// Such paths run through junctions and between pieces, where two are as near as each other.
test "so does one that's straight from the center of one place to another's" (
  tool: Tool,
  from: Place,
  to: Place,
  moves: Moves,
) {
  set_time_limit(480s)
  (plan, points) = (monday.new().start, [center_of(from), center_of(to)])
  expect dragged(tool, plan, points, 1) == dragged(tool, plan, points, moves)
}

test "rounding doesn't decide which piece is lifted, by a path that runs midway between two" {
  (from, moves) = each((Place(229), 4), (Place(248), 5))
  (plan, points) = (monday.new().start, [center_of(from), center_of(192)])
  expect dragged(:lift, plan, points, 1) == dragged(:lift, plan, points, moves)
}
