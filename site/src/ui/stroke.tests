import ../days/monday

// The tracks that a drag through these points adds to Monday's.
fn laid_by(points: [Vec2]) -> List<Track> {
  var stroke = Stroke(:lay, monday.new().start, points[0])
  for point in points { stroke.move_to(point) }
  stroke.after.tracks.filter(track => not stroke.before.tracks.has(track))
}

test "a quick drag leaves no gaps" {
  expect laid_by([center_of(48), center_of(51)]) == tracks_through([48, 49, 50, 51])
}

test "dragging back takes up the last piece" {
  expect laid_by([center_of(48), center_of(51), center_of(50)]) == tracks_through([48, 49, 50])
}

test "a drag from a station's roof begins at its yard" {
  expect laid_by([center_of(48) - vec2(0, 1), center_of(49)]) == tracks_through([48, 49])
}

test "track goes around a tree, but stops at the river" {
  expect laid_by([center_of(64), center_of(66)]) == tracks_through([64, 45, 46, 66]).sorted()
  expect laid_by([center_of(108), center_of(128), center_of(148)]).is_empty()
}

test "lifting takes just the track that's swept over" {
  var stroke = Stroke(:lift, monday.new().start, center_of(106) + vec2(0.3, 0))
  stroke.move_to(center_of(109) - vec2(0.3, 0))
  lifted = stroke.before.tracks.filter(track => not stroke.after.tracks.has(track))
  expect lifted == tracks_through([106, 107, 108, 109])
}
