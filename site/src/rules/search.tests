fn atlas_of(steps: [(Stop, Stop)]) -> Atlas {
  var atlas = List.filled(stop_count, List<Stop>())
  for (from, to) in steps { atlas[from].push(to) }
  atlas
}

test "the search takes the short way, though the long way is listed first" {
  atlas = atlas_of([(0, 1), (1, 2), (2, 3), (0, 4), (4, 3)])
  expect shortest_path(atlas, 0, stop => stop == 3) == [0, 4, 3]
}

test "the search ends when a cycle leads to no goal" {
  expect shortest_path(atlas_of([(0, 1), (1, 2), (2, 0), (3, 0)]), 0, stop => stop == 3) is none
}

test "of two paths that are as short, the search takes the one that's listed first" {
  atlas = atlas_of([(0, 2), (0, 1), (1, 3), (2, 3)])
  expect shortest_path(atlas, 0, stop => stop == 3) == [0, 2, 3]
}

test "a stop is reachable only along the steps, and not against them" {
  reached = reachable(atlas_of([(1, 2), (2, 3), (3, 1), (0, 1), (4, 3)]), 1)
  expect reached[..5] == [false, true, true, true, false] and not reached[5..].has(true)
}
