type Steps = List<(Stop, Stop)>

fn atlas_of(steps: Steps) -> Atlas {
  var atlas = List.filled(stop_count, List<Stop>())
  for (from, to) in steps { atlas[from].push(to) }
  atlas
}

fn path_to_3(steps: Steps, taken: Steps) -> List<Stop>? {
  free = atlas_of(steps.filter(step => not taken.has(step)))
  least_clashing_path(atlas_of(steps), free, 0, stop => stop == 3)
}

test "a long way with one clash beats a short way with two, and loses to one with one" {
  steps: Steps = [(0, 1), (1, 2), (2, 3), (0, 4), (4, 3)]
  expect path_to_3(steps, [(1, 2), (0, 4), (4, 3)]) == [0, 1, 2, 3]
  expect path_to_3(steps, [(1, 2), (4, 3)]) == [0, 4, 3]
}

test "of equal paths, the first step decides, and not which of them clashes later" {
  steps: Steps = [(0, 2), (0, 1), (1, 3), (2, 3)]
  expect path_to_3(steps, [(0, 2), (1, 3)]) == [0, 2, 3]
  expect path_to_3(steps, [(0, 1), (2, 3)]) == [0, 2, 3]
}

test "there's no path when a cycle leads to no goal" {
  expect path_to_3([(0, 1), (1, 2), (2, 0), (3, 0)], [(1, 2)]) is none
}

type Few = Int where 0 <= it < 7

test "where all is free, it finds the very path that a booking would" (pairs: [(Few, Few); 16]) {
  atlas = atlas_of(pairs.map(((from, to)) => (Stop(from), Stop(to))))
  expect least_clashing_path(atlas, atlas, 0, stop => stop >= 5)
    == search.shortest_path(atlas, 0, stop => stop >= 5)
}
