// Finds the path that takes the fewest steps which aren't free. It works out what the rest of the
// way costs from every stop, and then walks from the start.
import ./search { is_path }
import ./stops { Atlas, Stop, stop_count }

// How many of the path's steps are missing from `free`.
pub spec fn clashes_on(free: Atlas, path: [Stop]) -> Int {
  range_list(1, path.size).count(i => not free[path[i - 1]].has(path[i]))
}

// Clashes count first, and then steps.
data Cost { clashes: Size, steps: Size }
Cost is Ordered

// The least that's known to get from each stop to a goal.
type Costs = List<Cost?> where it.size == stop_count

// Returns a path to a goal that has the fewest clashes, and then the fewest steps. Of those, it's
// the one that the atlas lists first, as in `shortest_path`.
pub fn least_clashing_path(
  atlas: Atlas,
  free: Atlas,
  start: Stop,
  is_goal: pure fn(Stop) -> Bool,
) -> List<Stop>? {
  claim if result is some(path) { is_path(atlas, start, path) and is_goal(path[path.size - 1]) }
  claim every other: List<Stop> {
    if is_path(atlas, start, other) and is_goal(other[other.size - 1]) {
      result is some(path)
        and (clashes_on(free, path), path.size) <= (clashes_on(free, other), other.size)
    }
  }

  var costs: Costs = List.filled_by(stop_count, stop => {
    if is_goal(stop) { some(Cost { clashes: 0, steps: 0 }) } else { none }
  })

  while improve(atlas, free, edit costs) {}

  if costs[start] is none { return none }
  var path: List<Stop> = [start], here = start
  while not is_goal(here) {
    here = atlas[here].first_where(next => cost_by(free, costs, here, next) == costs[here])
      else panic("each cost came from a step")
    path.push(here)
  }

  path
}

// What it costs to reach a goal by way of this step.
fn cost_by(free: Atlas, costs: Costs, from: Stop, to: Stop) -> Cost? {
  rest = try costs[to]
  Cost { clashes: rest.clashes + Int(not free[from].has(to)), steps: rest.steps + 1 }
}

// Tries every step, and returns whether any lowered a cost. It goes from night to morning, so
// it's only needed again for the sake of a tunnel.
fn improve(atlas: Atlas, free: Atlas, edit costs: Costs) -> Bool {
  var has_improved = false
  for from in reverse 0..stop_count {
    for to in atlas[from] {
      offer = cost_by(free, costs, from, to) else continue
      if costs[from] is some(known) and known <= offer { continue }
      costs[from] = offer
      has_improved = true
    }
  }

  has_improved
}
