// Finds the path that takes the fewest steps which aren't free. It works out what the rest of the
// way costs from every stop, and then walks from the start.
import ./search { is_path }
import ./stops { Atlas, Stop, stop_count }

// How many of the path's steps are missing from `free`.
pub spec fn clashes_on(free: Atlas, path: [Stop]) -> Int {
  range_list(1, path.size).count(i => not free[path[i - 1]].has(path[i]))
}

// Each of the path's steps is free, or is one of those that have been freed.
pub spec fn opens(free: Atlas, freed: [(Stop, Stop)], path: [Stop]) -> Bool {
  every i in 1..path.size {
    free[path[i - 1]].has(path[i]) or freed.has((path[i - 1], path[i]))
  }
}

// Clashes count first, and then steps.
data Cost { clashes: Size, steps: Size }
Cost is Ordered

const nothing = Cost { clashes: 0, steps: 0 }

// The least that's known to get from each stop to a goal.
type Costs = List<Cost?> where it.size == stop_count

// Returns a path to a goal that has the fewest clashes, and then the fewest steps. Of those, it's
// the one that the atlas lists first, as in `shortest_path`.
pub fn least_clashing_path(
  atlas: Atlas,
  free: Atlas,
  start: Stop,
  is_goal: pure fn(Stop) -> Bool,
) -> List<Stop>? {
  claim if result is some(path) { is_path(atlas, start, path) and is_goal(path[path.size - 1]) }
  claim every other: List<Stop> {
    if is_path(atlas, start, other) and is_goal(other[other.size - 1]) {
      result is some(path)
        and (clashes_on(free, path), path.size) <= (clashes_on(free, other), other.size)
    }
  }

  // Freeing fewer steps than it has clashes opens no path to a goal.
  claim every freed: List<(Stop, Stop)> {
    every other: List<Stop> {
      if is_path(atlas, start, other)
          and is_goal(other[other.size - 1])
          and opens(free, freed, other) {
        result is some(path) and clashes_on(free, path) <= freed.size
      }
    }
  }

  served = served_stops(atlas)
  var costs: Costs =
    List.filled_by(stop_count, stop => if is_goal(stop) { some(nothing) } else { none })
  loop {
    invariant every stop in 0..stop_count {
      if is_goal(stop) { costs[stop] == nothing }
    }

    if not improve(atlas, free, served, edit costs) { break }
  }

  prove every other: List<Stop> {
    if is_path(atlas, start, other) and is_goal(other[other.size - 1]) {
      costs[start] is some(least)
        and (least.clashes, least.steps) <= (clashes_on(free, other), other.size - 1)
    }
  } by {
    costs_no_less(atlas, free, costs, other, 0)
  }

  total = try costs[start]
  prove every freed: List<(Stop, Stop)> {
    every other: List<Stop> {
      if is_path(atlas, start, other)
          and is_goal(other[other.size - 1])
          and opens(free, freed, other) {
        total.clashes <= freed.size
      }
    }
  } by {
    needs_freeing(atlas, free, costs, freed, other, 0, total.clashes)
  }

  var path: List<Stop> = [start], here = start
  while not is_goal(here) {
    // What's been spent and what's left add up to the total.
    invariant is_path(atlas, start, path) and path[path.size - 1] == here
    invariant costs[here] is some(rest)
      and clashes_on(free, path) + rest.clashes == total.clashes
      and path.size - 1 + rest.steps == total.steps

    here = atlas[here].first_where(next => cost_by(free, costs, here, next) == costs[here])
      else panic("each cost came from a step")
    path.push(here)
  }

  path
}

// The stops that have any step, from night to morning. Most of the map has no track, and this
// search is run as track is drawn.
fn served_stops(atlas: Atlas) -> List<Stop> {
  claim every stop in 0..stop_count { atlas[stop].is_empty() or result.has(stop) }

  var served = List<Stop>()
  for stop in reverse 0..stop_count {
    if not atlas[stop].is_empty() { served.push(stop) }
  }

  served
}

// What it costs to reach a goal by way of this step.
fn cost_by(free: Atlas, costs: Costs, from: Stop, to: Stop) -> Cost? {
  rest = try costs[to]
  Cost { clashes: rest.clashes + Int(not free[from].has(to)), steps: rest.steps + 1 }
}

// Tries every step, and returns whether any lowered a cost. It goes from night to morning, so
// it's only needed again for the sake of a tunnel.
fn improve(atlas: Atlas, free: Atlas, served: [Stop], edit costs: Costs) -> Bool {
  proved require every stop in 0..stop_count { atlas[stop].is_empty() or served.has(stop) }
  claim result or is_settled(atlas, free, costs)
  claim every stop in 0..stop_count {
    if (old costs)[stop] == nothing { costs[stop] == nothing }
  }

  var has_improved = false
  for at, from in served {
    // Until a cost changes, no step that's been tried is any help.
    invariant has_improved or every done in served[..at] {
      every to in atlas[done] { is_no_help(free, costs, done, to) }
    }

    for i, to in atlas[from] {
      invariant has_improved
        or every done in atlas[from][..i] { is_no_help(free, costs, from, done) }

      // Most steps would be no help even if they were free, which is quicker to tell.
      rest = costs[to] else continue
      if costs[from] is some(known)
          and (known.clashes, known.steps) <= (rest.clashes, rest.steps + 1) {
        continue
      }

      offer = cost_by(free, costs, from, to) else continue
      if costs[from] is some(known) and known <= offer { continue }
      costs[from] = offer
      has_improved = true
    }
  }

  has_improved
}

// Going by way of this step is no cheaper than what's known already.
spec fn is_no_help(free: Atlas, costs: Costs, from: Stop, to: Stop) -> Bool {
  if costs[to] is some(rest) {
    costs[from] is some(known)
      and (known.clashes, known.steps)
        <= (rest.clashes + Int(not free[from].has(to)), rest.steps + 1)
  }
}

spec fn is_settled(atlas: Atlas, free: Atlas, costs: Costs) -> Bool {
  every from in 0..stop_count {
    every to in atlas[from] { is_no_help(free, costs, from, to) }
  }
}

// From any of its stops, a path to a goal costs at least what's been settled for that stop.
proof fn costs_no_less(atlas: Atlas, free: Atlas, costs: Costs, path: [Stop], at: Int) {
  require is_settled(atlas, free, costs) and 0 <= at < path.size and is_path(atlas, path[0], path)
  require costs[path[path.size - 1]] == nothing

  spec clashes = range_list(at + 1, path.size).count(i => not free[path[i - 1]].has(path[i]))

  claim costs[path[at]] is some(least)
    and (least.clashes, least.steps) <= (clashes, path.size - 1 - at)

  if at + 1 < path.size { costs_no_less(atlas, free, costs, path, at + 1) }
}

spec fn clashes_ahead(costs: Costs, stop: Stop) -> Int { costs[stop]?.clashes else 0 }

// Along a path, the clashes that lie ahead only go down at a freed step, and then by one. So
// there's a different freed step for each number of them, even if the path takes some step twice.
proof fn needs_freeing(
  atlas: Atlas,
  free: Atlas,
  costs: Costs,
  freed: [(Stop, Stop)],
  path: [Stop],
  at: Int,
  count: Int,
) {
  require is_settled(atlas, free, costs) and 0 <= at < path.size and is_path(atlas, path[0], path)
  require costs[path[path.size - 1]] == nothing and opens(free, freed, path)
  require 0 <= count <= clashes_ahead(costs, path[at])
  claim count <= freed.count(step => clashes_ahead(costs, step.0) <= count)

  if count > 0 {
    costs_no_less(atlas, free, costs, path, at + 1)
    needs_freeing(
      atlas,
      free,
      costs,
      freed,
      path,
      at + 1,
      min(count, clashes_ahead(costs, path[at + 1])),
    )
  }
}
