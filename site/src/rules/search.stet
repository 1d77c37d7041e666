// A breadth-first search of the atlas. Tunnels give the atlas cycles, so it can't just be swept
// from morning to night.
import ./stops { Atlas, Stop, stop_count }

// The path begins at `start`, and takes only steps that the atlas has.
pub spec fn is_path(atlas: Atlas, start: Stop, path: [Stop]) -> Bool {
  path.size > 0 and path[0] == start and every i in 1..path.size { atlas[path[i - 1]].has(path[i]) }
}

pub spec fn never_repeats(path: [Stop]) -> Bool {
  every j in 0..path.size {
    every i in 0..j { path[i] != path[j] }
  }
}

const unseen = -1

// How many steps it takes to reach each stop that's been seen, and the stop before it on the way.
type Notes { depth: List<Int>, came_from: List<Stop> }
  where depth.size == stop_count and came_from.size == stop_count

fn Notes.new(start: Stop) -> Notes {
  var depth = List.filled(stop_count, unseen)
  depth[start] = 0
  Notes { depth, came_from: List.filled(stop_count, start) }
}

// Following `came_from` leads back to the start, one step of the atlas at a time.
spec fn leads_back(atlas: Atlas, start: Stop, notes: Notes) -> Bool {
  every stop in 0..stop_count {
    (depth, before) = (notes.depth[stop], notes.came_from[stop])
    depth >= unseen
      and (depth == 0) == (stop == start)
      and if depth > 0 { notes.depth[before] == depth - 1 and atlas[before].has(stop) }
  }
}

// Every step has been tried from the stops that are fewer than `level` steps away.
spec fn is_explored(atlas: Atlas, notes: Notes, level: Int) -> Bool {
  every stop in 0..stop_count {
    if 0 <= notes.depth[stop] < level {
      every next in atlas[stop] { 0 <= notes.depth[next] <= notes.depth[stop] + 1 }
    }
  }
}

spec fn unseen_count(notes: Notes) -> Int { notes.depth.count(depth => depth == unseen) }

// Returns a path to a goal that has the fewest steps, or none if no goal can be reached.
pub fn shortest_path(atlas: Atlas, start: Stop, is_goal: pure fn(Stop) -> Bool) -> List<Stop>? {
  claim if result is some(path) {
    is_path(atlas, start, path) and is_goal(path[path.size - 1]) and never_repeats(path)
  }

  claim every other: List<Stop> {
    if is_path(atlas, start, other) and is_goal(other[other.size - 1]) {
      result is some(path) and path.size <= other.size
    }
  }

  var notes = Notes(start), frontier: List<Stop> = [start], level: Size = 0
  while not frontier.is_empty() {
    // Everything nearer than the frontier has been explored, and none of it was a goal.
    invariant is_explored(atlas, notes, level) and is_frontier(notes, frontier, level)
    invariant every stop in 0..stop_count {
      if 0 <= notes.depth[stop] < level { not is_goal(stop) }
    }

    // Each level uses up at least one stop, so the search ends, cycles or not.
    invariant level + frontier.size + unseen_count(notes) <= stop_count
    decreases stop_count - level

    if frontier.first_where(stop => is_goal(stop)) is some(goal) {
      prove every other: List<Stop> {
        if is_path(atlas, start, other) and is_goal(other[other.size - 1]) { other.size > level }
      } by {
        sees_paths(atlas, start, notes, level, other, other.size - 1)
      }

      return trace_back(atlas, start, notes, goal)
    }

    frontier = spread(atlas, start, edit notes, frontier, level)
    level += 1
  }

  prove every other: List<Stop> {
    if is_path(atlas, start, other) { not is_goal(other[other.size - 1]) }
  } by {
    sees_paths(atlas, start, notes, level, other, other.size - 1)
  }

  none
}

// Says of each stop whether any path leads to it.
pub fn reachable(atlas: Atlas, start: Stop) -> List<Bool> {
  claim result.size == stop_count
  claim every stop: Stop {
    result[stop]
      == any path: List<Stop> { is_path(atlas, start, path) and path[path.size - 1] == stop }
  }

  var notes = Notes(start), frontier: List<Stop> = [start], level: Size = 0
  while not frontier.is_empty() {
    // Everything nearer than the frontier has been explored.
    invariant is_explored(atlas, notes, level) and is_frontier(notes, frontier, level)
    invariant level + frontier.size + unseen_count(notes) <= stop_count

    frontier = spread(atlas, start, edit notes, frontier, level)
    level += 1
  }

  prove every path: List<Stop> {
    if is_path(atlas, start, path) { notes.depth[path[path.size - 1]] != unseen }
  } by {
    sees_paths(atlas, start, notes, level, path, path.size - 1)
  }

  prove every stop: Stop {
    if notes.depth[stop] != unseen {
      any path: List<Stop> { is_path(atlas, start, path) and path[path.size - 1] == stop }
    }
  } by {
    has_path(atlas, start, notes, stop)
  }

  notes.depth.map(depth => depth != unseen)
}

// These are just the stops that are `level` steps away, and none that's farther has been seen.
spec fn is_frontier(notes: Notes, frontier: [Stop], level: Int) -> Bool {
  every stop in 0..stop_count {
    notes.depth[stop] <= level and frontier.has(stop) == (notes.depth[stop] == level)
  }
}

// Takes every step from the frontier, and returns the stops that are new.
fn spread(
  atlas: Atlas,
  start: Stop,
  edit notes: Notes,
  frontier: [Stop],
  level: Size,
) -> List<Stop> {
  proved require leads_back(atlas, start, notes) and is_frontier(notes, frontier, level)
  proved require is_explored(atlas, notes, level)
  claim leads_back(atlas, start, notes) and is_frontier(notes, result, level + 1)
  claim is_explored(atlas, notes, level + 1)
  claim only_adds(old notes, notes, level + 1)
  claim result.size + unseen_count(notes) == unseen_count(old notes)

  var found = List<Stop>()
  for i, stop in frontier {
    for next in atlas[stop] {
      invariant leads_back(atlas, start, notes) and is_frontier(notes, found, level + 1)
      invariant only_adds(old notes, notes, level + 1)
      invariant found.size + unseen_count(notes) == unseen_count(old notes)
      invariant every done in frontier[..i] {
        every seen in atlas[done] { notes.depth[seen] != unseen }
      }

      if notes.depth[next] != unseen { continue }
      notes.depth[next] = level + 1
      notes.came_from[next] = stop
      found.push(next)
    }
  }

  found
}

// The only change is that some unseen stops have been found at this depth.
spec fn only_adds(before: Notes, after: Notes, depth: Int) -> Bool {
  every stop in 0..stop_count {
    after.depth[stop] == before.depth[stop]
      or (before.depth[stop] == unseen and after.depth[stop] == depth)
  }
}

fn trace_back(atlas: Atlas, start: Stop, notes: Notes, goal: Stop) -> List<Stop> {
  proved require leads_back(atlas, start, notes) and 0 <= notes.depth[goal] < stop_count
  claim is_path(atlas, start, result) and never_repeats(result)
  claim result.size == notes.depth[goal] + 1 and result[result.size - 1] == goal

  steps = notes.depth[goal]
  var path = List.filled(steps + 1, goal)
  for i in reverse 0..steps {
    invariant every k in i..=steps { notes.depth[path[k]] == k }
    invariant every k in i + 1..=steps { atlas[path[k - 1]].has(path[k]) }

    path[i] = notes.came_from[path[i + 1]]
  }

  path
}

// The search has seen a path's stops, at least as far along as it has looked.
proof fn sees_paths(atlas: Atlas, start: Stop, notes: Notes, level: Int, path: [Stop], step: Int) {
  require notes.depth[start] == 0 and is_explored(atlas, notes, level)
  require is_path(atlas, start, path) and 0 <= step < path.size
  require step <= level or every stop in 0..stop_count { notes.depth[stop] < level }
  claim 0 <= notes.depth[path[step]] <= step

  if step > 0 { sees_paths(atlas, start, notes, level, path, step - 1) }
}

// A path leads to each stop that the search has seen.
proof fn has_path(atlas: Atlas, start: Stop, notes: Notes, stop: Stop) {
  require leads_back(atlas, start, notes) and 0 <= notes.depth[stop] < stop_count
  claim any path: List<Stop> { is_path(atlas, start, path) and path[path.size - 1] == stop }

  way_is_path(atlas, start, notes, stop, notes.depth[stop])
}

spec fn way_to(notes: Notes, stop: Stop, steps: Int) -> [Stop] {
  if steps <= 0 { [stop] } else { way_to(notes, notes.came_from[stop], steps - 1) + [stop] }
}

proof fn way_is_path(atlas: Atlas, start: Stop, notes: Notes, stop: Stop, steps: Int) {
  require leads_back(atlas, start, notes) and steps == notes.depth[stop] and steps >= 0

  spec path = way_to(notes, stop, steps)
  claim is_path(atlas, start, path) and path.size == steps + 1 and path[steps] == stop

  if steps > 0 {
    way_is_path(atlas, start, notes, notes.came_from[stop], steps - 1)
  }
}
