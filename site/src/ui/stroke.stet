// One drag of the pointer, or one run of the keyboard's cursor, which lays or lifts track.
import shading { Vec2, vec2 }
import ../draw/layout { center_of, map_size }
import ../rules/country { Country }
import ../rules/grid { Place, place_count }
import ../rules/network { Track, tracks_through }
import ../rules/plan { Plan }

pub type Tool = lay | lift

// Track goes around a small obstacle by itself, but not around a lake.
const longest_detour = 2

const mesh_lines_per_place: F32 = 32

// How near a place has to be for a drag to take it in. One has to be passed closely, or a straight
// drag would zigzag. The places where it begins and ends needn't be.
const starting_reach: F32 = 0.9
const passing_reach: F32 = 0.42
const ending_reach: F32 = 0.6

// How near the middle of a piece has to be for a stroke to lift it.
const lifting_reach: F32 = 0.65

// A station or a portal is this far north of its yard, and stands for it within this reach.
const site_offset: Vec2 = vec2(0, 0.6)
const site_reach: F32 = 0.65

// `before` is the plan as the stroke found it, and `after` is what the stroke has made of it so
// far.
pub type Stroke {
  tool: Tool,
  start: Vec2,
  pointer: Vec2,
  places: List<Place> = [],
  pub readonly before: Plan,
  pub readonly after: Plan,
  pub readonly is_out_of_rail: Bool = false,
}
  // Wherever the pointer goes, it turns no dial, laying lifts nothing, and lifting lays nothing.
  claim identical(@after.country, @before.country) and @after.budget == @before.budget
  claim @after.hours == @before.hours
  claim match @tool {
    :lay => every track in @before.tracks { @after.tracks.has(track) }
    :lift => every track in @after.tracks { @before.tracks.has(track) }
  }

pub fn Stroke.new(tool: Tool, plan: Plan, pointer: Vec2) -> Stroke {
  claim result.tool == tool and identical(result.before, plan) and identical(result.after, plan)

  var stroke = Stroke { tool, start: pointer, pointer, before: plan, after: plan }
  if starting_place(plan.country, pointer) is some(place) { stroke.places.push(place) }
  stroke
}

// Lays a short way from one place to another, or lifts the shortest line that joins them.
pub fn Stroke.between(tool: Tool, plan: Plan, from: Place, to: Place) -> Stroke {
  claim result.tool == tool and identical(result.before, plan)

  var stroke = Stroke {
    tool,
    start: center_of(from),
    pointer: center_of(to),
    places: [from],
    before: plan,
    after: plan,
  }

  if tool == :lay {
    stroke.lay_toward(to)
  } else if grid.way(from, to, (a, b) => plan.tracks.has(Track.between(a, b))) is some(line) {
    for track in tracks_through(line) { stroke.after.lift(track) }
  }

  stroke
}

// The pointer is taken to have come straight from where it was.
pub fn Stroke.move_to(edit self, pointer: Vec2, is_end: Bool = false) {
  claim @tool == old @tool and identical(@before, old @before)

  // A press alone lifts nothing, and the mesh leaves its point out, so the first move takes it in.
  if @tool == :lift and @pointer == @start { @lift_at(copy @start) }
  for point in mesh_crossings(@pointer, pointer) { @pass(point, passing_reach) }
  if is_end { @pass(pointer, ending_reach) }
  @pointer = pointer
}

// Where a straight path crosses a fine mesh that lies over the map, in order. A stroke goes by
// these and not by the pointer's reports, since they're the same however the path is cut up.
fn mesh_crossings(from: Vec2, to: Vec2) -> List<Vec2> {
  shares = shares_crossed(from.x, to.x, map_size.x) + shares_crossed(from.y, to.y, map_size.y)
  shares.sorted().map(share => from + (to - from) * share)
}

// How far from one coordinate to the other each of the mesh's lines is, from 0 to 1.
fn shares_crossed(from: F32, to: F32, map_length: F32) -> List<F32> {
  var shares = List<F32>()
  for line in lines_before(min(from, to), map_length)..lines_before(max(from, to), map_length) {
    shares.push(((F32(line) + 0.5) / mesh_lines_per_place - from) / (to - from))
  }

  shares
}

// The mesh ends two places off the map, where nothing is in reach.
fn lines_before(coordinate: F32, map_length: F32) -> Int {
  (shading.clamp(coordinate, -2, map_length + 2) * mesh_lines_per_place).round().to_int_clamped()
}

fn Stroke.pass(edit self, point: Vec2, reach: F32) {
  if @tool == :lift {
    @lift_at(point)
  } else if place_near(@before.country, point, reach) is some(place) {
    @lay_toward(place)
  }
}

// The stroke turned out to be a tap, so only where it began counts.
pub fn Stroke.end_as_tap(edit self) {
  claim @tool == old @tool and identical(@before, old @before)
  claim if @tool == :lay { identical(@after, @before) }

  (@after, @is_out_of_rail) = (@before, false)
  if @tool == :lift { @lift_at(copy @start) }
}

// Going back a step takes up the last piece.
fn Stroke.lay_toward(edit self, place: Place) {
  proved require @tool == :lay

  if @places.last() == place { return }
  if @places.get(@places.size - 2) == place {
    _ = @places.pop()
  } else if @places.last() is some(last) and short_way(@before.country, last, place) is some(way) {
    @places.extend(way[1..])
  } else {
    @places.push(place)
  }

  (@after, @is_out_of_rail) = (@before, false)
  for track in tracks_through(@places) {
    if @after.lay(track) == :out_of_rail { @is_out_of_rail = true }
  }
}

fn short_way(country: Country, from: Place, to: Place) -> List<Place>? {
  way = try country.way(from, to)
  if way.size - 1 <= grid.distance(from, to) + longest_detour { way } else { none }
}

fn Stroke.lift_at(edit self, at: Vec2) {
  proved require @tool == :lift

  // A path can run midway between two pieces. The first has a slight edge, so rounding never
  // decides.
  nearest = @before.tracks.min_by(
    track => distance_to(track, at) + F32(track.low + track.high) / 10_000
  ) else return
  if distance_to(nearest, at) < lifting_reach { @after.lift(nearest) }
}

fn distance_to(track: Track, at: Vec2) -> F32 {
  (center_of(track.low).mix(center_of(track.high), 0.5) - at).length()
}

// Where a drag that began at this point would lay track from. The map rings it under the pointer.
pub fn starting_place(country: Country, at: Vec2) -> Place? {
  place_near(country, at, starting_reach)
}

// The open place that the pointer means.
fn place_near(country: Country, at: Vec2, reach: F32) -> Place? {
  site =
    country.sites().first_where(site => (center_of(site) - site_offset - at).length() < site_reach)
  if site is not none { return site }

  places: List<Place> = List.filled_by(place_count, place => Place(place))
  nearest = try places
    .filter(place => country.is_open(place))
    .min_by(place => (center_of(place) - at).length())
  if (center_of(nearest) - at).length() < reach { nearest } else { none }
}
