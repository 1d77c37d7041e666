// The shape of the tracks. The rules only know of neighboring places, and this joins them by
// curves.
import shading { Vec2, saturate, smoothstep }
import ../rules/grid { Place, place_count }
import ../rules/plan { Plan }
import ../rules/stops { Stop, place_of }
import ./layout { center_of }

// How far each of a track's two lines is from its middle.
pub const line_offset: F32 = 0.15

// A quadratic curve, which leans toward `via`.
pub data Bend { from: Vec2, via: Vec2, to: Vec2, is_bridge: Bool = false }

pub fn Bend.point(self, t: F32) -> Vec2 { @from.mix(@via, t).mix(@via.mix(@to, t), t) }

pub fn Bend.velocity(self, t: F32) -> Vec2 { (@via - @from).mix(@to - @via, t) * 2 }

// How far along the bend its nearest point is. This guesses from the chord, and improves on that.
pub fn Bend.nearest(self, at: Vec2) -> F32 {
  var t = saturate((at - @from).dot(@to - @from) / (@to - @from).length_squared())
  for _ in 0..4 {
    velocity = @velocity(t)
    t = saturate(t + (at - @point(t)).dot(velocity) / max(velocity.length_squared(), 0.7))
  }

  t
}

// `joined` lists the places that track leads to. A `yard` is where a village or a portal is.
data Node { at: Vec2, joined: List<Place> = [], is_yard: Bool, is_bridge: Bool }

pub type Railway { nodes: List<Node> }

pub fn Railway.new(plan: Plan) -> Railway {
  sites = plan.country.sites()
  var nodes = List.filled_by(place_count, place => Node {
    at: center_of(place),
    is_yard: sites.has(place),
    is_bridge: plan.country.land[place] == :bridge,
  })

  for track in plan.tracks {
    nodes[track.low].joined.push(track.high)
    nodes[track.high].joined.push(track.low)
  }

  // Easing each point toward the two beside it straightens the grid's zigzags.
  for edit node in nodes {
    if node.joined is [a, b] and not node.is_yard {
      node.at = node.at.mix(center_of(a).mix(center_of(b), 0.5), 0.5)
    }
  }

  Railway { nodes }
}

pub fn Railway.busy_points(self) -> List<Vec2> {
  @nodes.filter(node => node.is_yard or not node.joined.is_empty()).map(node => node.at)
}

// The two ends of the line that runs from one place to the next.
pub fn Railway.line(self, from: Place, to: Place) -> (Vec2, Vec2) {
  (start, end) = (@nodes[from].at, @nodes[to].at)
  left = (end - start).normalize_or_zero().perpendicular() * -line_offset
  (start + left, end + left)
}

fn Railway.midway(self, a: Place, b: Place) -> Vec2 { @nodes[a].at.mix(@nodes[b].at, 0.5) }

fn Railway.curve(self, before: Place, place: Place, after: Place) -> Bend {
  node = @nodes[place]
  Bend {
    from: @midway(before, place),
    via: node.at,
    to: @midway(place, after),
    is_bridge: node.is_bridge,
  }
}

fn Railway.spoke(self, place: Place, toward: Place) -> Bend {
  (node, to) = (@nodes[place], @midway(place, toward))
  Bend { from: node.at, via: node.at.mix(to, 0.5), to, is_bridge: node.is_bridge }
}

// A junction has a curve for each way through it. Track runs straight into a yard or a dead end.
pub fn Railway.bends(self) -> List<Bend> {
  var bends = List<Bend>()
  for place, node in @nodes {
    for i, toward in node.joined {
      if node.is_yard or node.joined.size == 1 {
        bends.push(@spoke(place, toward))
      } else {
        bends += node.joined[..i].map(other => @curve(other, place, toward))
      }
    }
  }

  bends
}

// Where a wagon is, and which way it points.
pub data Pose { at: Vec2, heading: Vec2 }

// The pose of a wagon that's `progress` of the way from one place to the next. Its curves depend on
// the places before and after those. Wagons keep to the left.
pub fn Railway.pose(
  self,
  before: Place,
  from: Place,
  to: Place,
  after: Place,
  progress: F32,
) -> Pose {
  if progress < 0.5 {
    return @leaving(before, from, to, progress * 2, -line_offset)
  }

  reversed = @leaving(after, to, from, 2 - progress * 2, line_offset)
  Pose { at: reversed.at, heading: -reversed.heading }
}

// The same, for one step of a ride.
pub fn Railway.pose_on(self, ride: [Stop], step: Size, progress: F32) -> Pose {
  (before, after) = (ride[max(step - 1, 0)], ride[min(step + 2, ride.size - 1)])
  @pose(place_of(before), place_of(ride[step]), place_of(ride[step + 1]), place_of(after), progress)
}

// As `t` runs from 0.0 to 1.0, this goes from a place to the middle of the track that leaves it.
fn Railway.leaving(self, before: Place, place: Place, toward: Place, t: F32, offset: F32) -> Pose {
  // The two lines meet wherever a wagon can stop or turn around.
  is_stop = @nodes[place].is_yard or before == toward
  bend = if is_stop { @spoke(place, toward) } else { @curve(before, place, toward) }
  (along, aside) = if is_stop { (t, offset * smoothstep(0, 0.8, t)) } else { (0.5 + t / 2, offset) }
  heading = bend.velocity(along).normalize_or_zero()
  Pose { at: bend.point(along) + heading.perpendicular() * aside, heading }
}
