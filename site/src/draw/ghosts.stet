// A refused parcel's ghost, and the marks along its route. None of this is in the day's traffic.
import shading { Vec2, black, vec2, white }
import ../rules/inquiry { Ghost }
import ../rules/stops { Stop, place_of }
import ../rules/timetable { is_passage, is_wait }
import ./acorn { Acorn }
import ./colors
import ./layout { arch_at, center_of }
import ./railway { Railway }
import ./strands { Strand }
import ./traffic { Traffic, Trip }

// It sets off from where the real acorn lies, and ends in the yard, since it's never delivered.
pub fn trip_of(ghost: Ghost, traffic: Traffic) -> Trip {
  parcel = ghost.booking.parcel
  stray = traffic.strays.first_where(one => one.parcel == parcel) else panic("it wasn't refused")
  Trip {
    booking: ghost.booking,
    color: colors.ghost,
    on_shelf: stray.on_shelf,
    in_basket: center_of(parcel.to),
  }
}

// They float, so that a holder can still be seen beneath one.
pub fn selves(ghost: Ghost, traffic: Traffic, time: F32) -> List<Acorn> {
  traffic.selves_of(trip_of(ghost, traffic), time)
    .map(one => Acorn { ..one, at: one.at - vec2(0, one.size * 1.5), size: one.size * 1.2 })
}

// The whole ride, which is red at its clashes.
pub fn route(ghost: Ghost, railway: Railway) -> List<Strand> {
  var clear = List<Strand>(), clashing = List<Strand>()
  for step, (from, to) in ghost.booking.steps() {
    if is_wait(from, to) { continue }
    line = line_of(ghost.booking.ride, step, railway)
    if ghost.holders[step] is none {
      clear.push(line)
    } else {
      clashing.push(Strand { ..line, color: colors.clash.opaque() })
    }
  }

  // A ride may use a line many times, and a clash there mustn't be painted over.
  lines = clear + clashing
  lines.map(line => Strand { ..line, color: black.with_alpha(0.7), width: line.width + 0.06 })
    + lines
}

// Where a step's wagon would run, or an arc between a tunnel's arches.
fn line_of(ride: [Stop], step: Size, railway: Railway) -> Strand {
  color = colors.ghost.opaque()
  if is_passage(ride[step], ride[step + 1]) {
    (from, to) = (arch_at(place_of(ride[step])), arch_at(place_of(ride[step + 1])))
    return Strand { from, to, color, width: 0.05, bow: (to - from).perpendicular() * 0.15 }
  }

  (from, to) = (railway.pose_on(ride, step, 0).at, railway.pose_on(ride, step, 1).at)
  middle = railway.pose_on(ride, step, 0.5).at
  Strand { from, to, color, width: 0.09, bow: middle - from.mix(to, 0.5) }
}

// A clash is crossed out in the middle of its piece, or on both of its tunnel's arches.
pub fn clash_spots(ghost: Ghost, railway: Railway) -> List<Vec2> {
  var spots = List<Vec2>()
  for step, (from, to) in ghost.booking.steps() {
    if ghost.holders[step] is none { continue }
    line = line_of(ghost.booking.ride, step, railway)
    if is_passage(from, to) { spots += [line.from, line.to] } else { spots.push(line.point(0.5)) }
  }

  spots
}

// A jam is red too, so it's the cross that tells a clash from one.
pub fn crosses(spots: [Vec2], arm: F32) -> List<Strand> {
  strokes = spots.flat_map(at => [vec2(arm, arm), vec2(arm, -arm)].map(reach => Strand {
    from: at - reach,
    to: at + reach,
    color: colors.clash.opaque(),
    width: arm * 0.6,
  }))

  strokes.map(stroke => Strand { ..stroke, color: white.opaque(), width: arm }) + strokes
}
