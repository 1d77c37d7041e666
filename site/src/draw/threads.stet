// The lines that are drawn over the map: threads between selves, wishes, and jams.
import shading { Vec2, saturate, vec2, white }
import ./acorn { Acorn }
import ./colors
import ./layout { center_of }
import ./strands { Strand }
import ./traffic { Stray, Traffic }

pub fn between_selves(acorns: [Acorn]) -> List<Strand> {
  var threads = List<Strand>()
  for i in 1..acorns.size {
    (younger, older) = (acorns[i - 1], acorns[i])
    if younger.booking_index is none or younger.booking_index != older.booking_index { continue }
    threads.push(thread(younger, older))
  }

  threads
}

// These are all one parcel's, or one ghost's.
pub fn picked_out(selves: [Acorn]) -> List<Strand> {
  List.filled_by(max(selves.size - 1, 0), i => Strand {
    ..thread(selves[i], selves[i + 1]),
    color: white.with_alpha(0.9),
    width: 0.04,
  })
}

// Threads between piles come by the dozen, so they're fainter than those that lead to a wagon.
fn thread(younger: Acorn, older: Acorn) -> Strand {
  opacity = 0.26 + (younger.wagon + older.wagon) * 0.2
  Strand {
    from: younger.center(),
    to: older.center(),
    color: older.color.mix(white, 0.3)
      .with_alpha(opacity * saturate(min(younger.size, older.size) * 8)),
    width: 0.024,
    bow: arch(younger.at, older.at),
  }
}

// A thread floats up like gossamer, and a little to the west so that upright ones curve too.
fn arch(from: Vec2, to: Vec2) -> Vec2 { vec2(-0.06, -0.15) * (to - from).length() }

// Dashes show where an order wants to go, for as long as any of it is refused.
pub fn wishes(strays: [Stray], time: F32) -> List<Strand> {
  Map.of(strays, stray => (stray.parcel.order, stray)).map((_, stray) => {
    (from, to) = (center_of(stray.parcel.from), center_of(stray.parcel.to))
    Strand {
      from,
      to,
      color: stray.color.with_alpha(0.9),
      width: 0.07,
      bow: arch(from, to) * 0.6,
      dash: 0.4,
      phase: time,
    }
  })
}

// A line turns red while it's booked solid.
pub fn jammed_lines(traffic: Traffic, time: F32) -> List<Strand> {
  traffic.jams.filter_map(jam => {
    strength = saturate(min(time - F32(jam.start), F32(jam.end) - time))
    if strength == 0 { return none }
    (from, to) = traffic.railway.line(jam.from, jam.to)
    Strand { from, to, color: colors.jam.with_alpha(strength * 0.6), width: 0.26 }
  })
}
