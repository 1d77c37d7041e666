// Turns the timetable into acorns, at any moment of the day.
import math { pi }
import shading { Rgb, Vec2, direction, mix, saturate, sin, smoothstep, srgb, vec2 }
import ../rules/day { Tick, last_tick }
import ../rules/jams { Jam }
import ../rules/network { Network }
import ../rules/plan { Plan }
import ../rules/selves { Whereabouts, selves_at }
import ../rules/stops { Stop, place_of, tick_of }
import ../rules/timetable { Booking, Parcel, Timetable, is_passage, is_wait }
import ./acorn { Acorn, piled_size, riding_size }
import ./colors
import ./layout { arch_height, center_of }
import ./piles { Item }
import ./railway { Railway }

const withered: Rgb = srgb(0x8a8a90)

// A booked parcel lies `on_shelf` until it's sent, and `in_basket` once it's delivered.
pub data Trip { booking: Booking, color: Rgb, on_shelf: Vec2, in_basket: Vec2 }

// A refused parcel stays on its shelf all day.
pub data Stray { parcel: Parcel, color: Rgb, on_shelf: Vec2 }

// One parcel going once through the tunnel of this color.
pub data Passage { entering: Stop, leaving: Stop, color: Rgb }

pub type Traffic {
  pub readonly network: Network,
  pub readonly railway: Railway,
  pub readonly trips: List<Trip>,
  pub readonly strays: List<Stray>,
  pub readonly passages: List<Passage>,
  pub readonly jams: List<Jam>,
}

pub fn Traffic.new(plan: Plan, timetable: Timetable) -> Traffic {
  claim result.trips.map(trip => trip.booking) == timetable.bookings
  claim result.strays.map(stray => stray.parcel) == timetable.refused

  (bookings, refused) = (timetable.bookings, timetable.refused)
  leaving = bookings.map(one => Item { place: one.parcel.from, rank: last_tick - one.parcel.sent })
  staying = refused.map(parcel => Item { place: parcel.from, rank: -1 })
  arriving = bookings.map(one => Item { place: one.parcel.to, rank: one.arrival() })
  (shelves, baskets) = (piles.stack(leaving + staying, :outgoing), piles.stack(arriving, :incoming))

  Traffic {
    network: timetable.network,
    railway: Railway(plan),
    trips: List.filled_by(bookings.size, i => Trip {
      booking: bookings[i],
      color: colors.of_order(bookings[i].parcel.order),
      on_shelf: shelves[i],
      in_basket: baskets[i],
    }),
    strays: List.filled_by(refused.size, i => Stray {
      parcel: refused[i],
      color: colors.of_order(refused[i].order),
      on_shelf: shelves[bookings.size + i],
    }),
    passages: bookings.flat_map(booking => passages_of(booking, timetable.network)),
    jams: jams.find(bookings),
  }
}

fn passages_of(booking: Booking, network: Network) -> List<Passage> {
  booking.steps().filter(((from, to)) => is_passage(from, to)).map(((entering, leaving)) => {
    tunnel = network.tunnels.find_where(one => one.mouth == place_of(entering))
    Passage {
      entering,
      leaving,
      color: colors.of_tunnel(tunnel else panic("only tunnels go back")),
    }
  })
}

fn tick_at(time: F32) -> Tick { time.to_int_clamped(0, last_tick) }

// `time` is in ticks. Each parcel's selves come together, from the youngest to the oldest.
pub fn Traffic.acorns(self, time: F32) -> List<Acorn> {
  claim result.count(acorn => acorn.booking_index is none) == @strays.size
  claim every trip in 0..@trips.size { @shows_selves(result, trip, time) }

  var acorns = @strays.map(stray => Acorn {
    at: stray.on_shelf,
    color: stray.color.mix(withered, saturate(time - F32(stray.parcel.due))),
  })

  for i, trip in @trips {
    invariant every acorn in acorns {
      if acorn.booking_index is some(earlier) { earlier < i }
    }

    invariant every earlier in 0..i { @shows_selves(acorns, earlier, time) }

    acorns += selves_at(trip.booking, tick_at(time))
      .map(whereabouts => Acorn { ..@locate(trip, whereabouts, time), booking_index: u32(i) })
  }

  acorns
}

// The trip has one acorn for each of its selves and no more, each where `locate` puts that self.
spec fn Traffic.shows_selves(self, acorns: [Acorn], trip: Int, time: F32) -> Bool {
  selves = selves_at(@trips[trip].booking, tick_at(time))
  own = acorns.filter(acorn => acorn.booking_index == trip)
  own.size == selves.size
    and every i, one in selves { identical(own[i].at, @locate(@trips[trip], one, time).at) }
}

// The selves of a trip that needn't be in the timetable, from the youngest to the oldest.
pub fn Traffic.selves_of(self, trip: Trip, time: F32) -> List<Acorn> {
  selves_at(trip.booking, tick_at(time)).map(whereabouts => @locate(trip, whereabouts, time))
}

// Where a trip's parcel is after so many steps of its ride. In a tunnel, it's between the two ends.
pub fn Traffic.track(self, trip: Trip, steps: F32, time: F32) -> Vec2 {
  (ride, step) = (trip.booking.ride, steps.floor().to_int_clamped())
  if step < 0 { return @locate(trip, :unsent, time).at }
  if step >= ride.size - 1 { return @locate(trip, :delivered, time).at }
  if not is_passage(ride[step], ride[step + 1]) { return @locate(trip, :riding(step), time).at }

  center_of(place_of(ride[step])).mix(center_of(place_of(ride[step + 1])), steps - F32(step))
}

// An acorn, by its position in the timetable's bookings or in its refusals.
pub type Pick = booked(Size) | refused(Size)

// The acorn that's under a point.
pub fn Traffic.pick(self, at: Vec2, time: F32) -> Pick? {
  nearest = try @acorns(time).min_by(acorn => (acorn.center() - at).length())
  if (nearest.center() - at).length() >= 0.45 { return none }
  if nearest.booking_index is some(index) { return Pick.booked(Size(index)) }
  Pick.refused(try @strays.find_where(stray => stray.on_shelf == nearest.at))
}

fn Traffic.locate(self, trip: Trip, whereabouts: Whereabouts, time: F32) -> Acorn {
  (parcel, ride) = (trip.booking.parcel, trip.booking.ride)
  match whereabouts {
    :unsent => hopping(trip, center_of(parcel.from), trip.on_shelf, F32(parcel.sent) - time)
    :delivered =>
      hopping(trip, center_of(parcel.to), trip.in_basket, time - F32(trip.booking.arrival()))
    :riding(step) if is_wait(ride[step], ride[step + 1]) => queuing(trip, step, time)
    :riding(step) => @rolling(trip, step, time)
  }
}

// It takes a tick to hop between the yard and a pile.
fn hopping(trip: Trip, yard: Vec2, pile: Vec2, ticks_from_yard: F32) -> Acorn {
  t = saturate(ticks_from_yard)
  Acorn {
    at: yard.mix(pile, t) - vec2(0, sin(t * pi) * 0.5),
    color: trip.color,
    size: mix(riding_size, piled_size, t),
    wagon: smoothstep(0.15, 0, t),
  }
}

// A parcel that's held up joins a queue that winds around the yard, and moves up as its turn nears.
fn queuing(trip: Trip, step: Size, time: F32) -> Acorn {
  ride = trip.booking.ride
  var first = step, last = step + 1
  while first > 0 and is_wait(ride[first - 1], ride[first]) { first -= 1 }
  while last + 1 < ride.size and is_wait(ride[last], ride[last + 1]) { last += 1 }

  (waited, left) = (time - F32(tick_of(ride[first])), F32(tick_of(ride[last])) - time)
  aside = smoothstep(0, 0.7, min(waited, left))
  Acorn {
    at: center_of(place_of(ride[step]))
      + direction(left * 0.8) * ((0.42 + min(left, 10) * 0.03) * aside),
    color: trip.color,
    size: riding_size * (1 - aside * 0.2),
    wagon: 1 - aside,
    tilt: sin(left * 9) * 0.25 * aside,
  }
}

fn Traffic.rolling(self, trip: Trip, step: Size, time: F32) -> Acorn {
  ride = trip.booking.ride
  (from, to) = (ride[step], ride[step + 1])
  (before, after) = (ride[max(step - 1, 0)], ride[min(step + 2, ride.size - 1)])
  progress = time - F32(tick_of(from))
  pose = @railway.pose_on(ride, step, progress)

  // It dwindles into a tunnel's arch, and grows as it comes out of one.
  inside = max(depth_in_tunnel(before, from, progress), depth_in_tunnel(to, after, 1 - progress))
  Acorn {
    at: pose.at - vec2(0, inside * arch_height),
    color: trip.color,
    size: riding_size * (1 - inside * inside),
    wagon: 1 - inside,
    heading: pose.heading,
    tilt: sin(progress * 2 * pi) * 0.1 + inside * 3,
  }
}

fn depth_in_tunnel(from: Stop, to: Stop, ticks_away: F32) -> F32 {
  if is_passage(from, to) { smoothstep(0.5, 0, ticks_away) } else { 0 }
}
