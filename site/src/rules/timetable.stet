// The day's bookings. Other modules can't change a Timetable, so its rules hold whatever they do.
import ./day { Tick }
import ./grid { Place }
import ./network { Network }
import ./search
import ./stops { Atlas, Stop, place_of, stop_at, tick_of }

// `due` may well be earlier than `sent`. `order` says which of the day's orders it belongs to.
pub data Parcel { from: Place, to: Place, sent: Tick, due: Tick, order: Size = 0 }

pub fn Parcel.start(self) -> Stop { stop_at(@from, @sent) }

fn Parcel.turn(self) -> (Tick, Size, Tick) { (@due, @order, @sent) }

pub fn Parcel.is_delivered_at(self, stop: Stop) -> Bool {
  place_of(stop) == @to and tick_of(stop) <= @due
}

// A ride has its stops in the order that the parcel lives them. Each step ages it by one tick.
pub data Booking { parcel: Parcel, ride: List<Stop> } where ride.size > 0

pub fn Booking.arrival(self) -> Tick { tick_of(@ride[@ride.size - 1]) }

pub fn Booking.steps(self) -> List<(Stop, Stop)> {
  List.filled_by(@ride.size - 1, i => (@ride[i], @ride[i + 1]))
}

// An unbroken chain of steps, from where and when the parcel is sent to where it's going, on time.
pub spec fn is_ride(network: Network, parcel: Parcel, ride: [Stop]) -> Bool {
  ride.size > 0
    and place_of(ride[0]) == parcel.from
    and tick_of(ride[0]) == parcel.sent
    and place_of(ride[ride.size - 1]) == parcel.to
    and tick_of(ride[ride.size - 1]) <= parcel.due
    and every i in 1..ride.size { network.allows(ride[i - 1], ride[i]) }
}

// Any number of parcels can wait at a station. Every other step has room for one.
pub fn is_wait(from: Stop, to: Stop) -> Bool { place_of(from) == place_of(to) }

// Only a step through a tunnel goes back in time.
pub fn is_passage(from: Stop, to: Stop) -> Bool { tick_of(to) < tick_of(from) }

pub spec fn takes_room(ride: [Stop], from: Stop, to: Stop) -> Bool {
  place_of(from) != place_of(to) and any i in 1..ride.size { ride[i - 1] == from and ride[i] == to }
}

pub spec fn is_booked(bookings: [Booking], from: Stop, to: Stop) -> Bool {
  any booking in bookings { takes_room(booking.ride, from, to) }
}

pub spec fn fits_beside(bookings: [Booking], ride: [Stop]) -> Bool {
  every i in 1..ride.size { not is_booked(bookings, ride[i - 1], ride[i]) }
}

// No line or tunnel is used twice in the same tick, whether by two parcels or by one and its
// double.
pub spec fn never_overbooks(bookings: [Booking]) -> Bool {
  every p, one in bookings {
    every q, other in bookings {
      every i in 1..one.ride.size {
        every j in 1..other.ride.size {
          if one.ride[i - 1] == other.ride[j - 1] and one.ride[i] == other.ride[j] {
            (p == q and i == j) or place_of(one.ride[i - 1]) == place_of(one.ride[i])
          }
        }
      }
    }
  }
}

// The earlier deadline has the earlier turn, then the higher order, and then the earlier sending.
pub spec fn goes_before(one: Parcel, other: Parcel) -> Bool {
  if one.due != other.due { return one.due < other.due }
  if one.order != other.order { return one.order < other.order }
  one.sent < other.sent
}

// The bookings that a parcel has to make way for.
pub spec fn ahead_of(parcel: Parcel, bookings: [Booking]) -> [Booking] {
  bookings.filter(booking => not goes_before(parcel, booking.parcel))
}

// `unbooked` is the network's atlas, less the steps that have been taken.
pub type Timetable {
  pub readonly network: Network,
  pub readonly bookings: List<Booking> = [],
  pub readonly refused: List<Parcel> = [],
  unbooked: Atlas,
}
  claim every booking in @bookings { is_ride(@network, booking.parcel, booking.ride) }
  claim never_overbooks(@bookings)
  // Nobody is booked or refused out of turn.
  claim every j in 0..@bookings.size {
    every i in 0..j { not goes_before(@bookings[j].parcel, @bookings[i].parcel) }
  }
  claim every j in 0..@refused.size {
    every i in 0..j { not goes_before(@refused[j], @refused[i]) }
  }
  // Each parcel has the shortest ride that meets its deadline in the space that was still unbooked.
  claim every i, booking in @bookings {
    every other: List<Stop> {
      if is_ride(@network, booking.parcel, other) and fits_beside(@bookings[..i], other) {
        booking.ride.size <= other.size
      }
    }
  }
  // A parcel is refused only if there was no ride left for it at its own turn.
  claim every parcel in @refused {
    every other: List<Stop> {
      not (is_ride(@network, parcel, other) and fits_beside(ahead_of(parcel, @bookings), other))
    }
  }
  claim every from: Stop {
    every to: Stop {
      @unbooked[from].has(to) == (@network.allows(from, to) and not is_booked(@bookings, from, to))
    }
  }

pub spec fn Timetable.times_listed(self, parcel: Parcel) -> Int {
  @bookings.count(booking => booking.parcel == parcel) + @refused.count(other => other == parcel)
}

spec fn Timetable.could_be_next(self, parcel: Parcel) -> Bool {
  (every booking in @bookings { not goes_before(parcel, booking.parcel) })
    and every other in @refused { not goes_before(parcel, other) }
}

// Books the parcels one at a time, with the earliest deadline first.
pub fn Timetable.new(network: Network, parcels: [Parcel]) -> Timetable {
  claim never panics
  claim terminates
  claim result.network == network

  // No parcel is lost or made up.
  claim result.bookings.size + result.refused.size == parcels.size
  claim every parcel: Parcel {
    result.times_listed(parcel) == parcels.count(other => other == parcel)
  }

  queue = parcels.sorted_by(parcel => parcel.turn())
  var timetable = Timetable { network, unbooked: network.atlas() }
  for i, next in queue {
    invariant every waiting in queue[i..] { timetable.could_be_next(waiting) }
    invariant every parcel: Parcel {
      timetable.times_listed(parcel) == queue[..i].count(other => other == parcel)
    }

    timetable.book(next)
  }

  timetable
}

fn Timetable.book(edit self, parcel: Parcel) {
  proved require @could_be_next(parcel)
  claim @network == old @network
  claim @bookings.size + @refused.size == old @bookings.size + old @refused.size + 1
  claim every later: Parcel {
    if (old self).could_be_next(later) and not goes_before(later, parcel) { @could_be_next(later) }
  }

  claim every other: Parcel {
    @times_listed(other) == (old self).times_listed(other) + Int(other == parcel)
  }

  found = search.shortest_path(@unbooked, parcel.start(), stop => parcel.is_delivered_at(stop))
  if found is some(ride) {
    prove fits_beside(@bookings, ride)
    reserve(edit @unbooked, ride)
    @bookings.push(Booking { parcel, ride })
  } else {
    @refused.push(parcel)
  }
}

fn reserve(edit atlas: Atlas, ride: [Stop]) {
  claim every from: Stop {
    every to: Stop {
      atlas[from].has(to) == ((old atlas)[from].has(to) and not takes_room(ride, from, to))
    }
  }

  for i in 1..ride.size {
    if not is_wait(ride[i - 1], ride[i]) { atlas[ride[i - 1]].retain(next => next != ride[i]) }
  }
}

// The steps that were still unbooked when this parcel's turn came.
pub fn Timetable.room_for(self, parcel: Parcel) -> Atlas {
  claim every from: Stop {
    every to: Stop {
      is_taken = is_booked(ahead_of(parcel, @bookings), from, to)
      result[from].has(to) == (@network.allows(from, to) and not is_taken)
    }
  }

  var atlas: Atlas = @network.atlas()
  for booking in @bookings {
    if booking.parcel.turn() <= parcel.turn() { reserve(edit atlas, booking.ride) }
  }

  atlas
}

// The position of the booking that had this step when the parcel's turn came.
pub fn Timetable.holder_for(self, parcel: Parcel, from: Stop, to: Stop) -> Size? {
  claim (result is none) == not is_booked(ahead_of(parcel, @bookings), from, to)
  claim if result is some(holder) {
    holder < @bookings.size
      and not goes_before(parcel, @bookings[holder].parcel)
      and takes_room(@bookings[holder].ride, from, to)
  }

  if is_wait(from, to) { return none }
  @bookings.find_where(booking => {
    booking.parcel.turn() <= parcel.turn()
      and any i in 1..booking.ride.size { booking.ride[i - 1] == from and booking.ride[i] == to }
  })
}

// No parcel is refused for the sake of one that could have waited. Whatever ride it might have had
// is blocked by a parcel that's due no later than it is.
pub proof fn urgent_parcels_never_give_way(timetable: Timetable, parcel: Parcel, ride: [Stop]) {
  require timetable.refused.has(parcel) and is_ride(timetable.network, parcel, ride)
  claim any booking in timetable.bookings {
    booking.parcel.due <= parcel.due
      and any i in 1..ride.size { takes_room(booking.ride, ride[i - 1], ride[i]) }
  }
}

// Take any step of any ride that doesn't simply go on to the next tick. It's a parcel leaving a
// tunnel, and that same parcel enters the tunnel later, by just the hours that it's set to. No
// other step shares that leaving or that entering, so they match one for one.
pub proof fn tunnels_balance(timetable: Timetable, p: Int, i: Int) {
  require 0 <= p < timetable.bookings.size and 1 <= i < timetable.bookings[p].ride.size

  spec entering = timetable.bookings[p].ride[i - 1]
  spec leaving = timetable.bookings[p].ride[i]

  require tick_of(leaving) != tick_of(entering) + 1

  claim tick_of(entering) > tick_of(leaving)
  claim any tunnel in timetable.network.tunnels { tunnel.carries(entering, leaving) }
  claim every q, other in timetable.bookings {
    every j in 1..other.ride.size {
      (from, to) = (other.ride[j - 1], other.ride[j])
      if tick_of(to) <= tick_of(from) and (from == entering or to == leaving) { q == p and j == i }
    }
  }
}
