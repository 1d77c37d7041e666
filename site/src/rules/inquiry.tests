import random
import ../days/week { Weekday }
import ./day { clock_text }
import ./network { Hours }
import ./plan { Sketch }
import ./stops { stop_at }
import ./timetable {
  Setting, Visit, is_passage, is_wait, patch_place, plain_steps, preference, random_patch, route,
}

// The day's answer, with Bygone's dial turned to these hours.
pub fn answer_at(day: Weekday, hours: Hours) -> Timetable {
  puzzle = week.puzzle_for(day)
  puzzle.book(puzzle.start.rebuilt(Sketch { ..puzzle.answer, hours: [hours] }))
}

pub fn ask(timetable: Timetable, order: Size, sent: Str) -> Inquiry {
  parcel = timetable.refused.first_where(one => one.order == order and clock_text(one.sent) == sent)
  inquire(timetable, parcel else panic("it wasn't refused"))
}

pub fn ghost_of(timetable: Timetable, order: Size, sent: Str) -> Ghost {
  ask(timetable, order, sent).ghost() else panic("it has no ride")
}

fn sets_off(ghost: Ghost) -> Text? {
  ghost.booking.steps()
    .first_where(((from, to)) => not is_wait(from, to))
    .map(((from, _)) => clock_text(tick_of(from)))
}

test "Monday's 17:30 waits until 18:00, and clashes only in the tunnel" {
  ghost = ghost_of(answer_at(:monday, 9), 0, "17:30")
  expect sets_off(ghost) == "18:00" and ghost.booking.steps().size == 38
  expect ghost.clashes() == [(stop_at(97, 89), stop_at(217, 53))]
}

test "on Wednesday, 11 hours are stuck at the bridge, and 14 at Birchley" {
  ghost = ghost_of(answer_at(:wednesday, 11), 1, "21:45")
  expect sets_off(ghost) == "22:00"
  expect ghost.clashes().map(((from, to)) => (place_of(from), place_of(to)))
    == [(129, 130), (130, 131), (131, 132), (132, 133), (133, 134)]

  other = ghost_of(answer_at(:wednesday, 14), 1, "21:30")
  expect sets_off(other) == "22:45"
  expect other.clashes().map(((from, _)) => place_of(from)) == [221, 222, 223, 224, 225, 167]
}

test "steps that were booked after a parcel's turn aren't clashes" {
  timetable = answer_at(:tuesday, 2)
  ghost = ghost_of(timetable, 0, "12:00")
  steps = ghost.booking.steps().filter(((from, to)) => not is_wait(from, to))
  expect ghost.booking.steps().size == 150
  expect steps.count(((from, to)) => is_passage(from, to)) == 18
  expect ghost.clashes().size == 9 and ghost.hold_ups().size == 1
  expect steps.count(step => timetable.bookings.any(other => other.steps().has(step))) == 9 + 105
}

test "a late ghost has the railway to itself" {
  timetable = answer_at(:wednesday, 10)
  expect ask(timetable, 1, "18:00").finding is :late(_)
  expect clock_text(ghost_of(timetable, 1, "18:00").booking.arrival()) == "12:15"
  expect timetable.refused.all(parcel => inquire(timetable, parcel).ghost()?.clashes() == [])
}

test "a parcel with no way reaches only what lies onward, since a tunnel runs one way" {
  puzzle = week.puzzle_for(:friday)
  timetable = puzzle.book(puzzle.start)
  (:no_way(from_ashby), :no_way(from_birchley)) = (
    ask(timetable, 3, "11:00").finding,
    ask(timetable, 1, "10:00").finding,
  ) else panic("there's a way")
  expect from_ashby.sorted() == [62, 63, 64, 65, 66, 67, 72, 73, 74, 75, 76, 77]
  expect from_birchley.sorted() == [72, 73, 74, 75, 76, 77]
}

test "one parcel can have no way, be late, be crowded out or be on time, as the dial turns" {
  parcel = ask(answer_at(:wednesday, 11), 1, "21:45").parcel
  expect inquire(answer_at(:wednesday, 0), parcel).ride() is none
  expect inquire(answer_at(:wednesday, 10), parcel).finding is :late(_)

  timetable = answer_at(:wednesday, 12)
  answer = inquire(timetable, parcel)
  expect answer.finding is :on_time(_) and answer.ghost() is none
  expect answer.ride() == timetable.bookings.first_where(one => one.parcel == parcel)
}

test "a hold-up ends at a free step, or where the holder changes" {
  ghost = Ghost {
    booking: Booking {
      parcel: Parcel { from: 0, to: 0, sent: 0, due: 0 },
      ride: List.filled(7, 0),
    },
    holders: [4, 4, none, 4, 2, 2],
  }

  expect ghost.hold_ups().map(one => (one.first, one.end, one.holder))
    == [(0, 2, 4), (3, 4, 4), (4, 6, 2)]
}

// ## Against a plain model

// A ride so far, with the holder of each step, and how each step ranks when rides are equal.
data Attempt {
  visits: List<Visit>,
  holders: List<Size?> = [],
  ranks: List<Int> = [],
  clashes: Int = 0,
}

fn Attempt.end(self) -> Visit { @visits[@visits.size - 1] }

fn is_better(one: Attempt, other: Attempt) -> Bool {
  (one.clashes, one.ranks.size, one.ranks[..]) < (other.clashes, other.ranks.size, other.ranks[..])
}

// The best ride to everywhere that the parcel can get to, from the best of them to the worst.
fn best_rides(network: Network, parcel: Parcel, held: Map<(Visit, Visit), Size>) -> List<Attempt> {
  var open = Heap<Attempt>(), seen = Set<Visit>(), best = List<Attempt>()
  open.push(Attempt { visits: [(Int(parcel.from), Int(parcel.sent))] }, is_better)
  while open.pop(is_better) is some(ride) {
    if seen.has(ride.end()) { continue }
    seen.add(ride.end())
    for next in plain_steps(network, ride.end()).filter(visit => not seen.has(visit)) {
      holder: Size? = held.get((ride.end(), next))
      longer = Attempt {
        visits: ride.visits + [next],
        holders: ride.holders + [holder],
        ranks: ride.ranks + [preference(ride.end(), next)],
        clashes: ride.clashes + Int(holder is not none),
      }

      open.push(longer, is_better)
    }

    best.push(ride)
  }

  best
}

// Who had each step when the parcel's turn came.
fn held_before(timetable: Timetable, parcel: Parcel) -> Map<(Visit, Visit), Size> {
  var held = Map<(Visit, Visit), Size>()
  for index, booking in timetable.bookings {
    other = booking.parcel
    if (other.due, other.order, other.sent) > (parcel.due, parcel.order, parcel.sent) { break }
    visits = route(booking)
    for i in 1..visits.size {
      if visits[i - 1].0 != visits[i].0 { held[(visits[i - 1], visits[i])] = index }
    }
  }

  held
}

fn expect_as_modeled(timetable: Timetable, parcel: Parcel) {
  alone = best_rides(timetable.network, parcel, Map())
  earliest = alone.filter(ride => ride.end().0 == parcel.to).min_by(ride => ride.end().1)
  match inquire(timetable, parcel).finding {
    :no_way(places) => {
      expect earliest is none and places.size == Set.of(alone.map(ride => ride.end().0)).size
      expect alone.all(ride => places.has(ride.end().0))
    }
    :late(ghost) => {
      expect ghost.booking.parcel == parcel and ghost.booking.arrival() > parcel.due
      expect route(ghost.booking) == earliest?.visits and ghost.holders == earliest?.holders
    }
    :fully_booked(ghost) => {
      best = best_rides(timetable.network, parcel, held_before(timetable, parcel))
        .first_where(ride => ride.end().0 == parcel.to and ride.end().1 <= parcel.due)
      expect ghost.booking.parcel == parcel and not ghost.clashes().is_empty()
      expect route(ghost.booking) == best?.visits and ghost.holders == best?.holders
    }
    :on_time(_) => panic("it was refused")
  }
}

test "on a crowded patch of country, each answer agrees with a plain model" (
  seed: u32,
  hours: Setting,
) {
  set_time_limit(120s)
  var rng = random.new(seed)
  patch = random_patch(seed, hours)
  network = Network { ..patch, tracks: patch.tracks.filter(_ => rng.chance(0.7)) }
  routes = List.filled_by(3, _ => (patch_place(rng.below(12)), patch_place(rng.below(12))))
  hour = rng.below(3) * 44
  timetable = Timetable(network, List.filled_by(24, i => Parcel {
    from: routes[i % 3].0,
    to: routes[i % 3].1,
    sent: hour + rng.below(4),
    due: hour + rng.below(8),
    order: i % 3,
  }))

  for parcel in rng.sample(timetable.refused, min(timetable.refused.size, 3)) {
    expect_as_modeled(timetable, parcel)
  }
}

test "on a nearly finished board, each answer agrees with a plain model" (day: Weekday, seed: u32) {
  set_time_limit(120s)
  puzzle = week.puzzle_for(day, seed)
  var plan = puzzle.start.rebuilt(puzzle.answer), rng = random.new(seed)
  for track in rng.sample(plan.tracks, rng.below(2)) { plan.lift(track) }
  for bore, hours in puzzle.answer.hours { plan.set_hours(bore, hours - rng.below(3)) }

  timetable = puzzle.book(plan)
  for parcel in rng.sample(timetable.refused, min(timetable.refused.size, 1)) {
    expect_as_modeled(timetable, parcel)
  }
}
