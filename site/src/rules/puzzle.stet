// One day's work: a country, a budget and some orders to deliver.
import ./country { Country }
import ./day { Tick, last_tick, span_text, ticks_per_hour }
import ./grid { Place }
import ./plan { Plan, Sketch }
import ./stops { Stop }
import ./timetable { Parcel, Timetable }

// `count` parcels, sent `gap` ticks apart. Each is due `allowance` ticks after it's sent, or before
// it if that's negative.
pub data Order { from: Place, to: Place, count: Size, first: Tick, gap: Size, allowance: Int }

// An order between the villages that are marked as in "A B", with an allowance in whole hours.
pub fn Order.new(
  map: Country,
  ends: Str,
  count: Size,
  from_hour: Size,
  gap: Size,
  hours: Int,
) -> Order {
  (from, some(to)) = ends.cut(' ') else panic("an order has two ends")
  Order {
    from: map.find(from),
    to: map.find(to),
    count,
    first: from_hour * ticks_per_hour,
    gap,
    allowance: hours * ticks_per_hour,
  }
}

// The card's parcel number `i`, counting from 0. A deadline after midnight is as good as midnight.
spec fn Order.sends(self, i: Int, parcel: Parcel) -> Bool {
  parcel.from == @from
    and parcel.to == @to
    and parcel.sent == @first + i * @gap
    and parcel.due == min(parcel.sent + @allowance, 96)
}

pub fn Order.parcels(self, index: Size) -> List<Parcel> {
  claim result.size == @count
  claim every i, parcel in result { @sends(i, parcel) and parcel.order == index }

  List.filled_by(@count, i => {
    sent = @first + i * @gap
    Parcel { from: @from, to: @to, sent, due: min(sent + @allowance, last_tick), order: index }
  })
}

pub fn Order.last(self) -> Tick {
  claim every parcel: Parcel {
    if @sends(@count - 1, parcel) { parcel.sent == result }
  }

  @first + (@count - 1) * @gap
}

pub fn Order.deadline_text(self) -> Text {
  if @allowance == 0 { return "at once" }
  "{span_text(@allowance.abs())} {if @allowance < 0 { "before sending" } else { "later" }}"
}

// `start` is what's built already, and `answer` is one way to have every parcel on time.
pub data Puzzle { title: Text, story: Text, orders: List<Order>, start: Plan, answer: Sketch }

// How many parcels just like this one the cards ask for.
spec fn times_ordered(orders: [Order], parcel: Parcel) -> Int {
  order = orders.get(parcel.order) else return 0
  range_list(0, order.count).count(i => order.sends(i, parcel))
}

pub fn Puzzle.parcels(self) -> List<Parcel> {
  claim result.size == @orders.sum(order => order.count)
  claim every parcel: Parcel {
    result.count(other => other == parcel) == times_ordered(@orders, parcel)
  }

  var parcels = List<Parcel>()
  for index, order in @orders {
    invariant every parcel: Parcel {
      parcels.count(other => other == parcel) == times_ordered(@orders[..index], parcel)
    }

    parcels += order.parcels(index)
  }

  parcels
}

pub fn Puzzle.book(self, plan: Plan) -> Timetable {
  // The day is booked on just what's on the board, and for just what's on the cards.
  claim every from: Stop {
    every to: Stop { result.network.allows(from, to) == plan.allows(from, to) }
  }

  claim every parcel: Parcel {
    result.times_listed(parcel) == times_ordered(@orders, parcel)
  }

  claim result.bookings.size + result.refused.size == @orders.sum(order => order.count)

  Timetable(plan.network(), @parcels())
}

// The same pieces and the same dials give the same rides and refusals, however they came to be so.
pub proof fn same_board_same_day(puzzle: Puzzle, one: Plan, other: Plan) {
  require one.country == other.country and one.hours == other.hours
  require every track in one.tracks { other.tracks.has(track) }
  require every track in other.tracks { one.tracks.has(track) }
  claim identical(puzzle.book(one), puzzle.book(other))

  same_members_sorted(one.tracks, other.tracks, (a, b) => a < b)
}
