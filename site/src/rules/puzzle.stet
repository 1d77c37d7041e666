// One day's work: a country, a budget and some orders to deliver.
import ./country { Country }
import ./day { Tick, last_tick, span_text, ticks_per_hour }
import ./grid { Place }
import ./plan { Plan, Sketch }
import ./timetable { Parcel, Timetable }

// `count` parcels, sent `gap` ticks apart. Each is due `allowance` ticks after it's sent, or before
// it if that's negative.
pub data Order { from: Place, to: Place, count: Size, first: Tick, gap: Size, allowance: Int }

// An order between the villages that are marked as in "A B", with an allowance in whole hours.
pub fn Order.new(
  map: Country,
  ends: Str,
  count: Size,
  from_hour: Size,
  gap: Size,
  hours: Int,
) -> Order {
  (from, some(to)) = ends.cut(' ') else panic("an order has two ends")
  Order {
    from: map.find(from),
    to: map.find(to),
    count,
    first: from_hour * ticks_per_hour,
    gap,
    allowance: hours * ticks_per_hour,
  }
}

pub fn Order.parcels(self, index: Size) -> List<Parcel> {
  List.filled_by(@count, i => {
    sent = @first + i * @gap
    Parcel { from: @from, to: @to, sent, due: min(sent + @allowance, last_tick), order: index }
  })
}

pub fn Order.last(self) -> Tick { @first + (@count - 1) * @gap }

pub fn Order.deadline_text(self) -> Text {
  if @allowance == 0 { return "at once" }
  "{span_text(@allowance.abs())} {if @allowance < 0 { "before sending" } else { "later" }}"
}

// `start` is what's built already, and `answer` is one way to have every parcel on time.
pub data Puzzle { title: Text, story: Text, orders: List<Order>, start: Plan, answer: Sketch }

pub fn Puzzle.parcels(self) -> List<Parcel> {
  var parcels = List<Parcel>()
  for index, order in @orders { parcels += order.parcels(index) }
  parcels
}

pub fn Puzzle.book(self, plan: Plan) -> Timetable { Timetable(plan.network(), @parcels()) }

// The same pieces and the same dials give the same rides and refusals, however they came to be so.
pub proof fn same_board_same_day(puzzle: Puzzle, one: Plan, other: Plan) {
  require one.country == other.country and one.hours == other.hours
  require every track in one.tracks { other.tracks.has(track) }
  require every track in other.tracks { one.tracks.has(track) }
  claim identical(puzzle.book(one), puzzle.book(other))

  same_members_sorted(one.tracks, other.tracks, (a, b) => a < b)
}
