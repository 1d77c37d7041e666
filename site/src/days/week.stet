// There's a puzzle for each day. rules/country.stet says what the marks on their maps mean.
import json { Json }
import ../rules/puzzle { Puzzle }
import ./friday
import ./monday
import ./saturday
import ./sunday
import ./thursday
import ./tuesday
import ./wednesday

pub table Weekday | label: Str {
  monday          | "Mon"
  tuesday         | "Tue"
  wednesday       | "Wed"
  thursday        | "Thu"
  friday          | "Fri"
  saturday        | "Sat"
  sunday          | "Sun"
}

pub Weekday is Json

pub fn Weekday.next(self) -> Weekday? { Weekday.all.get(Int(self) + 1) }

// Only Sunday's depends on the seed.
pub fn puzzle_for(day: Weekday, seed: u32 = 0) -> Puzzle {
  match day {
    :monday => monday.new()
    :tuesday => tuesday.new()
    :wednesday => wednesday.new()
    :thursday => thursday.new()
    :friday => friday.new()
    :saturday => saturday.new()
    :sunday => sunday.new(seed)
  }
}
