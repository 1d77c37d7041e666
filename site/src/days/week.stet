// There's a puzzle for each day. rules/country.stet says what the marks on their maps mean.
import json { Json }
import ../rules/puzzle { Puzzle }
import ./friday
import ./monday
import ./saturday
import ./thursday
import ./tuesday
import ./wednesday

pub table Weekday | label: Str {
  monday          | "Mon"
  tuesday         | "Tue"
  wednesday       | "Wed"
  thursday        | "Thu"
  friday          | "Fri"
  saturday        | "Sat"
}

pub Weekday is Json

pub fn Weekday.next(self) -> Weekday? { Weekday.all.get(Int(self) + 1) }

pub fn puzzle_for(day: Weekday) -> Puzzle {
  match day {
    :monday => monday.new()
    :tuesday => tuesday.new()
    :wednesday => wednesday.new()
    :thursday => thursday.new()
    :friday => friday.new()
    :saturday => saturday.new()
  }
}
