// There's a puzzle for each day. rules/country.stet says what the marks on their maps mean.
import ../rules/puzzle { Puzzle }
import ./monday

pub table Weekday | label: Str {
  monday          | "Monday"
}

pub fn puzzle_for(day: Weekday) -> Puzzle {
  match day {
    :monday => monday.new()
  }
}
