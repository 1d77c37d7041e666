// The puzzle in hand, what has been built for it, and the day that comes of that.
import ../days/week
import ../draw/traffic { Traffic }

pub var puzzle = week.puzzle_for(:monday)
pub var plan = week.puzzle_for(:monday).start

pub live timetable = @puzzle.book(@plan)
pub live traffic = Traffic(@plan, @timetable)
