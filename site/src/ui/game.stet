// The puzzle in hand, what has been built for it, and the day that comes of that.
import ../days/week
import ../draw/traffic { Traffic }
import ../rules/network { Hours }
import ../rules/verdict

pub var puzzle = week.puzzle_for(:monday)
pub var plan = week.puzzle_for(:monday).start

pub live timetable = @puzzle.book(@plan)
pub live traffic = Traffic(@plan, @timetable)
pub live verdicts = verdict.judge(@timetable, @puzzle.orders.size)

pub fn set_hours(tunnel: Size, hours: Hours) { @plan.set_hours(tunnel, hours) }
