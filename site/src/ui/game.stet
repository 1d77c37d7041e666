// The puzzle in hand, what has been built for it, and the day that comes of that.
import extra/undo { History }
import ../days/week { Weekday }
import ../draw/traffic { Traffic }
import ../rules/network { Hours }
import ../rules/plan { Plan }
import ../rules/verdict

pub var today = Weekday.monday
pub live puzzle = week.puzzle_for(@today)
var built = week.puzzle_for(:monday).start

// While a stroke is being drawn, the day is booked on this.
var draft: Plan? = none
pub var history = History<Plan>.new()

pub live plan = @draft else @built
pub live timetable = @puzzle.book(@plan)
pub live traffic = Traffic(@plan, @timetable)
pub live verdicts = verdict.judge(@timetable, @puzzle.orders.size)

pub fn open_day(day: Weekday) {
  @today = day
  (@built, @draft) = (@puzzle.start, none)
  @history.clear()
}

pub fn preview(changed: Plan) {
  if changed != @plan { @draft = changed }
}

pub fn build(changed: Plan) {
  @draft = none
  @history.change(edit @built, it => it = copy changed)
}

pub fn set_hours(tunnel: Size, hours: Hours) {
  var changed = copy @plan
  changed.set_hours(tunnel, hours)
  build(changed)
}

pub fn start_over() { build(@puzzle.start) }

pub fn show_answer() { build(@plan.rebuilt(@puzzle.answer)) }

pub fn go_back() { @history.undo(edit @built) }

pub fn go_forward() { @history.redo(edit @built) }
