// The puzzle in hand, what has been built for it, and the day that comes of that.
import extra/undo { History }
import ../days/week { Weekday }
import ../draw/traffic { Traffic }
import ../rules/network { Hours }
import ../rules/plan { Plan, Sketch }
import ../rules/verdict
import ./clock
import ./progress { Work }

pub var today = progress.last_day()
pub var seed = progress.seed_for(progress.last_day())

// This is none on a first visit to the day.
var built = progress.sketch_for(progress.last_day())
pub var history = saved_history(progress.last_day())

// While a stroke is being drawn, the day is booked on this.
var draft: Plan? = none

pub live puzzle = week.puzzle_for(@today, @seed)
live answered = @puzzle.start.rebuilt(@puzzle.answer)
pub live settled = @puzzle.start.rebuilt(@built else @puzzle.start.sketch())
pub live plan = @draft else @settled
pub live timetable = @puzzle.book(@plan)
pub live traffic = Traffic(@plan, @timetable)
pub live verdicts = verdict.judge(@timetable, @puzzle.orders.size)
pub live is_solved = @timetable.refused.is_empty()

// This saves no board, since another tab may have a newer one.
pub fn open_day(day: Weekday) {
  clock.close_question()
  progress.open_day(day)
  (@today, @seed, @built, @draft) = (day, progress.seed_for(day), progress.sketch_for(day), none)
  @history = saved_history(day)
}

pub fn open_sunday(number: u32) {
  clock.close_question()
  (@seed, @built) = (number, progress.sunday_sketch(number))
  save()
  @history = saved_history(:sunday)
}

fn saved_history(day: Weekday) -> History<Sketch?> {
  var steps = History<Sketch?>.new()
  for board in progress.earlier_boards(day) {
    if board != progress.sketch_for(day) { steps.record(board) }
  }

  steps
}

pub fn preview(changed: Plan) {
  if changed != @plan { @draft = changed }
}

pub fn drop_preview() { @draft = none }

pub fn build(changed: Plan, replaced: Sketch? = none) {
  drop_preview()
  if changed == @settled { return }
  @history.change(edit @built, it => it = changed.sketch())
  save(replaced: replaced)
}

pub fn set_hours(tunnel: Size, hours: Hours) {
  var changed = copy @settled
  changed.set_hours(tunnel, hours)
  build(changed)
}

pub fn start_over() { replace_board(@puzzle.start) }

pub fn show_answer() { replace_board(@answered) }

// One click does this, so a board of the player's own is saved for Undo.
fn replace_board(given: Plan) {
  clock.close_question()
  is_own = @settled != @puzzle.start and @settled != @answered
  build(given, replaced: if is_own { @settled.sketch() } else { none })
}

pub fn go_back() {
  if @history.undo(edit @built) { save() }
}

pub fn go_forward() {
  if @history.redo(edit @built) { save() }
}

fn save(replaced: Sketch? = none) {
  drop_preview()
  progress.save(
    @today,
    Work { sketch: @plan.sketch(), is_solved: @is_solved, seed: @seed },
    replaced,
  )
}

// Another tab may work on the same day. Without this, the next change here would erase its work.
task follow_other_tabs {
  restart on progress.sketch_for(@today), progress.seed_for(@today)

  (sketch, number) = (progress.sketch_for(@today) else return, progress.seed_for(@today))
  if number == @seed and @puzzle.start.rebuilt(sketch) == @settled { return }
  clock.close_question()
  (@seed, @built, @draft) = (number, sketch, none)
  @history.clear()
}
