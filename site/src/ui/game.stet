// The puzzle in hand, what has been built for it, and the day that comes of that.
import extra/undo { History }
import ../days/week { Weekday }
import ../draw/traffic { Traffic }
import ../rules/network { Hours }
import ../rules/plan { Plan, Sketch }
import ../rules/verdict
import ./clock
import ./progress { Judgment, Work }

// A board was made on this visit to the day, or is the one that the visit opened with, or is one of
// the earlier ones that were saved with that.
type Origin = made | opening | earlier

// A board that Undo and Redo can reach. Its sketch is none on a first visit to the day.
pub type Step { sketch: Sketch?, origin: Origin, is_shown_answer: Bool = false }

fn Step.opening(work: Work?) -> Step {
  Step { sketch: work?.sketch, origin: :opening, is_shown_answer: work?.is_shown_answer == true }
}

pub var today = progress.last_day()
pub var seed = progress.seed_for(progress.last_day())
var built = Step.opening(progress.work_for(progress.last_day()))
pub var history = saved_history(progress.last_day())

// While a stroke is being drawn, the day is booked on this.
var draft: Plan? = none

pub live puzzle = week.puzzle_for(@today, @seed)
live answered = @puzzle.start.rebuilt(@puzzle.answer)
pub live settled = @puzzle.start.rebuilt(@built.sketch else @puzzle.start.sketch())
pub live plan = @draft else @settled
pub live timetable = @puzzle.book(@plan)
pub live traffic = Traffic(@plan, @timetable)
pub live verdicts = verdict.judge(@timetable, @puzzle.orders.size)
pub live is_solved = @timetable.refused.is_empty()

// This saves no board, since another tab may have a newer one.
pub fn open_day(day: Weekday) {
  clock.close_question()
  progress.open_day(day)
  (@today, @seed, @draft) = (day, progress.seed_for(day), none)
  @built = Step.opening(progress.work_for(day))
  @history = saved_history(day)
}

pub fn open_sunday(number: u32) {
  clock.close_question()
  (@seed, @built) = (number, Step.opening(progress.sunday_work(number)))
  save()
  @history = saved_history(:sunday)
}

fn saved_history(day: Weekday) -> History<Step> {
  var steps = History<Step>.new()
  for board in progress.earlier_boards(day) {
    if board != progress.sketch_for(day) { steps.record(Step { sketch: board, origin: :earlier }) }
  }

  steps
}

pub fn preview(changed: Plan) {
  if changed != @plan { @draft = changed }
}

pub fn drop_preview() { @draft = none }

pub fn build(changed: Plan, replaced: Sketch? = none, is_shown_answer: Bool = false) {
  drop_preview()
  if changed == @settled { return }
  step = Step { sketch: changed.sketch(), origin: :made, is_shown_answer }
  @history.change(edit @built, it => it = step)
  save(replaced: replaced)
}

pub fn set_hours(tunnel: Size, hours: Hours) {
  var changed = copy @settled
  changed.set_hours(tunnel, hours)
  build(changed)
}

pub fn start_over() { replace_board(@puzzle.start) }

pub fn show_answer() { replace_board(@answered, is_shown_answer: true) }

// One click does this, so a board of the player's own is saved for Undo.
fn replace_board(given: Plan, is_shown_answer: Bool = false) {
  clock.close_question()
  build(given, replaced: own_board(), is_shown_answer: is_shown_answer)
}

// The board on show, unless the game gave it. A player may well build just what the answer does.
fn own_board() -> Sketch? {
  is_given = @settled == @puzzle.start or (@built.is_shown_answer and @settled == @answered)
  if is_given { none } else { @settled.sketch() }
}

// Redo doesn't outlast the visit, so an Undo to an earlier visit saves the board that it leaves.
// One that's saved already keeps its place, or looking back would make the newest the first to go.
pub fn go_back() {
  needs_saving = match @built.origin {
    :made => false
    :opening => true
    :earlier => not progress.earlier_boards(@today).has(@settled.sketch())
  }

  left = if needs_saving { own_board() } else { none }
  if @history.undo(edit @built) { save(replaced: left) }
}

pub fn go_forward() {
  if @history.redo(edit @built) { save() }
}

fn save(replaced: Sketch? = none) {
  drop_preview()
  judged = Judgment { sketch: @plan.sketch(), seed: @seed, is_solved: @is_solved }
  progress.save(@today, judged, @built.is_shown_answer, replaced)
}

// Another tab may work on the same day. Without this, the next change here would erase its work.
task follow_other_tabs {
  restart on progress.sketch_for(@today), progress.seed_for(@today)

  (sketch, number) = (progress.sketch_for(@today) else return, progress.seed_for(@today))
  if number == @seed and @puzzle.start.rebuilt(sketch) == @settled { return }
  clock.close_question()
  (@seed, @built, @draft) = (number, Step.opening(progress.work_for(@today)), none)
  @history.clear()
}
