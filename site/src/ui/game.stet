// The puzzle in hand, what has been built for it, and the day that comes of that.
import extra/undo { History }
import ../days/week { Weekday }
import ../draw/traffic { Traffic }
import ../rules/network { Hours }
import ../rules/plan { Plan, Sketch }
import ../rules/verdict
import ./progress { Judgment, Work }
import ./question

// A board was made on this visit, or is the one that the visit opened with, or was kept by an
// earlier visit.
type Origin = made | opening | earlier

// A board that Undo and Redo can reach. Its sketch is none on a first visit to the day.
type Step { sketch: Sketch?, origin: Origin, is_shown_answer: Bool = false }

// A visit to one day, or to one of Sunday's countries. `step` is the board in hand.
type Visit { day: Weekday, seed: u32, step: Step, history: History<Step> }

var visit = Visit.resume(progress.last_day())

// While a stroke is being drawn, the day is booked on this.
var draft: Plan? = none

pub live today = @visit.day
pub live seed = @visit.seed
pub live can_undo = @visit.history.can_undo()
pub live can_redo = @visit.history.can_redo()
live built = @visit.step

pub live puzzle = week.puzzle_for(@today, @seed)
live answered = @puzzle.start.rebuilt(@puzzle.answer)
pub live settled = @puzzle.start.rebuilt(@built.sketch else @puzzle.start.sketch())
pub live plan = @draft else @settled
pub live timetable = @puzzle.book(@plan)
pub live traffic = Traffic(@plan, @timetable)
pub live verdicts = verdict.judge(@timetable, @puzzle.orders.size)
pub live is_solved = @timetable.refused.is_empty()

// ## Opening a board

// It opens with the work's board, and has nothing to undo.
fn Visit.new(day: Weekday, seed: u32, work: Work?) -> Visit {
  is_shown_answer = work?.is_shown_answer == true
  step = Step { sketch: work?.sketch, origin: :opening, is_shown_answer }
  Visit { day, seed, step, history: History<Step>.new() }
}

// Lets Undo go back through the boards that the day's saved work has kept.
fn Visit.recall_earlier_boards(edit self) {
  work = progress.work_for(@day) else return
  for board in work.earlier_boards {
    if board != work.sketch { @history.record(Step { sketch: board, origin: :earlier }) }
  }
}

// The day as it was last saved, which is also how the page opens.
fn Visit.resume(day: Weekday) -> Visit {
  work = progress.work_for(day)
  var resumed = Visit(day, work?.seed else 0, work)
  resumed.recall_earlier_boards()
  resumed
}

// However a visit begins, nothing is left of the last one.
fn begin(take next: Visit) {
  question.close()
  (@visit, @draft) = (next, none)
}

// This saves no board, since another tab may have a newer one.
pub fn open_day(day: Weekday) {
  progress.open_day(day)
  begin(Visit.resume(day))
}

// This does save its board, since that's what makes a country's work Sunday's.
pub fn open_sunday(number: u32) {
  begin(Visit(:sunday, number, progress.sunday_work(number)))
  save(none)
  @visit.recall_earlier_boards()
}

live saved_work = progress.work_for(@today)

// Another tab may work on the same day. Without this, the next change here would erase its work.
// So would an Undo, which is why this recalls no earlier boards.
task follow_other_tabs {
  restart on @saved_work?.sketch, @saved_work?.seed

  work = copy @saved_work else return
  if work.seed == @seed and @puzzle.start.rebuilt(work.sketch) == @settled { return }
  begin(Visit(@today, work.seed, work))
}

// ## Changing it

pub fn preview(changed: Plan) {
  if changed != @plan { @draft = changed }
}

pub fn drop_preview() { @draft = none }

// The ways in which the player leaves one board for another.
pub type Move = build(Plan) | start_over | show_answer | undo | redo

pub fn make(move: Move) {
  if move is :start_over | :show_answer { question.close() }
  board_to_keep = if keeps_board(move) { some(@settled.sketch()) } else { none }
  has_moved = match move {
    :build(changed) => step_to(changed)
    :start_over => step_to(@puzzle.start)
    :show_answer => step_to(@answered, is_shown_answer: true)
    :undo => @visit.undo()
    :redo => @visit.redo()
  }

  if has_moved { save(board_to_keep) }
}

pub fn set_hours(tunnel: Size, hours: Hours) {
  var changed = copy @settled
  changed.set_hours(tunnel, hours)
  make(:build(changed))
}

// Returns false, and adds no step of Undo, if that's the board already.
fn step_to(changed: Plan, is_shown_answer: Bool = false) -> Bool {
  drop_preview()
  if changed == @settled { return false }
  @visit.add(Step { sketch: changed.sketch(), origin: :made, is_shown_answer })
  true
}

fn Visit.add(edit self, next: Step) { @history.change(edit @step, it => it = next) }

fn Visit.undo(edit self) -> Bool { @history.undo(edit @step) }

fn Visit.redo(edit self) -> Bool { @history.redo(edit @step) }

// ## Keeping it

// Whether the board that this move leaves is kept, for Undo on a later visit. The only others that
// are kept are another tab's, when `progress.save` would write over them.
fn keeps_board(move: Move) -> Bool {
  is_at_risk = match (move, @built.origin) {
    // One click does away with the whole railway.
    (:start_over | :show_answer, _) => true

    // These Undos go back to an earlier visit, and Redo doesn't outlast this one. A board that's
    // still kept stays in its place, or looking back would make the newest the first to go.
    (:undo, :opening) => true
    (:undo, :earlier) => not (@saved_work?.earlier_boards else []).has(@settled.sketch())

    (:undo, :made) | (:build(_) | :redo, _) => false
  }

  // The game can give these again. An answer that the player has built is their own, though.
  is_at_risk
    and @settled != @puzzle.start
    and not (@built.is_shown_answer and @settled == @answered)
}

fn save(board_to_keep: Sketch?) {
  drop_preview()
  judged = Judgment { sketch: @plan.sketch(), seed: @seed, is_solved: @is_solved }
  progress.save(@today, judged, @built.is_shown_answer, board_to_keep)
}
