// What the mouse and fingers do on the map. One draws, and two, or the wheel, move the view.
import shading { Vec2, vec2 }
import extra/gestures
import widgets/toasts
import ../rules/timetable { Parcel }
import ./camera
import ./clock
import ./game
import ./stroke { Stroke, Tool }

pub var tool = Tool.lay

// Where the pointer is in the country, while it's over the map.
pub var hover: Vec2? = none

var pointers = gestures.Pointers.new()
var drawing: Stroke? = none
var drawing_pointer = 0
pub live is_drawing = @drawing is not none

// The acorn that was pressed on, which may have rolled on by the time it's let go.
var pressed: Parcel? = none

pub fn choose(chosen: Tool) { @tool = chosen }

fn point_of(event: PointerEvent) -> Vec2 {
  camera.viewport.point_at(vec2(F32(event.x), F32(event.y)))
}

fn parcel_under(at: Vec2) -> Parcel? {
  match try game.traffic.pick(at, F32(clock.now.time)) {
    :booked(i) => game.timetable.bookings[i].parcel
    :refused(i) => game.timetable.refused[i]
  }
}

pub fn press(event: PointerEvent) {
  @pointers.press(event)
  abandon_stroke()
  if @pointers.count() > 1 { return }
  @pressed = parcel_under(point_of(event))

  // The view is about to draw back, so this is no time to begin a stroke.
  if clock.now.is_riding() { return clock.stop_following() }
  is_lifting = @tool == :lift or event.shift or event.button == 2
  if is_lifting { @pressed = none }
  @drawing = Stroke(if is_lifting { :lift } else { :lay }, game.plan, point_of(event))
  @drawing_pointer = event.id
}

pub fn move(event: PointerEvent) {
  @hover = point_of(event)

  if event.id == @drawing_pointer and edit @drawing is some(line) { line.move_to(point_of(event)) }

  // A pointer that isn't down, or whose press may still be a tap, shows nothing.
  motion = @pointers.move(event) else return
  if motion.pointer_count > 1 { camera.move(motion) }
  if @drawing is some(line) { game.preview(line.after) }
}

pub fn release(event: PointerEvent) {
  // This may be the first report since the press, and a long way from it.
  _ = @pointers.move(event)
  is_tap = @pointers.lift(event)
  if @pointers.count() > 0 { return }
  if is_tap and @pressed is some(acorn) {
    abandon_stroke()
    return tap(acorn)
  }

  var line = @drawing.take() else return
  if is_tap { line.end_as_tap() } else { line.move_to(point_of(event), is_end: true) }

  // With Lift, a click can take up a piece, and that's building.
  if is_tap and line.after == line.before { clock.close_question() }
  finish(line)
}

// The board may have changed since the press, and the acorn fare differently or be gone.
fn tap(parcel: Parcel) {
  if game.timetable.refused.has(parcel) { return clock.ask_about(parcel) }
  clock.follow(game.timetable.bookings.first_where(one => one.parcel == parcel) else return)
}

pub fn finish(line: Stroke) {
  game.make(:build(line.after))
  if line.is_out_of_rail {
    toasts.show("You're out of rail. Lift some to lay more.", kind: :warning)
  }
}

pub fn cancel(event: PointerEvent) {
  @pointers.cancel(event)
  abandon_stroke()
}

pub fn leave() { @hover = none }

pub fn turn_wheel(event: PointerEvent) { camera.move(gestures.wheel(event, always_zooms: true)) }

pub fn abandon_stroke() {
  @drawing = none
  game.drop_preview()
}

// The keyboard, another finger or another tab can change the board in the middle of a stroke.
task end_stale_stroke {
  restart on game.puzzle, game.settled

  abandon_stroke()
}
