// What the mouse and fingers do on the map. One draws, and two, or the wheel, move the view.
import shading { Vec2, vec2 }
import extra/gestures
import ../rules/timetable { Parcel }
import ./building
import ./camera
import ./clock
import ./game
import ./question

// Where the pointer is in the country, while it's over the map.
pub var hover: Vec2? = none

var pointers = gestures.Pointers.new()

// The acorn that was pressed on, which may have rolled on by the time it's let go.
var pressed: Parcel? = none

fn point_of(event: PointerEvent) -> Vec2 {
  camera.viewport.point_at(vec2(F32(event.x), F32(event.y)))
}

fn parcel_under(at: Vec2) -> Parcel? {
  match try game.traffic.pick(at, F32(clock.now.time)) {
    :booked(i) => game.timetable.bookings[i].parcel
    :refused(i) => game.timetable.refused[i]
  }
}

pub fn press(event: PointerEvent) {
  @pointers.press(event)
  building.give_up_drag()
  if @pointers.count() > 1 { return }
  @pressed = parcel_under(point_of(event))

  // The view is about to draw back, so this is no time to begin a stroke.
  if clock.now.is_riding() { return clock.stop_following() }
  is_lifting = building.tool == :lift or event.shift or event.button == 2
  if is_lifting { @pressed = none }
  building.begin_drag(event.id, if is_lifting { :lift } else { :lay }, point_of(event))
}

pub fn move(event: PointerEvent) {
  at = point_of(event)
  @hover = at
  building.drag_to(event.id, at)

  // A pointer that isn't down, or whose press may still be a tap, shows nothing.
  motion = @pointers.move(event) else return
  if motion.pointer_count > 1 { camera.move(motion) }
  building.preview_drag()
}

pub fn release(event: PointerEvent) {
  // This may be the first report since the press, and a long way from it.
  _ = @pointers.move(event)
  is_tap = @pointers.lift(event)
  if @pointers.count() > 0 { return }

  if not is_tap {
    end_drag(point_of(event))
  } else if @pressed is some(parcel) {
    tap_acorn(parcel)
  } else {
    tap_land()
  }
}

fn end_drag(at: Vec2) {
  var stroke = building.take_drag() else return
  stroke.move_to(at, is_end: true)
  building.finish(stroke)
}

// The board may have changed since the press, and the acorn fare differently or be gone.
fn tap_acorn(parcel: Parcel) {
  building.give_up_drag()
  if game.timetable.refused.has(parcel) { return question.ask(parcel) }
  clock.follow(game.timetable.bookings.first_where(one => one.parcel == parcel) else return)
}

// With Lift, a tap can take up a piece, and that's building. Any other closes the question.
fn tap_land() {
  var stroke = building.take_drag() else return
  stroke.end_as_tap()
  if stroke.after == stroke.before { question.close() }
  building.finish(stroke)
}

pub fn cancel(event: PointerEvent) {
  @pointers.cancel(event)
  building.give_up_drag()
}

pub fn leave() { @hover = none }

pub fn turn_wheel(event: PointerEvent) { camera.move(gestures.wheel(event, always_zooms: true)) }
