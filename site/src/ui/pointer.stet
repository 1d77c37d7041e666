// What the mouse and fingers do on the map. One draws, and two, or the wheel, move the view.
import shading { Vec2, vec2 }
import extra/gestures { Motion }
import widgets/toasts
import ../draw/layout { Viewport }
import ./game
import ./stroke { Stroke, Tool }

pub var viewport = Viewport {}
pub var tool = Tool.lay

// Where the pointer is in the country, while it's over the map.
pub var hover: Vec2? = none

var pointers = gestures.Pointers.new()
var drawing: Stroke? = none

pub fn choose(chosen: Tool) { @tool = chosen }

pub fn resize(size: Vec2) { @viewport.size = size }

fn point_of(event: PointerEvent) -> Vec2 { @viewport.point_at(vec2(F32(event.x), F32(event.y))) }

pub fn press(event: PointerEvent) {
  @pointers.press(event)
  abandon_stroke()
  if @pointers.count() > 1 { return }
  @drawing =
    Stroke(if event.shift or event.button == 2 { :lift } else { @tool }, game.plan, point_of(event))
}

pub fn move(event: PointerEvent) {
  @hover = point_of(event)
  if @pointers.move(event) is some(motion) and motion.pointer_count > 1 { move_view(motion) }
  if edit @drawing is some(line) {
    line.move_to(point_of(event))
    game.preview(line.after)
  }
}

pub fn release(event: PointerEvent) {
  @pointers.lift(event)
  var line = @drawing.take() else return
  line.move_to(point_of(event), is_end: true)
  game.build(line.after)
  if line.is_out_of_rail {
    toasts.show("You're out of rail. Lift some to lay more.", kind: :warning)
  }
}

pub fn cancel(event: PointerEvent) {
  @pointers.cancel(event)
  abandon_stroke()
}

pub fn leave() { @hover = none }

pub fn turn_wheel(event: PointerEvent) { move_view(gestures.wheel(event, always_zooms: true)) }

fn abandon_stroke() {
  if @drawing.take() is some(line) { game.preview(line.before) }
}

fn move_view(motion: Motion) {
  (pixel, shift) = (vec2(F32(motion.x), F32(motion.y)), vec2(F32(motion.dx), F32(motion.dy)))
  @viewport.drag(pixel - shift, pixel, F32(motion.scale))
}
