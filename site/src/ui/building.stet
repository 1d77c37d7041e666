// The tool, and the strokes that are under way: a drag of the pointer, and a line from the
// keyboard. There can be one of each at once. They're given up apart, since Escape ends only a
// line, and a change in the map's size only a drag.
import shading { Vec2 }
import widgets/toasts
import ../rules/grid { Place }
import ./game
import ./stroke { Stroke, Tool }

// Only the pointer that began a drag can move it.
data Drag { pointer_id: Int, stroke: Stroke }

// Where a line began, and what it does.
data Anchor { place: Place, tool: Tool }

pub var tool = Tool.lay
var drag: Drag? = none
var anchor: Anchor? = none

pub live is_dragging = @drag is not none

// The tool of the line that's under way, if one is.
pub live line_tool = @anchor?.tool

pub fn choose(chosen: Tool) { @tool = chosen }

pub fn finish(finished: Stroke) {
  game.make(:build(finished.after))
  if finished.is_out_of_rail {
    toasts.show("You're out of rail. Lift some to lay more.", kind: :warning)
  }
}

// Undo, a dial or another tab can change the board in the middle of a stroke.
task give_up_stale_strokes {
  restart on game.puzzle, game.settled

  give_up_drag()
  give_up_line()
}

// ## A drag

pub fn begin_drag(pointer_id: Int, chosen: Tool, at: Vec2) {
  @drag = Drag { pointer_id, stroke: Stroke(chosen, game.plan, at) }
}

pub fn drag_to(pointer_id: Int, at: Vec2) {
  if edit @drag is some(held) and held.pointer_id == pointer_id { held.stroke.move_to(at) }
}

pub fn preview_drag() {
  if @drag is some(held) { game.preview(held.stroke.after) }
}

// Ends the drag, and leaves its stroke for the caller to finish.
pub fn take_drag() -> Stroke? { @drag.take()?.stroke }

pub fn give_up_drag() {
  @drag = none
  game.drop_preview()
}

// ## A line

// Begins a line with this tool, or builds the one that has been begun.
pub fn mark_line(chosen: Tool, place: Place) {
  if line_to(place) is some(line) {
    @anchor = none
    finish(line)
  } else {
    @anchor = Anchor { place, tool: chosen }
  }
}

pub fn preview_line(to: Place) {
  if line_to(to) is some(line) { game.preview(line.after) }
}

fn line_to(place: Place) -> Stroke? {
  @anchor.map(begun => Stroke.between(begun.tool, game.settled, begun.place, place))
}

// With no line, any preview is a drag's, and stays.
pub fn give_up_line() {
  if @anchor.take() is not none { game.drop_preview() }
}
