// Builds on the map from the keyboard. Enter marks where a line begins, the arrows stretch it,
// and Enter builds it.
import extra/gestures
import widgets/shortcuts { Command }
import ../draw/layout { center_of }
import ../draw/lights
import ../rules/grid { Place, column_of, row_of }
import ./building
import ./camera
import ./clock
import ./game
import ./question
import ./stroke { Tool }

pub type Action = step(east: Int, south: Int) | mark | mark_to_lift | cancel

pub const commands: List<Command<Action>> = [
  Command { id: :step(-1, 0), label: "West", keys: "left" },
  Command { id: :step(1, 0), label: "East", keys: "right" },
  Command { id: :step(0, -1), label: "North", keys: "up" },
  Command { id: :step(0, 1), label: "South", keys: "down" },
  Command { id: :mark, label: "Begin or end a line", keys: "enter" },
  Command { id: :mark_to_lift, label: "Begin a line to lift", keys: "shift+enter" },
  Command { id: :cancel, label: "Give up the line", keys: "escape" },
]

var listener = shortcuts.Listener()

// This is none until the cursor has been moved, so that it begins at the first village.
var moved_to: Place? = none

// The map also has the focus after a click, which is no reason to show the cursor.
pub var is_shown = false

live place = @moved_to else game.settled.country.villages[0].place

pub live markers = if @is_shown { lights.pegs(game.settled.country, @place) } else { [] }

pub live prompt = match building.line_tool {
  none =>
    "The arrows move the ring, and + and − zoom. Enter begins a line, and Shift+Enter one to lift."
  some(tool) => "Move to the other end. Enter {tool.name}s the line, and Escape gives it up."
}

pub fn show() {
  @is_shown = true
  camera.look_at(center_of(@place))
}

pub fn hide() {
  @is_shown = false
  building.give_up_line()
}

pub fn press(event: KeyEvent) {
  if @listener.press(event, commands) is some(chosen) {
    end_ride()
    run(chosen, event)
  } else {
    motion = gestures.key(event, 1.0, 1.0) else return
    end_ride()
    camera.zoom(F32(motion.scale))
  }

  // Someone who has clicked an acorn presses Escape too, and doesn't want the cursor.
  if event.key != "Escape" { show() }
}

// The key that ends a ride builds nothing, even if Play was pressed in the middle of a line.
fn end_ride() {
  if not clock.now.is_riding() { return }
  clock.stop_following()
  building.give_up_line()
}

fn run(chosen: Action, event: KeyEvent) {
  match chosen {
    :step(east, south) => {
      @moved_to = grid.place_at(column_of(@place) + east, row_of(@place) + south) else @place
      building.preview_line(@place)
    }
    :mark => mark(building.tool, event)
    :mark_to_lift => mark(:lift, event)
    :cancel => {
      building.give_up_line()
      question.close()
    }
  }
}

// A key that's held down marks only once.
fn mark(tool: Tool, event: KeyEvent) {
  if not event.repeat { building.mark_line(tool, @place) }
}
