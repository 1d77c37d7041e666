// The keyboard's shortcuts.
import widgets/shortcuts { Command }
import ./clock
import ./game

pub type Action = backward | pause | forward | earlier | later | stop_following | undo | redo

pub const commands: List<Command<Action>> = [
  Command { id: :backward, label: "Play backward", keys: "j" },
  Command { id: :pause, label: "Pause", keys: "k" },
  Command { id: :forward, label: "Play", keys: "l" },
  Command { id: :earlier, label: "A quarter of an hour earlier", keys: "," },
  Command { id: :later, label: "A quarter of an hour later", keys: "." },
  Command { id: :stop_following, label: "Stop following an acorn", keys: "escape" },
  Command { id: :undo, label: "Undo", keys: "mod+z" },
  Command { id: :redo, label: "Redo", keys: "mod+shift+z" },
]

var listener = shortcuts.Listener()

pub fn press(event: KeyEvent) {
  chosen = @listener.press(event, commands) else return
  match chosen {
    :backward => clock.play(:backward)
    :pause => clock.play(:paused)
    :forward => clock.play(:forward)
    :earlier => clock.scrub_to(clock.now.time.ceil() - 1.0)
    :later => clock.scrub_to(clock.now.time.floor() + 1.0)
    :stop_following => clock.stop_following()
    :undo => game.make(:undo)
    :redo => game.make(:redo)
  }
}
