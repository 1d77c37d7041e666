// The buttons for building.
import icons { Icon }
import ./building
import ./game

pub view Tools() {
  <div class="row">
    <div class="segmented">
      <button aria-pressed={building.tool == :lay} on.click={building.choose(:lay)}>
        <Icon name={icons.pencil}/>
        "Lay"
      </button>
      <button
        aria-pressed={building.tool == :lift}
        data-tip="Or drag with Shift or the right button"
        on.click={building.choose(:lift)}
      >
        <Icon name={icons.eraser}/>
        "Lift"
      </button>
    </div>
    <div class="end">
      <IconButton label="Undo" disabled={not game.can_undo} on.click={game.make(:undo)}>
        <Icon name={icons.undo_2}/>
      </IconButton>
      <IconButton label="Redo" disabled={not game.can_redo} on.click={game.make(:redo)}>
        <Icon name={icons.redo_2}/>
      </IconButton>
      <IconButton label="Start over" on.click={game.make(:start_over)}>
        <Icon name={icons.trash_2}/>
      </IconButton>
      <IconButton label="Show an answer" on.click={game.make(:show_answer)}>
        <Icon name={icons.lightbulb}/>
      </IconButton>
    </div>
  </div>
}

pub view IconButton(label: Str, children: view(), ...button) {
  <button class="ghost icon" aria-label={label} data-tip={label} ...>children()</button>
}
