// The title, and a tab for each day of the week.
import icons { Icon }
import widgets/tabs
import ../days/week { Weekday }
import ./game
import ./help { Help }
import ./ledger { Ledger }
import ./progress
import ./tools { IconButton }

pub view Header() {
  var is_ledger_open = false
  var is_help_open = false

  <header>
    <h1>"The Branch Line to Yesterday"</h1>
    <tabs.Tabs
      id="days"
      aria-label="Days"
      items={Weekday.all}
      selected={game.today}
      on.select={game.open_day(value)}
    >
      view label(day) {
        <span class.solved={progress.is_solved(day)}>{day.label}</span>
      }
    </tabs.Tabs>
    <div class="end">
      <button class="ghost" on.click={@is_ledger_open = true}>
        <Icon name={icons.scroll_text}/>"Ledger"
      </button>
      <IconButton label="Help" on.click={@is_help_open = true}>
        <Icon name={icons.circle_question_mark}/>
      </IconButton>
    </div>
    if @is_help_open { <Help on.close={@is_help_open = false}/> }
    if @is_ledger_open { <Ledger on.close={@is_ledger_open = false}/> }
  </header>
}
