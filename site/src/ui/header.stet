// The title, and a tab for each day of the week.
import widgets/tabs
import ../days/week { Weekday }
import ./game
import ./progress

pub view Header() {
  <header>
    <h1>"The Branch Line to Yesterday"</h1>
    <tabs.Tabs
      id="days"
      aria-label="Days"
      items={Weekday.all}
      selected={game.today}
      on.select={game.open_day(value)}
    >
      view label(day) {
        <span class.solved={progress.is_solved(day)}>{day.label}</span>
      }
    </tabs.Tabs>
  </header>
}
