// The page. rules/ books the day, draw/ pictures it, ui/ has the state and views, and days/ has the
// puzzles.
import widgets/toasts
import widgets/tooltips
import ./ui/camera
import ./ui/clock
import ./ui/game
import ./ui/header { Header }
import ./ui/keys
import ./ui/map { MapView }
import ./ui/panel { Panel }
import ./ui/ticket { QuestionTicket, Ticket }
import ./ui/timeline { Timeline }

view Page() {
  <main class="dark" on.keydown={keys.press(event)}>
    <Header/>
    <MapView/>
    <Timeline/>
    <div class="side">
      if clock.asked is some(inquiry) {
        <QuestionTicket inquiry={inquiry}/>
      } else if camera.followed is some(trip) {
        <Ticket booking={game.timetable.bookings[trip]}/>
      }
      <Panel/>
    </div>
    <toasts.ToastList/>
    <tooltips.Tooltips/>
  </main>
}
