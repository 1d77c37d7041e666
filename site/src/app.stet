// The page. rules/ books the day, draw/ pictures it, ui/ has the state and views, and days/ has the
// puzzles.
import page
import widgets/toasts
import widgets/tooltips
import ./ui/building
import ./ui/clock
import ./ui/game
import ./ui/header { Header }
import ./ui/keys
import ./ui/map { MapView }
import ./ui/panel { Panel }
import ./ui/question
import ./ui/ticket { QuestionTicket, Ticket }
import ./ui/timeline { Timeline }

view Page() {
  var held_height: F64? = none

  // The cards grow and shrink as track is drawn. If the page did too, it could scroll or lose its
  // scrollbar, and the map would move under the pointer.
  task hold_height_during_drag {
    restart on building.is_dragging

    @held_height = if building.is_dragging { page.rect(".side")?.height } else { none }
  }

  <main class="dark" on.keydown={keys.press(event)}>
    <Header/>
    <MapView/>
    <Timeline/>
    <div
      class="side"
      style.height={if @held_height is some(height) { "{height}px" } else { "auto" }}
    >
      if question.answer is some(inquiry) {
        <QuestionTicket inquiry={inquiry}/>
      } else if clock.followed_booking_index is some(index) {
        <Ticket booking={game.timetable.bookings[index]}/>
      }
      <Panel/>
    </div>
    <toasts.ToastList/>
    <tooltips.Tooltips/>
  </main>
}
