// The open question, about why one acorn was left behind. The clock holds which acorn that is,
// since whatever stops following its ride closes the question too.
import ../rules/inquiry { inquire }
import ../rules/timetable { Parcel }
import ./clock
import ./game

// The answer is worked out for whatever board is on show. `asked_about` keeps it from reading
// `clock.now`, which changes at every frame.
live asked_about = clock.now.question
pub live answer = @asked_about.map(parcel => inquire(game.timetable, parcel))

pub fn ask(parcel: Parcel) {
  clock.hold_question(parcel)
  if @answer?.ride() is some(ride) { clock.set_off(ride) }
}

// A booked acorn that's being followed is no question, and is left alone.
pub fn close() {
  if @asked_about is not none { clock.stop_following() }
}

// Building never starts a ride playing, so each new answer is shown as it ends.
task skip_to_end_of_answer {
  restart on game.plan

  if @answer is some(latest) { clock.skip_to_end(latest.ride()) }
}
