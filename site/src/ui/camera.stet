// What the map is looking at. It closes in on a parcel while that's being followed.
import shading { Vec2, vec2 }
import extra/gestures { Motion }
import ../draw/ghosts
import ../draw/layout { Viewport }
import ../draw/traffic { Trip }
import ./clock
import ./game
import ./question

// This is the view that the player has chosen, which is returned to after a tour.
var chosen = Viewport {}
var focus = Vec2.zero()
var closeness: F32 = 0

pub live viewport = @chosen.closing_in(@focus, @closeness)

pub fn resize(size: Vec2) { @chosen.size = size }

fn toured_trip() -> Trip? {
  if question.answer?.ghost() is some(ghost) { return ghosts.trip_of(ghost, game.traffic) }
  game.traffic.trips[try clock.followed_booking_index]
}

// It draws back once an answer has arrived, so that all the marks can be seen.
pub fn advance(seconds: F32) {
  if clock.now.tour is some(tour) and not tour.is_at_rest() and toured_trip() is some(trip) {
    parcel = game.traffic.track(trip, F32(tour.steps_taken()), F32(clock.now.time))
    @focus = @focus.mix(parcel, if @closeness == 0 { 1 } else { seconds * 4 })
    @closeness = min(@closeness + seconds * 0.7, 1)
  } else {
    @closeness = max(@closeness - seconds * 1.5, 0)
  }
}

pub fn move(motion: Motion) {
  (pixel, shift) = (vec2(F32(motion.x), F32(motion.y)), vec2(F32(motion.dx), F32(motion.dy)))
  @chosen.drag(pixel - shift, pixel, F32(motion.scale))
}

pub fn zoom(scale: F32) { @chosen.drag(@chosen.size / 2, @chosen.size / 2, scale) }

pub fn look_at(at: Vec2) { @chosen.look_at(at) }
