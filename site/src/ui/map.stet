// The map's canvas, and the signs that stand over it.
import browser
import graphics
import shading { Vec2, vec2 }
import ../draw/colors
import ../draw/layout { center_of }
import ../draw/lights { Glow }
import ../draw/scene { Cue, Scene }
import ../draw/traffic { Pick }
import ./building
import ./camera
import ./clock
import ./cursor
import ./device
import ./game
import ./pointer
import ./question
import ./stroke

var screen: HTMLCanvasElement? = none

live markers = cursor.markers + (pegs_under(pointer.hover) else [])
live hovered = acorn_under(pointer.hover)
live hovered_booking_index: Size? = if @hovered is some(:booked(index)) { index } else { none }

fn acorn_under(at: Vec2?) -> Pick? { game.traffic.pick(try at, F32(clock.now.time)) }

fn pegs_under(at: Vec2?) -> List<Glow>? {
  country = game.plan.country
  lights.pegs(country, try stroke.starting_place(country, try at))
}

// In a narrow window the map can grow as a ticket goes, which would be taken for a drag.
fn fit_to(canvas: HTMLCanvasElement) {
  size = device.size_of(canvas)
  if size == camera.viewport.size { return }
  camera.resize(size)
  building.give_up_drag()
}

// The map may have changed size since the last frame, which mustn't end a drag that begins now.
fn press(event: PointerEvent) {
  if device.has_gpu == true and @screen is some(canvas) { fit_to(canvas) }
  cursor.hide()
  pointer.press(event)
}

task draw {
  run while device.has_gpu == true and @screen is some(canvas)
  restart on game.plan

  scenery = Scene(game.plan)
  loop {
    _ = await Window.next_frame()
    graphics.resize_to_display(canvas)
    fit_to(canvas)
    scenery.draw(canvas, game.traffic, Cue {
      viewport: camera.viewport,
      time: F32(clock.now.time),
      markers: @markers,
      booking_index: clock.followed_booking_index else @hovered_booking_index,
      answer: question.answer,
    })
  }
}

pub view MapView() {
  <section class="map">
    <canvas
      id="map"
      class.over-acorn={@hovered is not none}
      role="application"
      aria-label="A map of the railway, with acorns riding on it"
      tabindex="0"
      on.mount={@screen = element}
      on.keydown={cursor.press(event)}
      on.keyup={if event.key == "Tab" { cursor.show() }}
      on.blur={cursor.hide()}
      on.pointerdown={press(event)}
      on.pointermove={pointer.move(event)}
      on.pointerup={pointer.release(event)}
      on.pointercancel={pointer.cancel(event)}
      on.pointerleave={pointer.leave()}
      on.wheel.prevent={pointer.turn_wheel(event)}
      on.contextmenu={event.prevent_default()}
    ></canvas>
    if device.has_gpu == true { <Signs/> }
    if cursor.is_shown { <p class="prompt" role="status">{cursor.prompt}</p> }
    if device.has_gpu == false { <p class="no-gpu">"This page needs WebGPU."</p> }
  </section>
}

view Signs() {
  for village in game.plan.country.villages key village.place {
    <Sign at={center_of(village.place) - vec2(0, 1.4)} color="#f6ead0">{village.name}</Sign>
  }

  for i, tunnel in game.timetable.network.tunnels key i {
    name = game.plan.country.bores[i].name
    <Sign at={center_of(tunnel.mouth) - vec2(0, 1.98)} color={colors.tunnels[i]}>
      <b>"{name} "</b>
      if tunnel.hours == 0 { "In, shut" } else { "In, −{tunnel.hours} h" }
    </Sign>
    <Sign at={center_of(tunnel.exit) - vec2(0, 1.98)} color={colors.tunnels[i]}>
      <b>"{name} "</b>"Out"
    </Sign>
  }
}

view Sign(at: Vec2, color: Literal, children: view()) {
  live pixel = camera.viewport.pixel_of(at)

  <span class="sign" style.left="{@pixel.x}px" style.top="{@pixel.y}px" style.color={color}>
    children()
  </span>
}
