// The map's canvas, and the signs that stand over it.
import browser
import graphics
import shading { Vec2, vec2 }
import ../draw/colors
import ../draw/layout { Viewport, center_of }
import ../draw/scene { Scene }
import ./clock
import ./device
import ./game

var screen: HTMLCanvasElement? = none
var viewport = Viewport {}

task draw {
  run while device.has_gpu == true and @screen is some(canvas)
  restart on game.plan

  scenery = Scene(game.plan)
  loop {
    _ = await Window.next_frame()
    graphics.resize_to_display(canvas)
    @viewport.size = vec2(F32(max(canvas.client_width, 1)), F32(max(canvas.client_height, 1)))
    scenery.draw(canvas, @viewport, game.traffic, F32(clock.now.time))
  }
}

pub view MapView() {
  <section class="map">
    <canvas
      id="map"
      role="img"
      aria-label="A map of the railway, with acorns riding on it"
      on.mount={@screen = element}
    ></canvas>
    if device.has_gpu == true { <Signs/> }
    if device.has_gpu == false { <p class="no-gpu">"This page needs WebGPU."</p> }
  </section>
}

view Signs() {
  for village in game.plan.country.villages key village.place {
    <Sign at={center_of(village.place) - vec2(0, 1.72)} color="#f6ead0">{village.name}</Sign>
  }

  for i, tunnel in game.timetable.network.tunnels key i {
    <Sign at={center_of(tunnel.mouth) - vec2(0, 1.82)} color={colors.tunnels[i]}>
      if tunnel.hours == 0 { "In, shut" } else { "In, −{tunnel.hours} h" }
    </Sign>
    <Sign at={center_of(tunnel.exit) - vec2(0, 1.82)} color={colors.tunnels[i]}>"Out"</Sign>
  }
}

view Sign(at: Vec2, color: Literal, children: view()) {
  live pixel = @viewport.pixel_of(at)

  <span class="sign" style.left="{@pixel.x}px" style.top="{@pixel.y}px" style.color={color}>
    children()
  </span>
}
