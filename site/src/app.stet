// The page. It lays out the views, and draws the day on each frame.
import browser
import gpu
import graphics
import shading { vec2 }
import widgets/tooltips
import ./draw/layout { Viewport }
import ./draw/scene { Scene }
import ./ui/clock
import ./ui/game
import ./ui/timeline { Timeline }

var has_gpu: Bool? = none
var map_canvas: HTMLCanvasElement? = none

// A browser may take its GPU away, as after a long sleep, and then have none for a while.
task find_gpu {
  loop {
    @has_gpu = await gpu.start()
    if @has_gpu == true {
      await gpu.lost()
      @has_gpu = none
    }

    await sleep(2s)
  }
}

task draw {
  run while @has_gpu == true and @map_canvas is some(canvas)

  scenery = Scene(game.plan)
  loop {
    _ = await Window.next_frame()
    graphics.resize_to_display(canvas)
    scenery.draw(
      canvas,
      Viewport { size: vec2(F32(canvas.width), F32(canvas.height)) },
      game.traffic,
      F32(clock.now.time),
    )
  }
}

view Page() {
  <main class="dark">
    <header><h1>"The Branch Line to Yesterday"</h1></header>
    <canvas id="map" role="img" aria-label="The map" on.mount={@map_canvas = element}></canvas>
    if @has_gpu == false { <p>"This page needs WebGPU."</p> }
    <Timeline/>
    <tooltips.Tooltips/>
  </main>
}
