// Draws the map, from the ground up.
import browser
import gpu
import graphics as g
import shading { Camera2d, Quad, Rgb, Vec2, rgb, vec2 }
import ../rules/day { ticks_per_hour }
import ../rules/inquiry { Inquiry }
import ../rules/plan { Plan }
import ./acorn { Acorn }
import ./ground { Patch }
import ./layout { Viewport, center_of }
import ./lights { Glow }
import ./marks { Marks }
import ./paint { Brush }
import ./props { Prop }
import ./rails { Layer }
import ./railway { Bend, Railway }
import ./sky { Sky }
import ./strands
import ./threads
import ./traffic { Traffic }

const shadow_color: Rgb = rgb(0.004, 0.012, 0.03)

// What stays on the GPU for as long as the plan is the same.
pub type Scene {
  patches: gpu.Buffer<Patch>,
  bends: gpu.Buffer<Bend>,
  yards: gpu.Buffer<Vec2>,
  decks: gpu.Buffer<Vec2>,
  props: gpu.Buffer<Prop>,
}

pub fn Scene.new(plan: Plan) -> Scene {
  (shape, patches) = (Railway(plan), ground.patches(plan.country))
  Scene {
    patches: gpu.Buffer.of(patches),
    bends: gpu.Buffer.of(shape.bends()),
    yards: gpu.Buffer.of(plan.country.sites().map(center_of)),
    decks: gpu.Buffer.of(patches.filter(patch => patch.land == :bridge).map(patch => patch.at)),
    props: gpu.Buffer.of(props.arrange(plan.country, plan.network().tunnels, shape.busy_points())),
  }
}

// What one frame is to show. `time` is in ticks, `markers` show what the pointer is over,
// `booking_index` is that of the parcel whose selves are picked out, and `answer` is to the open
// question.
pub data Cue {
  viewport: Viewport,
  time: F32,
  markers: List<Glow>,
  booking_index: Size?,
  answer: Inquiry?,
}

pub fn Scene.draw(self, canvas: HTMLCanvasElement, traffic: Traffic, cue: Cue) {
  (viewport, time) = (cue.viewport, cue.time)
  var frame = g.Frame.new(canvas)
  (camera, sky) = (viewport.camera(), Sky(time / F32(ticks_per_hour)))
  shot = Shot { camera, sky, pixel_size: camera.size.y / F32(frame.height) }
  acorns = traffic.acorns(time)
  land = ground.survey(edit frame, @patches)
  lighting = lights.illuminate(edit frame, camera, sky, lights.lamps(traffic.network, acorns, sky))
  picked = acorns.filter(acorn => acorn.booking_index is some(i) and cue.booking_index == Size(i))
  marks = Marks(cue.answer, traffic, time)
  rings = lights.rings(traffic.passages, time) + lights.halos(picked) + marks.halos + cue.markers
  overhead = threads.wishes(traffic.strays, time)
    + threads.between_selves(acorns)
    + threads.picked_out(picked)
    + marks.lines

  // Each line after the camera's is a layer, which covers those before it.
  frame.render_to_screen(shading.black, (edit pass) => {
    pass.camera = camera
    draw_ground(edit pass, land, shot, lighting)
    @draw_tracks(edit pass, shot, lighting)
    strands.draw(edit pass, threads.jammed_lines(traffic, time), shot.pixel_size)
    @draw_props(edit pass, shot, lighting)
    lights.draw_rings(edit pass, rings)
    strands.draw(edit pass, overhead, shot.pixel_size)
    draw_acorns(edit pass, acorns, shot)
    marks.draw_top_layer(edit pass, shot.pixel_size)
  })
}

// What all the shaders of one frame need to know.
data Shot { camera: Camera2d, sky: Sky, pixel_size: F32 }

fn Shot.brush(self, pixel: g.Fragment, lighting: g.Texture) -> Brush {
  uv = (pixel.position_2d() - @camera.top_left) / @camera.size
  Brush { softness: @pixel_size, light: lighting.sample(uv).rgb() }
}

fn draw_ground(edit pass: g.RenderPass, land: g.Texture, shot: Shot, lighting: g.Texture) {
  pass.fill(
    pixel => ground.color_at(pixel.position_2d(), land, shot.sky)
      * shot.brush(pixel, lighting).light
  )
}

fn Scene.draw_tracks(self, edit pass: g.RenderPass, shot: Shot, lighting: g.Texture) {
  pass.draw_quads(
    @decks,
    :premultiplied,
    deck => Quad.square(deck, 1.05),
    (pixel, deck) => rails.deck_color(shot.brush(pixel, lighting), pixel.position_2d() - deck),
  )

  for layer in Layer.all {
    pass.draw_quads(
      @bends,
      :premultiplied,
      rails.quad,
      (pixel, bend) => rails.layer_color(
        shot.brush(pixel, lighting),
        pixel.position_2d(),
        bend,
        layer,
      ),
    )
  }

  pass.draw_quads(
    @yards,
    :premultiplied,
    yard => Quad.square(yard, 0.5),
    (pixel, yard) => rails.yard_color(shot.brush(pixel, lighting), pixel.position_2d() - yard),
  )
}

// A shadow is the prop itself, blurred and laid along the ground.
fn Scene.draw_props(self, edit pass: g.RenderPass, shot: Shot, lighting: g.Texture) {
  (sky, blurry) = (shot.sky, Brush { softness: shot.pixel_size * 4 })
  pass.draw_quads(
    @props,
    :alpha,
    prop => prop.quad(sky.shadow),
    (pixel, prop) => shadow_color.with_alpha(
      prop.color_at(blurry, pixel.uv, sky).a * sky.shadow_depth
    ),
  )
  pass.draw_quads(
    @props,
    :premultiplied,
    prop => prop.quad(vec2(0, -1)),
    (pixel, prop) => prop.color_at(shot.brush(pixel, lighting), pixel.uv, sky),
  )
}

// Acorns keep most of their color at night, so that the orders can still be told apart.
fn draw_acorns(edit pass: g.RenderPass, acorns: [Acorn], shot: Shot) {
  brush = Brush { softness: shot.pixel_size, light: shot.sky.light.mix(shading.white, 0.75) }
  far_to_near = gpu.Buffer.of(acorns.sorted_by(acorn => acorn.at.y))
  pass.draw_quads(
    far_to_near,
    :premultiplied,
    acorn => acorn.quad(),
    (pixel, acorn) => acorn.color_at(brush, pixel.position_2d()),
  )
}
