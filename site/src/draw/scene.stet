// Draws the map, from the ground up.
import browser
import gpu
import graphics as g
import shading { Quad, Rgb, Vec2, rgb, vec2 }
import ../rules/day { ticks_per_hour }
import ../rules/plan { Plan }
import ./acorn { Acorn }
import ./ground
import ./layout { Viewport, center_of }
import ./paint { Brush }
import ./props { Prop }
import ./rails { Layer }
import ./railway { Bend, Railway }
import ./sky { Sky }
import ./strands
import ./threads
import ./traffic { Traffic }

const shadow_color: Rgb = rgb(0.004, 0.012, 0.03)

// What stays on the GPU for as long as the plan is the same.
pub type Scene {
  land: g.Texture,
  bends: gpu.Buffer<Bend>,
  yards: gpu.Buffer<Vec2>,
  props: gpu.Buffer<Prop>,
}

pub fn Scene.new(plan: Plan) -> Scene {
  shape = Railway(plan)
  Scene {
    land: ground.survey(plan.country),
    bends: gpu.Buffer.of(shape.bends()),
    yards: gpu.Buffer.of(plan.country.sites().map(center_of)),
    props: gpu.Buffer.of(props.arrange(plan.country, plan.network().tunnels, shape.busy_points())),
  }
}

pub fn Scene.draw(
  self,
  canvas: HTMLCanvasElement,
  viewport: Viewport,
  traffic: Traffic,
  time: F32,
) {
  sky = Sky(time / F32(ticks_per_hour))
  acorns = traffic.acorns(time)
  frame = g.Frame.new(canvas)
  softness = viewport.camera().size.y / F32(frame.height)
  frame.render_to_screen(shading.black, (edit pass) => {
    pass.camera = viewport.camera()
    pass.fill(
      pixel => ground.color_at(pixel.position_2d(), @land, sky) * sky.light_at(pixel.position_2d())
    )
    @draw_tracks(edit pass, softness, sky)
    @draw_props(edit pass, softness, sky)
    strands.draw(
      edit pass,
      threads.wishes(traffic.strays, time) + threads.between_selves(acorns),
      softness,
    )
    draw_acorns(edit pass, acorns, softness, sky)
  })
}

fn Scene.draw_tracks(self, edit pass: g.RenderPass, softness: F32, sky: Sky) {
  for layer in Layer.all {
    pass.draw_quads(@bends, :premultiplied, rails.quad, (pixel, bend) => {
      var brush = Brush { softness, light: sky.light_at(pixel.position_2d()) }
      rails.paint_layer(edit brush, pixel.position_2d(), bend, layer)
      brush.color
    })
  }

  pass.draw_quads(
    @yards,
    :premultiplied,
    yard => Quad.square(yard, 0.5),
    (pixel, yard) => {
      var brush = Brush { softness, light: sky.light_at(pixel.position_2d()) }
      rails.paint_yard(edit brush, pixel.position_2d() - yard)
      brush.color
    },
  )
}

fn Scene.draw_props(self, edit pass: g.RenderPass, softness: F32, sky: Sky) {
  pass.draw_quads(
    @props,
    :alpha,
    prop => prop.quad(sky.shadow),
    (pixel, prop) => {
      shadow_color.with_alpha(
        prop.color_at(pixel.uv, softness * 4, sky.light, sky).a * sky.shadow_depth
      )
    },
  )
  pass.draw_quads(
    @props,
    :premultiplied,
    prop => prop.quad(vec2(0, -1)),
    (pixel, prop) => {
      prop.color_at(pixel.uv, softness, sky.light_at(pixel.position_2d()), sky)
    },
  )
}

// Acorns keep most of their color at night, so that the orders can still be told apart.
fn draw_acorns(edit pass: g.RenderPass, acorns: [Acorn], softness: F32, sky: Sky) {
  light = sky.light.mix(shading.white, 0.75)
  far_to_near = gpu.Buffer.of(acorns.sorted_by(acorn => acorn.at.y))
  pass.draw_quads(
    far_to_near,
    :premultiplied,
    acorn => acorn.quad(),
    (pixel, acorn) => acorn.color_at(pixel.position_2d(), softness, light),
  )
}
