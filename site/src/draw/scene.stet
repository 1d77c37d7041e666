// Draws the map, from the ground up.
import browser
import gpu
import graphics as g
import shading { Rgb, rgb, vec2 }
import ../rules/plan { Plan }
import ./ground
import ./layout { Viewport, center_of }
import ./props { Prop }
import ./sky { Sky }

const shadow_color: Rgb = rgb(0.004, 0.012, 0.03)

// What stays on the GPU for as long as the plan is the same.
pub type Scene { land: g.Texture, props: gpu.Buffer<Prop> }

pub fn Scene.new(plan: Plan) -> Scene {
  busy = plan.country.sites().map(center_of)
  Scene {
    land: ground.survey(plan.country),
    props: gpu.Buffer.of(props.arrange(plan.country, plan.network().tunnels, busy)),
  }
}

pub fn Scene.draw(self, canvas: HTMLCanvasElement, viewport: Viewport, sky: Sky) {
  frame = g.Frame.new(canvas)
  pixel_size = viewport.camera().size.y / F32(frame.height)
  frame.render_to_screen(shading.black, (edit pass) => {
    pass.camera = viewport.camera()
    pass.fill(
      pixel => ground.color_at(pixel.position_2d(), @land, sky) * sky.light_at(pixel.position_2d())
    )
    pass.draw_quads(
      @props,
      :alpha,
      prop => prop.quad(sky.shadow),
      (pixel, prop) => {
        shadow_color.with_alpha(
          prop.color_at(pixel.uv, pixel_size * 4, sky.light, sky).a * sky.shadow_depth
        )
      },
    )
    pass.draw_quads(
      @props,
      :premultiplied,
      prop => prop.quad(vec2(0, -1)),
      (pixel, prop) => {
        prop.color_at(pixel.uv, pixel_size, sky.light_at(pixel.position_2d()), sky)
      },
    )
  })
}
