// Draws the map, from the ground up.
import browser
import graphics as g
import shading
import ../rules/country { Country }
import ./ground
import ./layout { Viewport }
import ./sky { Sky }

// What stays on the GPU for as long as the country is the same.
pub type Scene { land: g.Texture }

pub fn Scene.new(country: Country) -> Scene { Scene { land: ground.survey(country) } }

pub fn Scene.draw(self, canvas: HTMLCanvasElement, viewport: Viewport, sky: Sky) {
  g.Frame.new(canvas).render_to_screen(shading.black, (edit pass) => {
    pass.camera = viewport.camera()
    pass.fill(
      pixel => ground.color_at(pixel.position_2d(), @land, sky) * sky.light_at(pixel.position_2d())
    )
  })
}
