// Where things are in the picture. Neighboring places are 1.0 apart, and y runs south.
import shading { Camera2d, Vec2, vec2 }
import ../rules/grid { Place, column_of, row_of }

const row_height: F32 = 0.866

pub const map_size: Vec2 = vec2(F32(grid.columns) - 0.5, F32(grid.rows - 1) * row_height)

const middle: Vec2 = map_size / 2 - vec2(0, 0.1)
const framed_size: Vec2 = map_size + vec2(2, 1.8)

// This works beyond the grid too, where there's only scenery.
pub fn center_at(column: Int, row: Int) -> Vec2 {
  vec2(F32(column) + F32(row.floor_mod(2)) * 0.5, F32(row) * row_height)
}

pub fn center_of(place: Place) -> Vec2 { center_at(column_of(place), row_of(place)) }

// How far above its yard a tunnel's arch is.
pub const arch_height: F32 = 0.42

pub fn arch_at(place: Place) -> Vec2 { center_of(place) - vec2(0, arch_height) }

// A window of `size` pixels on the country. At a zoom of 1.0, all of the grid just fits.
pub data Viewport { size: Vec2 = vec2(1, 1), center: Vec2 = middle, zoom: F32 = 1 }

pub fn Viewport.camera(self) -> Camera2d {
  fit = framed_size / @size
  size = @size * (max(fit.x, fit.y) / @zoom)
  Camera2d { top_left: @center - size / 2, size }
}

pub fn Viewport.pixel_of(self, at: Vec2) -> Vec2 {
  camera = @camera()
  (at - camera.top_left) / camera.size * @size
}

pub fn Viewport.point_at(self, pixel: Vec2) -> Vec2 {
  camera = @camera()
  camera.top_left + pixel / @size * camera.size
}

// Zooms by `scale`, and moves what was at one pixel to another, as far as the map's edges allow.
pub fn Viewport.drag(edit self, from: Vec2, to: Vec2, scale: F32) {
  held = @point_at(from)
  @zoom = shading.clamp(@zoom * scale, 1, 4)
  @look_at(@center + held - @point_at(to))
}

// As `closeness` runs from 0.0 to 1.0, this goes from the view as it is to a close look at a point.
pub fn Viewport.closing_in(self, at: Vec2, closeness: F32) -> Viewport {
  t = shading.smoothstep(0, 1, closeness)
  var closer = Viewport { ..self, zoom: shading.mix(@zoom, max(@zoom, 1.6), t) }
  closer.look_at(@center.mix(at, t))
  closer
}

pub fn Viewport.look_at(edit self, at: Vec2) {
  leeway = framed_size * (1 - 1 / @zoom) / 2
  @center = at.max(middle - leeway).min(middle + leeway)
}
