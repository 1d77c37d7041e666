// Where things are in the picture. Neighboring places are 1.0 apart, and y runs south.
import shading { Camera2d, Vec2, vec2 }
import ../rules/grid { Place, column_of, row_of }

const row_height: F32 = 0.866

pub const map_size: Vec2 = vec2(F32(grid.columns) - 0.5, F32(grid.rows - 1) * row_height)

// This works beyond the grid too, where there's only scenery.
pub fn center_at(column: Int, row: Int) -> Vec2 {
  vec2(F32(column) + F32(row.floor_mod(2)) * 0.5, F32(row) * row_height)
}

pub fn center_of(place: Place) -> Vec2 { center_at(column_of(place), row_of(place)) }

// A window of `size` pixels on the country. At a zoom of 1.0, all of the grid just fits.
pub data Viewport {
  size: Vec2 = vec2(1, 1),
  center: Vec2 = map_size / 2 - vec2(0, 0.25),
  zoom: F32 = 1,
}

pub fn Viewport.camera(self) -> Camera2d {
  fit = (map_size + vec2(2, 2)) / @size
  size = @size * (max(fit.x, fit.y) / @zoom)
  Camera2d { top_left: @center - size / 2, size }
}

pub fn Viewport.pixel_of(self, at: Vec2) -> Vec2 {
  camera = @camera()
  (at - camera.top_left) / camera.size * @size
}
