// The fields and the water.
import gpu
import graphics as g
import shading {
  Camera2d, Quad, Rgb, Rgba, Vec2, abs, exp, floor, fract, noise, random, rgb, sin, smoothstep,
  srgb, vec2,
}
import ../rules/country { Country, Land }
import ../rules/grid
import ./layout
import ./sky { Sky }

// The scenery goes on for this many places beyond the grid, to fill windows of any shape.
const border = 12

// A patch `is_in_front` if something tall on it would hide a place where track can go.
pub data Patch { at: Vec2, land: Land, is_outside: Bool, is_in_front: Bool }

// Rivers and ridges carry on beyond the grid, and the rest is forest.
pub fn patches(country: Country) -> List<Patch> {
  var found = List<Patch>()
  for row in -border..grid.rows + border {
    for column in -border..grid.columns + border {
      nearest = row.clamp(0, grid.rows - 1) * grid.columns + column.clamp(0, grid.columns - 1)
      is_outside = grid.place_at(column, row) is none
      is_forest = is_outside and country.land[nearest] is not :water | :rock
      land: Land = if is_forest { :wood } else { country.land[nearest] }
      behind = [-1, 0].filter_map(side => grid.place_at(column + side + row.floor_mod(2), row - 1))
      is_in_front = behind.any(place => country.is_open(place))
      found.push(Patch { at: layout.center_at(column, row), land, is_outside, is_in_front })
    }
  }

  found
}

const surveyed: Camera2d = Camera2d {
  top_left: vec2(-10, -9),
  size: layout.map_size + vec2(20, 18),
}

table channel_of(land: Land) -> Rgb {
  :water or :bridge => rgb(1, 0, 0)
  :wood             => rgb(0, 1, 0)
  :rock             => rgb(0, 0, 1)
  else              => rgb(0, 0, 0)
}

// Blurs the grid into a texture of how wet, wooded and rocky the ground is, so that no hexagons
// show.
pub fn survey(edit frame: g.Frame, land: gpu.Buffer<Patch>) -> g.Texture {
  frame.render_to_texture(400, 280, shading.transparent, (edit pass) => {
    pass.camera = surveyed
    pass.draw_quads(
      land,
      :add,
      patch => Quad.square(patch.at, 1.6),
      (pixel, patch) => patch.blurred(pixel.position_2d()),
    )
  })
}

// The weights of all the patches around a point add up to about 1.0.
fn Patch.blurred(self, at: Vec2) -> Rgba {
  channel_of(@land).with_alpha(exp((at - @at).length_squared() * -2.3) * 0.66)
}

const pasture: Rgb = srgb(0x6f9a55)
const young_grass: Rgb = srgb(0x93b160)
const stubble: Rgb = srgb(0xbfb56a)
const hedge: Rgb = srgb(0x4c7847)
const leaf_mold: Rgb = srgb(0x3d5f3e)
const scree: Rgb = srgb(0x84917c)
const sand: Rgb = srgb(0xd9cb9a)
const shallows: Rgb = srgb(0x6bb5b4)
const deeps: Rgb = srgb(0x2f7292)

pub fn color_at(at: Vec2, land: g.Texture, sky: Sky) -> Rgb {
  found = land.sample((at - surveyed.top_left) / surveyed.size)
  ragged = noise(at * 1.3) * 0.16 + noise(at * 4.1) * 0.04 - 0.1
  wetness = found.r + ragged
  dry = fields(at)
    .mix(leaf_mold, smoothstep(0.15, 0.9, found.g + ragged))
    .mix(scree, smoothstep(0.25, 0.7, found.b + ragged))
    .mix(sand, smoothstep(0.33, 0.37, wetness))
  dry.mix(water(at, wetness, sky), smoothstep(0.46, 0.49, wetness))
}

// A patchwork, laid like crooked bricks. Some of the fields have been plowed.
fn fields(at: Vec2) -> Rgb {
  bent = at.rotate(vec2(0.37, 0.1)) + vec2(noise(at * 0.3), noise(at * 0.3 + 9)) * 0.45 + 40
  plot = vec2(bent.x * 0.8 + floor(bent.y) * 0.37, bent.y)
  crop = random((floor(plot.x) * 131 + floor(plot.y)).to_int_clamped(0, 99_999))
  furrows =
    sin(if fract(crop * 9) < 0.5 { bent.x * 70 } else { bent.y * 70 }) * smoothstep(0.45, 0.6, crop)
  grass = pasture.mix(young_grass, smoothstep(0, 0.7, crop)).mix(stubble, smoothstep(0.7, 1, crop))
  edge = 0.5 - max(abs(fract(plot.x) - 0.5), abs(fract(plot.y) - 0.5))
  tufts = noise(at * 9)
  (grass * (0.94 + furrows * 0.05 + tufts * 0.08)).mix(
    hedge,
    smoothstep(0.012, 0, edge - tufts * 0.016) * 0.55,
  )
}

fn water(at: Vec2, wetness: F32, sky: Sky) -> Rgb {
  drift = vec2(sky.hour * 0.9, 0)
  ripples =
    smoothstep(0.6, 0.68, noise(at * vec2(2.2, 11) - drift) * noise(at * vec2(1.5, 4) + drift))
  foam = smoothstep(0.03, 0, abs(wetness - 0.57 - sin(sky.hour * 3.14 + at.x) * 0.03))
  shallows.mix(deeps, smoothstep(0.5, 1.05, wetness))
    + rgb(0.3, 0.36, 0.36) * (ripples * (0.7 + sky.night * 3) + foam * 0.5)
}
