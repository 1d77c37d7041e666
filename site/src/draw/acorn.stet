// The look of a parcel, which is an acorn on a little wagon.
import shading { Quad, Rgb, Rgba, Vec2, abs, black, direction, sin, smoothstep, srgb, vec2, white }
import ./paint { Brush, block, oval, stick }

const outline: Rgb = srgb(0x2a1a14)
const ghost_outline: Rgb = srgb(0x1c3560)
const cup: Rgb = srgb(0x8f5d35)
const wagon_wood: Rgb = srgb(0xd8c39a)

pub const riding_size: F32 = 0.27
pub const piled_size: F32 = 0.125

// `at` is on the ground beneath it. `wagon` goes from 0.0 in a pile to 1.0 on the line.
// `booking_index` is its position in the timetable's bookings, which a parcel's selves share.
pub data Acorn {
  at: Vec2,
  color: Rgb,
  booking_index: u32? = none,
  size: F32 = piled_size,
  wagon: F32 = 0,
  heading: Vec2 = vec2(1, 0),
  tilt: F32 = 0,
}

pub fn Acorn.center(self) -> Vec2 { @at - vec2(0, @size * 0.6) }

pub fn Acorn.quad(self) -> Quad { Quad.square(@center(), @size * 1.8) }

pub fn Acorn.color_at(self, fresh: Brush, point: Vec2) -> Rgba {
  size = max(@size, 0.001)
  var brush = fresh.scaled(size)
  on_wagon = ((point - @at) / size).rotate(vec2(@heading.x, -@heading.y))
  deck = block(on_wagon, Vec2.zero(), vec2(0.85, 0.4))
  brush.paint(block(on_wagon.abs(), vec2(0.5, 0), vec2(0.18, 0.55)), black, @wagon)
  brush.paint(deck - 0.07, outline, @wagon)
  brush.paint(deck, wagon_wood, @wagon)

  paint_acorn(edit brush, ((point - @center()) / size).rotate(direction(@tilt)), @color)
  brush.color
}

// A ghost has an acorn's cap, but eyes and a ragged hem, and the ground shows through it.
pub fn Acorn.ghost_color_at(self, fresh: Brush, point: Vec2) -> Rgba {
  size = max(@size, 0.001)
  var brush = fresh.scaled(size)
  at = ((point - @center()) / size).rotate(direction(@tilt))
  sheet = max(oval(at, vec2(0, 0.45), vec2(0.64, 1.1)), at.y - 0.8 - sin(at.x * 14) * 0.1)
  cap = cap_shape(at)

  brush.shine(min(sheet, cap) - 0.08, ghost_outline, 0.6)
  brush.shine(sheet, @color, 0.9)
  brush.shine(cap, @color * 0.6, 0.9)
  brush.shine(oval(vec2(abs(at.x), at.y), vec2(0.22, 0.2), vec2(0.11, 0.17)), ghost_outline)
  brush.color * 0.85
}

// The cap, with its stalk.
fn cap_shape(at: Vec2) -> F32 {
  cap = max(oval(at, vec2(0, -0.28), vec2(0.68, 0.48)), at.y + 0.12 + at.x * at.x * 0.2)
  min(cap, stick(at, vec2(0, -0.7), vec2(0.14, -0.98), 0.07))
}

fn paint_acorn(edit brush: Brush, at: Vec2, color: Rgb) {
  taper = smoothstep(0.1, 1, at.y) * 0.16
  nut = oval(vec2(abs(at.x) + taper, at.y), vec2(0, 0.1), vec2(0.58, 0.82))
  cap = cap_shape(at)

  brush.paint(min(nut, cap) - 0.1, outline)
  brush.paint(nut, color * (1 - smoothstep(0, 0.6, at.x) * 0.4))
  brush.paint(oval(at, vec2(-0.25, 0.2), vec2(0.09, 0.22)), white, 0.7)
  brush.paint(cap, cup * (0.9 - at.x * 0.5 + sin(at.x * 15) * sin(at.y * 15) * 0.3))
}
