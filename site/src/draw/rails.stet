// The look of the tracks, of the round yards where they end, and of the bridges that carry them.
import shading { Quad, Rgb, Rgba, Vec2, abs, fract, noise, sin, srgb, vec2 }
import ./paint { Brush, block }
import ./railway { Bend, line_offset }

const verge: Rgb = srgb(0xb3a57c)
const ballast: Rgb = srgb(0x57504d)
const planks: Rgb = srgb(0x74502f)
const sleeper: Rgb = srgb(0x8d6c4c)
const steel: Rgb = srgb(0xc3c8cf)
const cobbles: Rgb = srgb(0x7b7168)

// Each layer is drawn for every bend before the next begins, so that junctions join up.
pub type Layer = edge | bed | sleepers | rails

pub fn quad(bend: Bend) -> Quad { Quad.stroke(bend.from, bend.to, 0.56) }

pub fn layer_color(fresh: Brush, at: Vec2, bend: Bend, layer: Layer) -> Rgba {
  t = bend.nearest(at)
  (offset, heading) = (at - bend.point(t), bend.velocity(t).normalize_or_zero())
  from_line = abs(abs(heading.cross(offset)) - line_offset)
  past_end = abs(heading.dot(offset)) - 0.03
  sleeper_count: F32 = if (bend.to - bend.from).length() < 0.6 { 3 } else { 6 }
  from_sleeper = abs(fract(t * sleeper_count) - 0.5) / 6

  var brush = fresh
  match layer {
    :edge => brush.paint(offset.length() - 0.33, if bend.is_bridge { planks * 2.2 } else { verge })
    :bed => brush.paint(
      offset.length() - 0.285,
      (if bend.is_bridge { planks * 0.5 } else { ballast }) * (0.85 + noise(at * 30) * 0.3),
    )
    :sleepers => brush.paint(max(from_line - 0.11, from_sleeper - 0.03), sleeper)
    :rails => brush.paint(max(abs(from_line - 0.06) - 0.01, past_end), steel)
  }

  brush.color
}

const yard_radius: F32 = 0.42

pub fn yard_color(fresh: Brush, from_center: Vec2) -> Rgba {
  var brush = fresh
  distance = from_center.length()
  brush.paint(distance - yard_radius, verge)
  brush.paint(
    distance - yard_radius + 0.045,
    cobbles * (0.8 + sin(distance * 60) * 0.1 + noise(from_center * 22) * 0.25),
  )

  brush.color
}

// One place's length of a wooden bridge, which runs from west to east.
pub fn deck_color(fresh: Brush, from_center: Vec2) -> Rgba {
  var brush = fresh
  (along, aside) = (from_center.x, abs(from_center.y))
  brush.paint(block(from_center, vec2(0, 0.3), vec2(0.5, 0.3)), planks * 0.1, 0.4)
  brush.paint(
    block(from_center, Vec2.zero(), vec2(1, 0.42)),
    planks * (1.3 + fract(along * 7) * 1.1),
  )
  brush.paint(block(vec2(along, aside), vec2(0, 0.41), vec2(1, 0.03)), planks * 0.6)
  brush.paint(
    block(vec2(fract(along * 2) / 2, aside), vec2(0.25, 0.41), vec2(0.05, 0.06)),
    planks * 3,
  )
  brush.color
}
