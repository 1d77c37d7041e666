// Thin curved lines. Each is a strip of triangles, so a long one costs few pixels.
import gpu
import graphics as g
import shading { Rgba, Vec2, abs, fract, saturate, smoothstep, vec2 }

const pieces = 24

// `bow` is how far its middle is from a straight line's. If `dash` isn't 0.0, it's drawn in dashes
// that are that far apart, and `phase` slides them along.
pub data Strand {
  from: Vec2,
  to: Vec2,
  color: Rgba,
  width: F32,
  bow: Vec2 = Vec2.zero(),
  dash: F32 = 0,
  phase: F32 = 0,
}

pub fn Strand.point(self, t: F32) -> Vec2 { @from.mix(@to, t) + @bow * (4 * t * (1 - t)) }

fn Strand.normal(self, t: F32) -> Vec2 {
  (@to - @from + @bow * (4 - 8 * t)).normalize_or_zero().perpendicular()
}

fn Strand.color_at(self, t: F32, aside: F32, pixel_size: F32) -> Rgba {
  var coverage = saturate((@width / 2 - abs(aside)) / pixel_size + 0.5)
  if @dash > 0 {
    coverage *= smoothstep(0.35, 0.95, fract(t * (@to - @from).length() / @dash - @phase))
  }

  @color.rgb().with_alpha(@color.a * coverage)
}

pub fn draw(edit pass: g.RenderPass, list: [Strand], pixel_size: F32) {
  draw_kept(edit pass, gpu.Buffer.of(list), pixel_size)
}

// The same, for strands that stay on the GPU from frame to frame.
pub fn draw_kept(edit pass: g.RenderPass, strands: gpu.Buffer<Strand>, pixel_size: F32) {
  camera = pass.camera
  pass.draw(
    :triangle_strip,
    (pieces + 1) * 2,
    strands.size,
    :alpha,
    (corner, i) => {
      (strand, t) = (strands.items()[i], F32(corner / 2) / pieces)
      aside = (F32(corner % 2) * 2 - 1) * (strand.width / 2 + pixel_size)
      (camera.project(strand.point(t) + strand.normal(t) * aside), vec2(t, aside))
    },
    (_, at, i) => strands.items()[i].color_at(at.x, at.y, pixel_size),
  )
}
