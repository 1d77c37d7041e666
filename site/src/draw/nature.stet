// Pictures of trees, peaks and sheep. Each stands at (0, 0), with y running up.
import shading { Rgb, Vec2, abs, direction, fract, noise, sin, smoothstep, srgb, vec2 }
import ./paint { Brush, block, circle, oval }
import ./sky { Sky }

const bark: Rgb = srgb(0x5a4030)
const summer_leaf: Rgb = srgb(0x4f8444)
const yellow_leaf: Rgb = srgb(0xb5a343)
const red_leaf: Rgb = srgb(0xc06f38)
const needles: Rgb = srgb(0x2f6150)
const granite: Rgb = srgb(0x9a9ca6)
const snow: Rgb = srgb(0xf6f3ea)
const sheep_face: Rgb = srgb(0x37302f)

pub fn oak(edit brush: Brush, at: Vec2, seed: F32, sky: Sky) {
  leaf = summer_leaf
    .mix(yellow_leaf, smoothstep(0.4, 0.85, seed))
    .mix(red_leaf, smoothstep(0.8, 0.95, seed))
  brush.paint(block(at, vec2(0, 0.3), vec2(0.1, 0.32)), bark)

  swayed = at - vec2(sin(sky.hour * 3.14 + seed * 40) * 0.03 * at.y, 1.02)
  var crown = swayed.length() - 0.5
  for lobe in 0..6 {
    crown =
      min(crown, circle(swayed, direction(F32(lobe) * 1.05 + seed * 30) * vec2(0.48, 0.33), 0.34))
  }

  brush.paint(crown, leaf * 0.55)
  sunlit =
    circle(swayed, vec2(sky.shadow.x * -0.22, 0.3), 0.52 + noise(swayed * 5 + seed * 9) * 0.2)
  brush.paint(max(crown, sunlit), leaf)
  brush.paint(max(crown + 0.05, sunlit + 0.33), leaf * 1.3)
}

pub fn fir(edit brush: Brush, at: Vec2, seed: F32, sky: Sky) {
  brush.paint(block(at, vec2(0, 0.15), vec2(0.07, 0.17)), bark)
  side = 1 - smoothstep(-0.03, 0.03, at.x * sky.shadow.x) * 0.35
  for tier in 0..3 {
    (foot, tip) = (0.22 + F32(tier) * 0.42, 1.15 + F32(tier) * 0.3)
    bough = max(foot - at.y, abs(at.x) * 0.85 - (tip - at.y) * 0.52)
    brush.paint(bough, needles * (side * (0.7 + F32(tier) * 0.22 + seed * 0.4)))
  }
}

pub fn peak(edit brush: Brush, at: Vec2, seed: F32, sky: Sky) {
  crag = noise(at * 4 + seed * 50) - 0.5
  height = 0.9 + seed * 0.6
  slopes = (abs(at.x) * height * 1.1 + at.y - height) * 0.6 + crag * 0.08
  outline = max(slopes, at.x * at.x * 0.2 - 0.17 - at.y)
  east_face = smoothstep(-0.02, 0.02, at.x + crag * 0.3 * (height - at.y))
  shade = 0.76 - (east_face - 0.5) * (sky.shadow.x * 0.4 + 0.08)
  brush.paint(outline, granite * (shade * (0.65 + at.y * 0.5)))
  brush.paint(max(outline, 0.88 - at.y + crag * 0.4), snow * (shade + 0.1))
}

pub fn sheep(edit brush: Brush, at: Vec2, seed: F32, sky: Sky) {
  facing = if seed < 0.5 { at } else { vec2(-at.x, at.y) }
  grazing = smoothstep(-0.4, 0.1, sin(sky.hour * 2.1 + seed * 90))
  brush.paint(block(vec2(abs(at.x), at.y), vec2(0.3, 0.15), vec2(0.07, 0.17)), sheep_face)
  brush.paint(oval(at, vec2(0, 0.6), vec2(0.62, 0.42)), snow * (0.55 + at.y * 0.45))
  brush.paint(circle(facing, vec2(0.66, 0.85 - grazing * 0.6), 0.22), sheep_face)
}
