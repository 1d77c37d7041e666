// Pictures of houses and portals. Each stands at (0, 0), with y running up.
import math { tau }
import shading { Rgb, Vec2, abs, cos, floor, fract, noise, rgb, sin, smoothstep, srgb, vec2 }
import ./paint { Brush, block, circle, oval, stick }
import ./sky { Sky }

const plaster: Rgb = srgb(0xf3e6c8)
const timber: Rgb = srgb(0x4a352b)
const brick: Rgb = srgb(0x9c5340)
const glass: Rgb = srgb(0x476078)
const candlelight: Rgb = rgb(1.4, 0.8, 0.22)
const turf: Rgb = srgb(0x5c8f4c)
const stone: Rgb = srgb(0xc4b9a5)

pub fn house(edit brush: Brush, at: Vec2, seed: F32, tiles: Rgb, sky: Sky) {
  smoke(edit brush, at - vec2(0.36, 1.08), seed, sky)
  brush.paint(block(at, vec2(0.36, 0.95), vec2(0.07, 0.14)), brick)
  brush.paint(
    block(at, vec2(0, 0.27), vec2(0.62, 0.28)),
    plaster * (1 - smoothstep(0.3, 0.55, at.y) * 0.4),
  )
  brush.paint(block(at, vec2(0, 0.17), vec2(0.1, 0.18)), timber)

  windows = block(vec2(abs(at.x), at.y), vec2(0.36, 0.27), vec2(0.1, 0.1))
  brush.paint(windows, glass)
  brush.shine(windows, candlelight, smoothstep(0, 0.1, sky.night - seed * 0.6))

  roof = max(abs(at.y - 0.72) - 0.23, abs(at.x) - 0.76 + (at.y - 0.5) * 0.5)
  brush.paint(roof, tiles * (0.72 + fract(at.y * 8.5) * 0.28))
}

fn smoke(edit brush: Brush, at: Vec2, seed: F32, sky: Sky) {
  for puff in 0..3 {
    age = fract(sky.hour * 0.75 + seed + F32(puff) / 3)
    brush.paint(
      circle(at, vec2(age * age * 0.35, age * 0.52), 0.05 + age * 0.12),
      plaster,
      (1 - age) * 0.6,
    )
  }
}

// A stone arch in a grassy hill. Its clock shows the hour at the tunnel's other end.
pub fn portal(edit brush: Brush, at: Vec2, glow: Rgb, hours_away: F32, sky: Sky) {
  hill = max(oval(at, vec2(0, 0), vec2(0.98, 1.05)), at.x * at.x * 0.24 - 0.06 - at.y)
  brush.paint(hill, turf * (0.5 + at.y * 0.75 - at.x * sky.shadow.x * 0.25 + noise(at * 9) * 0.12))

  course = at.y * 9
  mortar = min(fract(course), fract(at.x * 5 + floor(course) * 0.5))
  wall = max(abs(at.y - 0.33) - 0.4, abs(at.x) - 0.6 + at.y * 0.14)
  brush.paint(wall, stone * (0.42 + smoothstep(0, 0.25, mortar) * 0.22))
  brush.paint(block(at, vec2(0, 0.73), vec2(0.56, 0.04)), stone)

  arch = vec2(at.x, max(at.y - 0.22, 0)).length() - 0.33
  brush.paint(max(arch - 0.09, -0.07 - at.y), stone * 1.15)
  brush.shine(max(arch, -0.07 - at.y), whirl(at - vec2(0, 0.2), glow, hours_away, sky))
  clock(edit brush, at - vec2(0, 0.92), glow, sky.hour + hours_away)
}

// It winds inward at a mouth and outward at an exit, and is dark while the tunnel is shut.
fn whirl(at: Vec2, glow: Rgb, hours_away: F32, sky: Sky) -> Rgb {
  way = shading.sign(hours_away)
  arms = sin(at.y.atan2(at.x + 0.0001) * 3 + at.length() * 26 - sky.hour * way * tau * 2)
  glow * (0.01 + abs(way) * smoothstep(0, 0.36, at.length()) * (0.6 + arms * 0.5))
}

fn clock(edit brush: Brush, at: Vec2, rim: Rgb, hour: F32) {
  (hour_hand, minute_hand) = (hour / 12 * tau, hour * tau)
  brush.shine(at.length() - 0.25, rim * 0.7)
  brush.shine(at.length() - 0.2, plaster)
  brush.shine(
    stick(at, Vec2.zero(), vec2(sin(minute_hand), cos(minute_hand)) * 0.16, 0.008),
    timber,
    0.5,
  )
  brush.shine(stick(at, Vec2.zero(), vec2(sin(hour_hand), cos(hour_hand)) * 0.12, 0.024), timber)
}
