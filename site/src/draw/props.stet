// All that stands up from the ground, and the shadows that it casts.
import shading { Quad, Rgb, Rgba, Vec2, black, noise, random, srgb, vec2 }
import ../rules/country { Country }
import ../rules/network { Tunnel }
import ./buildings
import ./colors
import ./ground { Patch }
import ./layout { center_of }
import ./nature
import ./paint { Brush }
import ./sky { Sky }

pub type Kind = oak | fir | peak | sheep | house | portal

// `seed` runs from 0.0 to 1.0. A portal's `hours_away` is how much later it is at its other end.
pub data Prop {
  kind: Kind,
  at: Vec2,
  size: F32,
  seed: F32 = 0,
  color: Rgb = black,
  hours_away: F32 = 0,
}

const station_roof: Rgb = srgb(0xc4513c)
const slate: Rgb = srgb(0x5d6c88)
const thatch: Rgb = srgb(0xb98f4e)

// They're sorted from far to near. Sheep keep away from the `busy` points.
pub fn arrange(country: Country, tunnels: [Tunnel], busy: [Vec2]) -> List<Prop> {
  var props = List<Prop>()
  for i, patch in ground.patches(country) { props += growing_on(patch, i * 16) }
  props.retain(prop => prop.kind != :sheep or busy.all(point => (point - prop.at).length() > 0.9))

  for village in country.villages { props += houses(center_of(village.place), village.place) }
  for i, tunnel in tunnels {
    for (place, hours) in [(tunnel.mouth, -F32(tunnel.hours)), (tunnel.exit, F32(tunnel.hours))] {
      props.push(Prop {
        kind: :portal,
        at: center_of(place) - vec2(0, 0.2),
        size: 1.15,
        color: colors.of_tunnel(i),
        hours_away: hours,
      })
    }
  }

  props.sorted_by(prop => prop.at.y)
}

fn growing_on(patch: Patch, seed: Int) -> List<Prop> {
  foot = patch.at + vec2(0, if patch.is_in_front { 0.45 } else { 0.3 })
  match patch.land {
    :wood => {
      kind: Kind = if noise(patch.at * 0.35 + 20) + random(seed) * 0.3 > 0.75 { :fir } else { :oak }
      scatter(kind, foot, if patch.is_outside { 2 } else { 3 }, 0.46, seed)
    }
    :rock => scatter(:peak, foot, 1, if patch.is_in_front { 0.68 } else { 0.9 }, seed)
    :meadow if random(seed + 15) < 0.06 => scatter(:sheep, patch.at, 3, 0.15, seed)
    else => []
  }
}

fn scatter(kind: Kind, center: Vec2, count: Size, size: F32, seed: Int) -> List<Prop> {
  List.filled_by(count, i => Prop {
    kind,
    at: center + shading.direction(random(seed + 1) * 6 + F32(i) * 2.3) * vec2(0.3, 0.22),
    size: size * (0.8 + random(seed + 2 + i) * 0.4),
    seed: random(seed + 6 + i),
  })
}

fn houses(platform: Vec2, seed: Int) -> List<Prop> {
  [
    Prop {
      kind: :house,
      at: platform + vec2(-0.62, -0.95),
      size: 0.5,
      seed: random(seed),
      color: slate,
    },
    Prop {
      kind: :house,
      at: platform + vec2(0.64, -1),
      size: 0.46,
      seed: random(seed + 1),
      color: thatch,
    },
    Prop { kind: :house, at: platform + vec2(0, -0.5), size: 0.75, color: station_roof },
  ]
}

// `up` is where a point that's 1.0 above the prop's foot is drawn, which lays a shadow down.
pub fn Prop.quad(self, up: Vec2) -> Quad {
  Quad { center: @at + up * (@size * 0.8), across: vec2(@size, 0), down: up * -@size }
}

pub fn Prop.color_at(self, fresh: Brush, uv: Vec2, sky: Sky) -> Rgba {
  at = vec2(uv.x * 2 - 1, 1.8 - uv.y * 2)
  var brush = fresh.scaled(@size)
  match @kind {
    :oak => nature.oak(edit brush, at, @seed, sky)
    :fir => nature.fir(edit brush, at, @seed, sky)
    :peak => nature.peak(edit brush, at, @seed, sky)
    :sheep => nature.sheep(edit brush, at, @seed, sky)
    :house => buildings.house(edit brush, at, @seed, @color, sky)
    :portal => buildings.portal(edit brush, at, @color, @hours_away, sky)
  }

  brush.color
}
