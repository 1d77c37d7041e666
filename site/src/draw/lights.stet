// Lamps that light the ground, and rings of light that are drawn over it.
import gpu
import graphics as g
import shading { Camera2d, Quad, Rgb, Rgba, Vec2, abs, gray, rgb, smoothstep, vec2 }
import ../rules/country { Country }
import ../rules/grid { Place }
import ../rules/network { Network }
import ../rules/stops { place_of, tick_of }
import ./acorn { Acorn }
import ./colors
import ./layout { arch_at, center_of }
import ./sky { Sky }
import ./traffic { Passage }

const lamplight: Rgb = rgb(1.5, 0.7, 0.2)

pub data Glow { at: Vec2, radius: F32, color: Rgb }

pub fn lamps(network: Network, acorns: [Acorn], sky: Sky) -> List<Glow> {
  var glows = network.stations.map(place => Glow {
    at: center_of(place),
    radius: 2.4,
    color: lamplight * sky.night,
  })

  for i, tunnel in network.tunnels {
    if tunnel.hours == 0 { continue }
    color = colors.of_tunnel(i).map(part => part * part) * (0.7 + sky.night * 2)
    glows += [tunnel.mouth, tunnel.exit].map(place => Glow {
      at: center_of(place),
      radius: 2.4,
      color,
    })
  }

  for acorn in acorns {
    if acorn.wagon == 0 { continue }
    glows.push(Glow { at: acorn.at, radius: 1.3, color: acorn.color * (acorn.wagon * sky.night) })
  }

  glows
}

// A small picture of all the light that falls on the ground, from the sky and from the lamps.
pub fn illuminate(edit frame: g.Frame, camera: Camera2d, sky: Sky, glows: [Glow]) -> g.Texture {
  frame.render_to_texture(320, 200, shading.transparent, (edit pass) => {
    pass.camera = camera
    pass.fill(
      pixel => sky.light_at(pixel.position_2d()) * (1.04 - (pixel.uv - 0.5).length_squared() * 0.8)
    )
    pass.draw_quads(
      gpu.Buffer.of(glows),
      :add,
      lamp => Quad.square(lamp.at, lamp.radius),
      (pixel, lamp) => lamp.color.with_alpha(smoothstep(0.5, 0, (pixel.uv - 0.5).length()).powi(2)),
    )
  })
}

const ring_ticks: F32 = 1.4

// A ring closes in on a mouth as a parcel nears it, and spreads from an exit as the parcel leaves.
pub fn rings(passages: [Passage], time: F32) -> List<Glow> {
  var glows = List<Glow>()
  for passage in passages {
    closing = (passage.entering, F32(tick_of(passage.entering)) - time)
    spreading = (passage.leaving, time - F32(tick_of(passage.leaving)))
    for (stop, ticks) in [closing, spreading] {
      if not 0 < ticks < ring_ticks { continue }
      spread = ticks / ring_ticks
      glows.push(Glow {
        at: arch_at(place_of(stop)),
        radius: 0.1 + spread * 1.3,
        color: passage.color * (1 - spread),
      })
    }
  }

  glows
}

pub fn halos(acorns: [Acorn]) -> List<Glow> {
  acorns.map(acorn => Glow { at: acorn.center(), radius: acorn.size + 0.16, color: gray(1) })
}

// A ring on the place under the pointer, and a surveyor's peg in each open place around it.
pub fn pegs(country: Country, under: Place) -> List<Glow> {
  var glows: List<Glow> = [Glow { at: center_of(under), radius: 0.36, color: gray(0.7) }]
  for place in 0..grid.place_count {
    steps = grid.distance(place, under)
    if steps <= 3 and country.is_open(place) {
      glows.push(Glow { at: center_of(place), radius: 0.02, color: gray(0.8 - F32(steps) * 0.2) })
    }
  }

  glows
}

// For a parcel with no way, a light on each place that it could reach, and a ring around the one
// that it can't. They're drawn over the acorns, and show as well at noon as at night.
pub fn draw_gap(edit pass: g.RenderPass, in_reach: [Place], destination: Place) {
  pass.draw_quads(
    gpu.Buffer.of(in_reach.map(center_of)),
    :alpha,
    at => Quad.square(at, 0.5),
    (pixel, at) => {
      distance = (pixel.position_2d() - at).length()
      colors.reach.mix(shading.white, smoothstep(0.16, 0.1, distance))
        .with_alpha(smoothstep(0.48, 0.14, distance))
    },
  )
  pass.draw_quads(
    gpu.Buffer.of([center_of(destination)]),
    :alpha,
    at => Quad.square(at, 0.9),
    (pixel, at) => {
      aside = abs((pixel.position_2d() - at).length() - 0.7)
      colors.clash.mix(shading.white, smoothstep(0.05, 0.08, aside))
        .with_alpha(smoothstep(0.13, 0.1, aside))
    },
  )
}

pub fn draw_rings(edit pass: g.RenderPass, glows: [Glow]) {
  pass.draw_quads(
    gpu.Buffer.of(glows),
    :add,
    ring => Quad.square(ring.at, ring.radius + 0.1),
    (pixel, ring) => ring.ring_color(pixel.position_2d()),
  )
}

fn Glow.ring_color(self, at: Vec2) -> Rgba {
  @color.with_alpha(smoothstep(0.06, 0, abs((at - @at).length() - @radius)))
}
