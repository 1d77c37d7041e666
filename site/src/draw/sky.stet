// The light at one moment. All that moves in the picture is worked out from the hour alone, so the
// clouds, the river and the smoke run backward when the day does.
import math { tau }
import shading { Rgb, Vec2, cos, mix, noise, rgb, sin, smoothstep, vec2 }

const moonlight: Rgb = rgb(0.1, 0.16, 0.4)
const dawn_light: Rgb = rgb(0.92, 0.62, 0.9)
const dusk_light: Rgb = rgb(1.25, 0.68, 0.46)
const sunlight: Rgb = rgb(1.06, 1.02, 0.92)

// `night` runs from 0.0 to 1.0. `shadow` is where the shadow of a thing that's 1.0 high ends.
pub data Sky { hour: F32, light: Rgb, night: F32, shadow: Vec2, shadow_depth: F32 }

pub fn Sky.new(hour: F32) -> Sky {
  turn = (hour - 12.5) / 24 * tau
  height = cos(turn) + 0.45
  twilight = dawn_light.mix(dusk_light, smoothstep(10, 14, hour))
  night = smoothstep(0.15, -0.25, height)
  Sky {
    hour,
    light: twilight.mix(sunlight, smoothstep(0.15, 0.85, height)).mix(moonlight, night),
    night,
    shadow: vec2(sin(turn) * mix(1.3, 0.6, smoothstep(0, 1.2, height)), -0.32),
    shadow_depth: 0.42 * (1 - night),
  }
}

// The light that reaches the ground through the clouds.
pub fn Sky.light_at(self, at: Vec2) -> Rgb {
  drifted = at * vec2(0.13, 0.2) - vec2(0.17, 0.04) * @hour
  cloud = smoothstep(0.55, 0.75, noise(drifted) * 0.75 + noise(drifted * 3.1) * 0.25)
  @light.mix(@light * rgb(0.62, 0.7, 0.85), cloud * (1 - @night))
}
