// Builds up one pixel of a picture from flat shapes. A shape is given by the pixel's distance from
// its outline, which is negative inside it.
import shading { Rgb, Rgba, Vec2, saturate, smoothstep, transparent, white }

// `softness` is the width of a pixel, and `color` is premultiplied.
pub data Brush { softness: F32, light: Rgb = white, color: Rgba = transparent }

// A brush for a picture whose own units are `size` long.
pub fn Brush.scaled(self, size: F32) -> Brush { Brush { ..self, softness: @softness / size } }

pub fn Brush.paint(edit self, shape: F32, color: Rgb, opacity: F32 = 1) {
  @shine(shape, color * @light, opacity)
}

// Paints something that gives its own light.
pub fn Brush.shine(edit self, shape: F32, color: Rgb, opacity: F32 = 1) {
  @color = @color.mix(color.opaque(), smoothstep(0.7, -0.7, shape / @softness) * opacity)
}

pub fn circle(at: Vec2, center: Vec2, radius: F32) -> F32 { (at - center).length() - radius }

pub fn oval(at: Vec2, center: Vec2, radii: Vec2) -> F32 {
  (((at - center) / radii).length() - 1) * min(radii.x, radii.y)
}

pub fn block(at: Vec2, center: Vec2, half_size: Vec2) -> F32 {
  beyond = (at - center).abs() - half_size
  max(beyond.x, beyond.y)
}

pub fn stick(at: Vec2, from: Vec2, to: Vec2, radius: F32) -> F32 {
  along = saturate((at - from).dot(to - from) / (to - from).length_squared())
  circle(at, from.mix(to, along), radius)
}
