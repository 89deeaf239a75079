// Everything is lit by one low sun, from the upper left.
import shading { Rgb, Rgba, Vec2, Vec3, rgb, saturate, sqrt, vec2, vec3 }

pub const sunward = vec2(-0.6, -0.8)

const sun = vec3(-0.39, -0.52, 0.76)
const halfway_to_sun = vec3(-0.208, -0.277, 0.938)
const sunlight = rgb(1.1, 1.0, 0.86)
const skylight = rgb(0.17, 0.18, 0.22)

// The direction that a dome faces, at a place within 1.0 of its middle.
pub fn dome(at: Vec2) -> Vec3 {
  Vec3.of(at, sqrt(max(1.15 - at.length_squared(), 0.01))).normalize_or_zero()
}

pub fn lit(color: Rgb, normal: Vec3, gloss: F32) -> Rgb {
  shine = saturate(normal.dot(halfway_to_sun)).powi(40) * gloss
  color * (skylight + sunlight * saturate(normal.dot(sun))) + sunlight * shine
}

// How much of a pixel a shape covers, given how far outside the shape its middle is.
pub fn coverage(outside: F32, pixel_size: F32) -> F32 { saturate(0.5 - outside / pixel_size) }

// A shape that covers `solid` of a pixel, in front of its own shadow.
pub fn over_shadow(color: Rgb, solid: F32, shadow: F32) -> Rgba {
  alpha = solid + shadow * (1 - solid)
  (color * (solid / max(alpha, 0.001))).with_alpha(alpha)
}
