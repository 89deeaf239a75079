// The evening field behind the flower, and the dark face that its seeds lie on.
import shading { Rgb, Rgba, Vec2, direction, exp, floor, fract, noise, sin, smoothstep, srgb, vec2 }
import ./light { coverage, sunward }

const dusk = srgb(0x0b1c24)
const foliage = srgb(0x1d4a40)
const afterglow = srgb(0x6f8a58)
const far_flower = srgb(0xc9a53a)
const velvet = srgb(0x24130a)
const velvet_rim = srgb(0x54300f)

pub const face_radius = 1.02

pub fn field(at: Vec2, time: F32) -> Rgb {
  leaves = noise(at * 1.1 + vec2(time * 0.02, 7)) * 0.7 + noise(at * 2.6 - time * 0.03) * 0.3
  glow = exp(-(at - sunward * 2.8).length() * 0.9)
  blurs = blur_spots(at * 1.7 + 40, time) * 0.07 + blur_spots(at * 3.1 + 70, time) * 0.04
  dusk.mix(foliage, leaves * leaves)
    + afterglow * (glow * 0.7)
    + far_flower * (blurs * (0.3 + glow * 3))
}

// Other flowers, far out of focus. There's at most one in each square of a grid.
fn blur_spots(at: Vec2, time: F32) -> F32 {
  chance = noise(at.map(floor) * 13)
  middle = direction(chance * 90 + time * 0.08) * 0.17 + 0.5
  spot = smoothstep(0.31, 0.25, (at.map(fract) - middle).length())
  spot * smoothstep(0.55, 0.9, chance) * (0.7 + 0.3 * sin(time * 0.5 + chance * 50))
}

// Beyond its edge, the face casts a shadow on the petals.
pub fn face(at: Vec2, pixel_size: F32) -> Rgba {
  height = at.length()
  nap = noise(at * 90 + 200) * 0.5 + noise(at * 35 + 100) * 0.3 + 0.6
  slope = 1 + at.dot(sunward) * 0.45
  color = velvet.mix(velvet_rim, smoothstep(0.55, 1.15, height).powi(3)) * (nap * slope)
  outside = height - face_radius - noise(at * 40 + 100) * 0.012
  color.with_alpha(
    max(coverage(outside, pixel_size + 0.006), smoothstep(0.12, -0.04, outside) * 0.85)
  )
}
