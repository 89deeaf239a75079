// Draws the pebbles, which are speckled granite with bands of quartz.
import shading { Quad, Rgba, Vec2, direction, noise, random, smoothstep, srgb, vec2 }
import ./light { coverage, dome, lit, over_shadow, sunward }
import ../disc { Disc }
import ../framing { Framing }

const granite = srgb(0x8794a3)
const quartz = srgb(0xe4e8ec)

// `grain` makes each one's markings different.
pub data Pebble { at: Vec2, radius: F32, grain: F32 }

pub fn among(discs: [Disc], framing: Framing) -> List<Pebble> {
  discs.filter(disc => disc.kind == :pebble).map(disc => Pebble {
    at: framing.place(disc.at),
    radius: framing.length(F64(disc.radius)),
    grain: random(disc.at.x) * 50 + 30,
  })
}

pub fn Pebble.quad(self) -> Quad { Quad.square(@at, @radius * 1.5) }

pub fn Pebble.color_at(self, at: Vec2, pixel_size: F32) -> Rgba {
  offset = (at - @at) / @radius
  speckles = 0.6 + noise(offset * 3 + @grain) * 0.35 + noise(offset * 16 + @grain) * 0.3
  layers =
    noise(vec2(offset.dot(direction(@grain)) * 5 + noise(offset * 3 + @grain) * 0.5 + 20, @grain))
  stone = granite.mix(quartz, smoothstep(0.55, 0.9, layers) * 0.5) * speckles
  over_shadow(
    lit(stone, dome(offset * offset.length()), 0.04),
    coverage((offset.length() - 1) * @radius, pixel_size),
    smoothstep(1.3, 0.8, (offset + sunward * 0.18).length()) * 0.8,
  )
}
