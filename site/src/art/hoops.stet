// Dashed circles, which show where something is about to go.
import shading { Quad, Rgba, Vec2, abs, round, sin, smoothstep, white }
import ./light { coverage, over_shadow }
import ../disc { Disc }
import ../framing { Framing }

pub data Hoop { at: Vec2, radius: F32, thickness: F32 }

pub fn around(disc: Disc, framing: Framing) -> Hoop {
  Hoop {
    at: framing.place(disc.at),
    radius: framing.length(F64(disc.radius)),
    thickness: F32(1.1 / framing.pixels_per_unit()),
  }
}

pub fn Hoop.quad(self) -> Quad { Quad.square(@at, @radius + @thickness * 4) }

pub fn Hoop.color_at(self, at: Vec2, pixel_size: F32) -> Rgba {
  offset = at - @at
  outside = abs(offset.length() - @radius) - @thickness
  dashes = max(round(@radius / @thickness * 0.5), 6)
  dash = smoothstep(-0.7, -0.3, sin(offset.y.atan2(offset.x + 1e-9) * dashes))
  over_shadow(
    white,
    coverage(outside, pixel_size) * dash,
    smoothstep(@thickness * 3, 0, outside) * 0.7,
  )
}
