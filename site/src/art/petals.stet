// Petals and leaves. They're only a frame, and their numbers have nothing to do with the seeds'.
import math { tau }
import shading {
  Quad, Rgb, Rgba, Vec2, abs, cos, direction, noise, random, saturate, sin, smoothstep, srgb, vec2,
}
import ./light { coverage, over_shadow, sunward }

// The whorls go from back to front. Each blade fades from its `base` color to its `tip`.
table Whorl | count: Size | length: F32 | width: F32 | base: u32 | tip: u32 {
  leaves    | 7           | 1.15        | 0.4        | 0x0e2a18  | 0x2f6134
  sepals    | 20          | 0.56        | 0.12       | 0x1c3a14  | 0x5f8a2c
  back      | 30          | 0.6         | 0.115      | 0xb04e06  | 0xf0a414
  front     | 30          | 0.5         | 0.105      | 0xe8820a  | 0xffd336
}

const root_height = 0.9

pub data Blade {
  root: Vec2,
  heading: Vec2,
  length: F32,
  width: F32,
  curl: F32,
  base: Rgb,
  tip: Rgb,
}

// `bloom` runs from 0.0 to 1.0 as the packet is sown, and the petals lengthen with it.
pub fn blades(time: F32, bloom: F32) -> List<Blade> {
  Whorl.all.flat_map(whorl => List.filled_by(whorl.count, k => blade(whorl, k, time, bloom)))
}

fn blade(whorl: Whorl, number: Int, time: F32, bloom: F32) -> Blade {
  luck = Int(whorl) * 1000 + number * 4
  angle = (F32(number) + F32(Int(whorl)) * 0.5 + random(luck) * 0.25 + 0.3) / F32(whorl.count) * tau
  breeze = sin(time * 0.9 + angle * 2) * 0.025 + sin(time * 1.7 + F32(luck)) * 0.012
  Blade {
    root: direction(angle) * root_height,
    heading: direction(angle + (random(luck + 1) - 0.5) * 0.2 + breeze),
    length: whorl.length * (0.9 + random(luck + 2) * 0.18) * (0.85 + 0.15 * bloom),
    width: whorl.width,
    curl: (random(luck + 3) - 0.5) * 0.9 + breeze * 5,
    base: srgb(whorl.base),
    tip: srgb(whorl.tip) * (0.88 + random(luck + 1) * 0.12),
  }
}

// The quad leaves room for the blade's shadow.
pub fn Blade.quad(self) -> Quad {
  Quad {
    center: @root + @heading * (@length * 0.55),
    across: @heading * (@length * 0.55),
    down: @heading.perpendicular() * (@width * 1.6),
  }
}

pub fn Blade.color_at(self, at: Vec2, pixel_size: F32) -> Rgba {
  side = @heading.perpendicular()
  along = (at - @root).dot(@heading) / @length
  across = (at - @root).dot(side) / @width - @curl * along * along
  half_width = sin((0.12 + 0.88 * along) * tau / 2) * (1 - 0.25 * smoothstep(0.6, 1, along))
  outside = (abs(across) - half_width) * @width

  // The blade is pleated along its length, and each pleat has a side that's turned to the sun.
  spread = across / max(half_width, 0.15)
  pleats = sin(spread * 7) * 0.1 - saturate(abs(spread)) * across * 0.16
  streaks = noise(vec2(spread * 11 + @curl * 90 + 200, along * 2.5)) * 0.14
  light =
    0.84 + pleats * side.dot(sunward) - cos(spread * 7) * 0.04 + streaks + at.dot(sunward) * 0.08
  color = @base.mix(@tip, smoothstep(0.15, 0.75, along)) * light

  over_shadow(color, coverage(outside, pixel_size * 1.3), smoothstep(0.035, -0.02, outside) * 0.55)
}
