// The colors that mean something. style.css has the same ones, for the panel and the legend.
import shading { Rgb, random, smoothstep, srgb }
import ../contacts { Hand }
import ../lens { Paint }

const mint = srgb(0x3fe8c0)
const rose = srgb(0xff4f9e)
const gold = srgb(0xffcf5c)
const cornflower = srgb(0x8fb8ff)

pub const chalk = srgb(0xd8d8d8)
pub const ash = srgb(0x5a4a40)
const heart_green = srgb(0xa9a53c)
const chestnut = srgb(0x8f4a1c)
const amber = srgb(0xc9781f)

const warm_shades: List<Rgb> = [srgb(0xc8401c), srgb(0xf07f1a), srgb(0xffc832), srgb(0xfff0c4)]
const cool_shades: List<Rgb> = [srgb(0x3f55e0), srgb(0x9a72f5), srgb(0x55aaff), srgb(0xdfe9ff)]

// The color of a painted seed's left half, and of its right.
pub table of_paint(paint: Paint) -> (Rgb, Rgb) {
  :split => (mint, mint)
  :merge => (rose, rose)
  :both  => (mint, rose)
}

pub fn of_hand(hand: Hand) -> Rgb {
  if hand == :clockwise { gold } else { cornflower }
}

// Each row keeps one shade for its whole length.
pub fn of_row(hand: Hand, row: Int) -> Rgb {
  shades = if hand == :clockwise { warm_shades[..] } else { cool_shades[..] }
  along = random(row) * 3
  step = along.to_int_clamped(0, 2)
  shades[step].mix(shades[step + 1], smoothstep(0.2, 0.8, along - F32(step)))
}

// A seed's own color, by its height in the picture.
pub fn of_husk(height: F32) -> Rgb {
  heart_green.mix(chestnut, smoothstep(0.02, 0.34, height)).mix(amber, smoothstep(0.5, 1, height))
}
