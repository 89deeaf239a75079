// The lines that are drawn over the seeds, and the glow around those that are painted.
import shading { Quad, Rgb, Rgba, Vec2, saturate, smoothstep }
import ./dyes
import ./light { coverage }
import ../framing { Framing }
import ../lens { Lens }
import ../world { World }

pub data Stroke { from: Vec2, to: Vec2, radius: F32, color: Rgb }

// A stroke joins the middles of two seeds that touch.
pub fn strokes(world: World, lens: Lens, framing: Framing) -> List<Stroke> {
  discs = world.garden.head.discs
  spirals = world.garden.spirals
  var found = List<Stroke>()
  for contact in spirals.contacts {
    if lens == :flower or not lens.shows(contact.hand) { continue }
    (inner, outer) = (discs[contact.inner], discs[contact.outer])
    row = spirals.junctions[contact.outer].rows.of(contact.hand)
    (thickness, color) = match lens.hand {
      some(hand) => (0.3, dyes.of_row(hand, row))
      none => (0.15, dyes.of_hand(contact.hand))
    }

    radius = framing.length(F64(min(inner.radius, outer.radius)) * thickness)
    found.push(Stroke { from: framing.place(inner.at), to: framing.place(outer.at), radius, color })
  }

  found
}

pub fn Stroke.quad(self, pixel_size: F32) -> Quad { Quad.stroke(@from, @to, @radius + pixel_size) }

pub fn Stroke.color_at(self, at: Vec2, pixel_size: F32) -> Rgba {
  along = saturate((at - @from).dot(@to - @from) / (@to - @from).length_squared())
  @color.with_alpha(coverage((at - @from.mix(@to, along)).length() - @radius, pixel_size))
}

pub data Glow { at: Vec2, radius: F32, color: Rgb }

pub fn glows(world: World, lens: Lens, framing: Framing) -> List<Glow> {
  var found = List<Glow>()
  for index, disc in world.garden.head.discs {
    change = lens.change_at(world.garden, index) else continue
    radius = framing.length(F64(disc.radius) * 2.6)
    found.push(Glow { at: framing.place(disc.at), radius, color: dyes.of_change(change) })
  }

  found
}

pub fn Glow.color_at(self, at: Vec2) -> Rgba {
  @color.with_alpha(smoothstep(@radius, 0, (at - @at).length()).powi(2) * 0.2)
}
