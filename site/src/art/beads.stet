// Draws the seeds. Each fills just the disc that the rules gave it.
import shading { Quad, Rgb, Rgba, Vec2, cos, exp, smoothstep, srgb }
import ./dyes
import ./light { coverage, dome, lit }
import ../framing { Framing }
import ../lens { Lens }
import ../world { World }

const throat_brown = srgb(0x8f4a1c)
const pollen = srgb(0xffc93c)

// `age` is in seconds, and `floret` runs from 0.0 when it has withered to 1.0 when it's fresh.
// `left` and `right` are the colors of its halves.
pub data Bead { at: Vec2, radius: F32, left: Rgb, right: Rgb, age: F32, floret: F32 }

pub fn seeds(world: World, lens: Lens, framing: Framing) -> List<Bead> {
  var beads = List<Bead>()
  for index, disc in world.garden.head.discs {
    if disc.kind != :seed { continue }
    (at, age) = (framing.place(disc.at), F32(world.age_of(index)))

    // A new seed swells into its place, so that it's never seen to overlap another.
    radius = framing.length(F64(disc.radius)) * (1 - 0.8 * exp(-age * 12))
    if lens.paint_at(world.garden, index) is some(paint) {
      (left, right) = dyes.of_paint(paint)
      beads.push(Bead { at, radius, left: left * 0.8, right: right * 0.8, age, floret: 0 })
      continue
    }

    var color = dyes.of_husk(at.length()), floret: F32 = 0
    if lens.hand is some(hand) {
      color = dyes.of_row(hand, world.garden.spirals.junctions[index].rows.of(hand)) * 0.35
    } else if lens == :contacts {
      color = dyes.ash
    } else {
      depth = (world.garden.latest().edge - disc.height()) / F64(disc.radius)
      floret = smoothstep(6.5, 3, F32(depth))
    }

    beads.push(Bead { at, radius, left: color, right: color, age, floret })
  }

  beads
}

pub fn Bead.quad(self, pixel_size: F32) -> Quad { Quad.square(@at, @radius + pixel_size) }

pub fn Bead.color_at(self, at: Vec2, pixel_size: F32) -> Rgba {
  offset = (at - @at) / @radius
  outward = @at.normalize_or_zero()
  (along, across) = (offset.dot(outward), offset.cross(outward))

  // The husk's stripes run away from the center, and draw together at its ends.
  stripes = cos(across / (1.15 - along * along * 0.7) * 15)
  is_large = smoothstep(5, 20, @radius / pixel_size)
  color = @left.mix(@right, coverage(@at.x - at.x, pixel_size))
  husk = color * (1 + stripes * 0.2 * is_large)

  // A seed near the edge still has its floret, with five lobes.
  lobes = (0.48 + 0.38 * cos(across.atan2(along + 0.0001) * 2.5).abs()) * @floret
  floret =
    coverage(offset.length() - lobes, 0.04 + pixel_size / @radius) * smoothstep(0.1, 0.4, @floret)
  throat = smoothstep(0.05, 0.35, offset.length())
  surface = husk.mix(throat_brown.mix(pollen, throat), floret)

  flash = exp(-@age * 4)
  edge = coverage((offset.length() - 1) * @radius, pixel_size)
  (
    lit(surface, dome(offset), 0.03 + color.r * 0.3) * (1 + flash * 2) + pollen * flash.powi(3)
  ).with_alpha(edge)
}
