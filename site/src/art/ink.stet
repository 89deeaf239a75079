// The lines that are drawn over the seeds, and the glow around those that are painted.
import shading { Quad, Rgb, Rgba, Vec2, saturate, smoothstep }
import ./dyes
import ./light { coverage }
import ../contacts { Contact, Hand }
import ../disc { Disc }
import ../focus { Focus }
import ../framing { Framing }
import ../lens { Lens }
import ../world { World, slow_seeds }

pub data Stroke { from: Vec2, to: Vec2, radius: F32, color: Rgb }

pub fn strokes(world: World, lens: Lens, focus: Focus, framing: Framing) -> List<Stroke> {
  boldness: F32 = if focus is :probe(_, _) { 0.4 } else { 1 }
  lines = net(world, lens, boldness) + match focus {
    :probe(some(seed), _) => spotlight(world, lens, seed)
    else => if lens == :flower { tour(world) } else { [] }
  }

  discs = world.garden.head.discs
  pale_strokes(world, lens, boldness, framing) + lines.map(line => {
    (inner, outer) = (discs[line.contact.inner], discs[line.contact.outer])
    stroke_between(inner, outer, line.weight, line.color, framing)
  })
}

// These join the seeds that touch, where that's no step of a spiral.
fn pale_strokes(world: World, lens: Lens, boldness: F32, framing: Framing) -> List<Stroke> {
  if lens != :contacts { return [] }
  discs = world.garden.head.discs
  world.garden.grazes.map(graze => {
    stroke_between(discs[graze.older], discs[graze.newer], 0.07 * boldness, dyes.chalk, framing)
  })
}

fn stroke_between(from: Disc, to: Disc, weight: F32, color: Rgb, framing: Framing) -> Stroke {
  // Lines stop thickening once the seeds are this large, so that a close look isn't all ink.
  large_seed = F32(13.0 / framing.pixels_per_unit())
  radius = min(framing.length(F64(min(from.radius, to.radius))), large_seed) * weight
  Stroke { from: framing.place(from.at), to: framing.place(to.at), radius, color }
}

// A contact to draw. `weight` is its width, as a share of the seeds' own.
data Line { contact: Contact, weight: F32, color: Rgb }

// All the spirals' contacts that the lens shows.
fn net(world: World, lens: Lens, boldness: F32) -> List<Line> {
  if lens == :flower { return [] }
  spirals = world.garden.spirals
  spirals.contacts.filter(contact => lens.shows(contact.hand)).map(contact => match lens.hand {
    some(hand) => {
      row = spirals.junctions[contact.outer].rows.of(hand)
      Line { contact, weight: 0.32 * boldness, color: dyes.of_row(hand, row) }
    }
    none => Line { contact, weight: 0.14 * boldness, color: dyes.of_hand(contact.hand) }
  })
}

fn spotlight(world: World, lens: Lens, seed: Size) -> List<Line> {
  Hand.all
    .filter(hand => lens.shows(hand))
    .flat_map(hand => world.garden.spirals.through(seed, hand))
    .map(contact => Line { contact, weight: 0.4, color: dyes.of_hand(contact.hand) })
}

const tour_seconds = 7.0

// Left alone, the page keeps picking a seed near the rim, and traces its spirals from the center.
fn tour(world: World) -> List<Line> {
  if world.pace is :pause | :rewind { return [] }
  visit = (world.time / tour_seconds).floor()
  progress = F32(world.time / tour_seconds - visit)
  seed = world.newest_at(visit * tour_seconds) - visit.to_int_clamped() % 30
  if seed < slow_seeds { return [] }
  spotlight(world, :flower, seed).map(line => {
    height = world.garden.spirals.junctions[line.contact.inner].height / world.span
    arrival = smoothstep(0, 0.04, progress - F32(height) * 0.3)
    Line { ..line, weight: 0.24 * arrival * smoothstep(1, 0.9, progress) }
  })
}

pub fn Stroke.quad(self, pixel_size: F32) -> Quad { Quad.stroke(@from, @to, @radius + pixel_size) }

pub fn Stroke.color_at(self, at: Vec2, pixel_size: F32) -> Rgba {
  along = saturate((at - @from).dot(@to - @from) / (@to - @from).length_squared())
  @color.with_alpha(
    coverage((at - @from.mix(@to, along)).length() - @radius, pixel_size)
      * saturate(@radius * 3 / pixel_size)
  )
}

pub data Glow { at: Vec2, radius: F32, color: Rgb }

pub fn glows(world: World, lens: Lens, framing: Framing) -> List<Glow> {
  var found = List<Glow>()
  for index, disc in world.garden.head.discs {
    paint = lens.paint_at(world.garden, index) else continue
    radius = framing.length(F64(disc.radius) * 2.6)
    (left, right) = dyes.of_paint(paint)
    found.push(Glow { at: framing.place(disc.at), radius, color: left.mix(right, 0.5) })
  }

  found
}

pub fn Glow.color_at(self, at: Vec2) -> Rgba {
  @color.with_alpha(smoothstep(@radius, 0, (at - @at).length()).powi(2) * 0.2)
}
