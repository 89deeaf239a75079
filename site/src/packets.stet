// The packets on the shelf. They differ only in the sizes and number of their seeds.
import shading
import ./disc { Radius, largest_radius }

// The first `alike` seeds of a packet are all of one size.
pub table Packet | label: Str    | count: Size | alike: Int | about: Str {
  sunflower      | "Sunflower"   | 1600        | 1          | "Each seed is a little larger than the last."
  five_alike     | "Five alike"  | 1400        | 5          | "A sunflower whose first five seeds are one size."
  seven_alike    | "Seven alike" | 1500        | 7          | "A sunflower whose first seven seeds are one size."
  eight_alike    | "Eight alike" | 1600        | 8          | "A sunflower whose first eight seeds are one size."
  wild           | "Wild mix"    | 1200        | 1          | "Each seed is up to a tenth too large or too small."
  peas           | "Peas"        | 800         | 800        | "Every seed is the same size."
}

// Reads a number of seeds that the packet has. It may have a comma, as the page's own numbers do.
pub fn Packet.read_seeds(self, typed: Str) -> Size? {
  claim if result is some(seeds) { seeds <= @count }

  text = typed.trim()
  seeds = try text.replace(",", "").to_int()
  if text.has(',') and text != seeds.with_commas() { return none }
  if 0 <= seeds <= @count { seeds } else { none }
}

pub const smallest_size = 40
pub const largest_size = 200

// A percentage of the size that a seed has in its packet.
pub type Percent = Int where smallest_size <= it <= largest_size

// The first seed is equally low all around the tip, and the search has to try that whole circle. So
// a packet starts small.
const pea_radius = 2000.0

// The radius of the seed that follows `placed` others, at this scale.
pub fn Packet.radius(self, placed: Int, scale: F64) -> Radius {
  number = F64(max(placed + 1, @alike))
  natural = match self {
    :peas => pea_radius
    :wild => growth(number) * (0.9 + 0.2 * F64(shading.random(placed)))
    else => growth(number)
  }

  (natural * scale).to_int_clamped(1, largest_radius)
}

// The scale of the seed that follows `placed` others, if the last had this one. A lap of the rim
// takes about three times the square root of the seeds placed. So the size can change by about half
// in a lap, however large the head is.
pub fn eased(scale: F64, placed: Int, wanted: Percent) -> F64 {
  step = 1.0 + 0.15 / F64(placed + 1).sqrt()
  (F64(wanted) / 100.0).clamp(scale / step, scale * step)
}

// The radius of the smallest seed that's still to come, if the wanted size stays as it is.
pub fn Packet.smallest_after(self, placed: Int, last_scale: F64, wanted: Percent) -> Radius {
  var smallest: Radius = largest_radius, scale = last_scale
  for earlier in placed..@count {
    scale = eased(scale, earlier, wanted)
    smallest = min(smallest, @radius(earlier, scale))
  }

  smallest
}

// Seeds grow quickly at first, and then as the square root of their number. The head outgrows them
// only slowly, which gives each set of rows time to settle before it has to split.
fn growth(number: F64) -> F64 { 8200.0 * number.sqrt() * number / (number + 40.0) }
