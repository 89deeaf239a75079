// Numbers the spirals where they cross the ring, so that anyone can check the count.
import math { tau }
import ./contacts { Contact, Hand }
import ./framing { Framing }
import ./garden { Garden }

// x and y are on the stage.
pub data Label { key number: Int, x: F64, y: F64 }

// A number takes up this many pixels, with its dark outline.
const digit_width = 5.7
const outline = 2.0
const label_height = 12.2

pub fn digits_width(number: Int) -> F64 { F64("{number}".size) * digit_width }

// How far apart the middles of two numbers have to be, if they're side by side.
fn width_between(a: Int, b: Int) -> F64 {
  (digits_width(a) + digits_width(b)) / 2.0 + 2.0 * outline
}

fn Label.is_clear_of(self, other: Label) -> Bool {
  (@x - other.x).abs() >= width_between(@number, other.number)
    or (@y - other.y).abs() >= label_height
}

// The numbers run clockwise from the top. Where they'd crowd, they make room along the ring. If
// there's none to be made, some are skipped, but never the last.
pub fn labels(garden: Garden, ring: F64, hand: Hand, framing: Framing) -> List<Label> {
  spec count = garden.spirals.crossing(ring, hand).size
  claim every later in 0..result.size {
    every earlier in 0..later { result[earlier].is_clear_of(result[later]) }
  }

  claim if count == 0 { result.is_empty() } else { result.last()?.number == count }

  var angles =
    garden.spirals.crossing(ring, hand).map(contact => crossing_angle(garden, contact, ring))
  angles.sort_with((a, b) => a < b)
  if angles.is_empty() { return [] }

  (x, y) = framing.on_stage(0.0, 0.0)
  dial = Dial { x, y, radius: F64(framing.length(ring)) * framing.pixels_per_unit() }
  for stride in [1, 2, 5, 10] {
    if dial.spread(numbers_by(stride, angles.size), angles) is some(found) and are_clear(found) {
      return found
    }
  }

  [dial.label(angles.size, angles[angles.size - 1])]
}

// The last number takes the place of the step before it.
fn numbers_by(stride: Int, last: Int) -> List<Int> {
  List.filled_by(max(last / stride - 1, 0), k => (k + 1) * stride) + [last]
}

fn are_clear(found: [Label]) -> Bool {
  for later, label in found {
    if not found[..later].all(earlier => earlier.is_clear_of(label)) { return false }
  }

  true
}

// The ring, as it lies on the stage. Its angles go clockwise from the top.
data Dial { x: F64, y: F64, radius: F64 }

fn Dial.label(self, number: Int, angle: F64) -> Label {
  Label { number, x: @x + @radius * angle.sin(), y: @y - @radius * angle.cos() }
}

// A number may move by this many pixels at most, and by this share of the mean gap between rows.
// Any farther, it could be taken for the next row's.
const longest_shift = 16.0
const longest_share = 0.75

const most_rounds = 200

// Each push goes this many pixels farther than it has to, so that the pushing comes to an end.
const overshoot = 0.6

// Starts each number on its row, and has neighbors that are too close push each other apart. It's
// none if one is pushed too far, or if they don't come to rest.
fn Dial.spread(self, numbers: [Int], rows: [F64]) -> List<Label>? {
  leeway = min(longest_shift / @radius, longest_share * tau / F64(rows.size))
  var angles = numbers.map(number => rows[number - 1])
  for _ in 0..most_rounds {
    var is_at_rest = true
    for index, number in numbers {
      next = (index + 1) % numbers.size
      gap = angles[next] - angles[index] + if next == 0 { tau } else { 0.0 }
      width = width_between(number, numbers[next])
      lack = @angle_to_clear(width, angles[index] + gap / 2.0) - gap
      if lack <= 0.0 { continue }
      push = (lack + overshoot / @radius) / 2.0
      angles[index] -= push
      angles[next] += push
      is_at_rest = false
    }

    for index, number in numbers {
      if (angles[index] - rows[number - 1]).abs() > leeway { return none }
    }

    if is_at_rest {
      return List.filled_by(numbers.size, k => @label(numbers[k], angles[k]))
    }
  }

  none
}

// The angle between two numbers that just clear each other, on either side of `middle`. They stand
// side by side at the top of the ring, and one above the other at its sides.
fn Dial.angle_to_clear(self, width: F64, middle: F64) -> F64 {
  chord = min(width / middle.cos().abs(), label_height / middle.sin().abs())
  2.0 * min(chord / (2.0 * @radius), 1.0).asin()
}

// The angle at which the line between a contact's seeds meets the ring.
fn crossing_angle(garden: Garden, contact: Contact, ring: F64) -> F64 {
  (inner, outer) = (garden.head.discs[contact.inner].at, garden.head.discs[contact.outer].at)
  (x, y, dx, dy) = (F64(inner.x), F64(inner.y), F64(outer.x - inner.x), F64(outer.y - inner.y))
  (a, b, c) = (dx * dx + dy * dy, x * dx + y * dy, x * x + y * y - ring * ring)
  along = (max(b * b - a * c, 0.0).sqrt() - b) / a
  (x + dx * along).atan2(-(y + dy * along)).floor_mod(tau)
}
