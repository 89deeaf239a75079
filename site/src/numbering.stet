// Numbers the spirals where they cross the ring, so that anyone can check the count.
import math { tau }
import ./contacts { Contact, Hand }
import ./framing { Framing }
import ./garden { Garden }

// x and y are on the stage.
pub data Label { key number: Int, x: F64, y: F64 }

const label_width = 15.0

// A number takes up this many pixels, with its dark outline.
const digit_width = 6.2
const outline = 2.0
const label_height = 12.2

fn Label.digits_width(self) -> F64 { F64("{@number}".size) * digit_width }

// How far apart their middles have to be, if they're side by side.
fn Label.width_with(self, other: Label) -> F64 {
  (@digits_width() + other.digits_width()) / 2.0 + 2.0 * outline
}

fn Label.is_clear_of(self, other: Label) -> Bool {
  (@x - other.x).abs() >= @width_with(other) or (@y - other.y).abs() >= label_height
}

// The numbers run clockwise from the top. Where they'd crowd, some are skipped, but never the last.
pub fn labels(garden: Garden, ring: F64, hand: Hand, framing: Framing) -> List<Label> {
  spec count = garden.spirals.crossing(ring, hand).size
  claim every later in 0..result.size {
    every earlier in 0..later { result[earlier].is_clear_of(result[later]) }
  }

  claim if count == 0 { result.is_empty() } else { result.last()?.number == count }

  var places =
    garden.spirals.crossing(ring, hand).map(contact => crossing_point(garden, contact, ring))
  places.sort_with((a, b) => clock_angle(a) < clock_angle(b))

  room = tau * F64(framing.length(ring)) * framing.pixels_per_unit() / F64(max(places.size, 1))
  stride = [1, 2, 5, 10].first_where(stride => F64(stride) * room >= label_width) else places.size
  var found = List<Label>()
  for index, place in places {
    number = index + 1
    (x, y) = framing.on_stage(place.0, place.1)
    if number == places.size or (number % stride == 0 and number + stride <= places.size) {
      found.push(Label { number, x, y })
    }
  }

  found
}

fn clock_angle(place: (F64, F64)) -> F64 { place.0.atan2(-place.1).floor_mod(tau) }

fn crossing_point(garden: Garden, contact: Contact, ring: F64) -> (F64, F64) {
  (inner, outer) = (garden.head.discs[contact.inner], garden.head.discs[contact.outer])
  along = (ring - inner.height()) / (outer.height() - inner.height())
  x = F64(inner.at.x) + F64(outer.at.x - inner.at.x) * along
  y = F64(inner.at.y) + F64(outer.at.y - inner.at.y) * along
  (x, y)
}
