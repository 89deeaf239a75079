// What the pointer is asking about.
import ./disc { Disc, Point, center, distance, fits }
import ./framing { rounded }
import ./garden { Garden }

// Among the seeds, the pointer picks one to trace and a ring to count on. Beyond them, it offers a
// pebble. A ring that was left has no seed while the head is empty.
pub type Focus = nothing | probe(seed: Size?, ring: F64) | offer(pebble: Disc)

pub fn focus_at(garden: Garden, point: Point) -> Focus {
  // The search for a pebble's place grows very slow as its goal nears the middle of a disc, since
  // all the places around that disc are then about equally near.
  claim if result is :offer(_) { fits(garden.head.discs, point, 0) }

  discs = garden.head.discs
  (height, rim) = (distance(point, center), garden.latest().rim)
  if nearest_seed(discs, point) is some(seed) and (height < rim or discs[seed].blocks(point, 0)) {
    // A ring beyond the rim would miss the contacts that are yet to be made.
    return :probe(seed, min(height, rim))
  }

  if not fits(discs, point, 0) { return :nothing }
  :offer(garden.next_pebble(point) else return :nothing)
}

// A ring that a finger or the keys left, by pointing at this place. It's measured in the plot, so
// the zoom has no say in it. The place isn't rounded, since a key's step can be less than a unit.
pub data LeftRing { place: (F64, F64), radius: F64 }

pub fn LeftRing.focus_in(self, garden: Garden) -> Focus {
  spec rim = garden.latest().rim
  claim result is :probe(_, ring) and identical(ring, if rim < @radius { rim } else { @radius })

  seed = nearest_seed(garden.head.discs, rounded(@place_in(garden)))
  :probe(seed, if @is_beyond_rim(garden) { garden.latest().rim } else { @radius })
}

// While the head is too small for the ring, its place comes in to the rim with it.
pub fn LeftRing.place_in(self, garden: Garden) -> (F64, F64) {
  if not @is_beyond_rim(garden) { return @place }
  (x, y) = @place
  share = garden.latest().rim / x.hypot(y)
  (x * share, y * share)
}

fn LeftRing.is_beyond_rim(self, garden: Garden) -> Bool { garden.latest().rim < @radius }

fn nearest_seed(discs: [Disc], point: Point) -> Size? {
  var nearest: Size? = none, least_gap = F64.infinity()
  for index, disc in discs {
    gap = distance(disc.at, point) - F64(disc.radius)
    if disc.kind == :seed and gap < least_gap { (nearest, least_gap) = (index, gap) }
  }

  nearest
}

// The radius of the ring that the spirals are counted on.
pub fn Focus.ring_in(self, garden: Garden) -> F64 {
  if self is :probe(_, ring) { ring } else { garden.latest().rim }
}
