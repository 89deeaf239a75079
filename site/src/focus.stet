// What the pointer is asking about.
import ./disc { Disc, Point, center, distance, fits }
import ./garden { Garden }

// Among the seeds, the pointer picks one to trace and a ring to count on. Beyond them, it offers a
// pebble. A pinned ring has no seed while the head is empty.
pub type Focus = nothing | probe(seed: Size?, ring: F64) | offer(pebble: Disc)

pub fn focus_at(garden: Garden, point: Point) -> Focus {
  // The search for a pebble's place grows very slow as its goal nears the middle of a disc, since
  // all the places around that disc are then about equally near.
  claim if result is :offer(_) { fits(garden.head.discs, point, 0) }

  discs = garden.head.discs
  (height, rim) = (distance(point, center), garden.latest().rim)
  if nearest_seed(discs, point) is some(seed) and (height < rim or discs[seed].blocks(point, 0)) {
    // A ring beyond the rim would miss the contacts that are yet to be made.
    return :probe(seed, min(height, rim))
  }

  if not fits(discs, point, 0) { return :nothing }
  :offer(garden.next_pebble(point) else return :nothing)
}

pub fn nearest_seed(discs: [Disc], point: Point) -> Size? {
  var nearest: Size? = none, least_gap = F64.infinity()
  for index, disc in discs {
    gap = distance(disc.at, point) - F64(disc.radius)
    if disc.kind == :seed and gap < least_gap { (nearest, least_gap) = (index, gap) }
  }

  nearest
}

// The radius of the ring that the spirals are counted on.
pub fn Focus.ring_in(self, garden: Garden) -> F64 {
  if self is :probe(_, ring) { ring } else { garden.latest().rim }
}
