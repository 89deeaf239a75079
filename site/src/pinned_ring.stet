// A ring that a finger or the keys have put on the head. It's measured in the plot, so it stays
// among the same seeds however the picture zooms or the head grows.
import ./focus { Focus, nearest_seed }
import ./framing { rounded }
import ./garden { Garden }

// `place` is where they pointed. It isn't rounded, since a key's step can be less than a unit.
pub data PinnedRing { place: (F64, F64), radius: F64 }

pub fn PinnedRing.focus_in(self, garden: Garden) -> Focus {
  spec rim = garden.latest().rim
  claim result is :probe(_, ring) and identical(ring, if rim < @radius { rim } else { @radius })

  seed = nearest_seed(garden.head.discs, rounded(@place_in(garden)))
  :probe(seed, if @is_beyond_rim(garden) { garden.latest().rim } else { @radius })
}

// While the head is too small for the ring, its place comes in to the rim with it.
pub fn PinnedRing.place_in(self, garden: Garden) -> (F64, F64) {
  if not @is_beyond_rim(garden) { return @place }
  (x, y) = @place
  share = garden.latest().rim / x.hypot(y)
  (x * share, y * share)
}

fn PinnedRing.is_beyond_rim(self, garden: Garden) -> Bool { garden.latest().rim < @radius }
