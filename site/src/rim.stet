// Finds how far out the contacts are complete. Any farther, a count would miss those that are yet
// to be made.
import ./contacts { allowance }
import ./disc { Disc, Radius, center }
import ./garden { Entry }
import ./head { Head }
import ./packets { Packet, Percent }
import ./room { nearest_room }

// Where the rim is once the head's newest seed has been sown, at this setting and scale. The diary
// has no entry for that seed yet. The rim never moves in.
pub fn next_rim(head: Head, packet: Packet, diary: [Entry], wanted: Percent, scale: F64) -> F64 {
  last_rim = diary[diary.size - 1].rim
  smallest = packet.smallest_after(head.seeds_placed(), scale, wanted)
  rim = max(last_rim, buried_ring(head.discs, smallest) else last_rim)

  // Once the slider has been moved down, the smallest seed may fit holes all through the head. A
  // rim that waited for it would stand still for hundreds of seeds, just as their rows were
  // splitting.
  was_moved_down = diary.any(entry => entry.wanted > wanted)
  if was_moved_down { drawn_along(rim, head.discs[head.discs.size - 1]) } else { rim }
}

// A ring inside which no coming seed can touch another, if none is smaller than this. The last disc
// has to be a seed that has just been sown. It's none if the rim should stay where it is for now.
fn buried_ring(discs: [Disc], smallest: Radius) -> F64? {
  // A larger seed can't reach as deep as a smaller one, so only the smallest needs to be tried.
  newest = discs[discs.size - 1]
  if newest.radius <= smallest { return ring_under(discs, newest) }

  // Trying it takes as long as sowing it, so that's done only about a dozen times in a lap.
  if discs.size % (discs.size.isqrt() / 4 + 1) != 0 { return none }
  ring_under(discs, Disc { at: try nearest_room(discs, smallest, center), radius: smallest })
}

// The ring just inside the lowest seed that a disc as low as this one could touch.
fn ring_under(discs: [Disc], deepest: Disc) -> F64 {
  underside = deepest.height() - F64(deepest.radius + allowance(deepest.radius))
  var lowest = deepest.height()
  for disc in discs {
    height = disc.height()
    if disc.kind == :seed and height + F64(disc.radius) >= underside {
      lowest = min(lowest, height)
    }
  }

  lowest - 1.0
}

// Moves the rim out, if it's more than two of this seed's widths behind it.
fn drawn_along(rim: F64, seed: Disc) -> F64 {
  claim result >= seed.height() - F64(4 * seed.radius)

  least = seed.height() - F64(4 * seed.radius)
  if rim >= least { rim } else { least }
}
