// Grows heads and measures them, for the tests of the rules. Nothing here opens a page.
import ../contacts { touches }
import ../disc { Disc, Kind, Point, Radius, distance }
import ../garden { Garden }
import ../packets { Packet, Percent }

pub fn disc_at(x: Int, y: Int, radius: Radius = 250, kind: Kind = :seed) -> Disc {
  Disc { at: Point { x, y }, radius, kind }
}

pub fn gap_between(a: Disc, b: Disc) -> F64 { distance(a.at, b.at) - F64(a.radius + b.radius) }

pub fn grow(edit garden: Garden, seeds: Int, size: Percent = 100) {
  for _ in 0..seeds { garden.sow(size) }
}

pub fn grown(packet: Packet, seeds: Int) -> Garden {
  var garden = Garden(packet)
  grow(edit garden, seeds)
  garden
}

pub fn sunflower(seeds: Int) -> Garden { grown(:sunflower, seeds) }

// The seeds that are in no notch. One that reaches the very center needs nothing else to rest on.
pub fn out_of_notches(garden: Garden) -> List<Int> {
  discs = garden.head.discs
  var found = List<Int>()
  for index, seed in discs {
    if seed.kind != :seed or touches(discs[0], seed) { continue }
    if discs[..index].count(earlier => touches(earlier, seed)) < 2 { found.push(index) }
  }

  found
}
