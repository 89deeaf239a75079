import ./contacts { Hand, touches }
import ./disc { Point }
import ./garden { Garden }
import ./helpers/heads { grow, grown }
import ./lens { Lens }
import ./spirals { Pair }

// The seeds that came to rest inside the rim, or against a seed that was inside it. Each could
// alter a count or a painted seed that a class has already seen.
fn latecomers(garden: Garden) -> List<Int> {
  discs = garden.head.discs
  var found = List<Int>()
  for index, seed in discs {
    if seed.kind != :seed { continue }
    rim = garden.diary[index - 1].rim
    touched = discs[..index].filter(disc => disc.kind == :seed and touches(disc, seed))
    if seed.height() <= rim or touched.any(disc => disc.height() <= rim) { found.push(index) }
  }

  found
}

fn altered_counts(garden: Garden) -> Int {
  garden.diary.count(entry => garden.spirals.counts_at(entry.rim) != entry.counts)
}

// The most seed's widths by which the rim has trailed the seed that had just been sown.
fn greatest_lag(garden: Garden) -> F64 {
  var greatest = 0.0
  for index, disc in garden.head.discs {
    if disc.kind != :seed { continue }
    greatest = max(greatest, (disc.height() - garden.diary[index].rim) / F64(2 * disc.radius))
  }

  greatest
}

test "left alone, the rim keeps up with each packet's seeds, and none reaches inside it" {
  set_time_limit(5m)
  packet = Packet.all[each(0..Packet.all.size)]
  garden = grown(packet, packet.count)
  expect altered_counts(garden) == 0
  expect latecomers(garden) == []
  expect greatest_lag(garden) < 1.25
}

test "the rim allows for seeds that are still shrinking" {
  set_time_limit(2m)
  var garden = Garden(Packet.all[each(0..Packet.all.size)])
  grow(edit garden, 150, size: each(40, 60, 80))
  expect altered_counts(garden) == 0
  expect latecomers(garden) == []
}

test "later seeds don't alter a count that was taken at the rim" {
  var garden = grown(:sunflower, 150)
  grow(edit garden, 150, size: each(60, 100, 200))
  for entry in garden.diary { expect garden.spirals.counts_at(entry.rim) == entry.counts }
}

test "the counts and the paint keep up with seeds that shrink from the largest size" {
  set_time_limit(2m)
  var garden = grown(:sunflower, 300)
  grow(edit garden, 300, size: 200)
  expect garden.latest().counts == Pair { clockwise: 21, counterclockwise: 34 }

  grow(edit garden, 200, size: 40)
  expect Hand.all.all(hand => garden.latest().counts.of(hand) > 34)
  expect List.filled_by(200, k => Lens.flower.paint_at(garden, 601 + k)).has(:split)

  // None is small enough for a hole yet, so this shows that the rim hasn't gone too far.
  expect latecomers(garden) == []
}

type Handful = Int where 1 <= it <= 30
type Tenths = Int where -12 <= it <= 12
type Move = sow(Handful) | swell(Handful) | wedge(Tenths, Tenths) | take_back(Handful)
type Moves = List<Move> where it.size <= 12

test "no seed reaches inside the rim, unless the slider is moved down" (
  packet: Packet,
  first_size: Percent,
  moves: Moves,
) {
  set_time_limit(5m)
  var garden = Garden(packet), size = first_size
  for move in moves {
    edge = garden.latest().edge.to_int_clamped()
    match move {
      :sow(seeds) => grow(edit garden, seeds, size: size)
      :swell(more) => size = min(size + more * 5, 200)
      :wedge(x, y) => garden.wedge(Point { x: edge * x / 10, y: edge * y / 10 })
      :take_back(discs) => for _ in 0..discs { garden.take_back() }
    }
  }

  grow(edit garden, 30, size: size)
  expect latecomers(garden) == []
}

type Spell = Int where 40 <= it <= 120

test "the rim stays within two widths of each seed, however far the slider is moved down" (
  packet: Packet,
  sizes: (Percent, Percent),
  spells: (Spell, Spell),
) {
  set_time_limit(5m)
  var garden = Garden(packet)
  grow(edit garden, spells.0, size: max(sizes.0, sizes.1))
  grow(edit garden, spells.1, size: min(sizes.0, sizes.1))
  expect greatest_lag(garden) < 2.001
}

test "seeds that shrink into old holes are counted, though they're inside the rim" {
  set_time_limit(2m)
  var garden = Garden(:peas)
  grow(edit garden, 40, size: 200)
  ring = garden.latest().rim
  before = garden.spirals.counts_at(ring)
  grow(edit garden, 200, size: 40)
  expect latecomers(garden) != []
  expect garden.spirals.counts_at(ring) != before
  expect garden.diary[40].counts == before
}
