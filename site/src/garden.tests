import ./contacts { Hand, touches }
import ./disc { center }
import ./findings { plateaus, steady_turn }
import ./helpers/heads { gap_between, grow, grown, out_of_notches }

fn story(garden: Garden) -> Text {
  plateaus(garden.diary)
    .map(run => "{run.counts.clockwise}/{run.counts.counterclockwise}")
    .join(" ")
}

test "a sunflower finds the Fibonacci numbers and the golden angle by itself" {
  set_time_limit(120s)
  garden = grown(:sunflower, 1600)
  expect story(garden) == "3/2 3/5 8/5 8/13 21/13 21/34 55/34 55/89"
  expect steady_turn(garden.head.discs).map(turn => turn.to_fixed(1)) == "137.5"
}

test "other first seeds lead to other counts, famous or not" {
  set_time_limit(120s)
  expect story(grown(:five_alike, 600)).ends_with("16/10 16/26 42/26")
  expect story(grown(:seven_alike, 600)).ends_with("18/29 47/29")
  expect story(grown(:eight_alike, 600)).ends_with("19/12 19/31 50/31")
}

test "shrinking the seeds splits rows, and swelling them merges rows" {
  set_time_limit(120s)
  start = grown(:sunflower, 800)
  var shrunk = copy start, swollen = copy start
  grow(edit shrunk, 250, size: 60)
  grow(edit swollen, 200, size: 200)
  expect story(shrunk).ends_with("21/34 55/34 55/89")
  expect story(swollen).ends_with("21/34 55/34 21/34")
}

type Handful = Int where 1 <= it <= 30
type Step = sow(Handful) | sow_sized(Percent) | wedge | take_back(Handful)
type Steps = List<Step> where it.size <= 6

test "a head that would be discarded unasked can be grown again exactly" (
  packet: Packet,
  steps: Steps,
) {
  set_time_limit(5m)
  var garden = Garden(packet)
  for step in steps {
    match step {
      :sow(seeds) => grow(edit garden, seeds)
      :sow_sized(size) => garden.sow(size)
      :wedge => garden.wedge(center)
      :take_back(discs) => for _ in 0..discs { garden.take_back() }
    }

    expect garden.is_experiment() == (garden != grown(packet, garden.head.seeds_placed()))
  }
}

test "a pebble upsets the counts, and taking it back restores them" {
  var garden = grown(:sunflower, 120)
  garden.wedge(center)
  grow(edit garden, 180)
  expect story(garden).contains("21/13 18/12 19/11")

  for _ in 0..181 { garden.take_back() }
  grow(edit garden, 180)
  expect garden == grown(:sunflower, 300)
}

test "lifting a buried pebble gives the head that would have grown without it" {
  set_time_limit(2m)
  packet = Packet.all[each(0..Packet.all.size)]
  var garden = grown(packet, each(0, 40))
  garden.wedge(center)
  grow(edit garden, 120 - garden.head.seeds_placed())
  expect garden.without_newest_pebble() == grown(packet, 120)
}

fn seed_radii(garden: Garden) -> List<Radius> {
  garden.head.discs.filter(disc => disc.kind == :seed).map(disc => disc.radius)
}

test "seeds that are sown again keep their sizes, even while those are easing to a new one" {
  var garden = grown(:wild, 20)
  garden.wedge(center)
  grow(edit garden, 5, size: 200)
  garden.wedge(center)
  for size in [200, 40, 130] { grow(edit garden, 15, size: size) }

  lifted = garden.without_newest_pebble()
  expect seed_radii(lifted) == seed_radii(garden) and out_of_notches(lifted) == []
  expect lifted.head.discs.filter(disc => disc.kind == :pebble) == [garden.head.discs[21]]
}

test "the fullest head has room for all its seeds when a pebble is lifted" {
  set_time_limit(5m)
  var garden = Garden(:sunflower)
  grow(edit garden, 1500, size: 200)
  for _ in 0..40 { garden.wedge(center) }
  grow(edit garden, 100, size: 200)
  expect seed_radii(garden.without_newest_pebble()) == seed_radii(garden)
  expect garden.head.seeds_left == 0
}

test "seeds and pebbles go where they were shown" {
  var garden = grown(:wild, 30)
  seed = garden.next_seed(150)
  garden.sow(150)
  expect garden.head.discs.last() == seed

  pebble = garden.next_pebble(Point { x: 9000, y: -500 })
  garden.wedge(Point { x: 9000, y: -500 })
  expect garden.head.discs.last() == pebble
}

test "there are only forty pebbles" {
  var garden = Garden(:sunflower)
  for _ in 0..45 { garden.wedge(center) }
  expect garden.head.discs.count(disc => disc.kind == :pebble) == 40
  expect garden.next_pebble(center) is none
}

test "every packet fits the plot at any size, and each seed lies in a notch" {
  set_time_limit(5m)
  packet = Packet.all[each(0..Packet.all.size)]
  var garden = Garden(packet)
  grow(edit garden, packet.count, size: each(40, 200))
  expect garden.head.seeds_left == 0

  discs = garden.head.discs
  for index in 2..discs.size {
    expect discs[..index].count(disc => touches(disc, discs[index])) >= 2
  }
}

test "a pea isn't left balanced on top of another" {
  var garden = grown(:peas, 30)
  grow(edit garden, 17, size: 99)
  discs = garden.head.discs
  expect discs[..47].count(disc => touches(disc, discs[47])) == 2
}

test "a balanced pea rolls into the lower of the notches on its two sides" {
  var garden = grown(:peas, 30)
  grow(edit garden, 17, size: 99)

  // The notch on its other side is at 13,981.2.
  expect garden.head.discs[47].height().to_fixed(1) == "13980.6"
}

// Equal seeds line up exactly, so these are the ones that rounding can balance.
test "each pea lies in a notch, wherever the slider is moved" {
  set_time_limit(5m)
  start = grown(:peas, each(0, 1, 30))
  for size in 40..=200 {
    var garden = copy start
    grow(edit garden, 60, size: size)
    expect out_of_notches(garden) == []
  }
}

data Link { low: F64, high: F64, hand: Hand }

// The contacts as a ruler and a protractor find them. The claims' own account of a contact uses the
// same whole-number formulas as the code, so this checks that those mean what they should.
fn measured_links(discs: [Disc]) -> List<Link> {
  var links = List<Link>()
  for index, seed in discs {
    if seed.kind != :seed { continue }
    hair = F64(seed.radius).sqrt() / 2.0 + 2.0
    var sides = discs[1..index].filter(disc => gap_between(disc, seed) <= hair.floor())
    sides.sort_with((a, b) => sine_from_outward(seed, a) < sine_from_outward(seed, b))
    while sides.size > 2 { _ = sides.remove(1) }
    for side in sides {
      if side.kind != :seed { continue }
      (inner, outer) = if side.height() <= seed.height() { (side, seed) } else { (seed, side) }

      // With y running down, a bearing grows clockwise.
      hand: Hand = if (outer.bearing() - inner.bearing()).sin() > 0.0 {
        :clockwise
      } else {
        :counterclockwise
      }

      links.push(Link { low: inner.height(), high: outer.height(), hand })
    }
  }

  links
}

fn sine_from_outward(seed: Disc, side: Disc) -> F64 {
  (F64(side.at.y - seed.at.y).atan2(F64(side.at.x - seed.at.x)) - seed.bearing()).sin()
}

test "the counts on every ring of a much disturbed head are those that a ruler finds" {
  set_time_limit(2m)
  var garden = grown(each(Packet.wild, Packet.sunflower), 20)
  grow(edit garden, 60, size: 200)
  for _ in 0..3 { garden.wedge(center) }
  grow(edit garden, 220, size: 200)
  for _ in 0..20 { garden.take_back() }
  grow(edit garden, 250, size: 40)
  expect garden.spirals.contacts.any(contact => contact.inner > contact.outer)

  links = measured_links(garden.head.discs)
  for disc in garden.head.discs {
    ring = disc.height()
    for hand in Hand.all {
      expect garden.counts_at(ring).of(hand)
        == links.count(link => link.hand == hand and link.low <= ring < link.high)
    }
  }
}
