import ./contacts { touches }
import ./disc { center }
import ./findings { plateaus, steady_turn }

fn grow(edit garden: Garden, seeds: Int, size: Percent = 100) {
  for _ in 0..seeds { garden.sow(size) }
}

fn grown(packet: Packet, seeds: Int) -> Garden {
  var garden = Garden(packet)
  grow(edit garden, seeds)
  garden
}

fn story(garden: Garden) -> Text {
  plateaus(garden.diary)
    .map(run => "{run.counts.clockwise}/{run.counts.counterclockwise}")
    .join(" ")
}

test "a sunflower finds the Fibonacci numbers and the golden angle by itself" {
  set_time_limit(120s)
  garden = grown(:sunflower, 1600)
  expect story(garden) == "3/2 3/5 8/5 8/13 21/13 21/34 55/34 55/89"
  expect steady_turn(garden.head.discs).map(turn => turn.to_fixed(1)) == "137.5"
}

test "other first seeds lead to other counts, famous or not" {
  set_time_limit(120s)
  expect story(grown(:five_alike, 600)).ends_with("16/10 16/26 42/26")
  expect story(grown(:seven_alike, 600)).ends_with("18/29 47/29")
  expect story(grown(:eight_alike, 600)).ends_with("19/12 19/31 50/31")
}

test "shrinking the seeds splits rows, and swelling them merges rows" {
  set_time_limit(120s)
  start = grown(:sunflower, 800)
  var shrunk = copy start, swollen = copy start
  grow(edit shrunk, 250, size: 60)
  grow(edit swollen, 200, size: 200)
  expect story(shrunk).ends_with("21/34 55/34 55/89")
  expect story(swollen).ends_with("21/34 55/34 21/34")
}

test "later seeds don't alter a count that was taken at the rim" {
  var garden = grown(:sunflower, 150)
  grow(edit garden, 150, size: each(60, 100, 200))
  for entry in garden.diary { expect garden.spirals.counts_at(entry.rim) == entry.counts }
}

test "a pebble upsets the counts, and taking it back restores them" {
  var garden = grown(:sunflower, 120)
  garden.wedge(center)
  grow(edit garden, 180)
  expect story(garden).contains("21/13 18/12 19/11")

  for _ in 0..181 { garden.take_back() }
  grow(edit garden, 180)
  expect garden == grown(:sunflower, 300)
}

test "seeds and pebbles go where they were shown" {
  var garden = grown(:wild, 30)
  seed = garden.next_seed(150)
  garden.sow(150)
  expect garden.head.discs.last() == seed

  pebble = garden.next_pebble(Point { x: 9000, y: -500 })
  garden.wedge(Point { x: 9000, y: -500 })
  expect garden.head.discs.last() == pebble
}

test "there are only forty pebbles" {
  var garden = Garden(:sunflower)
  for _ in 0..45 { garden.wedge(center) }
  expect garden.head.discs.count(disc => disc.kind == :pebble) == 40
  expect garden.next_pebble(center) is none
}

test "every packet fits the plot at any size, and each seed lies in a notch" {
  set_time_limit(5m)
  packet = Packet.all[each(0..Packet.all.size)]
  var garden = Garden(packet)
  grow(edit garden, packet.count, size: each(40, 200))
  expect garden.head.seeds_left == 0

  discs = garden.head.discs
  for index in 2..discs.size {
    expect discs[..index].count(disc => touches(disc, discs[index])) >= 2
  }
}
