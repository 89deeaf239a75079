import ./head { Head }
import ./helpers/heads { disc_at }

type SeedRadius = Int where 2000 <= it <= 4000

fn grown_from(radii: [SeedRadius]) -> List<Disc> {
  var head = Head(radii.size)
  for radius in radii { expect head.sow(radius) }
  head.discs
}

test "a row splits where two seeds rest on the same side of one" {
  discs = [
    disc_at(-300, -49_600), disc_at(0, -50_000), disc_at(497, -50_055), disc_at(140, -50_480),
  ]
  spirals = Spirals(discs)
  expect spirals.counts_at(49_900.0) == Pair { clockwise: 1 }
  expect spirals.counts_at(50_020.0) == Pair { clockwise: 2 }
  expect spirals.junctions[1].gain(:clockwise) == 1
  expect spirals.junctions.map(junction => junction.rows.clockwise) == [0, 0, 0, 3]
  expect spirals.through(0, :clockwise).map(contact => contact.outer) == [1, 2, 3]
  expect spirals.through(3, :clockwise).map(contact => contact.outer) == [3, 1]
}

test "a count changes only at the splits and merges, and by just their gain" (
  radii: List<SeedRadius>,
  hand: Hand,
) {
  spirals = Spirals(grown_from(radii))
  for edge in spirals.junctions {
    inside = spirals.junctions.filter(junction => junction.height <= edge.height)
    expect spirals.counts_at(edge.height).of(hand) == inside.sum(junction => junction.gain(hand))
  }
}

test "taking discs back leaves no trace of them" (radii: List<SeedRadius>) {
  discs = grown_from(radii)
  var spirals = Spirals(discs)
  for kept in reverse discs.size / 2..discs.size { spirals.drop_last(discs[..kept + 1]) }
  expect spirals == Spirals(discs[..discs.size / 2])
}

// Small seeds in the holes among large ones, where a seed is often older than one that's below it.
fn filled_in(small: Int) -> List<Disc> {
  var head = Head(150)
  for number in 0..150 {
    expect head.sow(if number < 25 { 9000 + number * 200 } else { small })
  }

  head.discs
}

// The seeds that can be reached from this one by going outward, found the slow way.
fn descendants(contacts: [Contact], seed: Size) -> Set<Size> {
  var reached = Set.of([seed])
  loop {
    next = contacts.first_where(
      contact => reached.has(contact.inner) and not reached.has(contact.outer)
    ) else return reached
    reached.add(next.outer)
  }
}

test "a traced spiral runs in to its start, and out to the end of every branch" {
  set_time_limit(2m)
  discs = filled_in(each(1500, 2500, 14_000))
  (spirals, hand) = (Spirals(discs), each(Hand.clockwise, Hand.counterclockwise))
  contacts = spirals.contacts.filter(contact => contact.hand == hand)
  for seed in 1..discs.size {
    (traced, beyond) = (spirals.through(seed, hand), descendants(contacts, seed))
    outward = contacts.filter(contact => beyond.has(contact.inner))
    expect outward.all(contact => traced.has(contact))
    expect traced.all(contact => contacts.has(contact))

    var start = seed, steps = 0
    while traced.first_where(contact => contact.outer == start) is some(step) {
      (start, steps) = (step.inner, steps + 1)
    }

    expect not contacts.any(contact => contact.outer == start)
    expect traced.size == steps + outward.size
  }
}

test "a spiral is traced through seeds that are level with each other" {
  spirals = Spirals([disc_at(0, -62_069), disc_at(250, -62_502), disc_at(750, -62_498)])
  expect spirals.junctions[1].height == spirals.junctions[2].height
  expect spirals.through(0, :clockwise).map(contact => contact.outer) == [1, 2]
  expect spirals.through(2, :clockwise).map(contact => contact.inner) == [1, 0]
}
