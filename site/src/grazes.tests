import ./disc { Kind }
import ./helpers/heads { disc_at, grown, sunflower }
import ./spirals { Pair }

// The last of these touches the other three, and the first is the middle one.
fn grazes_among(middle: Kind, side: Kind, last: Kind) -> List<Graze> {
  discs = [
    disc_at(0, -4900, kind: middle),
    disc_at(-480, -5260, kind: side),
    disc_at(480, -5260),
    disc_at(0, -5400, kind: last),
  ]

  var found = List<Graze>()
  for count in 1..=discs.size { add_last(edit found, discs[..count]) }
  found
}

test "a seed that touches three grazes the middle one, even if it rests on a pebble" {
  expect grazes_among(:seed, each(Kind.seed, Kind.pebble), :seed) == [Graze { older: 0, newer: 3 }]
}

test "no graze runs to a pebble" {
  expect grazes_among(:pebble, :seed, :seed) == []
  expect grazes_among(:seed, :seed, :pebble) == []
}

test "the honeycomb's third set of rows is found, and isn't counted" {
  set_time_limit(2m)
  (seeds, contacts, grazes, clockwise, counterclockwise) =
    each((300, 597, 238, 28, 30), (800, 1597, 700, 48, 50))
  garden = grown(:peas, seeds)
  expect (garden.spirals.contacts.size, garden.grazes.size) == (contacts, grazes)
  expect garden.latest().counts == Pair { clockwise, counterclockwise }
}

test "a sunflower's one graze goes when its newer seed is taken back" {
  var garden = sunflower(300)
  expect garden.latest().counts == Pair { clockwise: 21, counterclockwise: 34 }
  for _ in 201..=300 {
    expect garden.grazes == [Graze { older: 167, newer: 201 }]
    garden.take_back()
  }

  expect garden.head.seeds_placed() == 200 and garden.grazes == []
}
