import ./disc { center }

test "a change is a pebble or a new setting, and is placed by the seeds before it" {
  var garden = Garden(:sunflower)
  expect last_change(garden) == "left alone"

  garden.wedge(center)
  garden.sow(100)
  expect last_change(garden) == "pebble after 0"

  // The seeds on the two sides of a pebble have the same setting, so only the pebble is a change.
  for size in [100, 40, 40] { garden.sow(size) }
  expect last_change(garden) == "40% after 2"
  garden.wedge(center)
  garden.sow(40)
  expect last_change(garden) == "pebble after 4"

  garden.sow(100)
  expect last_change(garden) == "100% after 5"
  expect changes_in(garden).map(change => change.after) == [0, 2, 4, 5]
}

test "the first seed is a change unless it's sown at 100%" {
  var garden = Garden(:sunflower)
  garden.sow(40)
  expect last_change(garden) == "40% after 0"
}
