import ./looking { sunflower }

test "the page keeps up with a pointer that rests where it has just put a pebble" {
  set_time_limit(1m)
  var garden = sunflower(300)
  click = Point { x: 3_000_000, y: 0 }
  garden.wedge(click)
  expect garden.head.discs.last()?.at == click

  // The page asks at every frame.
  answers = List.filled_by(600, _ => focus_at(garden, click))
  expect answers.all(focus => focus == :nothing)
}

test "pointing at the newest seed traces it, and leaves the count at the rim" {
  garden = sunflower(100)
  expect focus_at(garden, garden.head.discs[100].at) == :probe(100, garden.latest().rim)
}
