import ./disc { center }
import ./looking { sunflower }
import ./spirals { Pair }

test "a line has corners only where its count changes" {
  diary = List.filled(4, Entry {}) + List.filled(13, Entry { counts: Pair { clockwise: 9 } })
  axes = Axes.fitting(diary, 64)
  expect axes.line(diary, :clockwise) == "0.0,130.0 73.6,130.0 85.0,73.0 170.0,73.0"
  expect axes.line(diary, :counterclockwise) == "0.0,130.0 170.0,130.0"
}

test "pebbles take no room on the scale of seeds" {
  var garden = sunflower(30)
  for _ in 0..3 { garden.wedge(center) }
  garden.sow(100)
  expect by_seeds(garden) == garden.diary[..31] + [garden.latest()]
}

expect Axes { length: 1600, top: 36 }.ticks() == [0, 100, 400, 900]
expect Axes { length: 1200, top: 36 }.ticks() == [0, 100, 400]
