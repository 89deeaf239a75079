import ./disc { Point }

fn pair(clockwise: Int, counterclockwise: Int) -> Pair { Pair { clockwise, counterclockwise } }

expect sequence_of(pair(55, 34)) == :fibonacci
expect sequence_of(pair(26, 42)) == :doubled
expect sequence_of(pair(47, 76)) == :lucas
expect sequence_of(pair(21, 55)) is none
expect sequence_of(pair(34, 56)) is none
expect sequence_of(pair(0, 0)) is none

test "a count that soon passes isn't a plateau" {
  var entries = List<Entry>()
  for (counts, length) in [(pair(0, 0), 9), (pair(5, 8), 7), (pair(6, 8), 7), (pair(13, 8), 11)] {
    entries.grow_by(length, Entry { counts })
  }

  expect plateaus(entries) == [
    Plateau { counts: pair(5, 8), start: 9, length: 7 },
    Plateau { counts: pair(13, 8), start: 23, length: 11 },
  ]
}

fn seeds_at(degrees: [Int]) -> List<Disc> {
  degrees.map(angle => {
    (x, y) = (F64(angle).to_radians().cos() * 1e6, F64(angle).to_radians().sin() * 1e6)
    Disc { at: Point { x: x.to_int_clamped(), y: y.to_int_clamped() }, radius: 1 }
  })
}

test "the turn is whatever the seeds show, if it's steady" {
  angles = List.filled_by(30, k => k * -100)
  expect steady_turn(seeds_at(angles)).map(turn => turn.to_fixed(1)) == "100.0"
  expect steady_turn(seeds_at(angles[..20])) is none
  expect steady_turn(seeds_at(angles + [0])) is none
}
