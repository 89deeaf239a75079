import vectors { Vec2, vec2 }
import ./helpers/heads { gap_between }

type SeedRadius = Int where 2000 <= it <= 9000
type Nearby = Int where -40_000 <= it <= 40_000
type Move = sow(SeedRadius) | wedge(SeedRadius, Nearby, Nearby) | take_back

fn middle(disc: Disc) -> Vec2<F64> { vec2(F64(disc.at.x), F64(disc.at.y)) }

// Where a disc would touch both of these, as a pair of compasses finds it.
fn notch_between(a: Disc, b: Disc, radius: F64) -> Vec2<F64>? {
  span = middle(b) - middle(a)
  from_a = (F64(a.radius) + radius).powi(2) / span.length_squared()
  from_b = (F64(b.radius) + radius).powi(2) / span.length_squared()
  along = (from_a - from_b + 1.0) / 2.0
  if along * along > from_a { return none }
  middle(a) + span * along + span.perpendicular() * (from_a - along * along).sqrt()
}

// The slow way to follow the rule, which tries the notch between every pair.
fn lowest_notch(discs: [Disc], radius: F64) -> F64 {
  var lowest = F64.infinity()
  for i, a in discs {
    for j, b in discs {
      if i == j { continue }
      at = notch_between(a, b, radius) else continue
      is_free = discs.all(disc => (middle(disc) - at).length() > F64(disc.radius) + radius - 1e-6)
      if is_free { lowest = min(lowest, at.length()) }
    }
  }

  lowest
}

test "each seed touches two earlier discs, in the lowest notch of all" (moves: List<Move>) {
  var head = Head(1000)
  expect head.sow(3000) and head.sow(4000)
  for move in moves {
    match move {
      :sow(radius) => {
        before = copy head.discs
        expect head.sow(radius)
        seed = head.discs[before.size]
        expect before.count(disc => gap_between(disc, seed) < F64(radius) / 100.0) >= 2

        // Places are whole numbers, so a seed may need a unit to spare to get into a notch.
        expect seed.height() >= lowest_notch(before, F64(radius)) - 0.001
        expect seed.height() <= lowest_notch(before, F64(radius + 1)) + 1.0
      }
      :wedge(radius, x, y) => expect head.wedge(radius, Point { x, y })
      :take_back => if head.discs.size > 3 { head.take_back() }
    }
  }
}

test "the first two seeds meet at the center" {
  var head = Head(2)
  expect head.sow(300) and head.sow(500)
  expect head.discs[1].height() == 300.0
  expect head.discs[2].height() < 501.0
  expect gap_between(head.discs[1], head.discs[2]) < 1.0
}

test "an empty packet gives no seed until one is taken back" {
  var head = Head(2)
  expect head.sow(300) and head.sow(300)
  expect head.wedge(700, center)
  expect not head.sow(300)

  head.take_back()
  expect head.seeds_left == 0
  head.take_back()
  expect (head.seeds_placed(), head.seeds_left) == (1, 1)
  expect head.sow(300)
}

test "a small seed drops into an old hole before it goes to the rim" {
  var head = Head(21)
  for _ in 0..20 { expect head.sow(1000) }
  expect head.sow(100)
  expect head.discs[21].height() < 600.0
}
