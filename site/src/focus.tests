import ./helpers/heads { grow, grown, sunflower }
import ./packets { Packet }

test "the page keeps up with a pointer that rests where it has just put a pebble" {
  set_time_limit(1m)
  var garden = sunflower(300)
  click = Point { x: 3_000_000, y: 0 }
  garden.wedge(click)
  expect garden.head.discs.last()?.at == click

  // The page asks at every frame.
  answers = List.filled_by(600, _ => focus_at(garden, click))
  expect answers.all(focus => focus == :nothing)
}

test "pointing at the newest seed traces it, and leaves the count at the rim" {
  garden = sunflower(100)
  expect focus_at(garden, garden.head.discs[100].at) == :probe(100, garden.latest().rim)
}

type Handful = Int where 0 <= it <= 40

test "any seed can be traced, and the ground beside them takes a pebble" (
  packet: Packet,
  before_pebble: Handful,
  after_pebble: Handful,
) {
  set_time_limit(2m)
  var garden = grown(packet, before_pebble)
  garden.wedge(center)
  grow(edit garden, after_pebble)
  for index, disc in garden.head.discs {
    if disc.kind != :seed { continue }
    for point in [disc.at, Point { ..disc.at, x: disc.at.x + disc.radius - 1 }] {
      ring = min(distance(point, center), garden.latest().rim)
      expect focus_at(garden, point) == :probe(index, ring)
    }
  }

  ground = garden.next_seed(100) else panic("there's room")
  expect focus_at(garden, ground.at) is :offer(_)
}
