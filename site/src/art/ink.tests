import ../disc { center }
import ../helpers/heads { gap_between }
import ../packets { Packet }

test "left alone, the page traces a spiral each way, until it's paused" {
  var world = World(:sunflower)
  for _ in 0..500 { world.step(0.05) }
  lines = tour(world).filter(line => line.weight > 0.2)
  for hand in Hand.all { expect lines.count(line => line.contact.hand == hand) >= 5 }

  world.pace = :pause
  expect tour(world).is_empty()
}

fn world_of(packet: Packet, seeds: Int) -> World {
  var world = World(packet)
  for _ in 0..seeds { world.sow() }
  world.pace = :pause
  world
}

const stage = Framing { width: 600.0, height: 600.0, span: 100_000.0 }

test "only the Contacts view has pale lines, and they're thinner than the gold and the blue" {
  set_time_limit(2m)
  (world, focus) = (world_of(:peas, 300), each(Focus.nothing, Focus.probe(150, 20_000.0)))
  for lens in Lens.all {
    drawn = strokes(world, lens, focus, stage)
    pale = drawn.filter(stroke => stroke.color == dyes.chalk)
    expect pale.size == if lens == :contacts { 238 } else { 0 }
    for line in pale {
      expect drawn.all(other => other.color == dyes.chalk or other.radius > line.radius * 1.5)
    }
  }
}

// The pairs of seeds that a ruler finds to be touching, by their places in the picture.
fn measured_pairs(discs: [Disc]) -> List<(Vec2, Vec2)> {
  var pairs = List<(Vec2, Vec2)>()
  for index, seed in discs {
    hair = (F64(seed.radius).sqrt() / 2.0 + 2.0).floor()
    for other in discs[..index] {
      if seed.kind == :seed and other.kind == :seed and gap_between(other, seed) <= hair {
        pairs.push((stage.place(other.at), stage.place(seed.at)))
      }
    }
  }

  pairs
}

test "the Contacts view joins two seeds just when they touch, and only once" {
  set_time_limit(3m)
  var world = world_of(each(Packet.peas, Packet.wild), 60)
  for size in [100, each(40, 99, 200)] {
    world.wedge(center)
    world.set_seed_size(size)
    for _ in 0..90 { world.sow() }
    world.pace = :rewind
    world.step(0.3)
  }

  (drawn, pairs) =
    (strokes(world, :contacts, :nothing, stage), measured_pairs(world.garden.head.discs))
  expect drawn.size == pairs.size
  for (a, b) in pairs {
    expect drawn.count(line => (line.from, line.to) == (a, b) or (line.from, line.to) == (b, a))
      == 1
  }
}
