import ./art/beads
import ./art/ink
import ./contacts { Hand }
import ./focus { focus_at }
import ./framing { Framing }
import ./helpers/heads { out_of_notches }
import ./lens { Lens }
import ./numbering

fn run_for(edit world: World, seconds: Int) {
  for _ in 0..seconds * 20 { world.step(0.05) }
}

test "seeds come slowly at first, and then faster" {
  var world = World(:sunflower)
  run_for(edit world, 2)
  expect world.garden.head.seeds_placed() == 4
  expect world.next_disc is not none
  run_for(edit world, 28)
  expect 190 < world.garden.head.seeds_placed() < 220
  expect world.next_disc is none
}

test "the face keeps pace with the seeds" {
  var world = World(:sunflower)
  for _ in 0..30 {
    run_for(edit world, 1)
    expect 0.3 < world.garden.latest().edge / world.span < 1.02
  }
}

test "rewinding returns every seed to the packet, and then stops" {
  var world = World(:sunflower)
  run_for(edit world, 10)
  world.pace = :rewind
  run_for(edit world, 5)
  expect (world.garden.head.seeds_left, world.pace) == (1600, :pause)
}

type Seconds = Int where 1 <= it <= 3
type Pixel = Int where 0 <= it <= 600
type Play = run(Pace, Seconds) | slide(Percent) | click(Pixel, Pixel) | wedge | lift
type Plays = List<Play> where it.size <= 7

fn stage_of(world: World) -> Framing { Framing { width: 600.0, height: 600.0, span: world.span } }

fn play_with(edit world: World, play: Play) {
  match play {
    :run(pace, seconds) => {
      world.pace = pace
      run_for(edit world, seconds)
    }
    :slide(size) => world.set_seed_size(size)
    :click(x, y) => {
      point = stage_of(world).point_under(F64(x), F64(y))
      if focus_at(world.garden, point) is :offer(pebble) {
        world.wedge(pebble.at)
        expect world.garden.head.discs.last() == pebble
      }
    }
    :wedge => world.wedge(disc.center)
    :lift => world.lift_pebble()
  }
}

fn check_lesson(packet: Packet, lens: Lens, plays: [Play]) {
  var world = World(packet)
  for play in plays {
    play_with(edit world, :run(:hurry, 1))
    play_with(edit world, play)

    (garden, stage) = (world.garden, stage_of(world))
    expect beads.seeds(world, lens, stage).size == garden.head.seeds_placed()
    _ = ink.strokes(world, lens, focus_at(garden, disc.center), stage)
    _ = ink.strokes(world, lens, :nothing, stage)
    for hand in Hand.all {
      expect (numbering.labels(garden, garden.latest().rim, hand, stage).last()?.number else 0)
        == garden.latest().counts.of(hand)
    }
  }

  expect out_of_notches(world.garden) == []
}

test "whatever a class does, each seed lies in a notch and is there to be drawn" (
  packet: Packet,
  lens: Lens,
  plays: Plays,
) {
  set_time_limit(10m)
  check_lesson(packet, lens, plays)
}

test "peas that are rewound and then swollen lie in notches" {
  set_time_limit(2m)
  check_lesson(:peas, :clockwise, [
    :run(:rewind, 2), :run(:grow, 1), :run(:rewind, 1), :slide(151), :slide(128), :slide(153),
    :run(:hurry, 2),
  ])
}
