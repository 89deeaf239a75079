fn run_for(edit world: World, seconds: Int) {
  for _ in 0..seconds * 20 { world.step(0.05) }
}

test "seeds come slowly at first, and then faster" {
  var world = World(:sunflower)
  run_for(edit world, 2)
  expect world.garden.head.seeds_placed() == 4
  expect world.next_seed is not none
  run_for(edit world, 28)
  expect 190 < world.garden.head.seeds_placed() < 220
  expect world.next_seed is none
}

test "the face keeps pace with the seeds" {
  var world = World(:sunflower)
  for _ in 0..30 {
    run_for(edit world, 1)
    expect 0.3 < world.garden.latest().edge / world.span < 1.02
  }
}

test "rewinding returns every seed to the packet, and then stops" {
  var world = World(:sunflower)
  run_for(edit world, 10)
  world.pace = :rewind
  run_for(edit world, 5)
  expect (world.garden.head.seeds_left, world.pace) == (1600, :pause)
}
