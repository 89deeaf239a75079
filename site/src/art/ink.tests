test "left alone, the page traces a spiral each way, until it's paused" {
  var world = World(:sunflower)
  for _ in 0..500 { world.step(0.05) }
  lines = tour(world).filter(line => line.weight > 0.2)
  for hand in Hand.all { expect lines.count(line => line.contact.hand == hand) >= 5 }

  world.pace = :pause
  expect tour(world).is_empty()
}
