import ./looking { sunflower }

test "the spirals are numbered clockwise around the ring, from the top" {
  garden = sunflower(300)
  ring = garden.latest().rim
  found = labels(garden, ring, :clockwise, Framing { width: 800.0, height: 560.0, span: ring })
  expect found.map(label => label.number) == List.filled_by(21, k => k + 1)
  expect found.all(label => (label.x - 400.0).hypot(label.y - 280.0).is_near(200.0, 1.0))
  expect found[0].x > 400.0 > found[20].x and found[0].y < 100.0 and found[5].x > 580.0
}

test "a small ring skips numbers, and keeps the last" {
  garden = sunflower(300)
  ring = garden.latest().rim
  found = labels(garden, ring, :counterclockwise, Framing { width: 90.0, height: 90.0, span: ring })
  expect found.map(label => label.number) == [5, 10, 15, 20, 25, 34]
}
