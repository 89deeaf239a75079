const whole = Framing { width: 900.0, height: 560.0, span: 10_000.0 }

test "the pointer and the picture agree about where a point is" {
  expect whole.on_stage(10_000.0, -5000.0) == (650.0, 180.0)
  expect whole.point_under(650.0, 180.0) == Point { x: 10_000, y: -5000 }
}

test "zooming keeps the same point under the pointer, and undoing it centers the flower" {
  closer = Framing { ..whole, zoom: whole.zoom_after(Motion { x: 550.0, y: 200.0, scale: 4.0 }) }
  expect closer.point_under(550.0, 200.0) == whole.point_under(550.0, 200.0)
  expect closer.pixels_per_unit() == 800.0
  expect closer.zoom_after(Motion { x: 10.0, y: 10.0, scale: 0.1 }) == Placement {}
}
