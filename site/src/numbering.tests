import test_tabs { BrowserTab, css, wait }
import ./looking { go_to, open_at, sunflower }

test "the spirals are numbered clockwise around the ring, from the top" {
  garden = sunflower(300)
  ring = garden.latest().rim
  found = labels(garden, ring, :clockwise, Framing { width: 800.0, height: 560.0, span: ring })
  expect found.map(label => label.number) == List.filled_by(21, k => k + 1)
  expect found.all(label => (label.x - 400.0).hypot(label.y - 280.0).is_near(200.0, 1.0))
  expect found[0].x > 400.0 > found[20].x and found[0].y < 100.0 and found[5].x > 580.0
}

test "a small ring skips numbers, and keeps the last" {
  garden = sunflower(300)
  ring = garden.latest().rim
  found = labels(garden, ring, :counterclockwise, Framing { width: 90.0, height: 90.0, span: ring })
  expect found.map(label => label.number) == [5, 10, 15, 20, 25, 34]
}

// The numbers that show, which have to be clear of each other and go once around the ring.
fn read_ring(tab: BrowserTab) -> List<Text> {
  wait(100ms)
  (boxes, canvas) = (tab.bounding_boxes(css(".numbers text")), tab.bounding_box(css("canvas")))
  for index, box in boxes { expect not boxes[..index].any(other => other.overlaps(box)) }

  angles = boxes.map(box => {
    x = box.x + (box.width - canvas.width) / 2.0
    y = box.y + (box.height - canvas.height) / 2.0
    x.atan2(-y)
  })

  expect goes_once_around(angles)
  tab.texts(css(".numbers text"))
}

fn goes_once_around(angles: [F64]) -> Bool {
  turns = List.filled_by(angles.size, k => angles[(k + 1) % angles.size] - angles[k])
  turns.sum(turn => turn.floor_mod(tau)) < tau + 0.001
}

fn one_to(last: Size) -> List<Text> { List.filled_by(last, k => "{k + 1}") }

test "where a sunflower's rows have just split, every number can be read" with test_tabs {
  set_time_limit(4m)
  tab = open_at(500)
  tab.click("Clockwise")
  expect read_ring(tab) == one_to(55)
  tab.resize(390, 800)
  expect read_ring(tab).last() == "55"
}

test "where shrinking has just split the rows, every number can be read" with test_tabs {
  set_time_limit(4m)
  tab = open_at(300)
  tab.type("Seed size", "40")
  go_to(tab, 450)
  tab.click("Other way")
  expect read_ring(tab) == one_to(40)
}
