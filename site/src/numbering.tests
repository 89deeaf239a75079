import test_tabs { BrowserTab, css, wait }
import ./disc { center }
import ./helpers/heads { grow, grown, sunflower }
import ./helpers/page { go_to, open_page }
import ./packets { Packet, Percent }

test "the spirals are numbered clockwise around the ring, from the top" {
  garden = sunflower(300)
  ring = garden.latest().rim
  found = labels(garden, ring, :clockwise, Framing { width: 800.0, height: 560.0, span: ring })
  expect found.map(label => label.number) == List.filled_by(21, k => k + 1)
  expect found.all(label => (label.x - 400.0).hypot(label.y - 280.0).is_near(200.0, 1.0))
  expect found[0].x > 400.0 > found[20].x and found[0].y < 100.0 and found[5].x > 580.0
}

test "a small ring skips numbers, and keeps the last" {
  garden = sunflower(300)
  ring = garden.latest().rim
  found = labels(garden, ring, :counterclockwise, Framing { width: 90.0, height: 90.0, span: ring })
  expect found.map(label => label.number) == [5, 10, 15, 20, 25, 34]
}

// The numbers that show, which have to be clear of each other and go once around the ring.
fn read_ring(tab: BrowserTab) -> List<Text> {
  wait(100ms)
  (boxes, canvas) = (tab.bounding_boxes(css(".numbers text")), tab.bounding_box(css("canvas")))
  for index, box in boxes { expect not boxes[..index].any(other => other.overlaps(box)) }

  angles = boxes.map(box => {
    x = box.x + (box.width - canvas.width) / 2.0
    y = box.y + (box.height - canvas.height) / 2.0
    x.atan2(-y)
  })

  expect goes_once_around(angles)
  tab.texts(css(".numbers text"))
}

fn goes_once_around(angles: [F64]) -> Bool {
  turns = List.filled_by(angles.size, k => angles[(k + 1) % angles.size] - angles[k])
  turns.sum(turn => turn.floor_mod(tau)) < tau + 0.001
}

fn one_to(last: Size) -> List<Text> { List.filled_by(last, k => "{k + 1}") }

test "where a sunflower's rows have just split, every number can be read" with test_tabs {
  set_time_limit(4m)
  tab = open_page(:laptop, at: 500)
  tab.click("Clockwise")
  expect read_ring(tab) == one_to(55)
  tab.resize(390, 800)
  expect read_ring(tab).last() == "55"
}

test "where shrinking has just split the rows, every number can be read" with test_tabs {
  set_time_limit(4m)
  tab = open_page(:laptop, at: 300)
  tab.type("Seed size", "40")
  go_to(tab, 450)
  tab.click("Other way")
  expect read_ring(tab) == one_to(40)
}

test "as a sunflower's last rows split, only every second is numbered" with test_tabs {
  set_time_limit(4m)
  tab = open_page(:laptop)
  tab.click("Other way")
  go_to(tab, 1176)
  expect read_ring(tab) == List.filled_by(43, k => "{2 * k + 2}") + ["89"]
  go_to(tab, 1200)
  expect read_ring(tab) == one_to(89)
}

// Where the rows meet the ring, on the stage and clockwise from the top. It halves each contact
// until it's there.
fn meetings(garden: Garden, ring: F64, hand: Hand, framing: Framing) -> List<(F64, F64)> {
  var places = garden.spirals.crossing(ring, hand).map(contact => {
    (inner, outer) = (garden.head.discs[contact.inner].at, garden.head.discs[contact.outer].at)
    var inside = (F64(inner.x), F64(inner.y)), outside = (F64(outer.x), F64(outer.y))
    for _ in 0..40 {
      middle = ((inside.0 + outside.0) / 2.0, (inside.1 + outside.1) / 2.0)
      if middle.0.hypot(middle.1) <= ring { inside = middle } else { outside = middle }
    }

    inside
  })

  places.sort_with((a, b) => a.0.atan2(-a.1).floor_mod(tau) < b.0.atan2(-b.1).floor_mod(tau))
  places.map(place => framing.on_stage(place.0, place.1))
}

fn shift_of(label: Label, rows: [(F64, F64)]) -> F64 {
  (x, y) = rows[label.number - 1]
  (label.x - x).hypot(label.y - y)
}

test "all 89 of a whole sunflower's rows are numbered at 1280 by 760, each on its own row" {
  set_time_limit(2m)
  garden = sunflower(1600)
  (ring, span) = (garden.latest().rim, garden.latest().edge + 0.6 * F64(garden.seed_radius()))
  framing = Framing { width: 900.0, height: 760.0, span }
  found = labels(garden, ring, :counterclockwise, framing)
  rows = meetings(garden, ring, :counterclockwise, framing)

  // The rows are 17 pixels apart.
  expect found.size == 89 and found.all(label => shift_of(label, rows) < 8.0)
}

type Handful = Int where 0 <= it <= 60
type Few = Int where 0 <= it <= 6

test "on any ring, the numbers go around in steady steps, each by its own row" (
  packet: Packet,
  before: Handful,
  pebbles: Few,
  size: Percent,
  after: Handful,
) {
  set_time_limit(4m)
  var garden = grown(packet, before)
  for _ in 0..pebbles { garden.wedge(center) }
  grow(edit garden, after, size: size)
  rim = garden.latest().rim
  for pixels in [1.0, 40.0, 120.0, 390.0, 1080.0, 500_000.0] {
    framing = Framing { width: pixels, height: pixels, span: max(rim, 1.0) }
    for (ring, hand) in [rim, rim * 0.7, rim * 0.2].flat_map(
      ring => Hand.all.map(hand => (ring, hand))
    ) {
      (found, rows) = (labels(garden, ring, hand, framing), meetings(garden, ring, hand, framing))
      expect found.all(label => shift_of(label, rows) <= 16.001)
      expect goes_once_around(
        found.map(label => (label.x - pixels / 2.0).atan2(pixels / 2.0 - label.y))
      )

      for index, label in found {
        expect label.number
          == if index == found.size - 1 { rows.size } else { (index + 1) * found[0].number }
      }

      // There's room for every row, if a 45-pixel stretch of the ring never has more than two.
      is_roomy = rows.size > 2 and every k in 0..rows.size {
        (a, b) = (rows[k], rows[(k + 2) % rows.size])
        (a.0 - b.0).hypot(a.1 - b.1) > 45.0
      }

      if is_roomy { expect found.size == rows.size }
    }
  }
}
