import test_tabs { BrowserTab, css, wait }
import ./helpers/page { counts, go_to, listed, open_page, pressed, shown }
import ./helpers/pressing { double_tap, right_of_center, tap_at }

with test_tabs

const back = "Back to the rim"

// The counts on the ring that was left, or none if that ring or its button has gone.
fn left_ring(tab: BrowserTab) -> Text? {
  wait(100ms)
  if tab.is_visible("On your ring") and tab.is_visible(back) {
    counts(tab).join(" and ")
  } else {
    none
  }
}

test "a tapped ring keeps its counts through zooming and growing, and stops at a small rim" {
  set_time_limit(4m)
  tab = open_page(:phone, at: 300)
  tap_at(tab, right_of_center(tab, 55.0))
  expect left_ring(tab) == "21 and 13"
  for button in ["Zoom in", "Zoom in", "Zoom in", "Show all"] {
    tab.tap(button)
    expect left_ring(tab) == "21 and 13"
  }

  for (seeds, expected) in [(521, "21 and 13"), (50, "8 and 13"), (300, "21 and 13")] {
    go_to(tab, seeds)
    expect left_ring(tab) == expected
  }

  double_tap(tab, back)
  expect tab.is_visible("At the rim") and counts(tab) == ["21", "34"]
  expect listed(tab) == ["A left alone 21 and 34"]
}

test "a ring that the keys left near the edge stays as the head grows" {
  set_time_limit(4m)
  tab = open_page(:laptop, at: 330)
  for _ in 0..36 { tab.press("shift+right") }
  for seeds in [330, 360, 390] {
    go_to(tab, seeds)
    expect left_ring(tab) == "21 and 34" and not tab.has_text(css(".hint"), "put a pebble")
  }
}

test "a ring that was tapped in a close view is still there after \"Show all\"" {
  set_time_limit(4m)
  tab = open_page(:phone, at: 300)
  for _ in 0..2 { tab.tap("Zoom in") }
  tap_at(tab, right_of_center(tab, 175.0))
  expect left_ring(tab) == "21 and 13"
  tab.tap("Show all")
  expect left_ring(tab) == "21 and 13"
}

// The fingers land and lift one at a time, and each slips a little while it's alone.
fn pinch(tab: BrowserTab) {
  picture = css("canvas")
  tab.finger_down(picture, 120.0, 200.0)
  tab.finger_move(picture, 122.0, 200.0)
  tab.finger_down(picture, 160.0, 200.0, finger: 2)
  tab.finger_move(picture, 260.0, 220.0, finger: 2)
  tab.finger_up(finger: 2)
  tab.finger_move(picture, 100.0, 200.0)
  tab.finger_up()
}

test "however the picture is zoomed or the head grows, a ring stays as it was left" {
  set_time_limit(8m)
  (is_tapped, steps) = each((true, 8), (true, 19), (false, 5), (false, 18))
  tab = open_page(:phone, at: 230)
  if is_tapped {
    tap_at(tab, right_of_center(tab, F64(steps) * 6.0))
  } else {
    for _ in 0..steps { tab.press("shift+right") }
  }

  as_left = left_ring(tab) else panic("that's among the seeds")
  for seeds in [231, 260, 400, 0, 12, 230] {
    go_to(tab, seeds)
    expected = if seeds >= 230 { as_left } else { listed(tab)[0].replace("A left alone ", "") }
    expect left_ring(tab) == expected
    for change in ["Zoom in", "pinch", "turn", "Zoom out", "turn back", "Show all"] {
      match change {
        "pinch" => pinch(tab)
        "turn" => tab.resize(800, 390)
        "turn back" => tab.resize(390, 800)
        else => tab.tap(change)
      }

      expect left_ring(tab) == expected
    }
  }
}

test "a ring stays even if it was the head that grew out to the keys' mark" {
  set_time_limit(4m)
  tab = open_page(:laptop, at: 300)
  for _ in 0..37 { tab.press("shift+right") }
  expect left_ring(tab) is none
  tab.press("p")
  while left_ring(tab) is none {}
  for _ in 0..50 { expect left_ring(tab) is not none }
}

test "the keys move a ring from where it shows, and a drag or a pebble still removes it" {
  set_time_limit(4m)
  tab = open_page(:phone, at: 300)
  tap_at(tab, right_of_center(tab, 55.0))
  tab.scroll_by(css("canvas"), 0.0, -200.0)
  expect left_ring(tab) == "21 and 13" and tab.is_enabled("Show all")
  tab.tap("Show all")
  for _ in 0..6 { tab.press("shift+left") }
  expect left_ring(tab) == "8 and 13"

  // This head is too small for the ring, which has stopped at its rim.
  for _ in 0..12 { tab.press("shift+right") }
  go_to(tab, 50)
  expect left_ring(tab) == "8 and 13"
  for _ in 0..5 { tab.press("shift+left") }
  expect left_ring(tab) == "8 and 5"

  pinch(tab)
  tab.finger_down(css("canvas"), 120.0, 200.0)
  tab.finger_move(css("canvas"), 160.0, 200.0)
  tab.finger_up()
  expect tab.is_visible("At the rim") and not tab.is_visible(back)

  tab.tap("Show all")
  for pixels in [30.0, 180.0] { tap_at(tab, right_of_center(tab, pixels)) }
  expect tab.is_visible("At the rim") and listed(tab)[1] == "B pebble after 50 8 and 13"
}

test "a ring stays from one ending to another, takes no pebble, and goes at a fresh start" {
  set_time_limit(4m)
  tab = open_page(:phone, at: 300)
  tab.press("w")
  go_to(tab, 420)
  tap_at(tab, right_of_center(tab, 40.0))
  expect left_ring(tab) == "21 and 13"
  tab.press("u")
  expect left_ring(tab) == "21 and 13" and shown(tab) == "B"
  tab.tap("Show ending A")
  expect left_ring(tab) == "21 and 13" and shown(tab) == "A"

  tab.press("shift+w")
  expect listed(tab)[0] == "A pebble after 300 20 and 33"
  for button in ["Start over", "Discard"] { tab.tap(button) }
  expect tab.is_visible("At the rim") and not tab.is_visible(back)
}

test "the zoom stops at its tenth step, and a fresh start undoes it but keeps the view" {
  set_time_limit(4m)
  tab = open_page(:laptop, at: 300)
  tab.click("Contacts")
  for _ in 0..9 { tab.click("Zoom in") }
  expect tab.is_enabled("Zoom in")
  tab.click("Zoom in")
  expect tab.is_disabled("Zoom in")

  tab.click("Start over")
  expect not tab.is_visible("Discard this head?")
  expect tab.is_disabled("Zoom out") and tab.is_disabled("Show all")
  expect pressed(tab) == ["Contacts", "Grow"]
}

test "a right click wedges in no pebble" {
  set_time_limit(2m)
  tab = open_page()
  for _ in 0..39 { tab.press("w") }
  tab.right_click(css("canvas"))
  expect tab.is_enabled("Wedge in a pebble")
  tab.click(css("canvas"))
  expect tab.is_disabled("Wedge in a pebble")
}
