// The ring that a finger or the keys put on the head, and its button, "Back to the rim".
import test_tabs { BrowserTab, css, wait }
import ./helpers/page { counts, go_to, listed, open_page, shown, sow_and_settle, sow_until }
import ./helpers/picture { develop }
import ./helpers/pressing { double_tap, on_picture, right_of_center, tap_at }

with test_tabs

const back = "Back to the rim"

// The counts on the pinned ring, or none if that ring or its button has gone.
fn pinned_counts(tab: BrowserTab) -> Text? {
  wait(100ms)
  if tab.is_visible("On your ring") and tab.is_visible(back) {
    counts(tab).join(" and ")
  } else {
    none
  }
}

test "on a phone, a tap among the seeds counts there, and nothing spills off the screen" {
  set_time_limit(8m)
  tab = open_page(:phone)
  sow_until(tab, 140)
  develop(tab)
  box = tab.bounding_box(css("canvas"))
  expect box.width == 390.0 and not tab.overflows_horizontally(css("aside"))

  tap_at(tab, right_of_center(tab, 45.0))
  expect tab.is_visible("On your ring") and counts(tab) == ["8", "13"]
}

test "the keys can count on a ring inside the rim" {
  set_time_limit(8m)
  tab = open_page(:small_window)
  sow_and_settle(tab, 140)
  for _ in 0..10 { tab.press("shift+right") }
  expect tab.is_visible("On your ring") and counts(tab) == ["8", "13"]

  tab.press("escape")
  expect tab.is_visible("At the rim") and counts(tab) == ["21", "13"]
}

test "a tapped ring stays as the head grows, until its button is tapped" {
  set_time_limit(8m)
  tab = open_page(:phone)
  sow_and_settle(tab, 140)
  tap_at(tab, right_of_center(tab, 45.0))
  expect tab.is_visible("On your ring") and counts(tab) == ["8", "13"]
  expect tab.bounding_box(back).overlaps(tab.bounding_box(css("canvas")))

  sow_and_settle(tab, 521)
  expect tab.is_visible("On your ring") and counts(tab) == ["8", "13"]
  tab.tap(back)
  expect tab.is_visible("At the rim") and counts(tab) == ["55", "34"]
  expect not tab.is_visible(back) and tab.is_visible("521 placed + 1,079 left = 1,600")

  // A pebble would have made the head an experiment.
  tab.click("Start over")
  expect not tab.is_visible("Discard this head?")
}

test "a tapped ring keeps its counts through zooming and growing, and stops at a small rim" {
  set_time_limit(4m)
  tab = open_page(:phone, at: 300)
  tap_at(tab, right_of_center(tab, 55.0))
  expect pinned_counts(tab) == "21 and 13"
  for button in ["Zoom in", "Zoom in", "Zoom in", "Show all"] {
    tab.tap(button)
    expect pinned_counts(tab) == "21 and 13"
  }

  for (seeds, expected) in [(521, "21 and 13"), (50, "8 and 13"), (300, "21 and 13")] {
    go_to(tab, seeds)
    expect pinned_counts(tab) == expected
  }

  double_tap(tab, back)
  expect tab.is_visible("At the rim") and counts(tab) == ["21", "34"]
  expect listed(tab) == ["A left alone 21 and 34"]
}

test "a ring that the keys left near the edge stays as the head grows" {
  set_time_limit(4m)
  tab = open_page(:laptop, at: 330)
  for _ in 0..36 { tab.press("shift+right") }
  for seeds in [330, 360, 390] {
    go_to(tab, seeds)
    expect pinned_counts(tab) == "21 and 34" and not tab.has_text(css(".hint"), "put a pebble")
  }
}

test "a ring that was tapped in a close view is still there after \"Show all\"" {
  set_time_limit(4m)
  tab = open_page(:phone, at: 300)
  for _ in 0..2 { tab.tap("Zoom in") }
  tap_at(tab, right_of_center(tab, 175.0))
  expect pinned_counts(tab) == "21 and 13"
  tab.tap("Show all")
  expect pinned_counts(tab) == "21 and 13"
}

// The fingers land and leave one at a time, and each slips a little while it's alone.
fn pinch(tab: BrowserTab) {
  picture = css("canvas")
  tab.finger_down(picture, 120.0, 200.0)
  tab.finger_move(picture, 122.0, 200.0)
  tab.finger_down(picture, 160.0, 200.0, finger: 2)
  tab.finger_move(picture, 260.0, 220.0, finger: 2)
  tab.finger_up(finger: 2)
  tab.finger_move(picture, 100.0, 200.0)
  tab.finger_up()
}

test "however the picture is zoomed or the head grows, a ring stays as it was left" {
  set_time_limit(8m)
  (is_tapped, steps) = each((true, 8), (true, 19), (false, 5), (false, 18))
  tab = open_page(:phone, at: 230)
  if is_tapped {
    tap_at(tab, right_of_center(tab, F64(steps) * 6.0))
  } else {
    for _ in 0..steps { tab.press("shift+right") }
  }

  as_pinned = pinned_counts(tab) else panic("that's among the seeds")
  for seeds in [231, 260, 400, 0, 12, 230] {
    go_to(tab, seeds)
    expected = if seeds >= 230 { as_pinned } else { listed(tab)[0].replace("A left alone ", "") }
    expect pinned_counts(tab) == expected
    for change in ["Zoom in", "pinch", "turn", "Zoom out", "turn back", "Show all"] {
      match change {
        "pinch" => pinch(tab)
        "turn" => tab.resize(800, 390)
        "turn back" => tab.resize(390, 800)
        else => tab.tap(change)
      }

      expect pinned_counts(tab) == expected
    }
  }
}

test "a ring stays even if it was the head that grew out to the keys' mark" {
  set_time_limit(4m)
  tab = open_page(:laptop, at: 300)
  for _ in 0..37 { tab.press("shift+right") }
  expect pinned_counts(tab) is none
  tab.press("p")
  while pinned_counts(tab) is none {}
  for _ in 0..50 { expect pinned_counts(tab) is not none }
}

test "the keys move a ring from where it shows, and a drag or a pebble still removes it" {
  set_time_limit(4m)
  tab = open_page(:phone, at: 300)
  tap_at(tab, right_of_center(tab, 55.0))
  tab.scroll_by(css("canvas"), 0.0, -200.0)
  expect pinned_counts(tab) == "21 and 13" and tab.is_enabled("Show all")
  tab.tap("Show all")
  for _ in 0..6 { tab.press("shift+left") }
  expect pinned_counts(tab) == "8 and 13"

  // This head is too small for the ring, which has stopped at its rim.
  for _ in 0..12 { tab.press("shift+right") }
  go_to(tab, 50)
  expect pinned_counts(tab) == "8 and 13"
  for _ in 0..5 { tab.press("shift+left") }
  expect pinned_counts(tab) == "8 and 5"

  pinch(tab)
  tab.finger_down(css("canvas"), 120.0, 200.0)
  tab.finger_move(css("canvas"), 160.0, 200.0)
  tab.finger_up()
  expect tab.is_visible("At the rim") and not tab.is_visible(back)

  tab.tap("Show all")
  for pixels in [30.0, 180.0] { tap_at(tab, right_of_center(tab, pixels)) }
  expect tab.is_visible("At the rim") and listed(tab)[1] == "B pebble after 50 8 and 13"
}

test "a ring stays from one ending to another, takes no pebble, and goes at a fresh start" {
  set_time_limit(4m)
  tab = open_page(:phone, at: 300)
  tab.press("w")
  go_to(tab, 420)
  tap_at(tab, right_of_center(tab, 40.0))
  expect pinned_counts(tab) == "21 and 13"
  tab.press("u")
  expect pinned_counts(tab) == "21 and 13" and shown(tab) == "B"
  tab.tap("Show ending A")
  expect pinned_counts(tab) == "21 and 13" and shown(tab) == "A"

  tab.press("shift+w")
  expect listed(tab)[0] == "A pebble after 300 20 and 33"
  for button in ["Start over", "Discard"] { tab.tap(button) }
  expect tab.is_visible("At the rim") and not tab.is_visible(back)
}

test "the button is only for a ring that the keys or a finger left, and keeps the zoom" {
  set_time_limit(8m)
  tab = open_page(:narrow_window)
  sow_and_settle(tab, 40)
  tab.click("Clockwise")
  tab.click("Zoom in")
  at_the_rim = tab.bounding_boxes(css(".numbers text"))

  tab.point_at(css("canvas"), 240.0, 200.0)
  expect tab.is_visible("On your ring") and not tab.is_visible(back)
  tab.pointer_down()
  tab.pointer_up()
  expect tab.is_visible("On your ring") and not tab.is_visible(back)

  tab.press("shift+right")
  tab.press_in(back, "enter")
  expect tab.is_visible("At the rim") and not tab.is_visible(back)
  expect tab.bounding_boxes(css(".numbers text")) == at_the_rim

  // Beyond the seeds, the keys offer a pebble and there's no ring.
  tab.click("Show all")
  for _ in 0..30 { tab.press("shift+right") }
  expect tab.count(css(".pointer")) == 1 and not tab.is_visible(back)
}

// Magnifies the head until there are seeds where the button will appear, and returns that place.
fn put_seeds_under_the_button(tab: BrowserTab) -> (F64, F64) {
  sow_and_settle(tab, 40)
  for _ in 0..2 { tab.click("Zoom in") }
  tab.press("shift+right")
  box = tab.bounding_box(back)
  tab.press("escape")
  (box.x + box.width / 2.0, box.y + box.height / 2.0)
}

test "the tap that brings up the button doesn't also press it" {
  set_time_limit(8m)
  tab = open_page(:phone)
  (x, y) = put_seeds_under_the_button(tab)
  tap_at(tab, on_picture(x, y))
  wait(1s)
  expect tab.is_visible("On your ring") and tab.is_visible(back)
}

test "the keys keep their ring when the button appears under a resting mouse" {
  set_time_limit(8m)
  tab = open_page(:narrow_window)
  (x, y) = put_seeds_under_the_button(tab)
  tab.point_at(css("canvas"), x, y)
  tab.press("shift+right")
  wait(1s)
  tab.hover(back)
  expect tab.is_visible("On your ring")
  tab.click(back)
  expect tab.is_visible("At the rim")
}

test "the keys keep their ring when the hint widens under a resting mouse" {
  set_time_limit(4m)
  tab = open_page(:laptop, at: 20)
  tab.press("shift+right")
  wide = tab.bounding_box(css(".hint"))
  tab.press("p")
  tab.press("escape")
  tab.point_at(css("canvas"), wide.x + 20.0, wide.y + wide.height / 2.0)
  for key in ["escape", "shift+right"] { tab.press(key) }
  wait(1s)
  tab.hover(css(".hint"))
  expect tab.is_visible("On your ring") and tab.is_visible(back)
}
