import test_tabs { BrowserTab, css, wait }
import ./looking { counts, double_tap, go_to, listed, open_at, phone_at, tap_right_of_middle }

with test_tabs

const back = "Back to the rim"

// The counts on the ring that was left, or none if that ring or its button has gone.
fn left_ring(tab: BrowserTab) -> Text? {
  wait(100ms)
  if tab.is_visible("On your ring") and tab.is_visible(back) {
    counts(tab).join(" and ")
  } else {
    none
  }
}

test "a tapped ring keeps its counts through zooming and growing, and stops at a small rim" {
  set_time_limit(4m)
  tab = phone_at(300)
  tap_right_of_middle(tab, 55.0)
  expect left_ring(tab) == "21 and 13"
  for button in ["Zoom in", "Zoom in", "Zoom in", "Show all"] {
    tab.tap(button)
    expect left_ring(tab) == "21 and 13"
  }

  for (seeds, expected) in [(521, "21 and 13"), (50, "8 and 13"), (300, "21 and 13")] {
    go_to(tab, seeds)
    expect left_ring(tab) == expected
  }

  double_tap(tab, back)
  expect tab.is_visible("At the rim") and counts(tab) == ["21", "34"]
  expect listed(tab) == ["A left alone 21 and 34"]
}

test "a ring that the keys left near the edge stays as the head grows" {
  set_time_limit(4m)
  tab = open_at(330)
  for _ in 0..36 { tab.press("shift+right") }
  for seeds in [330, 360, 390] {
    go_to(tab, seeds)
    expect left_ring(tab) == "21 and 34" and not tab.has_text(css(".hint"), "put a pebble")
  }
}

test "a ring that was tapped in a close view is still there after \"Show all\"" {
  set_time_limit(4m)
  tab = phone_at(300)
  for _ in 0..2 { tab.tap("Zoom in") }
  tap_right_of_middle(tab, 175.0)
  expect left_ring(tab) == "21 and 13"
  tab.tap("Show all")
  expect left_ring(tab) == "21 and 13"
}
