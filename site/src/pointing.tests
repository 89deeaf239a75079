import test_tabs { css }
import ./helpers/page { all_that_shows, numbered_places, open_page, sow_and_settle }

with test_tabs

test "wherever they point, the keys count and wedge as the mouse does" {
  set_time_limit(8m)
  keys = open_page(:small_window)
  sow_and_settle(keys, 40)
  mouse = open_page(:small_window)
  sow_and_settle(mouse, 40)
  for tab in [keys, mouse] { tab.click("Clockwise") }

  // The walk goes among the seeds, across the rim and around the ground beside them.
  canvas = mouse.bounding_box(css("canvas"))
  var x = canvas.width / 2.0, y = canvas.height / 2.0
  for (arrow, across, down) in [
    ("right", 1.0, 0.0), ("down", 0.0, 1.0), ("down", 0.0, 1.0), ("left", -1.0, 0.0),
    ("up", 0.0, -1.0),
  ] {
    for _ in 0..16 { keys.press("shift+{arrow}") }
    (x, y) = (x + across * 96.0, y + down * 96.0)
    mouse.point_at(css("canvas"), x, y)

    // The one difference is that the keys' ring has a button.
    (screen, chosen) = all_that_shows(keys)
    expect keys.is_visible("Back to the rim") == mouse.is_visible("On your ring")
    expect (screen.replace(" [Back to the rim]", ""), chosen) == all_that_shows(mouse)
    expect numbered_places(keys) == numbered_places(mouse)

    keys.press("shift+w")
    mouse.pointer_down()
    mouse.pointer_up()
  }

  for tab in [keys, mouse] {
    tab.press("escape")
    sow_and_settle(tab, 80)
  }

  expect keys.is_visible("Not a famous pair")
  expect numbered_places(keys) == numbered_places(mouse)
}

test "the keys choose what's magnified, and push the picture along at the edge of the stage" {
  set_time_limit(8m)
  tab = open_page(:small_window)
  sow_and_settle(tab, 40)
  tab.click("Clockwise")
  tab.click("Zoom in")
  (x, y) = numbered_places(tab)[0]
  tab.click("Show all")

  // Each step is 6 pixels, and the top of the stage is 280 from its middle.
  for _ in 0..10 { tab.press("shift+up") }
  tab.click("Zoom in")
  tab.press("escape")
  expect numbered_places(tab)[0] == (x, y + 60)

  for key in ["shift", "up"] { tab.key_down(key) }
  for _ in 0..49 { tab.key_repeat("up") }
  for key in ["up", "shift"] { tab.key_up(key) }
  tab.press("escape")
  expect numbered_places(tab)[0] == (x, y + 80)

  tab.press("shift+left")
  expect tab.count(css(".pointer")) == 1
  tab.click("Start over")
  expect tab.count(css(".pointer")) == 0
}

test "a right click wedges in no pebble" {
  set_time_limit(2m)
  tab = open_page()
  for _ in 0..39 { tab.press("w") }
  tab.right_click(css("canvas"))
  expect tab.is_enabled("Wedge in a pebble")
  tab.click(css("canvas"))
  expect tab.is_disabled("Wedge in a pebble")
}
