import test_tabs { css, open_tab, wait }
import ./helpers/page {
  all_that_shows, counts, listed, numbered_places, open_page, placed, pressed, sow_and_settle,
  sow_until,
}

with test_tabs

test "the keys work the controls" {
  tab = open_page()
  sow_until(tab, 12)
  expect tab.has_text(css(".hint"), "room for one more seed")
  for key in ["n", "l", "l", "s", "v"] { tab.press(key) }
  expect placed(tab) == 13 and tab.value("Seed size") == "110"
  expect tab.attribute("Contacts", "aria-pressed") == "true"

  tab.press("p")
  expect tab.is_visible("Each seed drops into the lowest notch it can find.")
  tab.click("How it works")
  expect tab.is_visible("Swell the coming seeds")
  expect tab.has_text(css(".help"), "Lift out a pebble")
}

test "P pauses a head whose packet has just been chosen, and doesn't swap it for Peas" {
  tab = open_page()
  tab.type("Kind of seed", "Seven alike")
  wait(5s)
  before = placed(tab)
  expect before > 5 and tab.is_focused("Kind of seed")

  tab.press("p")
  expect tab.value("Kind of seed") == "seven_alike" and placed(tab) == before
  expect tab.attribute("Pause", "aria-pressed") == "true"
}

test "each key does the same in any control as it does on a button" {
  set_time_limit(4m)
  (on_button, roving) = (open_tab("/"), open_tab("/", browser: "another"))
  on_button.focus("Flower")
  for _ in 0..roving.count(css("button, input, select, textarea, [tabindex]")) {
    roving.press("tab")
    if roving.count(css("button:focus")) == 1 { continue }
    for command in commands {
      on_button.press(command.keys)
      roving.press(command.keys)
      expect all_that_shows(roving) == all_that_shows(on_button)
    }
  }
}

test "the keys can count on a ring inside the rim" {
  set_time_limit(8m)
  tab = open_page(:small_window)
  sow_and_settle(tab, 140)
  for _ in 0..10 { tab.press("shift+right") }
  expect tab.is_visible("On your ring") and counts(tab) == ["8", "13"]

  tab.press("escape")
  expect tab.is_visible("At the rim") and counts(tab) == ["21", "13"]
}

test "wherever they point, the keys count and wedge as the mouse does" {
  set_time_limit(8m)
  keys = open_page(:small_window)
  sow_and_settle(keys, 40)
  mouse = open_page(:small_window)
  sow_and_settle(mouse, 40)
  for tab in [keys, mouse] { tab.click("Clockwise") }

  // The walk goes among the seeds, across the rim and around the ground beside them.
  canvas = mouse.bounding_box(css("canvas"))
  var x = canvas.width / 2.0, y = canvas.height / 2.0
  for (arrow, across, down) in [
    ("right", 1.0, 0.0), ("down", 0.0, 1.0), ("down", 0.0, 1.0), ("left", -1.0, 0.0),
    ("up", 0.0, -1.0),
  ] {
    for _ in 0..16 { keys.press("shift+{arrow}") }
    (x, y) = (x + across * 96.0, y + down * 96.0)
    mouse.point_at(css("canvas"), x, y)

    // The one difference is that the keys' ring has a button.
    (screen, chosen) = all_that_shows(keys)
    expect keys.is_visible("Back to the rim") == mouse.is_visible("On your ring")
    expect (screen.replace(" [Back to the rim]", ""), chosen) == all_that_shows(mouse)
    expect numbered_places(keys) == numbered_places(mouse)

    keys.press("shift+w")
    mouse.pointer_down()
    mouse.pointer_up()
  }

  for tab in [keys, mouse] {
    tab.press("escape")
    sow_and_settle(tab, 80)
  }

  expect keys.is_visible("Not a famous pair")
  expect numbered_places(keys) == numbered_places(mouse)
}

test "the keys choose what's magnified, and push the picture along at the edge of the stage" {
  set_time_limit(8m)
  tab = open_page(:small_window)
  sow_and_settle(tab, 40)
  tab.click("Clockwise")
  tab.click("Zoom in")
  (x, y) = numbered_places(tab)[0]
  tab.click("Show all")

  // Each step is 6 pixels, and the top of the stage is 280 from its middle.
  for _ in 0..10 { tab.press("shift+up") }
  tab.click("Zoom in")
  tab.press("escape")
  expect numbered_places(tab)[0] == (x, y + 60)

  for key in ["shift", "up"] { tab.key_down(key) }
  for _ in 0..49 { tab.key_repeat("up") }
  for key in ["up", "shift"] { tab.key_up(key) }
  tab.press("escape")
  expect numbered_places(tab)[0] == (x, y + 80)

  tab.press("shift+left")
  expect tab.count(css(".pointer")) == 1
  tab.click("Start over")
  expect tab.count(css(".pointer")) == 0
}

test "V goes around the views, and L and S stop at the ends of the slider" {
  set_time_limit(4m)
  tab = open_page(:laptop, at: 300)
  for label in ["Contacts", "Clockwise", "Other way", "Flower"] {
    tab.press("v")
    expect pressed(tab) == [label, "Pause"]
  }

  for _ in 0..11 { tab.press("l") }
  expect tab.is_visible("100% → 200%")
  for _ in 0..17 { tab.press("s") }
  expect tab.is_visible("100% → 40%") and listed(tab) == ["A left alone 21 and 34"]
}

test "no key gets past the help, and the Escape that closes it leaves the ring" {
  set_time_limit(4m)
  tab = open_page(:laptop, at: 300)
  for _ in 0..10 { tab.press("shift+right") }
  expect tab.is_visible("On your ring") and counts(tab) == ["21", "13"]

  tab.click("How it works")
  expect tab.is_visible("One rule, and no angle")
  for key in ["n", "w", "escape"] { tab.press(key) }
  expect not tab.is_visible("One rule, and no angle")
  expect tab.is_visible("On your ring") and counts(tab) == ["21", "13"]
  expect placed(tab) == 300 and listed(tab) == ["A left alone 21 and 34"]
}
