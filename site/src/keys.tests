import test_tabs { css, open_tab, wait }
import ./helpers/page { all_that_shows, counts, listed, open_page, placed, pressed, sow_until }

with test_tabs

test "the keys work the controls" {
  tab = open_page()
  sow_until(tab, 12)
  expect tab.has_text(css(".hint"), "room for one more seed")
  for key in ["n", "l", "l", "s", "v"] { tab.press(key) }
  expect placed(tab) == 13 and tab.value("Seed size") == "110"
  expect tab.attribute("Contacts", "aria-pressed") == "true"

  tab.press("p")
  expect tab.is_visible("Each seed drops into the lowest notch it can find.")
  tab.click("How it works")
  expect tab.is_visible("Swell the coming seeds")
  expect tab.has_text(css(".help"), "Lift out a pebble")
}

test "P pauses a head whose packet has just been chosen, and doesn't swap it for Peas" {
  tab = open_page()
  tab.type("Kind of seed", "Seven alike")
  wait(5s)
  before = placed(tab)
  expect before > 5 and tab.is_focused("Kind of seed")

  tab.press("p")
  expect tab.value("Kind of seed") == "seven_alike" and placed(tab) == before
  expect tab.attribute("Pause", "aria-pressed") == "true"
}

test "each key does the same in any control as it does on a button" {
  set_time_limit(4m)
  (on_button, roving) = (open_tab("/"), open_tab("/", browser: "another"))
  on_button.focus("Flower")
  for _ in 0..roving.count(css("button, input, select, textarea, [tabindex]")) {
    roving.press("tab")
    if roving.count(css("button:focus")) == 1 { continue }
    for command in commands {
      on_button.press(command.keys)
      roving.press(command.keys)
      expect all_that_shows(roving) == all_that_shows(on_button)
    }
  }
}

test "V goes around the views, and L and S stop at the ends of the slider" {
  set_time_limit(4m)
  tab = open_page(:laptop, at: 300)
  for label in ["Contacts", "Clockwise", "Other way", "Flower"] {
    tab.press("v")
    expect pressed(tab) == [label, "Pause"]
  }

  for _ in 0..11 { tab.press("l") }
  expect tab.is_visible("100% → 200%")
  for _ in 0..17 { tab.press("s") }
  expect tab.is_visible("100% → 40%") and listed(tab) == ["A left alone 21 and 34"]
}

test "no key gets past the help, and the Escape that closes it leaves the ring" {
  set_time_limit(4m)
  tab = open_page(:laptop, at: 300)
  for _ in 0..10 { tab.press("shift+right") }
  expect tab.is_visible("On your ring") and counts(tab) == ["21", "13"]

  tab.click("How it works")
  expect tab.is_visible("One rule, and no angle")
  for key in ["n", "w", "escape"] { tab.press(key) }
  expect not tab.is_visible("One rule, and no angle")
  expect tab.is_visible("On your ring") and counts(tab) == ["21", "13"]
  expect placed(tab) == 300 and listed(tab) == ["A left alone 21 and 34"]
}
