import test_tabs { BrowserTab, css, open_tab, wait }
import ./disc { center }
import ./helpers/heads { grow, sunflower }
import ./helpers/page { counts, go_to, is_within, listed, open_page, placed, sow_until }

with test_tabs

test "a browser with no GPU is told so" {
  tab = open_page()
  wait(100ms)
  expect tab.is_visible("This page needs WebGPU to draw the flower.")
}

test "the page counts the spirals and measures the turn" {
  set_time_limit(2m)
  tab = open_page()
  expect tab.is_visible("Too few seeds to count") and tab.is_visible("no steady turn")

  sow_until(tab, 140)
  expect counts(tab) == ["21", "13"] and tab.texts(css(".turn dd")) == ["137.5°"]
  expect tab.is_visible("Fibonacci numbers")
  expect tab.texts(css(".history .clockwise text")) == ["3", "8", "21"]
  expect tab.texts(css(".history .counterclockwise text")) == ["2", "5", "13"]

  // The 13 rows are partway through splitting into 34.
  sow_until(tab, 215)
  expect tab.is_visible("Not a famous pair")
}

test "the tally follows seeds out of the packet and back in" {
  tab = open_page()
  sow_until(tab, 12)
  wait(2s)
  expect tab.is_visible("12 placed + 1,588 left = 1,600")
  tab.click("Rewind")
  wait(3s)
  expect tab.is_visible("0 placed + 1,600 left = 1,600")
}

test "at 1280 by 760, the tally is in sight with any number of endings" {
  set_time_limit(2m)
  tab = open_page()
  tab.resize(1280, 760)
  go_to(tab, 300)

  // The warning about the range takes a line above the tally.
  tab.press("enter")
  expect tab.is_visible("Enter a whole number from 0 to 1,600.")
  for endings in 1..=5 {
    expect listed(tab).size == endings
    expect is_within(tab, "h1, #tally, .endings tbody tr:first-child", "aside")
    expect is_within(tab, "aside", "html") and not tab.overflows_horizontally(css(".tally"))
    tab.press("e")
  }
}

test "the tally is in sight on a touch screen of that size too, whose buttons are taller" {
  set_time_limit(2m)
  tab = open_page(:touch_laptop)
  for _ in 0..4 { tab.press("e") }
  expect listed(tab).size == 5 and is_within(tab, "h1, #tally", "aside")
}

test "the counts follow a pebble, and go back with the seeds" {
  set_time_limit(2m)
  tab = open_page()
  sow_until(tab, 120)
  tab.click("Wedge in a pebble")
  sow_until(tab, 200)

  var garden = sunflower(120)
  garden.wedge(center)
  grow(edit garden, 80)
  expected = garden.latest().counts
  expect expected != sunflower(200).latest().counts
  expect counts(tab) == ["{expected.clockwise}", "{expected.counterclockwise}"]

  labels = tab.texts(css(".history .clockwise text"))
  expect labels[..3] == ["3", "8", "21"]
  tab.click("Rewind")
  while placed(tab) > 60 { wait(50ms) }
  tab.click("Pause")
  expect counts(tab) == ["8", "13"]

  // The graph still has all of the ending.
  expect tab.texts(css(".history .clockwise text")) == labels
}

test "a wall of pebbles stops the spirals, and the page doesn't blame a lack of seeds" {
  set_time_limit(2m)
  tab = open_page()
  sow_until(tab, 150)
  for _ in 0..40 { tab.click("Wedge in a pebble") }
  sow_until(tab, 170)
  expect counts(tab) == ["0", "0"]
  expect tab.texts(css("#verdict")) == ["No spirals cross here"]

  sow_until(tab, 190)
  expect counts(tab) == ["3", "0"]
  expect tab.texts(css("#verdict")) == ["Not a famous pair"]
}

test "once a head has had a count, it never again has too few seeds" {
  set_time_limit(4m)
  tab = open_page()
  tab.type("Kind of seed", Packet.all[each(0..Packet.all.size)].label)
  sow_until(tab, 12)
  for _ in 0..each(3, 8, 20) { tab.press("w") }
  for _ in 0..20 {
    tab.press("n")
    expect not tab.is_visible("Too few seeds to count")
  }
}

test "a right click wedges in no pebble" {
  set_time_limit(2m)
  tab = open_page()
  for _ in 0..39 { tab.press("w") }
  tab.right_click(css("canvas"))
  expect tab.is_enabled("Wedge in a pebble")
  tab.click(css("canvas"))
  expect tab.is_disabled("Wedge in a pebble")
}

test "the coming seeds ease toward the size that's chosen" {
  tab = open_page()
  sow_until(tab, 24)
  tab.type("Seed size", "105")
  expect tab.is_visible("100% → 105%")
  tab.click("One more seed")
  expect tab.is_visible("103% → 105%")
  tab.click("One more seed")
  expect tab.is_visible("105%")
  tab.click("Start over")
  tab.click("Discard")
  expect tab.is_visible("100%") and placed(tab) <= 1
}

test "another packet gives other counts" {
  set_time_limit(2m)
  tab = open_page()
  tab.type("Kind of seed", "Seven alike")
  sow_until(tab, 260)
  expect counts(tab) == ["18", "29"]
  expect tab.is_visible("Lucas numbers")
  expect tab.is_visible("260 placed + 1,240 left = 1,500")
}

test "the keys work the controls" {
  tab = open_page()
  sow_until(tab, 12)
  expect tab.has_text(css(".hint"), "room for one more seed")
  for key in ["n", "l", "l", "s", "v"] { tab.press(key) }
  expect placed(tab) == 13 and tab.value("Seed size") == "110"
  expect tab.attribute("Contacts", "aria-pressed") == "true"

  tab.press("p")
  expect tab.is_visible("Each seed drops into the lowest notch it can find.")
  tab.click("How it works")
  expect tab.is_visible("Swell the coming seeds")
  expect tab.has_text(css(".help"), "Lift out a pebble")
}

test "P pauses a head whose packet has just been chosen, and doesn't swap it for Peas" {
  tab = open_page()
  tab.type("Kind of seed", "Seven alike")
  wait(5s)
  before = placed(tab)
  expect before > 5 and tab.is_focused("Kind of seed")

  tab.press("p")
  expect tab.value("Kind of seed") == "seven_alike" and placed(tab) == before
  expect tab.attribute("Pause", "aria-pressed") == "true"
}

test "no order of clicks breaks the page" {
  set_time_limit(3m)
  open_page().run_random_steps(80)
}

test "going to a seed pauses there, and any other entry only shows the range" {
  set_time_limit(4m)
  (tab, range) = (open_page(), "Enter a whole number from 0 to 1,600.")
  go_to(tab, 1600)
  expect counts(tab) == ["55", "89"] and tab.attribute("Pause", "aria-pressed") == "true"

  go_to(tab, 140)
  wait(1s)
  expect counts(tab) == ["21", "13"] and tab.is_visible("140 placed + 1,460 left = 1,600")
  tab.press("b")
  expect placed(tab) == 139

  for entry in ["1601", "-1", "2.5", ""] {
    expect not tab.is_visible(range)
    tab.type("Go to seed", entry)
    tab.click("Go")
    expect placed(tab) == 139 and tab.is_visible(range)
    go_to(tab, 139)
  }

  tab.click("Start over")
  expect not tab.is_visible("Discard this head?") and placed(tab) <= 1
}

test "the range is the packet's own, and a refused entry doesn't pause the head" {
  tab = open_page()
  tab.type("Kind of seed", "Peas")
  tab.type("Go to seed", "801")
  tab.press("enter")
  expect tab.is_visible("Enter a whole number from 0 to 800.")
  expect tab.attribute("Grow", "aria-pressed") == "true"

  tab.type("Go to seed", "80")
  expect tab.count(css(".go small")) == 0
}

test "there's no going back from the empty head" {
  tab = open_page()
  go_to(tab, 1)
  tab.click("One seed back")
  tab.press("b")
  wait(1s)
  expect placed(tab) == 0 and tab.is_disabled("One seed back")
}
