import test_tabs { css, wait }
import ./helpers/page { counts, go_to, is_within, listed, open_page, placed, sow_until }

with test_tabs

test "the tally follows seeds out of the packet and back in" {
  tab = open_page()
  sow_until(tab, 12)
  wait(2s)
  expect tab.is_visible("12 placed + 1,588 left = 1,600")
  tab.click("Rewind")
  wait(3s)
  expect tab.is_visible("0 placed + 1,600 left = 1,600")
}

test "at 1280 by 760, the tally is in sight with any number of endings" {
  set_time_limit(2m)
  tab = open_page()
  tab.resize(1280, 760)
  go_to(tab, 300)

  // The warning about the range takes a line above the tally.
  tab.press("enter")
  expect tab.is_visible("Enter a whole number from 0 to 1,600.")
  for endings in 1..=5 {
    expect listed(tab).size == endings
    expect is_within(tab, "h1, #tally, .endings tbody tr:first-child", "aside")
    expect is_within(tab, "aside", "html") and not tab.overflows_horizontally(css(".tally"))
    tab.press("e")
  }
}

test "the tally is in sight on a touch screen of that size too, whose buttons are taller" {
  set_time_limit(2m)
  tab = open_page(:touch_laptop)
  for _ in 0..4 { tab.press("e") }
  expect listed(tab).size == 5 and is_within(tab, "h1, #tally", "aside")
}

test "the coming seeds ease toward the size that's chosen" {
  tab = open_page()
  sow_until(tab, 24)
  tab.type("Seed size", "105")
  expect tab.is_visible("100% → 105%")
  tab.click("One more seed")
  expect tab.is_visible("103% → 105%")
  tab.click("One more seed")
  expect tab.is_visible("105%")
  tab.click("Start over")
  tab.click("Discard")
  expect tab.is_visible("100%") and placed(tab) <= 1
}

test "going to a seed pauses there, and any other entry only shows the range" {
  set_time_limit(4m)
  (tab, range) = (open_page(), "Enter a whole number from 0 to 1,600.")
  go_to(tab, 1600)
  expect counts(tab) == ["55", "89"] and tab.attribute("Pause", "aria-pressed") == "true"

  go_to(tab, 140)
  wait(1s)
  expect counts(tab) == ["21", "13"] and tab.is_visible("140 placed + 1,460 left = 1,600")
  tab.press("b")
  expect placed(tab) == 139

  for entry in ["1601", "-1", "2.5", ""] {
    expect not tab.is_visible(range)
    tab.type("Go to seed", entry)
    tab.click("Go")
    expect placed(tab) == 139 and tab.is_visible(range)
    go_to(tab, 139)
  }

  tab.click("Start over")
  expect not tab.is_visible("Discard this head?") and placed(tab) <= 1
}

test "the range is the packet's own, and a refused entry doesn't pause the head" {
  tab = open_page()
  tab.type("Kind of seed", "Peas")
  tab.type("Go to seed", "801")
  tab.press("enter")
  expect tab.is_visible("Enter a whole number from 0 to 800.")
  expect tab.attribute("Grow", "aria-pressed") == "true"

  tab.type("Go to seed", "80")
  expect tab.count(css(".go small")) == 0
}

test "there's no going back from the empty head" {
  tab = open_page()
  go_to(tab, 1)
  tab.click("One seed back")
  tab.press("b")
  wait(1s)
  expect placed(tab) == 0 and tab.is_disabled("One seed back")
}
