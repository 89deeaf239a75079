import test_tabs { BrowserTab, css, wait }
import ./helpers/page {
  counts, dashed, go_to, listed, open_experiment, open_page, open_two_endings, placed, pressed,
  shown,
}
import ./helpers/pressing { Spot, tap_at }

with test_tabs

const pebble = "Wedge in a pebble"
const lift = "Lift out a pebble"

test "a head that's only gone back and forth in is one ending, left alone" {
  set_time_limit(2m)
  tab = open_page()
  go_to(tab, 200)
  go_to(tab, 140)
  tab.press("b")
  expect listed(tab) == ["A left alone 21 and 13"] and shown(tab) == "A"
}

test "a new ending is compared with the old one after the same number of seeds" {
  set_time_limit(4m)
  tab = open_two_endings()
  at_420: List<Text> = ["A pebble after 300 20 and 33", "B left alone 21 and 34"]
  expect listed(tab) == at_420 and shown(tab) == "B" and counts(tab) == ["21", "34"]
  expect dashed(tab) == "Ending A"

  go_to(tab, 521)
  expect listed(tab) == ["A pebble after 300 stops at 420", "B left alone 55 and 34"]
  tab.click("Contacts")
  tab.click("Zoom in")
  tab.click("Grow")
  tab.click("Show ending A")
  wait(1s)
  expect placed(tab) == 420 and counts(tab) == ["20", "33"]
  expect listed(tab) == at_420 and shown(tab) == "A" and dashed(tab) == "Ending B"
  expect tab.attribute("Contacts", "aria-pressed") == "true" and tab.is_enabled("Zoom out")
}

test "a pebble begins an ending by itself, if moves lie ahead" {
  set_time_limit(8m)
  tab = open_page()
  go_to(tab, 1600)
  for seeds in [950, 500] {
    go_to(tab, seeds)
    tab.click(pebble)
    go_to(tab, 1600)
  }

  expect listed(tab)
    == ["A left alone 55 and 89", "B pebble after 950 56 and 89", "C pebble after 500 55 and 89"]
  go_to(tab, 1100)
  expect listed(tab)
    == ["A left alone 55 and 34", "B pebble after 950 53 and 35", "C pebble after 500 55 and 39"]
  expect shown(tab) == "C" and dashed(tab) == "Ending B"
}

test "the slider follows a replay, and begins an ending if it's moved" {
  set_time_limit(4m)
  tab = open_page()
  go_to(tab, 300)
  tab.type("Seed size", "40")
  go_to(tab, 600)
  expect counts(tab) == ["57", "69"]

  go_to(tab, 200)
  expect tab.value("Seed size") == "100"
  go_to(tab, 450)
  expect tab.value("Seed size") == "40" and listed(tab) == ["A 40% after 300 58 and 40"]

  // The slider can go no lower, so this doesn't move it.
  tab.press("s")
  expect shown(tab) == "A"
  tab.press("l")
  expect shown(tab) == "B" and tab.value("Seed size") == "50"
  go_to(tab, 600)
  expect listed(tab) == ["A 40% after 300 57 and 69", "B 50% after 450 55 and 48"]
}

test "with five endings, nothing begins another until one is removed" {
  set_time_limit(8m)
  tab = open_experiment(go_to)
  go_to(tab, 200)
  for _ in 0..4 { tab.press("e") }
  expect listed(tab).size == 5 and shown(tab) == "E" and tab.count(css(".toast")) == 0
  tab.press("e")
  expect listed(tab).size == 5 and shown(tab) == "E"
  expect tab.has_text(css(".toast"), "Remove an ending")

  tab.click("Show ending A")
  wait(10s)
  before = tab.screen()
  for attempt in ["slider", "s", "l", "w", "click", "button"] {
    match attempt {
      "slider" => tab.type("Seed size", "150")
      "click" => tab.click(css("canvas"))
      "button" => tab.click("New ending")
      else => tab.press(attempt)
    }

    expect tab.count(css(".toast")) == 1 and tab.has_text(css(".toast"), "Remove an ending")
    tab.hover(css("h1"))
    wait(10s)
    expect tab.screen() == before
  }

  tab.click("Remove ending C")
  expect listed(tab).size == 4 and not tab.has_text(css("aside"), "Remove an ending")
  tab.click(pebble)
  expect shown(tab) == "C" and listed(tab)[2].starts_with("C pebble after 200 ")

  // Nothing lies ahead now, so the slider and the pebbles need no new ending.
  tab.press("l")
  tab.press("n")
  expect listed(tab)[2].starts_with("C 110% after 200 ")
}

test "the page says to remove an ending, even for a move that would have done nothing" {
  set_time_limit(2m)
  tab = open_page(at: 10)
  tab.type("Seed size", "40")
  for _ in 0..40 { tab.press("w") }
  go_to(tab, 12)
  for _ in 0..4 { tab.press("e") }
  tab.press("b")
  expect tab.value("Seed size") == "40"
    and tab.is_disabled(pebble)
    and tab.count(css(".toast")) == 0

  tab.press(each("s", "w"))
  expect tab.has_text(css(".toast"), "Remove an ending") and listed(tab).size == 5
}

test "the keys alone can choose and remove an ending, and still work once its row has gone" {
  tab = open_page()
  go_to(tab, 12)
  tab.press_in("New ending", "enter")
  tab.press_in("Show ending A", "enter")
  expect shown(tab) == "A"
  tab.press_in("Remove ending B", "enter")
  expect listed(tab).size == 1 and tab.count(css(".endings :focus")) == 1
  tab.press("b")
  expect placed(tab) == 11
}

test "on a phone, a tap on a row shows its ending, and nothing spills out of the panel" {
  set_time_limit(8m)
  tab = open_page()
  tab.type("Seed size", "40")
  go_to(tab, 1001)
  for key in ["w", "e", "n", "n"] { tab.press(key) }
  for (width, height) in [(320, 568), (390, 800), (667, 375)] {
    tab.resize(width, height)
    expect not tab.overflows_horizontally(css("aside, .data-table"))
  }

  tab.resize(320, 568)
  tab.tap("Remove ending A")
  tab.tap("Keep it")
  tap_at(tab, Spot { target: css(".endings tbody tr:first-child"), x: 120.0, y: 15.0 })
  expect shown(tab) == "A" and placed(tab) == 1001
}

test "lifting a pebble begins an ending without it, and the old ending keeps it" {
  set_time_limit(4m)
  tab = open_page()
  go_to(tab, 300)
  tab.click(pebble)
  tab.click(lift)
  expect tab.is_visible("300 placed + 1,300 left = 1,600") and tab.is_disabled(lift)
  expect listed(tab) == ["A pebble after 300 21 and 34", "B left alone 21 and 34"]
  expect shown(tab) == "B" and dashed(tab) == "Ending A"

  go_to(tab, 420)
  expect listed(tab) == ["A pebble after 300 stops at 300", "B left alone 21 and 34"]
}

test "only the newest pebble is lifted, so the one before it is the last change" {
  set_time_limit(4m)
  tab = open_experiment(go_to)
  tab.click(pebble)
  tab.press("u")
  expect listed(tab) == ["A pebble after 420 20 and 33", "B pebble after 300 20 and 33"]
  go_to(tab, 521)
  expect counts(tab) == ["51", "34"]
}

test "a lift keeps the seeds' sizes, and the slider goes on from them" {
  set_time_limit(4m)
  tab = open_page()
  go_to(tab, 300)
  tab.type("Seed size", "40")
  go_to(tab, 450)
  tab.click(pebble)
  tab.press("u")
  expect listed(tab)[1] == "B 40% after 300 58 and 40" and tab.value("Seed size") == "40"
  go_to(tab, 600)
  expect counts(tab) == ["57", "69"]
}

test "lifting a buried pebble heals the head, pauses it, and keeps the view and the zoom" {
  set_time_limit(4m)
  tab = open_experiment(go_to)
  for button in ["Contacts", "Zoom in", "Grow", lift] { tab.click(button) }
  wait(1s)
  expect tab.is_visible("420 placed + 1,180 left = 1,600") and counts(tab) == ["21", "34"]
  expect listed(tab) == ["A pebble after 300 20 and 33", "B left alone 21 and 34"]
  expect pressed(tab) == ["Contacts", "Pause"]
  expect tab.is_enabled("Zoom out")

  // The button had the focus when it was disabled, and the keys still work.
  tab.press("b")
  expect placed(tab) == 419
}

test "a lifted pebble isn't one of the forty" {
  set_time_limit(2m)
  tab = open_page()
  go_to(tab, 100)
  for _ in 0..40 { tab.click(pebble) }
  expect tab.is_disabled(pebble)
  tab.click(lift)
  tab.click(pebble)
  expect tab.is_disabled(pebble) and listed(tab).size == 2 and shown(tab) == "B"
}

fn expect_nothing_to_lift(tab: BrowserTab) {
  before = tab.screen()
  tab.press("u")
  expect tab.is_disabled(lift) and tab.screen() == before
}

test "there's nothing to lift while the pictured head has no pebble, even if one lies ahead" {
  set_time_limit(4m)
  tab = open_page()
  go_to(tab, 300)
  expect_nothing_to_lift(tab)
  tab.click(pebble)
  go_to(tab, 420)
  go_to(tab, 200)
  expect_nothing_to_lift(tab)
  expect listed(tab) == ["A pebble after 300 21 and 13"]

  // Removing an ending wouldn't help, so the page doesn't say to.
  for _ in 0..4 { tab.press("e") }
  expect_nothing_to_lift(tab)

  tab.press("p")
  expect_nothing_to_lift(tab)
  expect tab.attribute("Grow", "aria-pressed") == "true"
}

test "with five endings, a lift is refused until one has been removed" {
  set_time_limit(4m)
  tab = open_page()
  go_to(tab, 300)
  tab.click(pebble)
  for _ in 0..4 { tab.press("e") }
  before = tab.screen()
  for is_key in [true, false] {
    if is_key { tab.press("u") } else { tab.click(lift) }
    expect tab.has_text(css(".toast"), "Remove an ending")
    wait(10s)
    expect tab.screen() == before
  }

  tab.click("Remove ending B")
  asking = tab.screen()
  tab.press("u")
  expect tab.is_visible("Discard ending B?") and tab.screen() == asking
  expect tab.count(css(".toast")) == 0

  tab.click("Discard")
  tab.press("u")
  expect shown(tab) == "B" and listed(tab)[1] == "B left alone 21 and 34"
  expect dashed(tab) == "Ending E"
}
