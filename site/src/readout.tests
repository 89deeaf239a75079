import test_tabs { BrowserTab, css, wait }
import ./disc { center }
import ./helpers/heads { grow, sunflower }
import ./helpers/page { counts, go_to, open_page, placed, sow_until }
import ./packets { Packet }

with test_tabs

test "the page counts the spirals and measures the turn" {
  set_time_limit(2m)
  tab = open_page()
  expect tab.is_visible("Too few seeds to count") and tab.is_visible("no steady turn")

  sow_until(tab, 140)
  expect counts(tab) == ["21", "13"] and tab.texts(css(".turn dd")) == ["137.5°"]
  expect tab.is_visible("Fibonacci numbers")
  expect tab.texts(css(".history .clockwise text")) == ["3", "8", "21"]
  expect tab.texts(css(".history .counterclockwise text")) == ["2", "5", "13"]

  // The 13 rows are partway through splitting into 34.
  sow_until(tab, 215)
  expect tab.is_visible("Not a famous pair")
}

test "another packet gives other counts" {
  set_time_limit(2m)
  tab = open_page()
  tab.type("Kind of seed", "Seven alike")
  sow_until(tab, 260)
  expect counts(tab) == ["18", "29"]
  expect tab.is_visible("Lucas numbers")
  expect tab.is_visible("260 placed + 1,240 left = 1,500")
}

test "the verdict names doubled Fibonacci numbers, and owns up to a pair that isn't famous" {
  set_time_limit(4m)
  tab = open_page(:laptop)
  tab.type("Kind of seed", "Five alike")
  go_to(tab, 600)
  expect counts(tab) == ["42", "26"] and tab.is_visible("Fibonacci numbers, doubled")
  expect tab.is_visible("no steady turn")

  tab.type("Kind of seed", "Eight alike")
  go_to(tab, 1600)
  expect counts(tab) == ["50", "81"] and tab.is_visible("Not a famous pair")
}

test "a wall of pebbles stops the spirals, and the page doesn't blame a lack of seeds" {
  set_time_limit(2m)
  tab = open_page()
  sow_until(tab, 150)
  for _ in 0..40 { tab.click("Wedge in a pebble") }
  sow_until(tab, 170)
  expect counts(tab) == ["0", "0"]
  expect tab.texts(css("#verdict")) == ["No spirals cross here"]

  sow_until(tab, 190)
  expect counts(tab) == ["3", "0"]
  expect tab.texts(css("#verdict")) == ["Not a famous pair"]
}

test "once a head has had a count, it never again has too few seeds" {
  set_time_limit(4m)
  tab = open_page()
  tab.type("Kind of seed", Packet.all[each(0..Packet.all.size)].label)
  sow_until(tab, 12)
  for _ in 0..each(3, 8, 20) { tab.press("w") }
  for _ in 0..20 {
    tab.press("n")
    expect not tab.is_visible("Too few seeds to count")
  }
}

test "the counts follow a pebble, and go back with the seeds" {
  set_time_limit(2m)
  tab = open_page()
  sow_until(tab, 120)
  tab.click("Wedge in a pebble")
  sow_until(tab, 200)

  var garden = sunflower(120)
  garden.wedge(center)
  grow(edit garden, 80)
  expected = garden.latest().counts
  expect expected != sunflower(200).latest().counts
  expect counts(tab) == ["{expected.clockwise}", "{expected.counterclockwise}"]

  labels = tab.texts(css(".history .clockwise text"))
  expect labels[..3] == ["3", "8", "21"]
  tab.click("Rewind")
  while placed(tab) > 60 { wait(50ms) }
  tab.click("Pause")
  expect counts(tab) == ["8", "13"]

  // The graph still has all of the ending.
  expect tab.texts(css(".history .clockwise text")) == labels
}

fn corners(tab: BrowserTab, line: Str) -> Text {
  tab.attribute(css(line), "points") else panic("it's a line")
}

test "the graph has the whole ending, a mark at each change, and a line at the seed reached" {
  set_time_limit(2m)
  tab = open_page()
  go_to(tab, 100)
  for key in ["w", "w"] { tab.press(key) }
  go_to(tab, 225)
  tab.press("s")
  go_to(tab, 400)
  whole = corners(tab, ".solid.clockwise polyline")
  go_to(tab, 25)

  // The scale goes by square roots, so 25, 100, 225 and 400 of 1,600 are each an eighth of 340 on.
  expect tab.texts(css(".scale text")) == ["0", "100", "400", "900", "1,600 seeds"]
  expect tab.attribute(css(".reached"), "x1") == "42.5"
  expect tab.count(css(`.scale .pebble[cx="85"]`)) == 2
  expect tab.attribute(css(".scale .resize"), "d") == "M 127.5 1 l 4 8 h -8 z"
  expect corners(tab, ".solid.clockwise polyline") == whole
  expect whole.cut_last(' ').1?.starts_with("170.0,") == true
}

test "the ending that was shown before is dashed, on the same axes" {
  set_time_limit(2m)
  tab = open_page()
  go_to(tab, 600)
  solid = Hand.all.map(hand => corners(tab, ".solid.{hand.name} polyline"))
  expect tab.count(css(".dashed")) == 0

  // The new ending's own counts would fit on a lower axis than the old one's 55.
  go_to(tab, 100)
  tab.press("w")
  expect Hand.all.map(hand => corners(tab, ".dashed.{hand.name}")) == solid
  expect tab.texts(css("figcaption .solid, figcaption .dashed")) == ["Ending B", "Ending A"]

  // Choosing the ending that's shown leaves the comparison as it is.
  tab.click("Show ending B")
  expect tab.texts(css("figcaption .dashed")) == ["Ending A"]
}
