import test_tabs { BrowserTab, css }
import ./helpers/page { counts, go_to, open_page }

with test_tabs

fn corners(tab: BrowserTab, line: Str) -> Text {
  tab.attribute(css(line), "points") else panic("it's a line")
}

test "the graph has the whole ending, a mark at each change, and a line at the seed reached" {
  set_time_limit(2m)
  tab = open_page()
  go_to(tab, 100)
  for key in ["w", "w"] { tab.press(key) }
  go_to(tab, 225)
  tab.press("s")
  go_to(tab, 400)
  whole = corners(tab, ".solid.clockwise polyline")
  go_to(tab, 25)

  // The scale goes by square roots, so 25, 100, 225 and 400 of 1,600 are each an eighth of 340 on.
  expect tab.texts(css(".scale text")) == ["0", "100", "400", "900", "1,600 seeds"]
  expect tab.attribute(css(".reached"), "x1") == "42.5"
  expect tab.count(css(`.scale .pebble[cx="85"]`)) == 2
  expect tab.attribute(css(".scale .resize"), "d") == "M 127.5 1 l 4 8 h -8 z"
  expect corners(tab, ".solid.clockwise polyline") == whole
  expect whole.cut_last(' ').1?.starts_with("170.0,") == true
}

test "the ending that was shown before is dashed, on the same axes" {
  set_time_limit(2m)
  tab = open_page()
  go_to(tab, 600)
  solid = Hand.all.map(hand => corners(tab, ".solid.{hand.name} polyline"))
  expect tab.count(css(".dashed")) == 0

  // The new ending's own counts would fit on a lower axis than the old one's 55.
  go_to(tab, 100)
  tab.press("w")
  expect Hand.all.map(hand => corners(tab, ".dashed.{hand.name}")) == solid
  expect tab.texts(css("figcaption .solid, figcaption .dashed")) == ["Ending B", "Ending A"]

  // Choosing the ending that's shown leaves the comparison as it is.
  tab.click("Show ending B")
  expect tab.texts(css("figcaption .dashed")) == ["Ending A"]
}

test "the verdict names doubled Fibonacci numbers, and owns up to a pair that isn't famous" {
  set_time_limit(4m)
  tab = open_page(:laptop)
  tab.type("Kind of seed", "Five alike")
  go_to(tab, 600)
  expect counts(tab) == ["42", "26"] and tab.is_visible("Fibonacci numbers, doubled")
  expect tab.is_visible("no steady turn")

  tab.type("Kind of seed", "Eight alike")
  go_to(tab, 1600)
  expect counts(tab) == ["50", "81"] and tab.is_visible("Not a famous pair")
}
