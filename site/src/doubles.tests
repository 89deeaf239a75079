import test_tabs { css, wait }
import ./looking { counts, double_tap, go_to, listed, open_at, phone_at, tap_right_of_middle }

with test_tabs

test "a double click on either answer to \"Discard this head?\" wedges in no pebble" {
  set_time_limit(4m)
  tab = open_at(300)
  tab.press("w")
  go_to(tab, 420)
  tab.click("Start over")
  tab.double_click("Keep it")
  expect listed(tab) == ["A pebble after 300 20 and 33"]

  wait(1s)
  tab.click("Start over")
  tab.double_click("Discard")
  expect listed(tab) == ["A left alone 0 and 0"]
}

test "a double click that discards an ending leaves the shown one alone" {
  set_time_limit(4m)
  tab = open_at(300)
  for key in ["w", "u"] { tab.press(key) }
  tab.click("Remove ending A")
  tab.double_click("Discard")
  expect listed(tab) == ["B left alone 21 and 34"]
}

test "a double click that closes the help wedges in no pebble, but a later click there does" {
  set_time_limit(4m)
  tab = open_at(300, width: 1920, height: 1080)
  tab.click("How it works")
  tab.focus("Close")
  close = tab.bounding_box("Close")
  tab.double_click("Close")
  expect listed(tab) == ["A left alone 21 and 34"]

  wait(2s)
  tab.point_at(css("canvas"), close.x + close.width / 2.0, close.y + close.height / 2.0)
  tab.pointer_down()
  tab.pointer_up()
  expect listed(tab) == ["A pebble after 300 21 and 34"]
}

test "a double tap on \"Back to the rim\" only goes back to the rim" {
  set_time_limit(4m)
  tab = phone_at(300)
  tap_right_of_middle(tab, 55.0)
  double_tap(tab, "Back to the rim")
  expect tab.is_visible("At the rim") and counts(tab) == ["21", "34"]
  expect listed(tab) == ["A left alone 21 and 34"]
}
