import test_tabs { css, wait }
import ./helpers/page {
  all_that_shows, counts, dashed, go_to, listed, numbered_places, open_experiment, open_page,
  open_two_endings, placed, shown, sow_and_settle, sow_until,
}
import ./helpers/pressing { on_picture, tap_at }
import ./keys { commands }

with test_tabs

const question = "Discard this head?"

test "starting over asks about an experiment, and no key changes it meanwhile" {
  set_time_limit(4m)
  tab = open_experiment(sow_until)
  expect counts(tab) == ["20", "33"]
  before = tab.screen()

  tab.click("Start over")
  expect tab.is_visible(question) and tab.is_focused("Keep it")
  for key in ["n", "w", "r", "s", "p"] { tab.press(key) }
  wait(2s)
  tab.click("Keep it")
  wait(2s)
  expect tab.is_visible("420 placed + 1,180 left = 1,600") and counts(tab) == ["20", "33"]
  expect tab.screen() == before

  // Only its pebble makes this head an experiment.
  tab.click("Start over")
  expect tab.is_visible(question)
}

test "the menu asks about an experiment, which stands still until it's kept or discarded" {
  set_time_limit(4m)
  tab = open_experiment(sow_until)
  tab.press_in("Kind of seed", "down")
  expect tab.is_visible(question)
  tab.press("escape")
  expect not tab.is_visible(question) and tab.value("Kind of seed") == "sunflower"

  tab.click("Grow")
  tab.type("Kind of seed", "Peas")
  held = placed(tab)
  wait(10s)
  expect tab.is_visible(question) and placed(tab) == held

  // It grows by twenty seeds a second.
  tab.click("Keep it")
  wait(1s)
  expect 19 <= placed(tab) - held <= 21 and tab.value("Kind of seed") == "sunflower"

  tab.type("Seed size", "150")
  tab.type("Kind of seed", "Peas")
  tab.click("Discard")
  wait(100ms)
  expect tab.is_visible("1 placed + 799 left = 800") and tab.is_visible("100%")
  expect tab.value("Kind of seed") == "peas"
}

test "removing an experiment asks, and the head stands still meanwhile" {
  set_time_limit(4m)
  tab = open_two_endings()
  go_to(tab, 521)
  tab.click("Grow")
  expect tab.is_visible("Remove ending A") and not tab.is_visible("Remove ending B")

  tab.click("Remove ending A")
  held = placed(tab)
  expect tab.is_visible("Discard ending A?") and tab.is_focused("Keep it")
  for key in ["b", "e"] { tab.press(key) }
  wait(2s)
  expect placed(tab) == held
  tab.click("Keep it")
  wait(1s)
  expect placed(tab) > held and listed(tab).size == 2 and shown(tab) == "B"

  tab.type("Kind of seed", "Peas")
  expect tab.is_visible(question)
  tab.click("Keep it")
  tab.click("Remove ending A")
  tab.click("Discard")
  expect listed(tab).size == 1 and shown(tab) == "B" and dashed(tab) == ""

  tab.click("Start over")
  expect not tab.is_visible(question) and listed(tab) == ["A left alone 0 and 0"]
}

test "the slider makes an experiment once it has sized a seed, even one that's rewound" {
  set_time_limit(4m)
  tab = open_page()
  sow_until(tab, 140)
  tab.type("Seed size", "150")
  tab.click("Start over")
  expect not tab.is_visible(question) and placed(tab) <= 1

  sow_until(tab, 140)
  tab.type("Seed size", "150")
  tab.click("One more seed")
  tab.type("Seed size", "100")
  tab.click("Start over")
  expect tab.is_visible(question)

  tab.click("Keep it")
  tab.click("Rewind")
  while placed(tab) > 140 { wait(50ms) }
  tab.click("Pause")
  expect placed(tab) > 130
  tab.click("Start over")
  expect tab.is_visible(question)
}

test "a pebble that lies ahead is still asked about, and comes back when it's reached" {
  set_time_limit(4m)
  tab = open_experiment(go_to)
  before = tab.screen()
  expect counts(tab) == ["20", "33"]

  go_to(tab, 300)
  expect counts(tab) == ["21", "34"]
  expect tab.is_visible("The dashed circle is the pebble that comes next.")
  tab.click("Start over")
  expect tab.is_visible(question)
  tab.click("Keep it")
  tab.click("One more seed")
  expect placed(tab) == 301 and tab.has_text(css(".hint"), "room for one more seed")

  tab.click("Rewind")
  while placed(tab) > 0 { wait(1s) }
  tab.click("Hurry")
  while placed(tab) < 420 { wait(100ms) }
  go_to(tab, 420)
  expect tab.screen() == before and listed(tab) == ["A pebble after 300 20 and 33"]
}

test "no key does anything while the question is up, wherever Tab has moved the focus" {
  set_time_limit(4m)
  tab = open_page(:small_window)
  sow_until(tab, 12)
  tab.press("w")
  before = all_that_shows(tab)

  // Two tabs take the focus past the question's last button, where nothing has it.
  tab.click("Start over")
  for _ in 0..each(0, 2) { tab.press("tab") }
  for command in commands {
    expect tab.is_visible(question)
    tab.press(command.keys)
    wait(1s)
  }

  // The last of those keys is Escape.
  expect all_that_shows(tab) == before
}

test "a finger that's released from the picture while the question is up wedges in no pebble" {
  set_time_limit(2m)
  tab = open_page()
  for _ in 0..39 { tab.press("w") }
  tab.finger_down(css("canvas"), 200.0, 200.0)
  tab.press_in("Start over", "enter")
  tab.finger_up()
  tab.click("Keep it")
  expect tab.is_enabled("Wedge in a pebble")

  tap_at(tab, on_picture(200.0, 200.0))
  expect tab.is_disabled("Wedge in a pebble")
}

test "keeping a head keeps its zoom and its ring" {
  set_time_limit(8m)
  tab = open_page(:small_window)
  sow_and_settle(tab, 40)
  for key in ["w", "l", "v", "v"] { tab.press(key) }
  tab.click("Zoom in")
  for _ in 0..20 { tab.press("shift+right") }
  wait(3s)
  before = (all_that_shows(tab), numbered_places(tab))
  expect tab.is_visible("On your ring")

  tab.click("Start over")
  tab.press("escape")
  wait(1s)
  expect (all_that_shows(tab), numbered_places(tab)) == before
}
