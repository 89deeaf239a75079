import test_tabs { css, wait }
import ./helpers/page { counts, go_to, listed, open_page }

with test_tabs

test "the lesson in README.md runs as it's shown" {
  set_time_limit(4m)

  // The head may have grown a long way while the teacher was reading.
  tab = open_page(:laptop, at: 500)
  for button in ["Start over", "Pause"] { tab.click(button) }
  go_to(tab, 140)
  expect counts(tab) == ["21", "13"] and tab.is_visible("Fibonacci numbers")
  expect tab.is_visible("137.5°")

  tab.click("Other way")
  for (seeds, rows) in [(140, 13), (300, 34)] {
    go_to(tab, seeds)
    wait(100ms)
    expect tab.texts(css(".numbers text")) == List.filled_by(rows, k => "{k + 1}")
  }

  expect counts(tab) == ["21", "34"]

  tab.click("Wedge in a pebble")
  go_to(tab, 420)
  expect counts(tab) == ["20", "33"] and tab.is_visible("Not a famous pair")

  tab.click("Lift out a pebble")
  expect listed(tab) == ["A pebble after 300 20 and 33", "B left alone 21 and 34"]

  go_to(tab, 300)
  tab.type("Seed size", "40")
  go_to(tab, 450)
  expect counts(tab) == ["58", "40"] and listed(tab)[2] == "C 40% after 300 58 and 40"
}
