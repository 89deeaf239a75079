import test_tabs { BrowserTab, css, open_tab, wait }
import ./looking { open_with_gpu, sow_until }

with test_tabs

fn all_that_shows(tab: BrowserTab) -> (Text, List<Text>) {
  (tab.screen(), tab.texts(css(`[aria-pressed="true"]`)))
}

test "each key does the same in any control as it does on a button" {
  set_time_limit(4m)
  (on_button, roving) = (open_tab("/"), open_tab("/", browser: "another"))
  on_button.focus("Flower")
  for _ in 0..roving.count(css("button, input, select, textarea, [tabindex]")) {
    roving.press("tab")
    if roving.count(css("button:focus")) == 1 { continue }
    for command in commands {
      on_button.press(command.keys)
      roving.press(command.keys)
      expect all_that_shows(roving) == all_that_shows(on_button)
    }
  }
}

fn settled(seeds: Int) -> BrowserTab {
  tab = open_with_gpu()
  sow_until(tab, seeds)
  wait(3s)
  tab
}

test "the keys can count on a ring inside the rim" {
  set_time_limit(8m)
  tab = settled(140)
  for _ in 0..10 { tab.press("shift+right") }
  expect tab.is_visible("On your ring") and tab.texts(css(".counts dd"))[..2] == ["8", "13"]

  tab.press("escape")
  expect tab.is_visible("At the rim") and tab.texts(css(".counts dd"))[..2] == ["21", "13"]
}
