import test_tabs { BrowserTab, css, open_tab }

with test_tabs

fn all_that_shows(tab: BrowserTab) -> (Text, List<Text>) {
  (tab.screen(), tab.texts(css(`[aria-pressed="true"]`)))
}

test "each key does the same in any control as it does on a button" {
  set_time_limit(4m)
  (on_button, roving) = (open_tab("/"), open_tab("/", browser: "another"))
  on_button.focus("Flower")
  for _ in 0..roving.count(css("button, input, select, textarea, [tabindex]")) {
    roving.press("tab")
    if roving.count(css("button:focus")) == 1 { continue }
    for command in commands {
      on_button.press(command.keys)
      roving.press(command.keys)
      expect all_that_shows(roving) == all_that_shows(on_button)
    }
  }
}
