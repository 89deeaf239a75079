import test_tabs
import ./helpers/page { open_page, pressed }

with test_tabs

test "the zoom stops at its tenth step, and a fresh start undoes it but keeps the view" {
  set_time_limit(4m)
  tab = open_page(:laptop, at: 300)
  tab.click("Contacts")
  for _ in 0..9 { tab.click("Zoom in") }
  expect tab.is_enabled("Zoom in")
  tab.click("Zoom in")
  expect tab.is_disabled("Zoom in")

  tab.click("Start over")
  expect not tab.is_visible("Discard this head?")
  expect tab.is_disabled("Zoom out") and tab.is_disabled("Show all")
  expect pressed(tab) == ["Contacts", "Grow"]
}
