import test_tabs { BrowserTab, css, open_blank_tab, wait }
import ./looking { go_to, listed }

with test_tabs

const slider = "Seed size"

// Seeds lie ahead, so any move of the slider would begin an ending.
fn phone_gone_back(from: Int, to: Int) -> BrowserTab {
  tab = open_blank_tab()
  tab.add_touch_screen()
  tab.resize(390, 800)
  tab.visit("/")
  tab.set_frame_rate(20)
  for seeds in [from, to] { go_to(tab, seeds) }
  tab
}

test "a swipe up from the slider's track only scrolls, and a drag along it sets the size" {
  set_time_limit(4m)
  tab = phone_gone_back(300, 200)
  tab.focus(slider)
  track = tab.bounding_box(slider)
  tab.finger_down(slider, track.width * 0.8, track.height / 2.0)
  tab.finger_move(slider, track.width * 0.8, -100.0)
  tab.finger_up()
  expect tab.bounding_box(slider).y < track.y - 50.0
  expect tab.value(slider) == "100" and listed(tab) == ["A left alone 21 and 13"]

  go_to(tab, 300)
  tab.finger_down(slider, track.width * 0.375, track.height / 2.0)
  tab.finger_move(slider, 0.0, track.height / 2.0)
  tab.finger_up()
  go_to(tab, 450)
  expect listed(tab) == ["A 40% after 300 58 and 40"]
}
