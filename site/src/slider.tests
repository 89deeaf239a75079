// Each test goes back first. With seeds ahead, any move of the slider would begin an ending.
import test_tabs { css }
import ./helpers/page { go_to, listed, open_page }
import ./helpers/pressing { Spot, tap_at }

with test_tabs

const slider = "Seed size"

test "a swipe up from the slider's track only scrolls, and a drag along it sets the size" {
  set_time_limit(4m)
  tab = open_page(:phone_without_gpu, at: 300)
  go_to(tab, 200)
  tab.focus(slider)
  track = tab.bounding_box(slider)
  tab.finger_down(slider, track.width * 0.8, track.height / 2.0)
  tab.finger_move(slider, track.width * 0.8, -100.0)
  tab.finger_up()
  expect tab.bounding_box(slider).y < track.y - 50.0
  expect tab.value(slider) == "100" and listed(tab) == ["A left alone 21 and 13"]

  go_to(tab, 300)
  tab.finger_down(slider, track.width * 0.375, track.height / 2.0)
  tab.finger_move(slider, 0.0, track.height / 2.0)
  tab.finger_up()
  go_to(tab, 450)
  expect listed(tab) == ["A 40% after 300 58 and 40"]
}

// Each swipe scrolls by less than a control's height, so the finger lands on all of them in turn.
test "no swipe up or down changes anything, wherever in the panel it begins" {
  set_time_limit(8m)
  tab = open_page(:phone_without_gpu, at: 40)
  go_to(tab, 20)
  (panel, before) = (css("aside"), tab.screen())

  // A thumb may roll sideways before it sets off, and seldom goes straight.
  (x, roll, slant) = each((280.0, 0.0, 0.0), (166.0, 10.0, 0.0), (100.0, 0.0, 25.0))
  tab.scroll_by(panel, 0.0, -2000.0)
  for (y, down) in [(tab.bounding_box(panel).height - 10.0, -35.0), (10.0, 35.0)] {
    var swipes = 0
    loop {
      top = tab.bounding_box(css("h1")).y
      tab.finger_down(panel, x, y)
      tab.finger_move(panel, x + roll, y)
      tab.finger_move(panel, x + slant, y + down)
      tab.finger_up()
      expect tab.screen() == before
      if tab.bounding_box(css("h1")).y == top { break }
      swipes += 1
    }

    expect swipes > 25
  }
}

test "a tap or a drag sets the size, and the keys and a mouse still do after a swipe" {
  set_time_limit(4m)
  tab = open_page(:phone_without_gpu, at: 40)
  go_to(tab, 20)
  track = tab.bounding_box(slider)
  (end, middle) = (track.width - 2.0, track.height / 2.0)
  tap_at(tab, Spot { target: slider, x: end, y: middle })
  expect tab.is_visible("100% → 200%") and listed(tab).size == 2

  // The size follows a drag before the finger is lifted.
  tab.finger_down(slider, end, middle)
  tab.finger_move(slider, 0.0, middle)
  expect tab.is_visible("100% → 40%")
  tab.finger_up()

  tab.finger_down(slider, end, middle)
  tab.finger_move(slider, end, -40.0)
  expect tab.value(slider) == "40"
  tab.finger_up()
  tab.press_in(slider, "right")
  expect tab.is_visible("100% → 41%")

  tab.finger_down(slider, end, middle)
  tab.cancel_touch()
  expect tab.is_visible("100% → 41%") and tab.value(slider) == "41"
  tab.point_at(slider, 8.0, middle)
  tab.pointer_down()
  tab.point_at(slider, end, middle)
  expect tab.is_visible("100% → 200%")
}

// A test's panel doesn't coast, so this sends what Chromium does when a finger stops one.
test "a finger that stops the coasting panel sets no size, though it lands on the slider" {
  set_time_limit(4m)
  tab = open_page(:phone_without_gpu, at: 40)
  go_to(tab, 20)
  tab.finger_down(slider, 200.0, 12.0)
  tab.fire_event(css("aside"), "scrollend")
  tab.finger_up()
  expect tab.value(slider) == "100" and listed(tab).size == 1
}
