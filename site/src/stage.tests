import test_tabs { BrowserTab, css, wait }
import ./helpers/page { Device, counts, go_to, is_within, listed, open_page, sow_and_settle }
import ./helpers/pressing { click_at, in_window, on_picture, over, right_of_center, tap_at }
import ./lens { Lens }

with test_tabs

test "a browser with no GPU is told so" {
  tab = open_page()
  wait(100ms)
  expect tab.is_visible("This page needs WebGPU to draw the flower.")
}

test "the legend explains the paint in every view, and the pale lines only where they're drawn" {
  tab = open_page()
  paint: List<Text> = ["A row splits or begins", "Rows merge or end", "Both"]
  for lens in Lens.all {
    tab.click(lens.label)
    expect tab.texts(css(".legend li"))
      == if lens == :contacts { paint + ["Touching, not counted"] } else { paint }
  }
}

test "on a phone, whichever way it's held, the legend is in sight and hides none of the picture" {
  set_time_limit(2m)
  tab = open_page()
  tab.click("Contacts")
  for (width, height) in [(390, 800), (320, 568), (430, 932), (800, 390), (667, 375), (932, 430)] {
    tab.resize(width, height)
    legend = tab.bounding_box(css(".legend"))
    expect not legend.overlaps(tab.bounding_box(css("canvas")))
    expect legend.x + legend.width <= F64(width) and legend.y + legend.height <= F64(height)
    expect not tab.overflows_horizontally(css(".legend"))
  }
}

test "on a phone that's held sideways, or in a small window, the hint is off the zoom buttons" {
  set_time_limit(2m)
  tab = open_page()
  tab.click("Pause")
  for (width, height) in [
    (568, 320), (667, 375), (800, 390), (932, 430), (820, 1180), (1000, 560),
  ] {
    tab.resize(width, height)
    hint = tab.bounding_box(css(".hint"))
    for button in ["Zoom in", "Zoom out", "Show all"] {
      expect not hint.overlaps(tab.bounding_box(button))
    }
  }
}

test "a click on the legend or the hint wedges in no pebble" {
  set_time_limit(4m)
  tab = open_page(:laptop, at: 300)
  for part in [".legend", ".hint"] {
    click_at(tab, over(tab, tab.bounding_box(css(part))))
    expect listed(tab) == ["A left alone 21 and 34"]
  }
}

// Anything that's added to the stage is tried too. Only the numbers and the keys' mark are drawn as
// part of the picture.
const overlays = ".legend, .stage > :not(:has(canvas), .numbers, .pointer)"

test "nothing that lies over the picture passes on a click or a tap" {
  set_time_limit(8m)
  is_finger = each(false, true)
  tab = open_page(:laptop, at: 20)
  for (width, height) in [(1280, 760), (800, 390)] {
    tab.resize(width, height)
    for index in 0..tab.count(css(overlays)) {
      for along in [0.05, 0.5, 0.95] {
        // The hint's width changes with its words.
        tab.hover(css("h1"))
        wait(1s)
        spot = over(tab, tab.bounding_boxes(css(overlays))[index], along: along)
        if is_finger { tap_at(tab, spot) } else { click_at(tab, spot) }
        expect listed(tab) == ["A left alone 4 and 5"] and tab.is_visible("At the rim")
      }
    }
  }

  // The same press does wedge one where the picture is bare.
  tab.click("Zoom in")
  tab.click("Show all")
  bare = in_window(tab, 30.0, 200.0)
  if is_finger { tap_at(tab, bare) } else { click_at(tab, bare) }
  expect listed(tab) == ["A pebble after 20 4 and 5"]
}

const back = "Back to the rim"

test "on a phone that's held sideways, each view's button can be read whole and pressed" {
  set_time_limit(8m)

  // A touch screen's buttons are taller.
  tab = open_page(each(Device.phone, Device.small_window))
  go_to(tab, 40)
  for (width, height) in [(667, 375), (568, 320), (640, 360), (740, 360), (800, 390)] {
    tab.resize(width, height)
    wait(100ms)
    tab.press("shift+right")
    expect not tab.bounding_box(back).overlaps(tab.bounding_box(css(".lenses")))
    tab.press("escape")

    expect is_within(tab, ".lenses button", ".stage")
    expect not tab.overflows_horizontally(css(".lenses, .lenses button"))
    for lens in Lens.all {
      tab.tap(lens.label)
      expect tab.attribute(lens.label, "aria-pressed") == "true"
    }
  }
}

test "a tapped ring stays as the head grows, until its button is tapped" {
  set_time_limit(8m)
  tab = open_page(:phone)
  sow_and_settle(tab, 140)
  tap_at(tab, right_of_center(tab, 45.0))
  expect tab.is_visible("On your ring") and counts(tab) == ["8", "13"]
  expect tab.bounding_box(back).overlaps(tab.bounding_box(css("canvas")))

  sow_and_settle(tab, 521)
  expect tab.is_visible("On your ring") and counts(tab) == ["8", "13"]
  tab.tap(back)
  expect tab.is_visible("At the rim") and counts(tab) == ["55", "34"]
  expect not tab.is_visible(back) and tab.is_visible("521 placed + 1,079 left = 1,600")

  // A pebble would have made the head an experiment.
  tab.click("Start over")
  expect not tab.is_visible("Discard this head?")
}

test "the button is only for a ring that the keys or a finger left, and keeps the zoom" {
  set_time_limit(8m)
  tab = open_page(:narrow_window)
  sow_and_settle(tab, 40)
  tab.click("Clockwise")
  tab.click("Zoom in")
  at_the_rim = tab.bounding_boxes(css(".numbers text"))

  tab.point_at(css("canvas"), 240.0, 200.0)
  expect tab.is_visible("On your ring") and not tab.is_visible(back)
  tab.pointer_down()
  tab.pointer_up()
  expect tab.is_visible("On your ring") and not tab.is_visible(back)

  tab.press("shift+right")
  tab.press_in(back, "enter")
  expect tab.is_visible("At the rim") and not tab.is_visible(back)
  expect tab.bounding_boxes(css(".numbers text")) == at_the_rim

  // Beyond the seeds, the keys offer a pebble and there's no ring.
  tab.click("Show all")
  for _ in 0..30 { tab.press("shift+right") }
  expect tab.count(css(".pointer")) == 1 and not tab.is_visible(back)
}

// Magnifies the head until there are seeds where the button will appear, and returns that place.
fn put_seeds_under_the_button(tab: BrowserTab) -> (F64, F64) {
  sow_and_settle(tab, 40)
  for _ in 0..2 { tab.click("Zoom in") }
  tab.press("shift+right")
  box = tab.bounding_box(back)
  tab.press("escape")
  (box.x + box.width / 2.0, box.y + box.height / 2.0)
}

test "the tap that brings up the button doesn't also press it" {
  set_time_limit(8m)
  tab = open_page(:phone)
  (x, y) = put_seeds_under_the_button(tab)
  tap_at(tab, on_picture(x, y))
  wait(1s)
  expect tab.is_visible("On your ring") and tab.is_visible(back)
}

test "the keys keep their ring when the button appears under a resting mouse" {
  set_time_limit(8m)
  tab = open_page(:narrow_window)
  (x, y) = put_seeds_under_the_button(tab)
  tab.point_at(css("canvas"), x, y)
  tab.press("shift+right")
  wait(1s)
  tab.hover(back)
  expect tab.is_visible("On your ring")
  tab.click(back)
  expect tab.is_visible("At the rim")
}

test "the keys keep their ring when the hint widens under a resting mouse" {
  set_time_limit(4m)
  tab = open_page(:laptop, at: 20)
  tab.press("shift+right")
  wide = tab.bounding_box(css(".hint"))
  tab.press("p")
  tab.press("escape")
  tab.point_at(css("canvas"), wide.x + 20.0, wide.y + wide.height / 2.0)
  for key in ["escape", "shift+right"] { tab.press(key) }
  wait(1s)
  tab.hover(css(".hint"))
  expect tab.is_visible("On your ring") and tab.is_visible(back)
}
