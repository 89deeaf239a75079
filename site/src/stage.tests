import test_tabs { css, wait }
import ./helpers/page { Device, go_to, is_within, listed, open_page }
import ./helpers/pressing { click_at, in_window, over, tap_at }
import ./lens { Lens }

with test_tabs

test "a browser with no GPU is told so" {
  tab = open_page()
  wait(100ms)
  expect tab.is_visible("This page needs WebGPU to draw the flower.")
}

test "the legend explains the paint in every view, and the pale lines only where they're drawn" {
  tab = open_page()
  paint: List<Text> = ["A row splits or begins", "Rows merge or end", "Both"]
  for lens in Lens.all {
    tab.click(lens.label)
    expect tab.texts(css(".legend li"))
      == if lens == :contacts { paint + ["Touching, not counted"] } else { paint }
  }
}

test "on a phone, whichever way it's held, the legend is in sight and hides none of the picture" {
  set_time_limit(2m)
  tab = open_page()
  tab.click("Contacts")
  for (width, height) in [(390, 800), (320, 568), (430, 932), (800, 390), (667, 375), (932, 430)] {
    tab.resize(width, height)
    legend = tab.bounding_box(css(".legend"))
    expect not legend.overlaps(tab.bounding_box(css("canvas")))
    expect legend.x + legend.width <= F64(width) and legend.y + legend.height <= F64(height)
    expect not tab.overflows_horizontally(css(".legend"))
  }
}

test "on a phone that's held sideways, or in a small window, the hint is off the zoom buttons" {
  set_time_limit(2m)
  tab = open_page()
  tab.click("Pause")
  for (width, height) in [
    (568, 320), (667, 375), (800, 390), (932, 430), (820, 1180), (1000, 560),
  ] {
    tab.resize(width, height)
    hint = tab.bounding_box(css(".hint"))
    for button in ["Zoom in", "Zoom out", "Show all"] {
      expect not hint.overlaps(tab.bounding_box(button))
    }
  }
}

test "a click on the legend or the hint wedges in no pebble" {
  set_time_limit(4m)
  tab = open_page(:laptop, at: 300)
  for part in [".legend", ".hint"] {
    click_at(tab, over(tab, tab.bounding_box(css(part))))
    expect listed(tab) == ["A left alone 21 and 34"]
  }
}

// Anything that's added to the stage is tried too. Only the numbers and the keys' mark are drawn as
// part of the picture.
const overlays = ".legend, .stage > :not(:has(canvas), .numbers, .pointer)"

test "nothing that lies over the picture passes on a click or a tap" {
  set_time_limit(8m)
  is_finger = each(false, true)
  tab = open_page(:laptop, at: 20)
  for (width, height) in [(1280, 760), (800, 390)] {
    tab.resize(width, height)
    for index in 0..tab.count(css(overlays)) {
      for along in [0.05, 0.5, 0.95] {
        // The hint's width changes with its words.
        tab.hover(css("h1"))
        wait(1s)
        spot = over(tab, tab.bounding_boxes(css(overlays))[index], along: along)
        if is_finger { tap_at(tab, spot) } else { click_at(tab, spot) }
        expect listed(tab) == ["A left alone 4 and 5"] and tab.is_visible("At the rim")
      }
    }
  }

  // The same press does wedge one where the picture is bare.
  tab.click("Zoom in")
  tab.click("Show all")
  bare = in_window(tab, 30.0, 200.0)
  if is_finger { tap_at(tab, bare) } else { click_at(tab, bare) }
  expect listed(tab) == ["A pebble after 20 4 and 5"]
}

test "on a phone that's held sideways, each view's button can be read whole and pressed" {
  set_time_limit(8m)

  // A touch screen's buttons are taller.
  tab = open_page(each(Device.phone, Device.small_window))
  go_to(tab, 40)
  for (width, height) in [(667, 375), (568, 320), (640, 360), (740, 360), (800, 390)] {
    tab.resize(width, height)
    wait(100ms)
    tab.press("shift+right")
    expect not tab.bounding_box("Back to the rim").overlaps(tab.bounding_box(css(".lenses")))
    tab.press("escape")

    expect is_within(tab, ".lenses button", ".stage")
    expect not tab.overflows_horizontally(css(".lenses, .lenses button"))
    for lens in Lens.all {
      tab.tap(lens.label)
      expect tab.attribute(lens.label, "aria-pressed") == "true"
    }
  }
}
