import test_tabs { BrowserTab, css, wait }
import ./helpers/page { counts, go_to, listed, open_page }
import ./helpers/pressing { click_at, double_tap, in_window, on_picture, right_of_center, tap_at }

with test_tabs

test "a double click on either answer to \"Discard this head?\" wedges in no pebble" {
  set_time_limit(4m)
  tab = open_page(:laptop, at: 300)
  tab.press("w")
  go_to(tab, 420)
  tab.click("Start over")
  tab.double_click("Keep it")
  expect listed(tab) == ["A pebble after 300 20 and 33"]

  wait(1s)
  tab.click("Start over")
  tab.double_click("Discard")
  expect listed(tab) == ["A left alone 0 and 0"]
}

test "a double click that discards an ending leaves the shown one alone" {
  set_time_limit(4m)
  tab = open_page(:laptop, at: 300)
  for key in ["w", "u"] { tab.press(key) }
  tab.click("Remove ending A")
  tab.double_click("Discard")
  expect listed(tab) == ["B left alone 21 and 34"]
}

test "a double click that closes the help wedges in no pebble, but a later click there does" {
  set_time_limit(4m)
  tab = open_page(:projector, at: 300)
  tab.click("How it works")
  tab.focus("Close")
  close = tab.bounding_box("Close")
  tab.double_click("Close")
  expect listed(tab) == ["A left alone 21 and 34"]

  wait(2s)
  click_at(tab, on_picture(close.x + close.width / 2.0, close.y + close.height / 2.0))
  expect listed(tab) == ["A pebble after 300 21 and 34"]
}

test "a double tap on \"Back to the rim\" only goes back to the rim" {
  set_time_limit(4m)
  tab = open_page(:phone, at: 300)
  tap_at(tab, right_of_center(tab, 55.0))
  double_tap(tab, "Back to the rim")
  expect tab.is_visible("At the rim") and counts(tab) == ["21", "34"]
  expect listed(tab) == ["A left alone 21 and 34"]
}

// Each of these goes away or is disabled at a press. Beside the help is its backdrop, which may be
// over anything.
type Fleeting = keep_it | close | back | notice | show_all | beside_help(over: Text)

// Returns the place to press it, in the window.
fn bring_up(tab: BrowserTab, fleeting: Fleeting) -> (F64, F64) {
  match fleeting {
    :keep_it => tab.click("Start over")
    :close => tab.click("How it works")
    :back => for key in ["escape", "shift+right"] { tab.press(key) }
    :notice => for _ in 0..5 { tab.press("e") }
    :show_all => tab.click("Zoom in")
    :beside_help(_) => tab.press_in("How it works", "enter")
  }

  box = tab.bounding_box(match fleeting {
    :keep_it => "Keep it"
    :close => "Close"
    :back => "Back to the rim"
    :notice => "Dismiss"
    :show_all => "Show all"
    :beside_help(over) => css(over)
  })

  (box.x + box.width * 0.1, box.y + box.height / 2.0)
}

test "no further click or tap changes the head, if the first was on something that has gone" {
  set_time_limit(8m)
  is_finger = each(false, true)
  tab = open_page(:projector, at: 20)
  tab.press("w")
  go_to(tab, 30)
  for fleeting in [
    Fleeting.keep_it, :close, :back, :show_all, :beside_help("canvas"),
    :beside_help(".slider input"), :beside_help(".steps :nth-child(3)"), :notice,
  ] {
    (x, y) = bring_up(tab, fleeting)
    before = (listed(tab), tab.value("Seed size"))
    wait(600ms)
    if is_finger {
      // A finger doesn't come down twice in just the same place.
      for (pause, drift) in [(0ms, 0.0), (100ms, 12.0), (350ms, 0.0)] {
        wait(pause)
        tap_at(tab, in_window(tab, x + drift, y))
      }
    } else {
      spot = in_window(tab, x, y)
      tab.point_at(spot.target, spot.x, spot.y)
      tab.double_click(spot.target)
    }

    wait(600ms)
    expect (listed(tab), tab.value("Seed size")) == before
    expect tab.count(css("dialog[open], .back, .toast")) == 0 and tab.is_disabled("Show all")
  }
}
