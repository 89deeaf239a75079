// Taps and clicks at a place, where the tab's own steps go to a control by its name.
import test_tabs { BoundingBox, BrowserTab, css, wait }

// x and y are from the target's top left corner. A press fails if something else covers it there.
pub data Spot { target: Text, x: F64, y: F64 }

pub fn on_picture(x: F64, y: F64) -> Spot { Spot { target: css("canvas"), x, y } }

pub fn right_of_center(tab: BrowserTab, pixels: F64) -> Spot {
  box = tab.bounding_box(css("canvas"))
  on_picture(box.width / 2.0 + pixels, box.height / 2.0)
}

// This share of the way along a box in the window, on whatever is there when the press comes.
pub fn over(tab: BrowserTab, box: BoundingBox, along: F64 = 0.5) -> Spot {
  in_window(tab, box.x + box.width * along, box.y + box.height / 2.0)
}

// While a dialog is open, it takes the presses of the whole window.
pub fn in_window(tab: BrowserTab, x: F64, y: F64) -> Spot {
  target = css(if tab.count(css("dialog[open]")) > 0 { "dialog[open]" } else { "html" })
  corner = tab.bounding_box(target)
  Spot { target, x: x - corner.x, y: y - corner.y }
}

pub fn tap_at(tab: BrowserTab, spot: Spot) {
  tab.finger_down(spot.target, spot.x, spot.y)
  tab.finger_up()
}

pub fn click_at(tab: BrowserTab, spot: Spot) {
  tab.point_at(spot.target, spot.x, spot.y)
  tab.pointer_down()
  tab.pointer_up()
}

// The second tap falls on whatever is in the button's place by then.
pub fn double_tap(tab: BrowserTab, button: Str) {
  tab.focus(button)
  spot = over(tab, tab.bounding_box(button))
  for _ in 0..2 {
    tap_at(tab, spot)
    wait(150ms)
  }
}
