// Helpers for the tests that play with the page and look at its picture.
import test_tabs { BrowserTab, TestColor, css, open_blank_tab, open_tab, wait }
import ./disc { Disc, Point }
import ./garden { Garden }

// Drawing in software is slow, so it's left off until there's something to look at.
pub fn open_with_gpu(has_touch: Bool = false) -> BrowserTab {
  tab = open_blank_tab()
  if has_touch { tab.add_touch_screen() }
  tab.add_gpu()
  tab.resize(1000, 560)
  tab.visit("/")
  tab.set_frame_rate(20)
  tab.set_gpu_drawing(false)
  tab
}

pub fn open_slowly() -> BrowserTab {
  tab = open_tab("/")
  tab.set_frame_rate(20)
  tab
}

// A page with a GPU, in a window of this size, which is paused at this seed.
pub fn open_at(
  seeds: Int,
  width: Int = 1280,
  height: Int = 760,
  has_touch: Bool = false,
) -> BrowserTab {
  tab = open_with_gpu(has_touch: has_touch)
  tab.resize(width, height)
  go_to(tab, seeds)
  wait(100ms)
  tab
}

pub fn phone_at(seeds: Int) -> BrowserTab {
  open_at(seeds, width: 390, height: 800, has_touch: true)
}

// Taps the picture this far to the right of its middle.
pub fn tap_right_of_middle(tab: BrowserTab, pixels: F64) {
  box = tab.bounding_box(css("canvas"))
  tab.finger_down(css("canvas"), box.width / 2.0 + pixels, box.height / 2.0)
  tab.finger_up()
}

// Taps twice at the target's middle, whatever is there by the second time.
pub fn double_tap(tab: BrowserTab, target: Str) {
  tab.focus(target)
  box = tab.bounding_box(target)
  for _ in 0..2 {
    tab.finger_down(css("html"), box.x + box.width / 2.0, box.y + box.height / 2.0)
    tab.finger_up()
    wait(150ms)
  }
}

pub fn counts(tab: BrowserTab) -> List<Text> { tab.texts(css(".counts dd"))[..2] }
pub fn listed(tab: BrowserTab) -> List<Text> { tab.texts(css(".endings tbody tr")) }

pub fn placed(tab: BrowserTab) -> Int {
  tab.texts(css("#tally"))[0].cut(' ').0.replace(",", "").to_int() else panic("no tally")
}

// Leaves the page paused, with exactly this many seeds placed.
pub fn sow_until(tab: BrowserTab, count: Int) {
  tab.click("Hurry")
  while placed(tab) < count - 100 { wait(1s) }
  while placed(tab) < count - 10 { wait(100ms) }
  tab.click("Pause")
  while placed(tab) < count { tab.click("One more seed") }
  expect placed(tab) == count
}

// Whether the elements that match `inner` lie wholly in the one that matches `outer`.
pub fn is_within(tab: BrowserTab, inner: Str, outer: Str) -> Bool {
  frame = tab.bounding_box(css(outer))
  boxes = tab.bounding_boxes(css(inner))
  not boxes.is_empty() and boxes.all(box => {
    frame.x <= box.x
      and box.x + box.width <= frame.x + frame.width
      and frame.y <= box.y
      and box.y + box.height <= frame.y + frame.height
  })
}

pub fn go_to(tab: BrowserTab, seeds: Int) {
  tab.type("Go to seed", "{seeds}")
  tab.press("enter")
  expect placed(tab) == seeds
}

// Lets everything come to rest, and draws it.
pub fn develop(tab: BrowserTab) {
  tab.set_gpu_drawing(false)
  wait(3s)
  tab.set_gpu_drawing(true)
  wait(100ms)
}

// Takes a place in the picture, where the face's radius is 1.0, to pixels of the canvas.
fn on_canvas(tab: BrowserTab, x: F64, y: F64) -> (F64, F64) {
  box = tab.bounding_box(css("canvas"))
  (box.width / 2.0 + x * box.height / 2.8, box.height / 2.0 + y * box.height / 2.8)
}

pub fn color_in_picture(tab: BrowserTab, x: F64, y: F64) -> TestColor {
  (column, row) = on_canvas(tab, x, y)
  tab.color_at(css("canvas"), column, row)
}

fn in_picture(garden: Garden, point: Point) -> (F64, F64) {
  span = garden.latest().edge + 0.6 * F64(garden.seed_radius())
  (F64(point.x) / span, F64(point.y) / span)
}

pub fn point_in_plot(tab: BrowserTab, garden: Garden, point: Point) {
  (across, down) = in_picture(garden, point)
  (x, y) = on_canvas(tab, across, down)
  tab.point_at(css("canvas"), x, y)
}

pub fn color_in_plot(tab: BrowserTab, garden: Garden, point: Point) -> TestColor {
  (x, y) = in_picture(garden, point)
  color_in_picture(tab, x, y)
}

// Whether there are white dashes along the top of this circle.
pub fn has_hoop(tab: BrowserTab, garden: Garden, circle: Disc) -> Bool {
  for step in -6..=6 {
    (angle, radius) = (F64(step) * 0.07, F64(circle.radius))
    x = circle.at.x + (angle.sin() * radius).to_int_clamped()
    y = circle.at.y - (angle.cos() * radius).to_int_clamped()
    color = color_in_plot(tab, garden, Point { x, y })
    if min(color.r, color.b) > 235 { return true }
  }

  false
}

pub fn is_gray(color: TestColor) -> Bool { color.g > 90 and (color.r - color.b).abs() < 30 }
pub fn is_mint(color: TestColor) -> Bool { color.g > color.r + 70 and color.g > color.b }
pub fn is_rose(color: TestColor) -> Bool { color.r > color.b + 40 and color.b > color.g + 30 }
pub fn is_blue(color: TestColor) -> Bool { color.b > max(color.r, color.g) + 10 }

pub fn is_warm(color: TestColor) -> Bool {
  color.r > 100 and color.r > color.b + 50 and color.g > color.b
}

pub fn is_dark(color: TestColor) -> Bool { max(color.r, max(color.g, color.b)) < 75 }
