// Looks at the picture that the GPU draws. A `garden` is the one that the page should be showing.
import test_tabs { BrowserTab, TestColor, css, wait }
import ../disc { Disc, Point }
import ../garden { Garden }

// Lets everything come to rest, and draws it.
pub fn develop(tab: BrowserTab) {
  tab.set_gpu_drawing(false)
  wait(3s)
  tab.set_gpu_drawing(true)
  wait(100ms)
}

// Takes a place in the picture, where the face's radius is 1.0, to pixels of the canvas.
fn on_canvas(tab: BrowserTab, x: F64, y: F64) -> (F64, F64) {
  box = tab.bounding_box(css("canvas"))
  (box.width / 2.0 + x * box.height / 2.8, box.height / 2.0 + y * box.height / 2.8)
}

pub fn color_in_picture(tab: BrowserTab, x: F64, y: F64) -> TestColor {
  (column, row) = on_canvas(tab, x, y)
  tab.color_at(css("canvas"), column, row)
}

fn in_picture(garden: Garden, point: Point) -> (F64, F64) {
  span = garden.latest().edge + 0.6 * F64(garden.seed_radius())
  (F64(point.x) / span, F64(point.y) / span)
}

pub fn point_in_plot(tab: BrowserTab, garden: Garden, point: Point) {
  (across, down) = in_picture(garden, point)
  (x, y) = on_canvas(tab, across, down)
  tab.point_at(css("canvas"), x, y)
}

pub fn color_in_plot(tab: BrowserTab, garden: Garden, point: Point) -> TestColor {
  (x, y) = in_picture(garden, point)
  color_in_picture(tab, x, y)
}

// Whether there are white dashes along the top of this circle.
pub fn has_hoop(tab: BrowserTab, garden: Garden, circle: Disc) -> Bool {
  for step in -6..=6 {
    (angle, radius) = (F64(step) * 0.07, F64(circle.radius))
    x = circle.at.x + (angle.sin() * radius).to_int_clamped()
    y = circle.at.y - (angle.cos() * radius).to_int_clamped()
    color = color_in_plot(tab, garden, Point { x, y })
    if min(color.r, color.b) > 235 { return true }
  }

  false
}

pub fn is_gray(color: TestColor) -> Bool { color.g > 90 and (color.r - color.b).abs() < 30 }
pub fn is_mint(color: TestColor) -> Bool { color.g > color.r + 70 and color.g > color.b }
pub fn is_rose(color: TestColor) -> Bool { color.r > color.b + 40 and color.b > color.g + 30 }
pub fn is_blue(color: TestColor) -> Bool { color.b > max(color.r, color.g) + 10 }

pub fn is_warm(color: TestColor) -> Bool {
  color.r > 100 and color.r > color.b + 50 and color.g > color.b
}

pub fn is_dark(color: TestColor) -> Bool { max(color.r, max(color.g, color.b)) < 75 }
