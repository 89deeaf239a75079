// Opens the page, works its controls, and reads what it says.
import test_tabs { BrowserTab, css, open_blank_tab, wait }

// Without a GPU a test is much quicker, but the page never measures its picture. Wherever such a
// test points, it's far out beside the seeds.
pub table Device    | width: Int | height: Int | has_touch: Bool | has_gpu: Bool {
  without_gpu       | 1280       | 800         | false           | false
  small_window      | 1000       | 560         | false           | true
  narrow_window     | 390        | 800         | false           | true
  laptop            | 1280       | 760         | false           | true
  touch_laptop      | 1280       | 760         | true            | true
  projector         | 1920       | 1080        | false           | true
  phone             | 390        | 800         | true            | true
  phone_without_gpu | 390        | 800         | true            | false
}

// The head is growing, unless it's paused `at` a seed.
pub fn open_page(device: Device = :without_gpu, at: Int? = none) -> BrowserTab {
  tab = open_blank_tab()
  if device.has_touch { tab.add_touch_screen() }
  if device.has_gpu { tab.add_gpu() }
  tab.resize(device.width, device.height)
  tab.visit("/")
  tab.set_frame_rate(20)

  // Drawing in software is slow, so it's left off until there's something to look at.
  if device.has_gpu { tab.set_gpu_drawing(false) }
  if at is some(seeds) {
    go_to(tab, seeds)
    wait(100ms)
  }

  tab
}

// Jumps to this seed, and pauses.
pub fn go_to(tab: BrowserTab, seeds: Int) {
  tab.type("Go to seed", "{seeds}")
  tab.press("enter")
  expect placed(tab) == seeds
}

// Lets the head grow over time, and pauses with exactly this many seeds placed.
pub fn sow_until(tab: BrowserTab, count: Int) {
  tab.click("Hurry")
  while placed(tab) < count - 100 { wait(1s) }
  while placed(tab) < count - 10 { wait(100ms) }
  tab.click("Pause")
  while placed(tab) < count { tab.click("One more seed") }
  expect placed(tab) == count
}

// As `sow_until`, and then waits for the picture to finish drawing back.
pub fn sow_and_settle(tab: BrowserTab, count: Int) {
  sow_until(tab, count)
  wait(3s)
}

// Makes an ending with a pebble after 300, at 420. It gets to each by `go_to` or `sow_until`.
pub fn open_experiment(reach: fn(BrowserTab, Int)) -> BrowserTab {
  tab = open_page()
  reach(tab, 300)
  tab.click("Wedge in a pebble")
  reach(tab, 420)
  tab
}

// Adds ending B, which is left alone as far as 420.
pub fn open_two_endings() -> BrowserTab {
  tab = open_experiment(go_to)
  go_to(tab, 300)
  tab.click("New ending")
  go_to(tab, 420)
  tab
}

pub fn counts(tab: BrowserTab) -> List<Text> { tab.texts(css(".counts dd"))[..2] }
pub fn listed(tab: BrowserTab) -> List<Text> { tab.texts(css(".endings tbody tr")) }

pub fn shown(tab: BrowserTab) -> Text { tab.texts(css(`.endings [aria-current="true"]`)).join(" ") }

// The ending that the graph names as dashed, which has a line for each count.
pub fn dashed(tab: BrowserTab) -> Text {
  names = tab.texts(css("figcaption .dashed"))
  expect tab.count(css("polyline.dashed")) == names.size * 2
  names.join(" ")
}

// The view and the pace that are chosen.
pub fn pressed(tab: BrowserTab) -> List<Text> { tab.texts(css(`[aria-pressed="true"]`)) }

pub fn placed(tab: BrowserTab) -> Int {
  tab.texts(css("#tally"))[0].cut(' ').0.replace(",", "").to_int() else panic("no tally")
}

pub fn all_that_shows(tab: BrowserTab) -> (Text, List<Text>) { (tab.screen(), pressed(tab)) }

// The numbers mark where the rows cross the ring, so they show both the ring and the pattern.
pub fn numbered_places(tab: BrowserTab) -> List<(Int, Int)> {
  tab.bounding_boxes(css(".numbers text"))
    .map(box => (box.x.round().to_int_clamped(), box.y.round().to_int_clamped()))
}

// Whether the elements that match `inner` lie wholly in the one that matches `outer`.
pub fn is_within(tab: BrowserTab, inner: Str, outer: Str) -> Bool {
  frame = tab.bounding_box(css(outer))
  boxes = tab.bounding_boxes(css(inner))
  not boxes.is_empty() and boxes.all(box => {
    frame.x <= box.x
      and box.x + box.width <= frame.x + frame.width
      and frame.y <= box.y
      and box.y + box.height <= frame.y + frame.height
  })
}
