import test_tabs { BrowserTab, css, wait }
import ./helpers/page { go_to, listed, open_page }
import ./helpers/pressing { click_at, on_picture }

with test_tabs

fn hint_shown(tab: BrowserTab) -> Text { tab.texts(css(".hint"))[0] }

test "a growing head's hint goes by how many seeds it has" {
  set_time_limit(4m)
  tab = open_page(:laptop)
  for (seeds, opening) in [
    (100, "Rows of touching seeds"), (300, "As the head outgrows"), (600, "Try swelling"),
    (1000, "Click beside the seeds"), (1300, "Zoom in."),
  ] {
    go_to(tab, seeds)
    tab.press("p")
    expect hint_shown(tab).starts_with(opening)
  }
}

test "an empty packet says so, and takes no more seeds or pebbles" {
  set_time_limit(4m)
  tab = open_page(:laptop, at: 1600)
  expect hint_shown(tab)
    == "The packet is empty. Go back and change something, or try another packet."
  expect tab.is_disabled("One more seed") and tab.is_disabled("Wedge in a pebble")

  for key in ["w", "n"] { tab.press(key) }
  click_at(tab, on_picture(30.0, 380.0))
  expect tab.is_visible("1,600 placed + 0 left = 1,600")
  expect listed(tab) == ["A left alone 55 and 89"]
}

test "the hint offers a pebble, unless that would begin a sixth ending" {
  set_time_limit(4m)
  tab = open_page(:laptop, at: 300)
  offer = "Click, or press Shift+W, to put a pebble here."
  tab.point_at(css("canvas"), 30.0, 380.0)
  expect hint_shown(tab) == offer
  for _ in 0..4 { tab.press("e") }
  expect hint_shown(tab) == offer

  go_to(tab, 200)
  wait(100ms)
  tab.point_at(css("canvas"), 30.0, 380.0)
  expect hint_shown(tab) == "Remove an ending before you put a pebble here."
}
