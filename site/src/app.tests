import test_tabs { css, wait }
import ./disc { Disc, Point, center, distance }
import ./contacts { Hand }
import ./helpers/heads { grow, grown, sunflower }
import ./helpers/page { counts, go_to, open_page, sow_until }
import ./helpers/picture {
  color_in_picture, color_in_plot, develop, has_hoop, is_blue, is_dark, is_gray, is_mint, is_rose,
  is_warm, point_in_plot,
}

with test_tabs

test "the first seeds lie on a dark face, among golden petals in a green field" {
  set_time_limit(8m)
  tab = open_page(:small_window)
  develop(tab)
  expect [-0.15, 0.0, 0.15].any(x => is_warm(color_in_picture(tab, x, 0.15)))
  expect is_dark(color_in_picture(tab, 0.85, 0.0))
  expect [-0.1, 0.0, 0.1].count(x => color_in_picture(tab, x, -1.17).r > 190) >= 2

  field = color_in_picture(tab, -1.4, -1.35)
  expect field.g > max(field.r, 30)
}

test "the flower is drawn again when a lost GPU comes back" {
  set_time_limit(8m)
  tab = open_page(:small_window)
  wait(1s)
  tab.lose_gpu(missing_for: 1s)
  wait(3s)
  develop(tab)
  expect is_warm(color_in_picture(tab, 0.0, -1.17))
}

test "each seed is drawn in its place, and painted only if a count changes there" {
  set_time_limit(8m)
  tab = open_page(:small_window)
  sow_until(tab, 240)
  tab.type("Seed size", "200")
  sow_until(tab, 340)
  develop(tab)

  var garden = sunflower(240), splits = 0, merges = 0
  grow(edit garden, 100, size: 200)
  for index in 130..=340 by 2 {
    junction = garden.spirals.junctions[index]
    color = color_in_plot(tab, garden, garden.head.discs[index].at)
    gains = Hand.all.map(hand => junction.gain(hand))
    if gains == [0, 0] or junction.height > garden.latest().rim {
      expect is_warm(color)
    } else if gains.all(gain => gain >= 0) {
      expect is_mint(color)
      splits += 1
    } else {
      expect gains.all(gain => gain <= 0) and is_rose(color)
      merges += 1
    }
  }

  expect splits > 0 and merges > 0
}

test "a seed that splits a row one way and merges rows the other is half green and half pink" {
  set_time_limit(8m)
  tab = open_page(:small_window)
  tab.type("Kind of seed", "Wild mix")
  sow_until(tab, 70)
  develop(tab)

  garden = grown(:wild, 70)
  (seed, junction) = (garden.head.discs[33], garden.spirals.junctions[33])
  expect (junction.gain(:clockwise), junction.gain(:counterclockwise)) == (-1, 1)
  left = Point { ..seed.at, x: seed.at.x - seed.radius / 3 }
  right = Point { ..seed.at, x: seed.at.x + seed.radius / 3 }
  expect is_mint(color_in_plot(tab, garden, left)) and is_rose(color_in_plot(tab, garden, right))

  // This view shows only the split. Its rows are drawn over the seed, and hide some of the paint.
  tab.click("Other way")
  develop(tab)
  right_half = [-1, 0, 1].map(step => {
    at = Point { x: seed.at.x + seed.radius / 2, y: seed.at.y + step * seed.radius / 2 }
    color_in_plot(tab, garden, at)
  })

  expect right_half.any(is_mint) and not right_half.any(is_rose)
}

fn midway(a: Disc, b: Disc) -> Point {
  Point { x: (a.at.x + b.at.x) / 2, y: (a.at.y + b.at.y) / 2 }
}

test "contacts and rows are gold if they run clockwise, and blue if they run the other way" {
  set_time_limit(8m)
  (tab, garden) = (open_page(:small_window), sunflower(40))
  sow_until(tab, 40)
  tab.click("Contacts")
  develop(tab)
  for contact in garden.spirals.contacts[60..] {
    middle = midway(garden.head.discs[contact.inner], garden.head.discs[contact.outer])
    color = color_in_plot(tab, garden, middle)
    expect if contact.hand == :clockwise { is_warm(color) } else { is_blue(color) }
  }

  tab.click("Other way")
  develop(tab)
  expect garden.head.discs[34..].all(seed => is_blue(color_in_plot(tab, garden, seed.at)))
}

test "the Contacts view joins a third contact by a pale line" {
  set_time_limit(8m)
  (tab, garden) = (open_page(:small_window), grown(:peas, 40))
  tab.type("Kind of seed", "Peas")
  sow_until(tab, 40)
  tab.click("Contacts")
  develop(tab)

  // The rim's dashed ring hides whatever it passes over.
  middles = garden.grazes
    .map(graze => midway(garden.head.discs[graze.older], garden.head.discs[graze.newer]))
    .filter(at => (distance(at, center) - garden.latest().rim).abs() > 700.0)
  expect middles.size >= 5
  for at in middles {
    color = color_in_plot(tab, garden, at)
    expect is_gray(color) and not is_blue(color)
  }
}

test "a pause shows where the next seed will go" {
  set_time_limit(8m)
  (tab, garden) = (open_page(:small_window), sunflower(30))
  sow_until(tab, 30)
  develop(tab)
  expect has_hoop(tab, garden, sunflower(31).head.discs[31])
}

test "going back takes a pebble out of the picture, and one more seed puts it where it was" {
  set_time_limit(8m)
  (tab, before) = (open_page(:small_window), sunflower(300))
  var after = copy before
  after.wedge(center)
  pebble = copy after.head.discs[301]
  after.sow(100)

  go_to(tab, 300)
  tab.click("Wedge in a pebble")
  go_to(tab, 420)
  go_to(tab, 300)
  develop(tab)
  expect has_hoop(tab, before, pebble) and not is_gray(color_in_plot(tab, before, pebble.at))

  tab.set_gpu_drawing(false)
  tab.click("One more seed")
  develop(tab)
  expect is_gray(color_in_plot(tab, after, pebble.at))
  expect is_warm(color_in_plot(tab, after, after.head.discs[302].at))
}

test "a lift takes the newest pebble out of the picture, and leaves the other where it was" {
  set_time_limit(8m)
  tab = open_page(:small_window)
  var garden = sunflower(300)
  garden.wedge(center)
  grow(edit garden, 120)
  first = garden.head.discs[301]
  second = garden.next_pebble(center) else panic("there's room")

  for seeds in [300, 420] {
    go_to(tab, seeds)
    tab.click("Wedge in a pebble")
  }

  develop(tab)
  expect [first, second].all(pebble => is_gray(color_in_plot(tab, garden, pebble.at)))

  tab.set_gpu_drawing(false)
  tab.press("u")
  develop(tab)
  expect is_gray(color_in_plot(tab, garden, first.at))
  expect not is_gray(color_in_plot(tab, garden, second.at))

  // Seeds have grown around the first, and close over its place.
  tab.set_gpu_drawing(false)
  tab.click("Lift out a pebble")
  develop(tab)
  healed = sunflower(420)
  expect not is_gray(color_in_plot(tab, healed, first.at))
  for seed in healed.head.discs[301..=305] {
    expect not is_dark(color_in_plot(tab, healed, seed.at))
  }

  // In a browser, the keys still work when the button that has the focus is disabled.
  tab.set_gpu_drawing(false)
  tab.press("b")
  expect tab.is_visible("419 placed + 1,181 left = 1,600")
}

test "pointing beside the seeds offers a pebble, and a click wedges it in" {
  set_time_limit(8m)
  (tab, garden) = (open_page(:small_window), sunflower(100))
  sow_until(tab, 100)
  goal = Point { x: -400_000, y: 330_000 }
  pebble = garden.next_pebble(goal) else panic("there's room")
  point_in_plot(tab, garden, goal)
  develop(tab)
  expect has_hoop(tab, garden, pebble)
  expect not is_gray(color_in_plot(tab, garden, pebble.at))

  tab.pointer_down()
  tab.pointer_up()
  develop(tab)
  expect is_gray(color_in_plot(tab, garden, pebble.at))
  expect tab.is_visible("100 placed + 1,500 left = 1,600")
}

test "pointing at a seed traces its spirals, and counts those that cross its ring" {
  set_time_limit(8m)
  (tab, garden) = (open_page(:small_window), sunflower(260))
  sow_until(tab, 260)
  seed = garden.head.discs[150]
  point_in_plot(tab, garden, seed.at)
  develop(tab)
  expect tab.is_visible("On your ring") and counts(tab) == ["21", "13"]
  expect has_hoop(tab, garden, Disc { at: center, radius: seed.height().to_int_clamped() })

  // Where there are 13 spirals, each goes through every 13th seed.
  expect is_blue(color_in_plot(tab, garden, garden.head.discs[150 + 13].at))
  expect not is_blue(color_in_plot(tab, garden, garden.head.discs[150 + 14].at))

  tab.click("Other way")
  wait(100ms)
  expect tab.is_visible("At the rim") and tab.count(css(".numbers text")) == 34
  point_in_plot(tab, garden, seed.at)
  expect tab.texts(css(".numbers text")).last() == "13"
}

test "zooming in magnifies the picture, and dragging moves it" {
  set_time_limit(8m)
  (tab, garden) = (open_page(:small_window), sunflower(30))
  sow_until(tab, 30)
  pebble = garden.next_pebble(center) else panic("there's room")
  tab.click("Wedge in a pebble")
  tab.click("Zoom in")

  // The zoom doubles the pebble's distance from the middle, and the drag brings it back.
  point_in_plot(tab, garden, pebble.at)
  tab.pointer_down()
  point_in_plot(tab, garden, center)
  tab.pointer_up()
  develop(tab)
  above = Point { x: pebble.at.x, y: pebble.at.y - pebble.radius * 3 / 2 }
  expect is_gray(color_in_plot(tab, garden, pebble.at))
    and is_gray(color_in_plot(tab, garden, above))
}

test "no order of clicks breaks the page" {
  set_time_limit(3m)
  open_page().run_random_steps(80)
}
