import test_tabs { wait }
import ./looking { color_in_picture, develop, is_dark, is_warm, open_with_gpu }

with test_tabs

test "the first seeds lie on a dark face, among golden petals in a green field" {
  set_time_limit(2m)
  tab = open_with_gpu()
  develop(tab)
  expect [-0.15, 0.0, 0.15].any(x => is_warm(color_in_picture(tab, x, 0.15)))
  expect is_dark(color_in_picture(tab, 0.85, 0.0))
  expect [-0.1, 0.0, 0.1].count(x => color_in_picture(tab, x, -1.17).r > 190) >= 2

  field = color_in_picture(tab, -1.4, -1.35)
  expect field.g > max(field.r, 30)
}

test "the flower is drawn again when a lost GPU comes back" {
  set_time_limit(2m)
  tab = open_with_gpu()
  wait(1s)
  tab.lose_gpu(missing_for: 1s)
  wait(3s)
  develop(tab)
  expect is_warm(color_in_picture(tab, 0.0, -1.17))
}
