import test_tabs { css, open_blank_tab, open_tab, wait }

with test_tabs

test "a browser with no GPU is told so" {
  tab = open_tab("/")
  wait(100ms)
  expect tab.is_visible("This page needs WebGPU to draw the flower.")
}

test "seeds are drawn around the center" {
  tab = open_blank_tab()
  tab.add_gpu()
  tab.resize(200, 200)
  tab.visit("/")
  wait(3s)
  expect [90.0, 100.0, 110.0].any(x => tab.color_at(css("canvas"), x, 110.0).r > 80)
}
