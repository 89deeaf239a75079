import test_tabs { css, open_tab }
import ./lens { Lens }

with test_tabs

test "the legend explains the paint in every view, and the pale lines only where they're drawn" {
  tab = open_tab("/")
  paint: List<Text> = ["A row splits or begins", "Rows merge or end", "Both"]
  for lens in Lens.all {
    tab.click(lens.label)
    expect tab.texts(css(".legend li"))
      == if lens == :contacts { paint + ["Touching, not counted"] } else { paint }
  }
}

test "on a phone, whichever way it's held, the legend is in sight and hides none of the picture" {
  set_time_limit(2m)
  tab = open_tab("/")
  tab.click("Contacts")
  for (width, height) in [(390, 800), (320, 568), (430, 932), (800, 390), (667, 375), (932, 430)] {
    tab.resize(width, height)
    legend = tab.bounding_box(css(".legend"))
    expect not legend.overlaps(tab.bounding_box(css("canvas")))
    expect legend.x + legend.width <= F64(width) and legend.y + legend.height <= F64(height)
    expect not tab.overflows_horizontally(css(".legend"))
  }
}
