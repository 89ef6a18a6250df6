import test_tabs { css, open_tab, wait }

test "the orange castle lands in the middle of the stage" with test_tabs {
  tab = open_tab("/")
  wait(3s)
  color = tab.color_at(css(".stage"), 400.0, 590.0)
  expect color.r > 240 and color.b < 100
}
