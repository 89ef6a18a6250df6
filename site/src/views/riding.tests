import test_tabs { css, open_tab }
import ../playing { is_in_window }

with test_tabs

test "on a small phone that's held sideways, Pause is on the screen" {
  tab = open_tab("/")
  tab.resize(568, 320)
  tab.click(css(".departure", showing: "The Midnight Mould"))
  expect is_in_window(tab.bounding_box("Pause"), 568, 320)
}
