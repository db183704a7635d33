import test_tabs { css, open_tab, wait }

test "the canvas has sky at the top, and earth at the bottom" with test_tabs {
  tab = open_tab("/")
  wait(100ms)
  sky = tab.color_at(css("#still"), 20, 5)
  earth = tab.color_at(css("#still"), 20, tab.bounding_box(css("#still")).height - 3.0)
  expect sky.b > sky.r and earth.r > earth.b
}
