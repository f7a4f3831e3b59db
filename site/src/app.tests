import test_tabs { css, open_tab, wait }

test "the page draws a stone" with test_tabs {
  tab = open_tab("/")
  wait(50ms)
  expect tab.color_at(css("canvas"), 845.0, 416.0).a == 255
  expect tab.color_at(css("canvas"), 100.0, 100.0).a == 0
}
