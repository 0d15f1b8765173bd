import test_tabs { css, open_tab }

test "the jar and its lid are drawn wet and fired" with test_tabs {
  tab = open_tab("/")
  expect tab.count(css("polygon.wet")) == 2 and tab.count(css("polygon.fired")) == 2
}
