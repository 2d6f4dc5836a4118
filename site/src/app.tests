import test_tabs { css, open_tab, wait }

with test_tabs

test "the tray is painted, and fits a phone" {
  tab = open_tab("/")
  tab.resize(360, 700)
  wait(100ms)
  expect tab.color_at(css("canvas"), 170.0, 170.0).a == 255
  expect not tab.overflows_horizontally(css("html"))
}
