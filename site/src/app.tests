import test_tabs { css, open_tab, wait }

test "lava glows where the map has it" with test_tabs {
  tab = open_tab("/")
  wait(100ms)
  expect tab.color_at(css("canvas"), 852.0, 626.0).r > 200
  expect tab.color_at(css("canvas"), 108.0, 402.0).r < 100
}
