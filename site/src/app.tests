import test_tabs { css, open_tab }

test "the first screen shows blue sky over yellow sand" with test_tabs {
  tab = open_tab("/")
  (sky, sand) = (tab.color_at(css("canvas"), 440.0, 5.0), tab.color_at(css("canvas"), 440.0, 560.0))
  expect sky.b > sky.r and sand.r > sand.b
}
