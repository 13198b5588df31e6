import test_tabs { css, open_tab, wait }

test "the picture has red soil above a turquoise pool" with test_tabs {
  tab = open_tab("/")
  tab.resize(1000, 1000)
  wait(100ms)
  (soil, pool) =
    (tab.color_at(css("canvas"), 300.0, 300.0), tab.color_at(css("canvas"), 500.0, 930.0))
  expect soil.r > soil.g and soil.g > soil.b
  expect pool.g > pool.r + 50 and pool.b > pool.r + 50
}
