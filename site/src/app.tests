import test_tabs { css, open_tab, wait }

with test_tabs

test "the first screen has blue sky above golden ground" {
  tab = open_tab("/?woodland=15")
  wait(100ms)
  (above, below) =
    (tab.color_at(css(".scenery"), 640.0, 5.0), tab.color_at(css(".scenery"), 640.0, 790.0))
  expect above.b > above.r and below.r > below.b
}
