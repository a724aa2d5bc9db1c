import test_tabs { css, open_tab }

with test_tabs

test "a blue steel plate stands on a wooden table" {
  tab = open_tab("/")
  (steel, wood) =
    (tab.color_at(css("canvas"), 490.0, 620.0), tab.color_at(css("canvas"), 950.0, 700.0))
  expect steel.b > steel.r and wood.r > wood.b
}
