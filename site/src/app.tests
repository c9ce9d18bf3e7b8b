import test_tabs { css, open_blank_tab, open_tab, wait }

with test_tabs

test "the canopy is green" {
  tab = open_blank_tab()
  tab.add_gpu()
  tab.resize(480, 320)
  tab.visit("/")
  wait(50ms)
  colors = List.filled_by(12, k => tab.color_at(css("canvas"), 20.0 + 40.0 * F64(k), 160.0))
  expect colors.count(color => color.g > 40 and color.g > color.r and color.g > color.b) >= 6
}

test "a browser with no GPU is told so" {
  tab = open_tab("/")
  expect tab.is_visible("This page needs WebGPU.")
}
